import test_tabs { css, open_tab }
import ../pages { change_unheard, open_at, shown, total }

with test_tabs

test "each supplier's terms are listed" {
  tab = open_at("Suppliers")
  expect shown(tab, ".tint-0 dd") == ["None", "$10.00", "From $50.00", "3 of 5 items"]
  expect shown(tab, ".tint-1 dd") == ["$30.00", "$6.00", "From $100.00", "3 of 5 items"]
}

test "new terms split the list again" {
  tab = open_at("Suppliers")
  tab.click("Edit Brook")
  tab.type("Free delivery from", "92")
  tab.click("Save")
  expect total(tab) == "$92.00"
  expect shown(tab, ".tint-1 dd") == ["$30.00", "$6.00", "From $92.00", "3 of 5 items"]
}

test "a new supplier needs a name of its own, and nothing else" {
  tab = open_at("Suppliers")
  tab.click("Add supplier")
  tab.type("Name", "ACME")
  tab.click("Save")
  expect tab.is_visible("You already have a supplier called Acme.")
  tab.type("Name", "Cove")
  tab.click("Save")
  expect shown(tab, ".tint-2 dd") == ["None", "None", "Always", "0 of 5 items"]
}

test "an amount that doesn't fit stops the form" {
  tab = open_at("Suppliers")
  tab.click("Edit Brook")
  tab.type("Minimum order", each("-5", "thirty", "1.005"))
  tab.click("Save")
  expect tab.count(css("dialog")) == 1
  tab.press("escape")
  tab.click("Discard")
  expect tab.count(css("dialog")) == 0 and tab.is_disabled("Undo")
}

test "what only a removed supplier stocked is listed as unplaced" {
  tab = open_at("Suppliers")
  tab.click("Remove Brook")
  tab.click("Split")
  expect shown(tab, ".unplaced .name") == ["Coffee", "Globe"]
}

test "saving a supplier's form keeps the minimum that another tab has raised" {
  tab = open_at("Suppliers")
  tab.click("Edit Brook")
  other = open_tab("/")
  other.click("Suppliers")
  other.click("Edit Brook")
  other.type("Minimum order", "95")
  other.click("Save")
  tab.type("Delivery charge", "7")
  tab.click("Save")
  expect shown(tab, ".tint-1 dd") == ["$95.00", "$7.00", "From $100.00", "3 of 5 items"]
}

test "a new supplier isn't dropped or doubled by a change that this tab hasn't heard of" {
  (added, problem) = each(
    ("Cove", "You already have a supplier called Cove."),
    ("C D E F G H", "There's only room for 8 suppliers."),
  )

  tab = open_at("Suppliers")
  tab.click("Add supplier")
  tab.type("Name", "cove")
  change_unheard(tab, other => {
    for name in added.words() { other.put_supplier(none, Supplier { name }) }
  })

  tab.click("Save")
  expect shown(tab, "dialog .alert") == [problem]
}

test "a supplier's form stays open once that supplier has gone" {
  tab = open_at("Suppliers")
  tab.click("Edit Brook")
  other = open_tab("/")
  other.click("Suppliers")
  other.click("Remove Brook")
  tab.click("Save")
  expect shown(tab, "dialog .alert")
    == ["Another tab has removed or renamed Brook, so this can't be saved."]
}
