import json
import test_tabs { BrowserTab, css, open_tab, wait }
import ../pages {
  click_through, import_rows, open_after_sending, open_at, open_office, saved_sheet, shown, total,
}
import ../rules/fixtures { coffee }

with test_tabs

const question = "Discard your changes?"

test "Escape closes an untouched form, and asks once a name has been typed" {
  tab = open_at("Suppliers, Add supplier")
  tab.press("escape")
  expect tab.count(css("dialog")) == 0

  tab.click("Add supplier")
  tab.type("Name", "Cove")
  tab.press("escape")
  expect tab.is_visible(question)
  tab.click("Keep editing")
  expect tab.value("Name") == "Cove" and not tab.is_visible(question)

  tab.press("escape")
  tab.click("Discard")
  expect tab.count(css("dialog")) == 0 and shown(tab, ".supplier h3") == ["Acme", "Brook"]
  expect tab.is_focused("Add supplier")
}

test "each form keeps its typing through Escape, even what doesn't fit, and Cancel never asks" {
  set_time_limit(120s)
  (way_there, field, typed) = each(
    ("Suppliers, Edit Brook", "Minimum order", "thirty"),
    ("Supply list, Add item", "Case price at Acme", "4."),
    ("Supply list, Edit Pens", "Name", ""),
    ("More, Import from a spreadsheet…", "Rows", "Item\nInk"),
  )

  tab = open_at(way_there)
  tab.type(field, typed)
  tab.press("escape")
  tab.click("Keep editing")
  expect tab.value(field) == typed
  tab.click("Cancel")
  expect tab.count(css("dialog")) == 0 and tab.is_disabled("Undo")
}

test "Escape asks before it discards rows that came from a file" {
  tab = open_at("More, Import from a spreadsheet…")
  tab.press("escape")
  expect tab.count(css("dialog")) == 0

  tab.click("More")
  tab.click("Import from a spreadsheet…")
  tab.add_file("list.csv", "text/csv", "Item\nInk".bytes)
  tab.drop_files("Rows", ["list.csv"])
  tab.press("escape")
  tab.click("Keep editing")
  expect tab.value("Rows") == "Item\nInk"
}

// Chromium closes a dialog at a second Escape, whatever the page says. The menu takes this test
// there.
test "however often Escape is pressed, it discards nothing" {
  tab = open_at("More, Import from a spreadsheet…")
  tab.type("Rows", "Item")
  for _ in 0..4 {
    tab.press("escape")
    expect tab.is_visible(question)
    tab.press("escape")
    expect not tab.is_visible(question) and tab.value("Rows") == "Item"
  }

  tab.press("escape")
  tab.click("Keep editing")
  expect tab.is_focused("Rows")
}

fn leave_a_notice_open(tab: BrowserTab) { import_rows(tab, "Item,Needed,Notes\nStaples,5,x") }

fn close_the_notice(tab: BrowserTab) {
  tab.click("Dismiss")
  wait(1s)
}

test "closing a notice leaves a supplier's mistyped terms, until they're mended or cleared" {
  set_time_limit(120s)
  tab = open_tab("/")
  leave_a_notice_open(tab)
  tab.click("Suppliers")
  tab.click("Edit Dune Pantry")
  tab.type("Minimum order", "$250")
  tab.type("Delivery charge", "$15")
  tab.click("Save")
  close_the_notice(tab)
  expect tab.value("Minimum order") == "$250" and tab.value("Delivery charge") == "$15"
  tab.click("Save")
  expect tab.count(css("dialog")) == 1 and total(tab) == "$809.80"

  tab.type("Minimum order", "250")
  tab.type("Delivery charge", "15")
  tab.click("Save")
  expect total(tab) == "$827.10"

  tab.click("Edit Dune Pantry")
  tab.type("Minimum order", "")
  tab.type("Delivery charge", "")
  tab.click("Save")
  expect total(tab) == "$797.80"
}

test "closing a notice leaves a mistyped quantity, even before Save has refused it" {
  set_time_limit(120s)
  tab = open_tab("/")
  leave_a_notice_open(tab)
  tab.click("Edit Copy paper, letter")
  tab.type("How many", "30 reams")
  close_the_notice(tab)
  tab.click("Save")
  expect tab.count(css("dialog")) == 1 and tab.value("How many") == "30 reams"
  tab.click("Cancel")
  expect tab.value("Copy paper, letter needed") == "24" and total(tab) == "$809.80"
}

// Every form, with the labels of its fields for words and of those for numbers.
const forms: List<(Text, List<Text>, List<Text>)> = [
  (
    "Suppliers, Edit Brook",
    ["Name", "Address and account number"],
    ["Minimum order", "Delivery charge", "Free delivery from"],
  ),
  (
    "Supply list, Edit Coffee",
    ["Name", "Counted in", "Code at Acme", "Code at Brook"],
    [
      "How many",
      "Case size at Acme",
      "Case price at Acme",
      "Case size at Brook",
      "Case price at Brook",
    ],
  ),
  ("Sent orders, Receive W-1", [], ["Cases of Paper that came", "Cases of Pens that came"]),
  ("More, Import from a spreadsheet…", ["Rows"], []),
]

const mistakes: List<Text> = ["$2", "3 reams", "-1", "1.0.5", "9999999"]

test "whatever happens around a form, each field keeps its text, and any that's mistyped stops Save" {
  set_time_limit(180s)
  (way_there, for_words, for_numbers) = forms[each(0..forms.size)]
  tab = open_after_sending()
  leave_a_notice_open(tab)
  click_through(tab, way_there)
  labels = for_words + for_numbers
  expect tab.count(css("dialog :is(input:not([type=file]), textarea, select)")) == labels.size

  good = labels.map(label => tab.value(label))
  typed = List.filled_by(labels.size, at => mistakes[at % mistakes.size])
  for at, label in labels { tab.type(label, typed[at]) }

  close_the_notice(tab)
  var sheet = saved_sheet(tab)
  sheet.set_needed(coffee, 5)
  tab.store(:unsent, "worksheet", json.encode(sheet))
  tab.press("escape")
  tab.click("Keep editing")
  tab.hide()
  tab.show()
  expect labels.map(label => tab.value(label)) == typed

  for at, label in labels { tab.type(label, good[at]) }
  for at in for_words.size..labels.size {
    tab.type(labels[at], typed[at])
    tab.click("Save")
    expect saved_sheet(tab) == sheet and tab.value(labels[at]) == typed[at]
    tab.type(labels[at], good[at])
  }

  // It was only the mistakes that stopped it.
  if not for_numbers.is_empty() {
    tab.click("Save")
    expect tab.count(css("dialog")) == 0
  }
}

test "a name that would be a blank cell in the download can't be entered" {
  (screen, kind) = each(("Supply list", "item"), ("Suppliers", "supplier"))
  tab = open_office()
  tab.click(screen)
  tab.click("Add {kind}")
  tab.type("Name", "\u{200b}")
  tab.click("Save")
  expect tab.is_visible("Give the {kind} a name.")
}
