import ./fixtures { acme, brook, coffee, globe, paper, pens, placed, small_catalog }

fn small_sheet() -> Worksheet {
  var sheet = Worksheet { catalog: small_catalog(), last_id: 5 }
  sheet.resplit()
  sheet
}

test "a line that's moved by hand stays there through the next split" {
  var sheet = small_sheet()
  expect sheet.move_by_hand(pens, brook)
  expect sheet.plan.placement == placed([paper], [pens, coffee])
  sheet.resplit()
  expect sheet.plan.placement == placed([], [paper, pens, coffee])
}

test "a line can't be moved to a supplier that doesn't stock it" {
  var sheet = small_sheet()
  expect not sheet.move_by_hand(coffee, acme)
}

test "removing a supplier frees its pinned lines, and leaves what only it stocked unplaced" {
  var sheet = small_sheet()
  sheet.move_by_hand(pens, brook)
  sheet.remove_supplier(brook)
  sheet.resplit()
  expect sheet.plan == Plan { placement: placed([paper, pens], []) }
  expect orders.split(sheet.catalog, sheet.plan.placement).unplaced == [coffee, globe]
}

test "clearing the quantities keeps the prices and forgets the pins" {
  var sheet = small_sheet()
  sheet.move_by_hand(pens, none)
  sheet.move_by_hand(paper, brook)
  sheet.clear_quantities()
  sheet.resplit()
  expect sheet.plan == Plan {}
  expect sheet.catalog.items[paper].offers == small_catalog().items[paper].offers
}

test "there's room for eight suppliers, and each can still be edited" {
  var sheet = Worksheet {}
  for number in 1..=8 {
    expect sheet.put_supplier(none, Supplier { name: "S{number}" }) is not none
  }

  expect sheet.put_supplier(none, Supplier { name: "Ninth" }) is none
  expect sheet.put_supplier(sheet.supplier_named("s3"), Supplier { name: "Third" }) == SupplierId(3)
}
