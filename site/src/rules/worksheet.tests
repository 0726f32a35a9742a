import ./fixtures {
  DrawnCatalog, Few, ItemNumber, SupplierNumber, acme, brook, coffee, globe, paper, pens, placed,
  send, small_catalog, split_sheet, w_office,
}

test "a line that's moved by hand stays there through the next split" {
  var sheet = split_sheet()
  expect sheet.move_by_hand(pens, brook)
  expect sheet.plan.placement == placed([paper], [pens, coffee])
  sheet.resplit()
  expect sheet.plan.placement == placed([], [paper, pens, coffee])
}

test "a line can't be moved to a supplier that doesn't stock it" {
  var sheet = split_sheet()
  expect not sheet.move_by_hand(coffee, acme)
}

test "removing a supplier frees its pinned lines, and leaves what only it stocked unplaced" {
  var sheet = split_sheet()
  sheet.move_by_hand(pens, brook)
  sheet.remove_supplier(brook)
  sheet.resplit()
  expect sheet.plan == Plan { placement: placed([paper, pens], []) }
  expect orders.split(sheet.catalog, sheet.plan.placement).unplaced == [coffee, globe]
}

test "clearing the quantities keeps the prices and forgets the pins" {
  var sheet = split_sheet()
  sheet.move_by_hand(pens, none)
  sheet.move_by_hand(paper, brook)
  sheet.clear_quantities()
  sheet.resplit()
  expect sheet.plan == Plan {}
  expect sheet.catalog.items[paper].offers == small_catalog().items[paper].offers
}

test "there's room for eight suppliers, and each can still be edited" {
  var sheet = Worksheet {}
  for number in 1..=8 {
    expect sheet.put_supplier(none, Supplier { name: "S{number}" }) is not none
  }

  expect sheet.put_supplier(none, Supplier { name: "Ninth" }) is none
  expect sheet.put_supplier(sheet.supplier_named("s3"), Supplier { name: "Third" }) == SupplierId(3)
}

test "nothing new takes the place of what a form saved after another tab emptied the list" {
  var sheet = Worksheet {}
  sheet.put_item(ItemId(1), Item { name: "Paper" })
  sheet.put_supplier(SupplierId(2), Supplier { name: "Acme" })
  sheet.put_item(none, Item { name: "Ink" })
  sheet.put_supplier(none, Supplier { name: "Cove" })
  expect sheet.catalog.items.map((_, it) => it.name) == ["Paper", "Ink"]
  expect sheet.catalog.suppliers.map((_, it) => it.name) == ["Acme", "Cove"]
}

test "an awaited item keeps a unit that it has, but may be given one" {
  var sheet = w_office()
  sheet.catalog.items[pens].unit = ""
  send(edit sheet, acme)
  sheet.set_needed(paper, 4)
  sheet.resplit()
  send(edit sheet, acme)

  opened = copy sheet.catalog.items
  expect sheet.save_item(paper, opened[paper], Item {
    ..opened[paper],
    unit: each("", "Reams"),
  }) fails OnOrder { numbers: ["W-1", "W-1-2"] }

  sheet.save_item(coffee, opened[coffee], Item { ..opened[coffee], unit: "tins" })
  sheet.save_item(pens, opened[pens], Item { ..opened[pens], unit: "pens" })

  // This form was opened before the pens had a unit.
  expect sheet.save_item(pens, opened[pens], Item { ..opened[pens], unit: "boxes" }) fails OnOrder {
    numbers: ["W-1"],
  }

  sheet.save_item(pens, opened[pens], Item { ..opened[pens], name: "Biros" })
  expect sheet.catalog.items.map((_, it) => it.unit) == ["reams", "pens", "tins"]
}

type Edit =
  | set_needed(ItemNumber, Few)
  | move_to(ItemNumber, SupplierNumber)
  | set_aside(ItemNumber)
  | remove_item(ItemNumber)
  | remove_supplier(SupplierNumber)

fn Worksheet.make(edit self, change: Edit) {
  match change {
    :set_needed(item, needed) => @set_needed(ItemId(item), needed)
    :move_to(item, supplier) => @move_by_hand(ItemId(item), SupplierId(supplier))
    :set_aside(item) => @move_by_hand(ItemId(item), none)
    :remove_item(item) => @remove_item(ItemId(item))
    :remove_supplier(supplier) => @remove_supplier(SupplierId(supplier))
  }
}

test "after any edits, pins hold and all else that's stocked is ordered" (
  drawn: DrawnCatalog,
  edits: List<Edit>,
) {
  var sheet = Worksheet { catalog: drawn.catalog(), last_id: 6 }
  for change in edits {
    sheet.make(change)
    before = copy sheet.plan.placement
    sheet.resplit()

    unplaced = orders.split(sheet.catalog, sheet.plan.placement).unplaced
    expect unplaced.all(
      id => sheet.plan.pinned.has(id) or sheet.catalog.items[id].offers.is_empty()
    )
    for id in sheet.plan.pinned { expect sheet.plan.placement.get(id) == before.get(id) }
  }

  expect json.try_decode<Worksheet>(json.encode(sheet)) == sheet
}

test "a list that was saved before there was a record opens with an empty one" {
  sheet = json.decode<Worksheet>(
    `{"catalog":{"suppliers":[],"items":[[1,{"name":"Paper","unit":"reams","needed":12,"offers":[]}]]},`
      + `"plan":{"placement":[],"pinned":[]},"letterhead":{"company":"","deliver_to":"",`
      + `"reference":"W","currency":"usd","shows_notes":true},"is_example":false,"last_id":1}`
  )

  expect sheet.sent.orders.is_empty() and sheet.catalog.items[paper].needed == 12
}
