import json
import ./fixtures { acme, brook, coffee, march_1, paper, pens, placed, send, w_office }
import ./moves { Plan }

fn number_at(sheet: Worksheet, supplier: SupplierId) -> Text? {
  printout_of(sheet, supplier, march_1)?.number
}

test "marking takes just that order's needs and pins off the list" {
  var sheet = w_office()
  sheet.move_by_hand(pens, acme)
  sheet.move_by_hand(coffee, brook)
  expect send(edit sheet, acme)
  expect sheet.catalog.items.map((_, item) => item.needed) == [0, 0, 2]
  expect sheet.plan == Plan { placement: placed([], [coffee]), pinned: Set.of([coffee]) }
  expect sheet.sent.orders.keys() == ["W-1"] and sheet.sent.orders["W-1"].printout.total() == 53
}

test "a draft or an empty order can't be marked" {
  var sheet = w_office()
  sheet.set_needed(coffee, each(0, 1))
  before = copy sheet
  expect not send(edit sheet, brook) and sheet == before
}

test "an order that would no longer print as it was shown can't be marked" {
  var sheet = w_office()
  shown = printout_of(sheet, acme, march_1) else panic("Acme is on the list")
  match each(0..4) {
    0 => sheet.set_needed(paper, 13)
    1 => sheet.letterhead.company = "Lark Ltd"
    2 => sheet.remove_supplier(acme)
    else => mark_sent(edit sheet, acme, shown)
  }

  before = copy sheet
  expect not mark_sent(edit sheet, acme, shown) and sheet == before
}

test "a number that's on record takes the first ending that makes it new" {
  var sheet = w_office()

  // This gives Brook's order a number that Acme's would otherwise come to.
  sheet.letterhead.reference = "W-1"
  send(edit sheet, brook)
  sheet.letterhead.reference = " W "
  for number in ["W-1", "W-1-3", "W-1-4"] {
    sheet.set_needed(paper, 4)
    sheet.resplit()
    expect number_at(sheet, acme) == number and send(edit sheet, acme)
  }

  saved = json.decode<Worksheet>(json.encode(sheet))
  expect saved == sheet and saved.sent.orders.keys() == ["W-1-2", "W-1", "W-1-3", "W-1-4"]
  expect number_at(sheet, brook) == "W-2"
}

test "a list that was saved before there was a record opens with an empty one" {
  sheet = json.decode<Worksheet>(
    `{"catalog":{"suppliers":[],"items":[[1,{"name":"Paper","unit":"reams","needed":12,"offers":[]}]]},`
      + `"plan":{"placement":[],"pinned":[]},"letterhead":{"company":"","deliver_to":"",`
      + `"reference":"W","currency":"usd","shows_notes":true},"is_example":false,"last_id":1}`
  )

  expect sheet.sent.orders.is_empty() and sheet.catalog.items[paper].needed == 12
}
