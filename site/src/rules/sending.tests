import json
import ./example { example }
import ./fixtures {
  DrawnCatalog, Few, ItemNumber, SupplierNumber, acme, brook, came, coffee, march_1, paper, pens,
  placed, send, w_office,
}
import ./model
import ./moves { Plan }
import ./notes { Reason }
import ./offices { Office, small_office }

fn number_at(sheet: Worksheet, supplier: SupplierId) -> Text? {
  printout_of(sheet, supplier, march_1)?.number
}

test "marking takes just that order's needs and pins off the list" {
  var sheet = w_office()
  sheet.move_by_hand(pens, acme)
  sheet.move_by_hand(coffee, brook)
  expect send(edit sheet, acme)
  expect sheet.catalog.items.map((_, item) => item.needed) == [0, 0, 2]
  expect sheet.plan == Plan { placement: placed([], [coffee]), pinned: Set.of([coffee]) }
  expect sheet.sent.orders.keys() == ["W-1"] and sheet.sent.orders["W-1"].printout.total() == 53
}

test "a draft or an empty order can't be marked" {
  var sheet = w_office()
  sheet.set_needed(coffee, each(0, 1))
  before = copy sheet
  expect not send(edit sheet, brook) and sheet == before
}

test "an order that would no longer print as it was shown can't be marked" {
  var sheet = w_office()
  shown = printout_of(sheet, acme, march_1) else panic("Acme is on the list")
  match each(0..4) {
    0 => sheet.set_needed(paper, 13)
    1 => sheet.letterhead.company = "Lark Ltd"
    2 => sheet.remove_supplier(acme)
    else => mark_sent(edit sheet, acme, shown)
  }

  before = copy sheet
  expect not mark_sent(edit sheet, acme, shown) and sheet == before
}

test "a number that's on record takes the first ending that makes it new" {
  var sheet = w_office()

  // This gives Brook's order a number that Acme's would otherwise come to.
  sheet.letterhead.reference = "W-1"
  send(edit sheet, brook)
  sheet.letterhead.reference = " W "
  for number in ["W-1", "W-1-3", "W-1-4"] {
    sheet.set_needed(paper, 4)
    sheet.resplit()
    expect number_at(sheet, acme) == number and send(edit sheet, acme)
  }

  saved = json.decode<Worksheet>(json.encode(sheet))
  expect saved == sheet and saved.sent.orders.keys() == ["W-1-2", "W-1", "W-1-3", "W-1-4"]
  expect number_at(sheet, brook) == "W-2"
}

test "orders that are marked together keep the notes that marking one by one would change" {
  shown = example()
  var together = copy shown, in_turn = copy shown
  expect mark_all_sent(edit together, shown, none, march_1)
  for supplier, _ in shown.catalog.suppliers { send(edit in_turn, supplier) }

  expect corner_reasons(together) == [:earns_free_delivery(6.50)]
  expect corner_reasons(in_turn) == [:earns_free_delivery(30.50)]
}

fn corner_reasons(sheet: Worksheet) -> List<Reason> {
  sheet.sent.orders["PO-20270301-3"].notes.map((_, note) => note.reason)
}

test "nothing is marked together if anything on the list has changed" {
  shown = w_office()
  var sheet = copy shown
  match each(0..5) {
    0 => sheet.set_needed(coffee, 3)
    1 => sheet.move_by_hand(pens, acme)
    2 => sheet.remove_supplier(brook)
    3 => send(edit sheet, brook)

    // This changes a note on Acme's order, and nothing else that's printed.
    else => sheet.catalog.items[pens].offers[brook].case_price = 5
  }

  before = copy sheet
  expect not mark_all_sent(edit sheet, shown, each(none, some(acme)), march_1) and sheet == before
}

test "marking together is marking each ready order as if it were the only one" {
  var marked = 0, drafts = 0
  for seed in 0..150 {
    Office { catalog, plan } = small_office(seed)
    var shown = Worksheet { catalog, plan }
    suppliers = catalog.suppliers.keys()

    // With these on record, the usual numbers need endings.
    for at in 0..seed % 4 {
      shown.letterhead.reference = if at == 1 { "W-1" } else { "W" }
      for supplier in suppliers { send(edit shown, supplier) }
      shown = Worksheet { ..shown, catalog, plan }
    }

    only = if seed % 3 == 0 { suppliers.get(seed % 5) } else { none }
    var orders = shown.sent.orders.values(), expected = copy shown
    for supplier in suppliers.filter(it => only is none or only == it) {
      bill = model.bill(catalog, plan.placement, supplier)
      if bill.is_short { drafts += 1 }
      if bill.lines == 0 or bill.is_short { continue }
      var alone = copy shown
      expect send(edit alone, supplier) and send(edit expected, supplier)
      orders.push(alone.sent.orders.values().last() else panic("it was just sent"))
      marked += 1
    }

    var sheet = copy shown
    expect mark_all_sent(edit sheet, shown, only, march_1)
    expect sheet.sent.orders.values() == orders
    expect sheet == Worksheet { ..expected, sent: sheet.sent }
  }

  expect marked > 100 and drafts > 20
}

fn after_sending() -> (Worksheet, Printout) {
  var sheet = w_office()
  send(edit sheet, acme)
  (copy sheet, sheet.sent.orders["W-1"].printout)
}

test "what was needed and didn't come goes back, and the spare units don't" {
  (closing, needs) = each(
    (came(3, 1), [0, 0, 2]),
    (came(2, 1), [2, 0, 2]),
    (came(1, 0), [7, 10, 2]),
    (Closing.cancelled, [12, 10, 2]),
  )

  (sent, w_1) = after_sending()
  var sheet = sent
  _ = close(edit sheet, w_1, closing)
  expect sheet.catalog.items.map((_, item) => item.needed) == needs
  expect sheet.sent.on_order().is_empty() and sheet.sent.orders["W-1"].printout == w_1

  closed = copy sheet
  expect close(edit sheet, w_1, :cancelled) fails CloseRefusal.already_closed
  expect sheet == closed
}

test "a Needed may reach 100,000, and one more refuses every line" {
  (sent, w_1) = after_sending()
  var sheet = sent
  sheet.catalog.items[pens].name = "Biros"
  sheet.set_needed(pens, 99_991)
  before = copy sheet
  expect close(edit sheet, w_1, :cancelled) fails CloseRefusal.too_many("Biros")
  expect close(edit sheet, w_1, came(4, 1)) fails CloseRefusal.over_ordered(paper)
  expect sheet == before

  sheet.set_needed(pens, 99_990)
  expect close(edit sheet, w_1, :cancelled) == Map.of_pairs([(paper, 12), (pens, 10)])
  expect sheet.catalog.items[pens].needed == 100_000
}

test "a delivery isn't checked in against another order that has taken its number" {
  (_, w_1) = after_sending()
  var sheet = w_office()
  expect close(edit sheet, w_1, came(0, 0)) fails CloseRefusal.not_on_record
  sheet.set_needed(paper, 20)
  send(edit sheet, acme)
  expect close(edit sheet, w_1, came(0, 0)) fails CloseRefusal.not_on_record
}

test "the list is split again around the pins, but only if something went back" {
  (sent, w_1) = after_sending()
  var sheet = sent

  // The pens would be cheaper at Brook, with the coffee.
  sheet.set_needed(pens, 10)
  sheet.plan.placement[pens] = acme
  (closing, is_pinned, split) = each(
    (came(3, 1), false, placed([pens], [coffee])),
    (came(0, 1), true, placed([paper, pens], [coffee])),
    (came(1, 1), false, placed([], [paper, pens, coffee])),
    (came(1, 1), true, placed([pens], [paper, coffee])),
  )

  if is_pinned { sheet.plan.pinned.add(pens) }
  _ = close(edit sheet, w_1, closing)
  expect sheet.plan.placement == split
}

type Event =
  | request(ItemNumber, Few)
  | send_to(SupplierNumber)
  | deliver(order: Few, cases: [Few; 6])
  | cancel(order: Few)
  | remove_item(ItemNumber)
  | remove_supplier(SupplierNumber)

// A plain account of each sent line, kept beside the worksheet.
data Promise { number: Text, item: ItemId, needed: Int, units: Int, is_open: Bool = true }

test "every unit that's asked for is on the list, awaited or delivered, and just one of those" (
  drawn: DrawnCatalog,
  events: List<Event>,
) {
  var sheet = Worksheet { catalog: drawn.catalog(), last_id: 6 }
  for _, edit item in sheet.catalog.items {
    for seller, edit offer in item.offers { offer.case_size = Int(seller) + 1 }
  }

  sheet.resplit()
  var unmet = sheet.catalog.items.map((_, item) => Int(item.needed))
  var promises = List<Promise>(), printouts = List<Printout>()
  for event in events {
    match event {
      :request(at, more) => if sheet.catalog.items.get(ItemId(at))?.needed is some(needed) {
        sheet.set_needed(ItemId(at), needed + more)
        sheet.resplit()
        unmet[at] += more
      }
      :send_to(at) => {
        shown = printout_of(sheet, SupplierId(at), march_1) else continue
        before = copy sheet
        bill = model.bill(sheet.catalog, sheet.plan.placement, SupplierId(at))
        expect mark_sent(edit sheet, SupplierId(at), shown)
          == (bill.lines > 0 and not bill.is_short)
        if sheet == before { continue }
        expect shown.total() == bill.goods + bill.delivery
        expect printouts.all(it => it.number != shown.number)
        printouts.push(shown)
        for item, seller in before.plan.placement {
          if seller != SupplierId(at) { continue }
          needed = before.catalog.items[item].needed
          units = Int(needed).ceil_div(at + 1) * (at + 1)
          promises.push(Promise { number: shown.number, item, needed, units })
        }
      }
      :deliver(at, _) | :cancel(at) => {
        if printouts.is_empty() { continue }
        opened = printouts[at % printouts.size]
        closing: Closing = if event is :deliver(_, cases) {
          :received(
            Map.of_pairs(opened.lines.map((id, it) => (id, min(cases[Int(id)], it.cases()))))
          )
        } else {
          :cancelled
        }

        if not promises.any(it => it.number == opened.number and it.is_open) {
          expect close(edit sheet, opened, closing) fails CloseRefusal.already_closed
        } else {
          _ = close(edit sheet, opened, closing)
        }

        for edit it in promises {
          if it.number != opened.number or not it.is_open { continue }
          it.is_open = false
          case_size = opened.lines[it.item].offer.case_size
          unmet[Int(it.item)] -= min(it.needed, closing.cases_of(it.item) * case_size)
        }
      }
      :remove_item(at) => if promises.any(it => it.item == ItemId(at) and it.is_open) {
        expect sheet.remove_item(ItemId(at)) fails
      } else {
        sheet.remove_item(ItemId(at))
        sheet.resplit()
      }
      :remove_supplier(at) => {
        sheet.remove_supplier(SupplierId(at))
        sheet.resplit()
      }
    }

    expect sheet.sent.orders.map((_, it) => it.printout) == printouts
    for id, item in sheet.catalog.items {
      open = promises.filter(it => it.item == id and it.is_open)
      expect item.needed + open.sum(it => it.needed) == unmet[Int(id)]
      expect (sheet.sent.on_order().get(id) else 0) == open.sum(it => it.units)
    }
  }

  expect json.try_decode<Worksheet>(json.encode(sheet)) == sheet
}
