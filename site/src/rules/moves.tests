import ./fixtures { acme, brook, coffee, paper, pens, placed, small_catalog }
import ./model
import ./offices { Office, small_office }

fn each_where_cheapest() -> Plan { Plan { placement: placed([paper], [pens, coffee]) } }

test "a move's effect has both delivery charges, and the change in the total" {
  effect = effect_of(small_catalog(), placed([paper], [pens, coffee]), pens, acme)
    else panic("Acme has pens")
  expect effect.orders.map(it => (it.before.delivery, it.after.delivery)) == [(6, 6), (10, 0)]
  expect effect.added == -8
}

test "the two orders that a move shows account for all that it changes" (seed: Int) {
  Office { catalog, plan } = small_office(seed)
  for item, _ in catalog.items {
    for to in catalog.suppliers.keys().map(id => some(id)) + [none] {
      effect = effect_of(catalog, plan.placement, item, to) else continue
      proposed = moved(plan.placement, item, to)
      for change in effect.orders {
        expect as_bill(change.before) == model.bill(catalog, plan.placement, change.before.supplier)
        expect as_bill(change.after) == model.bill(catalog, proposed, change.before.supplier)
      }

      expect (effect.item, effect.to) == (item, to)
      expect effect.added == effect.orders.sum(it => it.after.total() - it.before.total())
      expect effect.added == model.rank(catalog, proposed).1 - model.rank(catalog, plan.placement).1
    }
  }
}

fn as_bill(order: Order) -> model.Bill {
  is_short = order.status == :under_minimum
  model.Bill { lines: order.lines.size, goods: order.goods, delivery: order.delivery, is_short }
}

test "there's no move to a supplier that lacks the item, or that already has the line" {
  placement = placed([paper], [pens, coffee])
  expect effect_of(small_catalog(), placement, coffee, acme) is none
  expect effect_of(small_catalog(), placement, coffee, brook) is none
}

test "dearer pens are suggested, since they earn free delivery" {
  expect vet_suggestion(
    small_catalog(),
    each_where_cheapest(),
    placed([paper, pens], [coffee]),
  )?.saving == 8
}

test "a move that only breaks even isn't suggested" {
  var catalog = small_catalog()
  catalog.suppliers[acme].terms.delivery = 2
  expect vet_suggestion(catalog, each_where_cheapest(), placed([paper, pens], [coffee])) is none
}

test "leaving an item out isn't a saving" {
  expect vet_suggestion(small_catalog(), each_where_cheapest(), placed([], [pens, coffee])) is none
}

test "a saving that takes an order under its minimum isn't suggested" {
  var catalog = small_catalog()
  catalog.suppliers[brook].terms.minimum = 35
  expect vet_suggestion(catalog, each_where_cheapest(), placed([paper, pens], [coffee])) is none
}

test "a pinned line isn't moved" {
  plan = Plan { ..each_where_cheapest(), pinned: Set.of([pens]) }
  expect vet_suggestion(small_catalog(), plan, placed([paper, pens], [coffee])) is none
}

test "a suggestion isn't made once a new price has spoiled it" {
  var catalog = small_catalog(), plan = each_where_cheapest()
  suggestion =
    vet_suggestion(catalog, plan, placed([paper, pens], [coffee])) else panic("that saves $8")
  catalog.items[pens].offers[acme].case_price = 20
  expect not suggestion.make(catalog, edit plan)
  expect suggestion.make(small_catalog(), edit plan)
  expect plan.placement == placed([paper, pens], [coffee])
}

test "a suggestion isn't made once it would save some other amount" {
  var catalog = small_catalog(), plan = each_where_cheapest()
  suggestion =
    vet_suggestion(catalog, plan, placed([paper, pens], [coffee])) else panic("that saves $8")
  catalog.items[pens].offers[acme].case_price = each(7.99, 15.99)
  expect not suggestion.make(catalog, edit plan)
}
