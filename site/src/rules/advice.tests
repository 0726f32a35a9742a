import random
import ./fixtures { brook, coffee, paper, pens, placed, small_catalog }
import ./model
import ./offices { Office, draw_catalog, small_office }

test "the largest saving is suggested first, and only once" {
  advice = advise(small_catalog(), Plan { placement: placed([paper], [pens, coffee]) })
  expect advice.suggestions.map(it => (it.placement, it.saving))
    == [(placed([paper, pens], [coffee]), 8), (placed([], [paper, pens, coffee]), 3)]
  expect advice.outcome == :found_better and advice.repair is none
}

test "two lines are moved together when neither saves anything alone" {
  advice = advise(small_catalog(), Plan { placement: placed([], [paper, pens, coffee]) })
  expect advice.suggestions.map(it => (it.placement, it.saving))
    == [(placed([paper, pens], [coffee]), 5)]
}

test "the best plan gets no suggestions" {
  advice = advise(small_catalog(), Plan { placement: placed([paper, pens], [coffee]) })
  expect advice.suggestions.is_empty() and advice.outcome == :plan_is_best
}

test "meeting a minimum at a higher total is a repair, and not a suggestion" {
  var catalog = small_catalog()
  catalog.suppliers[brook].terms.minimum = 35
  advice = advise(catalog, Plan { placement: placed([paper, pens], [coffee]) })
  expect advice.suggestions.is_empty()
  expect advice.repair?.placement == placed([], [paper, pens, coffee]) and advice.repair?.added == 5
}

test "buying each item where it's cheapest covers just what's on order" {
  expect each_where_cheapest(small_catalog(), placed([pens], [paper])) == placed([paper], [pens])
}

// As on the page, all that can be ordered is, unless it's pinned.
fn fully_placed(seed: Int) -> Office {
  var office = small_office(seed)
  allowed = model.allowed_placements(office.catalog, office.plan)
  office.plan.placement = allowed[seed % allowed.size]
  office
}

test "a split is called the best just when it is, and otherwise one press makes it so" {
  set_time_limit(120s)
  for seed in 0..500 {
    Office { catalog, plan } = fully_placed(seed)
    best = model.allowed_placements(catalog, plan).map(it => model.rank(catalog, it)).min()
    now = model.rank(catalog, plan.placement)
    advice = advise(catalog, plan)
    expect advice.outcome == if now == best { :plan_is_best } else { :found_better }

    var pressed = copy plan
    if advice.repair is some(repair) {
      expect repair.make(catalog, edit pressed)
      expect model.rank(catalog, pressed.placement) == best
      expect advice.suggestions.all(it => it.placement != repair.placement)
    } else if now != best and (now.0 == 0 or now.0 != best?.0) {
      // If as many lines would still wait, the best may move one to an order that isn't ready.
      expect advice.suggestions[0].make(catalog, edit pressed)
      expect model.rank(catalog, pressed.placement) == best
    }
  }
}

test "a move of one line that's fit to suggest is left out only for three others" {
  set_time_limit(120s)
  for seed in 0..200 {
    Office { catalog, plan } = fully_placed(seed)
    suggested = advise(catalog, plan).suggestions
    for id, item in catalog.items {
      for to, _ in item.offers {
        fit = vet_suggestion(catalog, plan, model.with_line(plan.placement, id, to)) else continue
        expect suggested.has(fit) or (suggested.size == 3 and suggested[2].saving >= fit.saving)
      }
    }
  }
}

test "with no move to suggest, the best undercut is offered, and it does just what it says" {
  set_time_limit(120s)
  var offered = 0
  for seed in 0..2000 {
    Office { catalog, plan: drawn } = fully_placed(seed / 2)
    best = search.best_placement(catalog, drawn).placement
    plan = if seed % 2 == 0 { drawn } else { Plan { ..drawn, placement: best } }
    advice = advise(catalog, plan)
    ranks = model.undercuts(catalog, plan).map(it => model.rank_to_send(catalog, it))
    expect (advice.tradeoff is not none) == (advice.suggestions.is_empty() and not ranks.is_empty())

    tradeoff = advice.tradeoff else continue
    offered += 1
    var pressed = copy plan
    expect tradeoff.make(catalog, edit pressed)
    (to_send, total) = model.rank_to_send(catalog, pressed.placement)
    expect (to_send, total) == ranks.min()
    expect tradeoff.saving == model.rank(catalog, plan.placement).1 - total
    expect tradeoff.shortfalls.map(it => (it.supplier, it.amount))
      == catalog.suppliers.filter_map((id, supplier) => {
        owed = model.bill(catalog, pressed.placement, id)
        if owed.is_short { some((id, supplier.terms.minimum - owed.goods)) } else { none }
      })

    for id, _ in catalog.items {
      has_moved = pressed.placement.get(id) != plan.placement.get(id)
      expect pressed.pinned.has(id) == (has_moved or plan.pinned.has(id))
    }

    expect advise(catalog, pressed).tradeoff is none
  }

  expect offered > 100
}

test "with eight suppliers, a saving that leaves nothing short is suggested, whichever search finds it" {
  set_time_limit(120s)
  var found_late = 0
  for seed in 0..40 {
    var numbers = random.new(seed)
    catalog = draw_catalog(edit numbers, 8, 30)
    plan = Plan { placement: search.best_placement(catalog, Plan {}).placement }
    advice = advise(catalog, plan)
    expect advice.tradeoff?.shortfalls.size != 0
    undercut = search.best_undercut(catalog, plan).placement
    if advice.suggestions.any(it => it.placement == undercut) {
      expect advice.tradeoff is none
      found_late += 1
    }
  }

  expect found_late > 0
}
