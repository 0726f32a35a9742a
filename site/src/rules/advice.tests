import ./fixtures { brook, coffee, paper, pens, placed, small_catalog }
import ./model
import ./offices { Office, small_office }

test "the largest saving is suggested first, and only once" {
  advice = advise(small_catalog(), Plan { placement: placed([paper], [pens, coffee]) })
  expect advice.suggestions.map(it => (it.placement, it.saving))
    == [(placed([paper, pens], [coffee]), 8), (placed([], [paper, pens, coffee]), 3)]
  expect not advice.is_best and advice.repair is none
}

test "two lines are moved together when neither saves anything alone" {
  advice = advise(small_catalog(), Plan { placement: placed([], [paper, pens, coffee]) })
  expect advice.suggestions.map(it => (it.placement, it.saving))
    == [(placed([paper, pens], [coffee]), 5)]
}

test "the best plan gets no suggestions" {
  advice = advise(small_catalog(), Plan { placement: placed([paper, pens], [coffee]) })
  expect advice.suggestions.is_empty() and advice.is_best
}

test "meeting a minimum at a higher total is a repair, and not a suggestion" {
  var catalog = small_catalog()
  catalog.suppliers[brook].terms.minimum = 35
  advice = advise(catalog, Plan { placement: placed([paper, pens], [coffee]) })
  expect advice.suggestions.is_empty()
  expect advice.repair?.placement == placed([], [paper, pens, coffee]) and advice.repair?.added == 5
}

test "buying each item where it's cheapest covers just what's on order" {
  expect each_where_cheapest(small_catalog(), placed([pens], [paper])) == placed([paper], [pens])
}

// As on the page, all that can be ordered is, unless it's pinned.
fn fully_placed(seed: Int) -> Office {
  var office = small_office(seed)
  allowed = model.allowed_placements(office.catalog, office.plan)
  office.plan.placement = allowed[seed % allowed.size]
  office
}

test "a split is called the best just when it is, and otherwise one press makes it so" {
  set_time_limit(120s)
  for seed in 0..500 {
    Office { catalog, plan } = fully_placed(seed)
    best = model.allowed_placements(catalog, plan).map(it => model.rank(catalog, it)).min()
    now = model.rank(catalog, plan.placement)
    advice = advise(catalog, plan)
    expect advice.is_certain and advice.is_best == (now == best)

    var pressed = copy plan
    if advice.repair is some(repair) {
      expect repair.make(catalog, edit pressed)
      expect model.rank(catalog, pressed.placement) == best
      expect advice.suggestions.all(it => it.placement != repair.placement)
    } else if now != best and (now.0 == 0 or now.0 != best?.0) {
      // If as many lines would still wait, the best may move one to an order that isn't ready.
      expect pressed.follow(catalog, advice.suggestions[0])
      expect model.rank(catalog, pressed.placement) == best
    }
  }
}

test "a move of one line that's fit to suggest is left out only for three others" {
  set_time_limit(120s)
  for seed in 0..200 {
    Office { catalog, plan } = fully_placed(seed)
    suggested = advise(catalog, plan).suggestions
    for id, item in catalog.items {
      for to, _ in item.offers {
        fit = vet(catalog, plan, model.with_line(plan.placement, id, to)) else continue
        expect suggested.has(fit) or (suggested.size == 3 and suggested[2].saving >= fit.saving)
      }
    }
  }
}
