import ./fixtures { brook, coffee, paper, pens, placed, small_catalog }

test "the largest saving is suggested first, and only once" {
  advice = advise(small_catalog(), Plan { placement: placed([paper], [pens, coffee]) })
  expect advice.suggestions.map(it => (it.placement, it.saving))
    == [(placed([paper, pens], [coffee]), 8), (placed([], [paper, pens, coffee]), 3)]
  expect not advice.is_best and advice.repair is none
}

test "two lines are moved together when neither saves anything alone" {
  advice = advise(small_catalog(), Plan { placement: placed([], [paper, pens, coffee]) })
  expect advice.suggestions.map(it => (it.placement, it.saving))
    == [(placed([paper, pens], [coffee]), 5)]
}

test "the best plan gets no suggestions" {
  advice = advise(small_catalog(), Plan { placement: placed([paper, pens], [coffee]) })
  expect advice.suggestions.is_empty() and advice.is_best
}

test "meeting a minimum at a higher total is a repair, and not a suggestion" {
  var catalog = small_catalog()
  catalog.suppliers[brook].terms.minimum = 35
  advice = advise(catalog, Plan { placement: placed([paper, pens], [coffee]) })
  expect advice.suggestions.is_empty()
  expect advice.repair == Repair { placement: placed([], [paper, pens, coffee]), added: 5 }
}

test "buying each item where it's cheapest covers just what's on order" {
  expect each_where_cheapest(small_catalog(), placed([pens], [paper])) == placed([paper], [pens])
}
