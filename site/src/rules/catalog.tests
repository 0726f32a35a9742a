test "a quantity is rounded up to whole cases" {
  dozen = Offer { case_size: 12, case_price: 4.50 }
  expect [0, 1, 12, 13, 24].map(needed => dozen.cases_for(needed)) == [0, 1, 1, 2, 2]
  expect dozen.cost_of(13) == 9.00
}

test "delivery is free from exactly the threshold, and for an empty order" {
  terms = Terms { delivery: 8.95, free_from: 50 }
  expect terms.delivery_on(0) == 0
  expect terms.delivery_on(49.99) == 8.95
  expect terms.delivery_on(50) == 0
}

test "delivery is always charged if there's no threshold" {
  terms = Terms { delivery: 8.95 }
  expect terms.delivery_on(5000) == 8.95
}
