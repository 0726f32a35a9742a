import ./fixtures { brook, coffee, globe, paper, pens, placed, small_catalog, tape }

test "each order adds up its cases and its delivery" {
  found = split(small_catalog(), placed([paper], [pens, coffee]))
  expect found.orders.map(order => (order.goods, order.delivery)) == [(45, 10), (40, 6)]
  expect found.orders[0].lines.map(line => (line.cases, line.spare())) == [(3, 3)]
  expect found.total() == 101
}

test "an item is unplaced if it has no supplier, or one that doesn't stock it" {
  expect split(small_catalog(), placed([paper, coffee], [])).unplaced == [pens, coffee, globe]
}

test "an item that isn't needed is neither ordered nor unplaced" {
  found = split(small_catalog(), placed([tape], [paper, pens, coffee]))
  expect found.orders[0].status == :empty and found.orders[0].total() == 0
  expect found.unplaced == [globe]
}

test "an order is ready from exactly its minimum, and delivery doesn't count toward that" {
  var catalog = small_catalog()
  catalog.suppliers[brook].terms.minimum = 34
  expect order_for(catalog, placed([], [coffee]), brook).status == :ready
  catalog.suppliers[brook].terms.minimum = 34.01
  expect order_for(catalog, placed([], [coffee]), brook).status == :under_minimum
}
