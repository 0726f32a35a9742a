import ./moves { Plan }
import ./orders { split }
import ./search

test "the example has thirty items, and one that nobody stocks" {
  sheet = example()
  found = split(sheet.catalog, sheet.plan.placement)
  expect found.orders.sum(order => order.lines.size) == 29 and found.unplaced.size == 1
  expect search.best_placement(sheet.catalog, Plan {}).is_certain
}
