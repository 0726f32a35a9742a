import ./fixtures { brook, coffee, paper, pens, placed, small_catalog }

// Brook's coffee comes to $34, which is a dollar short.
fn short_catalog() -> Catalog {
  var catalog = small_catalog()
  catalog.suppliers[brook].terms.minimum = 35
  catalog
}

fn short_plan() -> Plan { Plan { placement: placed([paper, pens], [coffee]) } }

fn all_to_brook() -> Repair {
  vet_repair(short_catalog(), short_plan(), placed([], [paper, pens, coffee]))
    else panic("that meets Brook's minimum")
}

test "a repair makes its own placement, even if a search would find another" {
  var plan = short_plan()
  repair = vet_repair(short_catalog(), plan, placed([paper], [pens, coffee]))
    else panic("that meets Brook's minimum")
  expect repair.added == 8 and repair.make(short_catalog(), edit plan)
  expect plan.placement == placed([paper], [pens, coffee])
}

test "leaving out the line that waits isn't a repair" {
  expect vet_repair(short_catalog(), short_plan(), placed([paper, pens], [])) is none
}

test "a repair isn't made once its price has changed" {
  var catalog = short_catalog(), plan = short_plan()
  catalog.items[paper].offers[brook].case_price = each(25.99, 26.01)
  expect not all_to_brook().make(catalog, edit plan)
}

test "a repair isn't made once one of its lines has been pinned" {
  var plan = Plan { ..short_plan(), pinned: Set.of([pens]) }
  expect not all_to_brook().make(short_catalog(), edit plan)
}
