import ./fixtures { acme, brook, coffee, item_of, placed, tape, toner, toner_catalog }

const toner_to_acme = Move { item: toner, from: brook, to: acme }

fn both_at_brook() -> Plan { Plan { placement: placed([], [coffee, toner]) } }

fn offered() -> Tradeoff {
  vet_tradeoff(toner_catalog(), both_at_brook(), [toner_to_acme]) else panic("that saves $355")
}

test "a tradeoff names its saving and its shortfall, and pins just the line that it moves" {
  expect offered().saving == 355
    and offered().shortfalls == [Shortfall { supplier: brook, amount: 1 }]
  var plan = both_at_brook()
  expect offered().make(toner_catalog(), edit plan)
  expect plan == Plan { placement: placed([toner], [coffee]), pinned: Set.of([toner]) }
}

test "a tradeoff has to save more than it leaves short" {
  expect vet_tradeoff(toner_catalog(at_brook: 46), both_at_brook(), [toner_to_acme]) is none
  expect vet_tradeoff(toner_catalog(at_brook: 46.01), both_at_brook(), [toner_to_acme])?.saving
    == 1.01
}

test "leaving an item out isn't a tradeoff" {
  to_nowhere = Move { item: coffee, from: brook, to: acme }
  expect vet_tradeoff(toner_catalog(), both_at_brook(), [to_nowhere]) is none
}

type Change = saving | shortfall | no_shortfall | pin | made | stock

test "a tradeoff isn't made once anything that it says is untrue" {
  var catalog = toner_catalog(), plan = both_at_brook()
  match each(Change.all) {
    :saving => catalog.items[toner].offers[acme].case_price = 44.99
    :shortfall => catalog.suppliers[brook].terms.minimum = 100.01
    :no_shortfall => catalog.items[coffee].needed = 2
    :pin => plan.pinned.add(toner)
    :made => plan.placement[toner] = acme
    :stock => catalog.items[toner].offers.swap_remove(acme)
  }

  before = copy plan
  expect not offered().make(catalog, edit plan) and plan == before
}

test "a tradeoff that's still true is made, and leaves alone a line that's been added since" {
  var catalog = toner_catalog(), plan = both_at_brook()
  catalog.items[tape] = item_of("Tape", 1, [(acme, 1, 9)])
  plan.placement[tape] = acme
  expect offered().make(catalog, edit plan)
  expect plan == Plan { placement: placed([toner, tape], [coffee]), pinned: Set.of([toner]) }
}
