// What the page has to say about a plan: the moves that it suggests, and a repair if it needs one.
import ./catalog { Catalog, Money }
import ./moves { Plan, Suggestion, effect_of, moved, vet }
import ./orders { Placement, split }
import ./search

const max_suggestions = 3

// A repair gets lines out from under a minimum. It may well cost more, so it's never a suggestion.
pub data Repair { placement: Placement, added: Money }

// `is_best` says that the search ran to its end, and found nothing better than the plan.
pub data Advice { suggestions: List<Suggestion>, repair: Repair?, is_best: Bool }

pub fn advise(catalog: Catalog, plan: Plan) -> Advice {
  // Every suggestion lowers the combined total, delivery included, by just the saving that it
  // names.
  claim every it in result.suggestions {
    0 < it.saving == split(catalog, plan.placement).total() - split(catalog, it.placement).total()
  }

  claim every it in result.suggestions { vet(catalog, plan, it.placement) is not none }

  best = search.best_placement(catalog, plan)
  proposals = [best.placement] + single_moves(catalog, plan).filter(it => it != best.placement)

  var suggestions = List<Suggestion>()
  for proposed in proposals {
    if suggestions.size == max_suggestions { break }
    if vet(catalog, plan, proposed) is some(suggestion) { suggestions.push(suggestion) }
  }

  is_best = best.is_certain and best.placement == plan.placement
  Advice { suggestions, repair: as_repair(catalog, plan, best.placement), is_best }
}

// The placements that are one move away and cheaper, with the cheapest first.
fn single_moves(catalog: Catalog, plan: Plan) -> List<Placement> {
  var found = List<(Money, Placement)>()
  for id, item in catalog.items {
    for to, _ in item.offers {
      effect = effect_of(catalog, plan.placement, id, to) else continue
      if effect.added < 0 { found.push((effect.added, moved(plan.placement, id, to))) }
    }
  }

  found.sorted_by(((added, _)) => added).map(((_, placement)) => placement)
}

fn as_repair(catalog: Catalog, plan: Plan, proposed: Placement) -> Repair? {
  before = split(catalog, plan.placement)
  after = split(catalog, proposed)
  if after.lines_waiting() >= before.lines_waiting() { return none }
  if vet(catalog, plan, proposed) is not none { return none }

  Repair { placement: proposed, added: after.total() - before.total() }
}

// What someone would do without this page: buy each ordered item wherever its cases cost least.
pub fn each_where_cheapest(catalog: Catalog, placement: Placement) -> Placement {
  var naive: Placement = Map()
  for id, item in catalog.items {
    if orders.supplier_of(catalog, placement, id) is none { continue }
    stockists = catalog.suppliers.keys().filter(supplier => item.offers.has(supplier))
    naive[id] = stockists.min_by(it => item.offers[it].cost_of(item.needed)) else continue
  }

  naive
}
