// What the page has to say about a plan: the moves that it suggests, a repair if it needs one, and
// a tradeoff if a minimum isn't worth its price.
import ./catalog { Catalog, Item, Money, SupplierId }
import ./moves { Plan, Suggestion, moved, moves_between, vet_suggestion }
import ./orders { Order, Placement, split, supplier_of }
import ./repairs { Repair, vet_repair }
import ./search
import ./tradeoffs { Tradeoff, vet_tradeoff }

const max_suggestions = 3

// How the search for a better split ended. Unless it was cut short, it either found one, or showed
// that the plan is the best.
pub type Outcome = cut_short | found_better | plan_is_best

pub data Advice {
  suggestions: List<Suggestion>,
  repair: Repair?,
  tradeoff: Tradeoff?,
  outcome: Outcome,
}

pub fn advise(catalog: Catalog, plan: Plan) -> Advice {
  // Every suggestion lowers the combined total, delivery included, by just the saving that it
  // names.
  claim every it in result.suggestions {
    0 < it.saving == split(catalog, plan.placement).total() - split(catalog, it.placement).total()
  }

  // It does no harm, and `Suggestion.make` won't refuse it.
  claim every it in result.suggestions { it.holds_for(catalog, plan) }

  // A repair costs what it says, and `Repair.make` won't refuse it.
  claim if result.repair is some(it) { it.holds_for(catalog, plan) }

  // A tradeoff comes only with no move to suggest, and `Tradeoff.make` won't refuse it.
  claim if result.tradeoff is some(it) {
    result.suggestions.is_empty() and it.holds_for(catalog, plan)
  }

  best = search.best_placement(catalog, plan)
  proposals = [best.placement] + single_moves(catalog, plan).filter(it => it != best.placement)

  var suggestions = List<Suggestion>()
  for proposed in proposals {
    if suggestions.size == max_suggestions { break }
    if vet_suggestion(catalog, plan, proposed) is some(suggestion) { suggestions.push(suggestion) }
  }

  var tradeoff: Tradeoff? = none
  if suggestions.is_empty() {
    undercut = search.best_undercut(catalog, plan).placement
    tradeoff = vet_tradeoff(catalog, plan, moves_between(catalog, plan.placement, undercut))

    // If the first search was cut short, this one may find a saving that leaves nothing short.
    if tradeoff?.shortfalls.size == 0
        and vet_suggestion(catalog, plan, undercut) is some(suggestion) {
      suggestions.push(suggestion)
      tradeoff = none
    }
  }

  is_suggested = suggestions.any(it => it.placement == best.placement)
  repair = if is_suggested { none } else { vet_repair(catalog, plan, best.placement) }
  Advice { suggestions, repair, tradeoff, outcome: outcome_of(best, plan) }
}

fn outcome_of(best: search.Found, plan: Plan) -> Outcome {
  if not best.is_certain { return :cut_short }
  if best.placement == plan.placement { :plan_is_best } else { :found_better }
}

// The moves of one line that look cheaper, with the best first. Only two orders change, so this is
// much quicker than splitting the list again for each move.
fn single_moves(catalog: Catalog, plan: Plan) -> List<Placement> {
  current = split(catalog, plan.placement).orders
  var found = List<(Money, Placement)>()
  for from in current {
    for line in from.lines {
      for to in current {
        if to.supplier == from.supplier { continue }
        there = orders.line_for(catalog, line.item, to.supplier) else continue
        added = added_by(from, -line.cost) + added_by(to, there.cost)
        if added < 0 {
          found.push((added, moved(plan.placement, line.item, to.supplier)))
        }
      }
    }
  }

  found.sorted_by(((added, _)) => added).map(((_, placement)) => placement)
}

fn added_by(order: Order, goods: Money) -> Money {
  goods + order.terms.delivery_on(order.goods + goods) - order.delivery
}

// What someone would do without this page: buy each ordered item wherever its cases cost least.
pub fn each_where_cheapest(catalog: Catalog, placement: Placement) -> Placement {
  // It buys just what's on order, each at its lowest cost, and moves no line that's already there.
  claim every id, item in catalog.items {
    if supplier_of(catalog, placement, id) is some(now) {
      result.get(id) is some(to)
        and is_cheapest(catalog, item, to)
        and (to == now or not is_cheapest(catalog, item, now))
    } else {
      not result.has(id)
    }
  }

  var naive: Placement = Map()
  for id, item in catalog.items {
    invariant every done, listed in catalog.items {
      if not _rest.has(done) and supplier_of(catalog, placement, done) is some(was) {
        naive.get(done) is some(to)
          and is_cheapest(catalog, listed, to)
          and (to == was or not is_cheapest(catalog, listed, was))
      } else {
        not naive.has(done)
      }
    }

    now = supplier_of(catalog, placement, id) else continue
    stockists = catalog.suppliers.keys().filter(supplier => item.offers.has(supplier))
    naive[id] =
      stockists.min_by(it => (item.offers[it].cost_of(item.needed), it != now)) else continue
  }

  naive
}

spec fn is_cheapest(catalog: Catalog, item: Item, supplier: SupplierId) -> Bool {
  offer = item.offers.get(supplier) else return false
  catalog.suppliers.has(supplier) and every rival, _ in catalog.suppliers {
    if item.offers.get(rival) is some(other) {
      offer.cost_of(item.needed) <= other.cost_of(item.needed)
    }
  }
}
