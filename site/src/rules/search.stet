// Looks for the best split by branch and bound. None of this is proved, and it needn't be: it only
// proposes a placement, from which orders.stet makes the orders.
import ./catalog { Catalog, Money, Terms }
import ./moves { Plan }
import ./orders { Placement, line_for }
import ./scenario { Aim, Choice, Need, Scenario, Score }

// The search runs at each edit, so it stops after this many steps with the best that it has.
const usual_budget = 60_000

// Each scenario first gets a short try, since a good split found early rules out many others.
const first_try = 200

// `is_certain` says that the search ran to its end, so no placement is better.
pub data Found { placement: Placement, is_certain: Bool }

type Search { terms: List<Terms>, best: Score, best_picks: List<Choice>, steps_left: Int = 0 }

// Places every needed item that somebody stocks, leaving pinned ones alone. As few lines as
// possible wait on an order that's under its minimum, and after that the total is as low as
// possible. On a tie, the lines stay where they are.
pub fn best_placement(catalog: Catalog, plan: Plan, budget: Int = usual_budget) -> Found {
  terms = catalog.suppliers.map((_, supplier) => supplier.terms)
  needs = needs_of(catalog, plan)
  picks = needs.map(need => {
    current = plan.placement.get(need.choices[0].item)
    need.choices.first_where(it => catalog.suppliers.key_at(it.supplier) == current)
      else need.choices[0]
  })

  var search = Search { terms, best: score_of(picks, terms), best_picks: picks }
  is_certain = search.run(needs, budget)

  var placement = plan.placement
  for pick in search.best_picks {
    placement[pick.item] = catalog.suppliers.key_at(pick.supplier)
  }

  Found { placement, is_certain }
}

fn needs_of(catalog: Catalog, plan: Plan) -> List<Need> {
  var needs = List<Need>()
  for item, _ in catalog.items {
    var choices = List<Choice>()
    for supplier, id in catalog.suppliers.keys() {
      if plan.pinned.has(item) and plan.placement.get(item) != id { continue }
      line = line_for(catalog, item, id) else continue
      choices.push(Choice { item, supplier, cost: line.cost })
    }

    if not choices.is_empty() {
      needs.push(Need { choices: choices.sorted_by(it => it.cost) })
    }
  }

  needs
}

fn score_of(picks: [Choice], terms: [Terms]) -> Score {
  var score = Score { waiting: 0, total: 0 }
  for supplier, offered in terms {
    lines = picks.filter(pick => pick.supplier == supplier)
    goods = lines.sum(line => line.cost)
    score.total += goods + offered.delivery_on(goods)
    if goods < offered.minimum { score.waiting += lines.size }
  }

  score
}

// Goes round the scenarios, allowing each more steps every time. Returns true if all are settled.
fn Search.run(edit self, needs: [Need], budget: Int) -> Bool {
  var unsettled =
    scenario.all_aims(@terms).map(aims => (scenario.rough_floor(needs, @terms, aims), aims))
  unsettled.sort_by(((floor, _)) => floor)

  var allowance = first_try + needs.size, spent = 0

  // The cheapest scenarios are the hardest to meet, and could use up all the steps. So the minimums
  // are met first, in any way, and then a search that's cut short still has orders to send.
  for (floor, aims) in easiest_first(unsettled, @terms) {
    if floor.waiting >= @best.waiting or spent >= budget { break }
    spent += @attempt(needs, aims, allowance)
  }

  while not unsettled.is_empty() {
    for (floor, aims) in replace(edit unsettled, []) {
      if floor >= @best { break }
      if spent >= budget { return false }

      spent += @attempt(needs, aims, allowance)
      if @steps_left == 0 { unsettled.push((floor, aims)) }
    }

    allowance *= 4
  }

  true
}

// The scenarios that ask for nothing but minimums, with those that ask least first.
fn easiest_first(scenarios: [(Score, List<Aim>)], terms: [Terms]) -> List<(Score, List<Aim>)> {
  scenarios
    .filter(((_, aims)) => not aims.has(:deliver_free))
    .sorted_by(((floor, aims)) => (floor.waiting, scenario.goods_to_reach(terms, aims)))
}

// Explores one scenario for up to `allowance` steps. Returns the steps that it took, with its
// setup.
fn Search.attempt(edit self, needs: [Need], aims: [Aim], allowance: Int) -> Int {
  @steps_left = allowance
  var picks = List<Choice>(), goods: List<Money> = List.filled(@terms.size, 0)
  @explore(Scenario(needs, @terms, aims), edit picks, edit goods)
  needs.size + allowance - @steps_left
}

// Tries each choice for the next need, unless nothing that follows could beat the best so far.
fn Search.explore(edit self, within: Scenario, edit picks: List<Choice>, edit goods: List<Money>) {
  if @steps_left == 0 { return }
  @steps_left -= 1

  floor = within.floor(picks.size, goods) else return
  if floor >= @best { return }

  need = within.needs.get(picks.size) else return @consider(picks)
  for choice in need.choices {
    picks.push(choice)
    goods[choice.supplier] += choice.cost
    @explore(within, edit picks, edit goods)
    goods[choice.supplier] -= choice.cost
    picks.pop()
  }
}

fn Search.consider(edit self, picks: [Choice]) {
  score = score_of(picks, @terms)
  if score < @best { (@best, @best_picks) = (score, picks) }
}
