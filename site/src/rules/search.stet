// Looks for the best split by branch and bound. It's proved to keep the pins and to place all else
// that's stocked, however soon it stops. That its split is the best is only tested. The same search
// looks for a split to offer as a tradeoff, which tradeoffs.stet then vets.
import ./catalog { Catalog, ItemId, Money, Terms }
import ./moves { Plan }
import ./orders { Placement, can_fill, can_order, line_for, supplier_of }
import ./scenario { Aim, Choice, Goal, Need, Scenario, Score }

// The search runs at each edit, so it stops after this many steps with the best that it has.
const usual_budget = 60_000

// Each scenario first gets a short try, since a good split found early rules out many others.
const first_try = 200

// `is_certain` says that the search ran to its end, so no placement is better.
pub data Found { placement: Placement, is_certain: Bool }

type Search {
  goal: Goal,
  terms: List<Terms>,
  best: Score,
  best_picks: List<Choice>,
  steps_left: Int = 0,
}

// Places every needed item that somebody stocks, leaving pinned ones alone. As few lines as
// possible wait on an order that's under its minimum, and after that the total is as low as
// possible. On a tie, the lines stay where they are.
pub fn best_placement(catalog: Catalog, plan: Plan, budget: Int = usual_budget) -> Found {
  // A pinned item stays with its supplier, or stays set aside.
  claim every item in plan.pinned { result.placement.get(item) == plan.placement.get(item) }

  // Any other is on an order, if it's needed and somebody stocks it.
  claim every item: ItemId {
    if can_order(catalog, item) and not plan.pinned.has(item) {
      supplier_of(catalog, result.placement, item) is not none
    }
  }

  terms = catalog.suppliers.map((_, supplier) => supplier.terms)
  needs = needs_of(catalog, plan)
  picks = needs.map(need => present_choice(catalog, plan, need) else need.choices[0])

  var search = Search {
    goal: :meet_minimums,
    terms,
    best: score_of(picks, terms),
    best_picks: picks,
  }

  is_certain = search.run(needs, budget)
  prove meets(search.best_picks, needs)
  prove every pick in search.best_picks { is_allowed(catalog, plan, pick) }

  var placement = plan.placement
  for at, pick in search.best_picks {
    invariant every done in search.best_picks[..at] {
      placement.get(done.item) is some(id) and can_fill(catalog, done.item, id)
    }

    placement[pick.item] = catalog.suppliers.key_at(pick.supplier)
  }

  Found { placement, is_certain }
}

// Of the splits that keep the pins and order the same items, for both a lower total and a lower
// cost to send, finds the one with the lowest cost to send and then the lowest total. If there's
// none, the lines stay where they are.
pub fn best_undercut(catalog: Catalog, plan: Plan, budget: Int = usual_budget) -> Found {
  terms = catalog.suppliers.map((_, supplier) => supplier.terms)
  needs = needs_of(catalog, plan).filter(need => present_choice(catalog, plan, need) is not none)
  present = needs.filter_map(need => present_choice(catalog, plan, need))
  now = score_to_send(goods_of(present, terms), terms)

  // No total is under 0, so only a lower cost to send can beat this.
  to_beat = Score { to_send: now.to_send, total: 0 }
  var search = Search { goal: :undercut(now.total), terms, best: to_beat, best_picks: present }
  search.nudge(needs, present)
  is_certain = search.run(needs, budget)
  search.nudge(needs, present)

  var placement = plan.placement
  for pick in search.best_picks {
    placement[pick.item] = catalog.suppliers.key_at(pick.supplier)
  }

  Found { placement, is_certain }
}

fn present_choice(catalog: Catalog, plan: Plan, need: Need) -> Choice? {
  current = plan.placement.get(need.choices[0].item)
  need.choices.first_where(it => catalog.suppliers.key_at(it.supplier) == current)
}

// The supplier can fill that line, and no pin forbids it.
spec fn is_allowed(catalog: Catalog, plan: Plan, choice: Choice) -> Bool {
  catalog.suppliers.keys().get(choice.supplier) is some(id)
    and can_fill(catalog, choice.item, id)
    and (not plan.pinned.has(choice.item) or plan.placement.get(choice.item) == id)
}

// Each need has one of its choices picked, and nothing else is picked.
spec fn meets(picks: [Choice], needs: [Need]) -> Bool {
  (every need in needs {
    any pick in picks { need.choices.has(pick) }
  })
    and every pick in picks {
      any need in needs { need.choices.has(pick) }
    }
}

// The picks are for the first needs, in order.
spec fn begins(picks: [Choice], needs: [Need]) -> Bool {
  picks.size <= needs.size and every at, pick in picks { needs[at].choices.has(pick) }
}

fn needs_of(catalog: Catalog, plan: Plan) -> List<Need> {
  claim every need in result {
    every choice in need.choices {
      choice.item == need.choices[0].item and is_allowed(catalog, plan, choice)
    }
  }

  claim every item: ItemId {
    if can_order(catalog, item) and not plan.pinned.has(item) {
      any need in result { need.choices[0].item == item }
    }
  }

  var needs = List<Need>()
  for item, _ in catalog.items {
    invariant every done, _ in catalog.items {
      if not _rest.has(done) and can_order(catalog, done) and not plan.pinned.has(done) {
        any need in needs { need.choices[0].item == done }
      }
    }

    choices = choices_for(catalog, plan, item)
    if not choices.is_empty() { needs.push(Need { choices }) }
  }

  needs
}

fn choices_for(catalog: Catalog, plan: Plan, item: ItemId) -> List<Choice> {
  claim every choice in result { choice.item == item and is_allowed(catalog, plan, choice) }
  claim if can_order(catalog, item) and not plan.pinned.has(item) { not result.is_empty() }

  var choices = List<Choice>()
  for supplier, id in catalog.suppliers.keys() {
    invariant if choices.is_empty() and not plan.pinned.has(item) {
      every tried in catalog.suppliers.keys()[..supplier] { not can_fill(catalog, item, tried) }
    }

    if plan.pinned.has(item) and plan.placement.get(item) != id { continue }
    line = line_for(catalog, item, id) else continue
    choices.push(Choice { item, supplier, cost: line.cost })
  }

  choices.sorted_by(it => it.cost)
}

fn score_of(picks: [Choice], terms: [Terms]) -> Score {
  var score = Score { waiting: 0, total: 0 }
  for supplier, offered in terms {
    lines = picks.filter(pick => pick.supplier == supplier)
    goods = lines.sum(line => line.cost)
    score.total += goods + offered.delivery_on(goods)
    if goods < offered.minimum { score.waiting += lines.size }
  }

  score
}

fn goods_of(picks: [Choice], terms: [Terms]) -> List<Money> {
  var goods: List<Money> = List.filled(terms.size, 0)
  for pick in picks { goods[pick.supplier] += pick.cost }
  goods
}

fn score_to_send(goods: [Money], terms: [Terms]) -> Score {
  var score = Score { total: 0 }
  for supplier, offered in terms {
    if goods[supplier] == 0 { continue }
    delivery = offered.delivery_on(goods[supplier])
    score.total += goods[supplier] + delivery
    score.to_send += max(goods[supplier], offered.minimum) + delivery
  }

  score
}

// Moves one line at a time while that lowers the cost to send, so that a search which is cut short
// misses nothing so plain. It also puts back any line that has left its `present` place for no
// gain.
fn Search.nudge(edit self, needs: [Need], present: [Choice]) {
  picked = Map.of(@best_picks, pick => (pick.item, pick))
  var picks = present.map(it => picked[it.item]), goods = goods_of(@best_picks, @terms)
  var is_settled = false
  while not is_settled {
    is_settled = true
    for at, need in needs {
      for choice in need.choices {
        if choice == picks[at] { continue }
        var after = copy goods
        after[picks[at].supplier] -= picks[at].cost
        after[choice.supplier] += choice.cost
        score = score_to_send(after, @terms)
        if @is_better(score) or (score == @best and choice == present[at]) {
          (@best, goods, is_settled) = (score, after, false)
          picks[at] = choice
        }
      }
    }
  }

  @best_picks = picks
}

// Goes round the scenarios, allowing each more steps every time. Returns true if all are settled.
fn Search.run(edit self, needs: [Need], budget: Int) -> Bool {
  claim @best_picks == old @best_picks or meets(@best_picks, needs)

  var unsettled = scenario.all_aims(@terms)
    .filter_map(aims => some((try @goal.rough_floor(needs, @terms, aims), aims)))
  unsettled.sort_by(((floor, _)) => floor)

  var allowance = first_try + needs.size, spent = 0

  // The cheapest scenarios are the hardest to meet, and could use up all the steps. So the minimums
  // are met first, in any way, and then a search that's cut short still has orders to send.
  for (floor, aims) in easiest_first(unsettled, @terms) {
    if floor.waiting >= @best.waiting or spent >= budget { break }
    spent += @attempt(needs, aims, allowance)
  }

  while not unsettled.is_empty() {
    for (floor, aims) in replace(edit unsettled, []) {
      if floor >= @best { break }
      if spent >= budget { return false }

      spent += @attempt(needs, aims, allowance)
      if @steps_left == 0 { unsettled.push((floor, aims)) }
    }

    allowance *= 4
  }

  true
}

// The scenarios that ask for nothing but minimums, with those that ask least first.
fn easiest_first(scenarios: [(Score, List<Aim>)], terms: [Terms]) -> List<(Score, List<Aim>)> {
  scenarios
    .filter(((_, aims)) => not aims.has(:deliver_free))
    .sorted_by(((floor, aims)) => (floor.waiting, scenario.goods_to_reach(terms, aims)))
}

// Explores one scenario for up to `allowance` steps. Returns the steps that it took, with its
// setup.
fn Search.attempt(edit self, needs: [Need], aims: [Aim], allowance: Int) -> Int {
  claim @best_picks == old @best_picks or meets(@best_picks, needs)

  @steps_left = allowance
  var picks = List<Choice>(), goods: List<Money> = List.filled(@terms.size, 0)
  @explore(Scenario(needs, @terms, aims), edit picks, edit goods)
  needs.size + allowance - @steps_left
}

// Tries each choice for the next need, unless nothing that follows could beat the best so far.
fn Search.explore(edit self, within: Scenario, edit picks: List<Choice>, edit goods: List<Money>) {
  proved require begins(picks, within.needs)
  claim picks == old picks
  claim @best_picks == old @best_picks
    or (@best_picks.size == within.needs.size and begins(@best_picks, within.needs))

  if @steps_left == 0 { return }
  @steps_left -= 1

  reachable = match @goal {
    :meet_minimums => within.floor(picks.size, goods)
    :undercut(limit) => within.floor_to_send(picks.size, goods, limit)
  }

  floor = reachable else return
  if floor >= @best { return }

  need = within.needs.get(picks.size) else return @consider(picks)

  // Until the minimums have been met somehow, the orders that lack the most are tried first.
  choices = if floor.waiting < @best.waiting {
    need.choices.sorted_by(it => -max(within.gap(it.supplier, goods), 0))
  } else {
    need.choices
  }

  for choice in choices {
    picks.push(choice)
    goods[choice.supplier] += choice.cost
    @explore(within, edit picks, edit goods)
    goods[choice.supplier] -= choice.cost
    picks.pop()
  }
}

fn Search.consider(edit self, picks: [Choice]) {
  score = match @goal {
    :meet_minimums => score_of(picks, @terms)
    :undercut(_) => score_to_send(goods_of(picks, @terms), @terms)
  }

  if @is_better(score) { (@best, @best_picks) = (score, picks) }
}

fn Search.is_better(self, score: Score) -> Bool {
  if @goal is :undercut(limit) and score.total >= limit { return false }
  score < @best
}
