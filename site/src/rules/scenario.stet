// A scenario settles in advance what each supplier's order has to reach. That fixes the delivery
// charges, so the search can tell early how little a half-made split could still come to.
import ./catalog { ItemId, Money, Terms }

pub type Aim = avoid | meet_minimum | deliver_free

// `supplier` is a position among the catalog's suppliers.
pub data Choice { item: ItemId, supplier: Size, cost: Money }

// An item that has to be bought somewhere. Its choices are in order, with the cheapest first.
pub data Need { choices: List<Choice> } where not choices.is_empty()

pub spec fn Need.narrows(self, wider: Need) -> Bool {
  every choice in @choices { wider.choices.has(choice) }
}

// A new split meets the minimums first. The other goal is the lowest cost to send among the splits
// whose total is under `limit`, and there an order that aims at its minimum may fall short of it.
pub type Goal = meet_minimums | undercut(limit: Money)

// A lower score is better. The goal decides what counts before the total: the lines that wait on an
// order under its minimum, or the cost to send. The other is left at 0.
pub data Score { waiting: Int = 0, to_send: Money = 0, total: Money }
pub Score is Ordered

// A need that could fill up a supplier's order, for `premium` more than its cheapest choice.
data Filler { position: Size, cost: Money, premium: Money }

pub type Scenario {
  pub readonly needs: List<Need>,
  aims: List<Aim>,
  terms: List<Terms>,
  waiting: Int,
  // The least that the needs from each position onward can cost.
  least_from: List<Money>,
  // The most that they can add to the orders that have something to reach.
  most_from: List<Money>,
  // Each supplier's fillers, with the best value first.
  fillers: List<List<Filler>>,
}

// Every combination of aims for these suppliers.
pub fn all_aims(terms: [Terms]) -> List<List<Aim>> {
  var combinations: List<List<Aim>> = [[]]
  for offered in terms {
    aims = Aim.all.filter(aim => aim != :deliver_free or offered.free_from is not none)
    combinations = combinations.flat_map(earlier => aims.map(aim => earlier + [aim]))
  }

  combinations
}

fn Aim.target(self, terms: Terms) -> Money {
  match self {
    :avoid => 0
    :meet_minimum => terms.minimum
    :deliver_free => max(terms.minimum, terms.free_from else 0)
  }
}

// The part of the target that an order has to reach even if it's left short.
fn Aim.threshold(self, terms: Terms) -> Money {
  if self == :deliver_free { terms.free_from else 0 } else { 0 }
}

pub fn goods_to_reach(terms: [Terms], aims: [Aim]) -> Money {
  var goods: Money = 0
  for supplier, aim in aims { goods += aim.target(terms[supplier]) }
  goods
}

// A score that no split with these aims can beat. It's rough, but needs no Scenario to be built.
pub fn rough_floor(needs: [Need], terms: [Terms], aims: [Aim]) -> Score {
  var floor = Score { waiting: 0, total: 0 }
  for supplier, aim in aims {
    if aim == :meet_minimum { floor.total += terms[supplier].delivery }
  }

  for need in needs {
    if need.choices.first_where(choice => aims[choice.supplier] != :avoid) is some(cheapest) {
      floor.total += cheapest.cost
    } else {
      floor.total += need.choices[0].cost
      floor.waiting += 1
    }
  }

  floor
}

// The rough floor for this goal. Returns none if these aims are no use to it.
pub fn Goal.rough_floor(self, needs: [Need], terms: [Terms], aims: [Aim]) -> Score? {
  floor = rough_floor(needs, terms, aims)
  :undercut(limit) = self else return floor

  // An order that can't be avoided is covered by the scenarios that aim at its minimum.
  if floor.waiting > 0 or floor.total >= limit { return none }
  Score { to_send: max(floor.total, goods_to_reach(terms, aims)), total: floor.total }
}

pub fn Scenario.new(all_needs: [Need], terms: [Terms], aims: [Aim]) -> Scenario {
  // A need may lose some of its choices, but none is lost or made up.
  claim every need in all_needs {
    any kept in result.needs { kept.narrows(need) }
  }

  claim every kept in result.needs {
    any need in all_needs { kept.narrows(need) }
  }

  // An avoided supplier gets only the lines that nobody else can take.
  var needs = all_needs.map(need => {
    choices = need.choices.filter(choice => aims[choice.supplier] != :avoid)
    if choices.is_empty() { need } else { Need { choices } }
  })

  // Forced lines and costly ones settle the most, so they're decided first.
  needs.sort_by(need => (need.choices.size > 1, -need.choices[0].cost))

  var least_from: List<Money> = List.filled(needs.size + 1, 0)
  var most_from: List<Money> = List.filled(needs.size + 1, 0)
  for position, need in reverse needs {
    dearest = need.choices.last_where(it => aims[it.supplier].target(terms[it.supplier]) > 0)
    most_from[position] = most_from[position + 1] + (dearest?.cost else 0)
    least_from[position] = least_from[position + 1] + need.choices[0].cost
  }

  fillers = List.filled_by(terms.size, supplier => fillers_for(needs, supplier))
  waiting = rough_floor(all_needs, terms, aims).waiting
  Scenario { needs, aims, terms, waiting, least_from, most_from, fillers }
}

fn fillers_for(needs: [Need], supplier: Int) -> List<Filler> {
  var fillers = List<Filler>()
  for position, need in needs {
    choice = need.choices.first_where(it => it.supplier == supplier) else continue
    fillers.push(Filler {
      position,
      cost: choice.cost,
      premium: choice.cost - need.choices[0].cost,
    })
  }

  fillers.sort_with((a, b) => a.rate() < b.rate())
  fillers
}

fn Filler.rate(self) -> F64 { F64(@premium.units) / F64(@cost.units) }

// A score that can't be beaten once the needs before `next` have given each supplier these `goods`.
// Returns none if the aims can no longer be met.
pub fn Scenario.floor(self, next: Int, goods: [Money]) -> Score? {
  var spent: Money = 0, missing: Money = 0, premiums: Money = 0
  for supplier in 0..@aims.size {
    spent += goods[supplier] + @least_delivery(supplier, goods[supplier])
    gap = @gap(supplier, goods)
    if gap > 0 {
      missing += gap
      premiums += try @least_premium(supplier, next, gap)
    }
  }

  // There may be enough left to close any one gap, but a line can't go toward two.
  if missing > @most_from[next] { return none }

  Score { waiting: @waiting, total: spent + max(@least_from[next] + premiums, missing) }
}

// The same for the cost to send, where a minimum may be missed at the price of its shortfall.
// Returns none if a threshold can no longer be reached, or the total can't stay under `limit`.
pub fn Scenario.floor_to_send(self, next: Int, goods: [Money], limit: Money) -> Score? {
  var spent: Money = 0, missing: Money = 0, premiums: Money = 0
  var required: Money = 0, required_premiums: Money = 0
  for supplier, aim in @aims {
    spent += goods[supplier] + @least_delivery(supplier, goods[supplier])
    gap = @gap(supplier, goods)
    if gap <= 0 { continue }
    premium = @least_premium(supplier, next, gap)
    missing += gap
    premiums += premium else gap - @all_fillers_save(supplier, next)

    to_free = aim.threshold(@terms[supplier]) - goods[supplier]
    if to_free > 0 {
      required += to_free
      required_premiums += try if to_free == gap {
        premium
      } else {
        @least_premium(supplier, next, to_free)
      }
    }
  }

  total = spent + max(@least_from[next] + required_premiums, required)
  if required > @most_from[next] or total >= limit { return none }
  Score { to_send: spent + max(@least_from[next] + premiums, missing), total }
}

// What the remaining fillers would take off a shortfall that they can't close, less their premiums.
fn Scenario.all_fillers_save(self, supplier: Int, next: Int) -> Money {
  @fillers[supplier].sum(it => if it.position < next { 0 } else { it.cost - it.premium })
}

// What this supplier's order still lacks for its aim. It's 0 or less once that's reached.
pub fn Scenario.gap(self, supplier: Int, goods: [Money]) -> Money {
  @aims[supplier].target(@terms[supplier]) - goods[supplier]
}

fn Scenario.least_delivery(self, supplier: Int, goods: Money) -> Money {
  match @aims[supplier] {
    :meet_minimum => @terms[supplier].delivery
    :avoid if goods > 0 => @terms[supplier].delivery_on(@fillers[supplier].sum(it => it.cost))
    :avoid | :deliver_free => 0
  }
}

// What it would cost to close a gap in an order, if part of a line could be bought.
fn Scenario.least_premium(self, supplier: Int, next: Int, gap: Money) -> Money? {
  var left = gap, premium: Money = 0
  for filler in @fillers[supplier] {
    if filler.position < next { continue }
    if filler.cost >= left {
      share = (filler.rate() * F64(left.units)).floor()
      return premium + Money.units(share.to_int_clamped(0, filler.premium.units))
    }

    left -= filler.cost
    premium += filler.premium
  }

  none
}
