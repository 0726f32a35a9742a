// Says whether the split could be better, and offers the moves that would make it so.
import icons { Icon }
import locale
import ../desk { item_name, money, supplier_name }
import ../rules/advice { Outcome, advise }
import ../rules/moves { Move, Suggestion, moves_between }
import ../rules/orders { Order, Placement, Split }
import ../rules/repairs { Repair }
import ../rules/tradeoffs { Tradeoff }
import ./wording

pub view AdvicePanel() {
  live advice = advise(desk.catalog, desk.plan)
  live short = short_orders(desk.split)

  <ul id="advice" class="advice" aria-label="Advice" tabindex="-1">
    for order in @short key order.supplier {
      <li class="short">
        <Icon name={icons.triangle_alert}/>
        <p>
          <strong>"{supplier_name(order.supplier)} is {wording.shortfall(order)}."</strong>
          if @advice.outcome == :plan_is_best {
            " Order more of something that they stock, or set its lines aside."
          } else if @advice.outcome == :cut_short and @advice.repair is none {
            " There were too many splits to try them all, so another may meet it."
          }
        </p>
      </li>
    }
    if @advice.repair is some(repair) { <RepairRow repair={repair}/> }
    for rank, suggestion in @advice.suggestions key rank {
      <SuggestionRow suggestion={suggestion}/>
    }
    if @advice.suggestions.is_empty() and @short.is_empty() {
      <Verdict outcome={@advice.outcome} has_tradeoff={@advice.tradeoff is not none}/>
    }
    if @advice.tradeoff is some(tradeoff) { <TradeoffRow tradeoff={tradeoff}/> }
    if @advice.outcome == :cut_short {
      <li class="cut-short"><Icon name={icons.hourglass}/><p>{wording.cut_short}</p></li>
    }
    if not desk.plan.pinned.is_empty() { <PinsRow/> }
  </ul>
}

// This is drawn when there's no suggestion and no order is short. A better split would then have
// been suggested, so `found_better` isn't expected, but it mustn't be called the cheapest if it
// comes.
view Verdict(outcome: Outcome, has_tradeoff: Bool) {
  live headline = match outcome {
    :plan_is_best if desk.plan.pinned.is_empty() =>
      "This is the cheapest split that meets every minimum."
    :plan_is_best => "This is the cheapest split that meets every minimum and keeps your pins."
    :cut_short | :found_better => if has_tradeoff {
      "No cheaper split was found that meets every minimum. There were too many to try them all."
    } else {
      "This is the cheapest split that was found. There were too many to try them all."
    }
  }

  <li class="verdict">
    <Icon name={icons.circle_check}/>
    <p>
      <strong>{@headline}</strong><br/>
      <span class="muted">
        "Drag a line to another supplier to see what it would do to both delivery charges."
      </span>
    </p>
  </li>
}

view SuggestionRow(suggestion: Suggestion) {
  fn make() {
    chosen = copy suggestion
    desk.change_unless_overtaken(sheet => chosen.make(sheet.catalog, edit sheet.plan))
  }

  <li class="suggestion">
    <Icon name={icons.lightbulb}/>
    <p>{describe(suggestion.placement)}</p>
    <button class="primary small" on.click={make()}>"Save {money(suggestion.saving)}"</button>
  </li>
}

view RepairRow(repair: Repair) {
  live left_short = short_orders(orders.split(desk.catalog, repair.placement))

  fn make() {
    chosen = copy repair
    desk.change_unless_overtaken(sheet => chosen.make(sheet.catalog, edit sheet.plan))
  }

  <li class="repair">
    <Icon name={icons.wrench}/>
    <p>
      "{describe(repair.placement)} That's {wording.difference(repair.added)} overall."
      for order in @left_short key order.supplier {
        " "
        <strong>"{supplier_name(order.supplier)} would then be {wording.shortfall(order)}."</strong>
      }
    </p>
    <button class="small" on.click={make()}>"Fix the shortfall"</button>
  </li>
}

view TradeoffRow(tradeoff: Tradeoff) {
  live left_short =
    tradeoff.shortfalls.map(it => "{supplier_name(it.supplier)} {money(it.amount)} short")

  fn make() {
    chosen = copy tradeoff
    desk.change_unless_overtaken(sheet => chosen.make(sheet.catalog, edit sheet.plan))
  }

  <li class="tradeoff">
    <Icon name={icons.scale}/>
    <p>
      "{describe_moves(tradeoff.moves)} "
      <strong>"That saves {money(tradeoff.saving)}, but leaves {locale.list(@left_short)}."</strong>
      " You'd have to order more there before sending."
    </p>
    <button class="small" on.click={make()}>"Leave it short"</button>
  </li>
}

view PinsRow() {
  live added = {
    var unpinned = copy desk.sheet
    unpinned.unpin_all()
    orders.split(unpinned.catalog, unpinned.plan.placement).total() - desk.split.total()
  }

  <li class="pins">
    <Icon name={icons.pin}/>
    <p>
      "You've pinned {desk.plan.pinned.size.with_noun("line", "lines")}."
      if @added != 0 {
        " With no pins, the total would be {wording.difference(@added)}."
      }
    </p>
    <button class="small" on.click={desk.change(sheet => sheet.unpin_all())}>"Unpin all"</button>
  </li>
}

fn short_orders(split: Split) -> List<Order> {
  split.orders.filter(order => order.status == :under_minimum)
}

fn describe(proposed: Placement) -> Text {
  describe_moves(moves_between(desk.catalog, desk.plan.placement, proposed))
}

// For example: Move “Pens” and “Tape” to Acme; “Paper” to Brook.
fn describe_moves(all_moves: [Move]) -> Text {
  parts = desk.catalog.suppliers.filter_map((id, supplier) => {
    names = all_moves.filter(move => move.to == id).map(move => "“{item_name(move.item)}”")
    if names.is_empty() { none } else { some("{locale.list(names)} to {supplier.name}") }
  })

  "Move {parts.join("; ")}."
}
