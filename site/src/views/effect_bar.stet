// A bar at the foot of the window, which shows what a move does to both delivery charges.
import icons { Icon }
import ../desk { item_name, supplier_name }
import ../rules/moves { Effect, OrderChange }
import ./wording

// `is_made` is false while the line is still being dragged.
pub view EffectBar(effect: Effect, is_made: Bool) {
  <aside class="effect dark" class.made={is_made} role="status">
    <p>
      <small>{item_name(effect.item)}</small>
      <strong>{destination(effect, is_made)}</strong>
    </p>
    for change in effect.orders key change.after.supplier { <DeliveryChange change={change}/> }
    <p>
      <small>"Delivered total"</small>
      // Leaving a line out makes the total smaller, but isn't a saving.
      <strong class.good={effect.added < 0 and effect.to is not none} class.bad={effect.added > 0}>
        {wording.difference(effect.added)}
      </strong>
    </p>
    if is_made {
      <div class="row">
        <button class="primary small" on.click={desk.step_back()}>"Undo move"</button>
        <button class="ghost icon small" aria-label="Close" on.click={desk.dismiss_last_move()}>
          <Icon name={icons.x}/>
        </button>
      </div>
    }
  </aside>
}

fn destination(effect: Effect, is_made: Bool) -> Text {
  to = effect.to else return if is_made { "Set aside" } else { "If set aside" }
  "{if is_made { "Moved" } else { "If moved" }} to {supplier_name(to)}"
}

view DeliveryChange(change: OrderChange) {
  live before = wording.delivery(change.before)
  live after = wording.delivery(change.after)

  <p class="tint-{desk.tint(change.after.supplier)}">
    <small><span class="dot"></span>"{supplier_name(change.after.supplier)} delivery"</small>
    <strong>
      if @before == @after { "{@after}, as before" } else { "{@before} → {@after}" }
    </strong>
    if change.after.status == :under_minimum {
      <small class="bad">{wording.shortfall(change.after)}</small>
    }
  </p>
}
