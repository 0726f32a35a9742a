// The orders side by side, with the unplaced items after them.
import ../desk
import ./effect_bar { EffectBar }
import ./line_card { LineCard }
import ./order_head { OrderHead }

pub view Board() {
  <div class="board">
    for order in desk.split.orders key order.supplier {
      <section class="order tint-{desk.tint(order.supplier)}">
        <OrderHead order={order}/>
        <ul class="lines">
          for line in order.lines key line.item { <li><LineCard id={line.item}/></li> }
        </ul>
      </section>
    }
    <section class="unplaced">
      <header>
        <h2>"Unplaced"</h2>
        <p class="muted">"Needed, but on no order and not in the total."</p>
      </header>
      <ul class="lines">
        for id in desk.split.unplaced { <li><LineCard id={id}/></li> }
      </ul>
    </section>
  </div>
  if desk.last_move is some(effect) { <EffectBar effect={effect} is_made={true}/> }
}
