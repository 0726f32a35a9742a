// The top of an order's column: its status, its progress toward free delivery, and its sums.
import ../desk { money }
import ../rules/catalog { ItemId, Money, SupplierId }
import ../rules/moves { effect_of }
import ../rules/orders { Order }
import ./wording

// `held` is the line that's being dragged, if one is.
pub view OrderHead(order: Order, held: ItemId?) {
  <header>
    <h2>{desk.supplier_name(order.supplier)}</h2>
    <p class="standing">
      <Status order={order}/>
      if held is some(item) {
        <DropHint item={item} supplier={order.supplier}/>
      } else if order.status == :ready
          and order.delivery > 0
          and order.terms.free_from is some(threshold) {
        <small class="to-free">"{money(threshold - order.goods)} to free delivery"</small>
      }
    </p>
    <Gauge order={order}/>
    <dl>
      <dt>"Goods"</dt><dd>{money(order.goods)}</dd>
      <dt>"Delivery"</dt><dd>{wording.delivery(order)}</dd>
      <dt>"Total"</dt><dd>{money(order.total())}</dd>
    </dl>
  </header>
}

view Status(order: Order) {
  match order.status {
    :empty => <span class="badge">"No order"</span>
    :ready => <span class="badge success">"Ready"</span>
    :under_minimum => <span class="badge danger">{wording.shortfall(order)}</span>
  }
}

view DropHint(item: ItemId, supplier: SupplierId) {
  if desk.catalog.offer(item, supplier) is none {
    <small class="hint">"Doesn't stock it"</small>
  } else if effect_of(desk.catalog, desk.plan.placement, item, supplier) is some(effect) {
    <small class="hint" class.good={effect.added < 0} class.bad={effect.added > 0}>
      "{wording.difference(effect.added)} overall"
    </small>
  }
}

// A bar for the goods, with a mark at the minimum and another where delivery becomes free.
view Gauge(order: Order) {
  live terms = order.terms
  live full = max(max(order.goods, @terms.minimum), @terms.free_from else 0)

  <div class="gauge" aria-hidden="true">
    <div class="fill" style.width="{percent(order.goods, @full)}%"></div>
    if @terms.minimum > 0 {
      <div class="mark" style.left="{percent(@terms.minimum, @full)}%"></div>
    }
    if @terms.free_from is some(threshold) {
      <div class="mark" style.left="{percent(threshold, @full)}%"></div>
    }
  </div>
  <p class="marks">
    <span>
      if @terms.minimum > 0 { "Min. {money(@terms.minimum)}" } else { "No minimum" }
    </span>
    if @terms.free_from is some(threshold) { <span>"Free from {money(threshold)}"</span> }
  </p>
}

fn percent(part: Money, full: Money) -> Int {
  if full == 0 { 0 } else { part.units * 100 / full.units }
}
