// The combined total, and how it compares with shopping by price alone.
import ../desk { money }
import ../rules/advice { each_where_cheapest }
import ../rules/orders
import ./wording

pub view Summary() {
  live total = desk.split.total()
  live goods = desk.split.orders.sum(order => order.goods)
  live by_price = orders.split(desk.catalog, each_where_cheapest(desk.catalog, desk.plan.placement))
  live saving = @by_price.total() - @total

  <section class="summary">
    <h2>"Delivered total"</h2>
    <p class="grand-total">{money(@total)}</p>
    <p class="breakdown muted">
      "{money(@goods)} of goods and {money(@total - @goods)} for delivery"
    </p>
    if @saving != 0 {
      <p class="comparison">
        <strong class={if @saving > 0 { "good" } else { "bad" }}>
          {wording.difference(-@saving)}
        </strong>
        " than buying each item where it's cheapest"
        if @by_price.lines_waiting() > 0 { ", which would miss a minimum" }
      </p>
    }
    if not desk.split.unplaced.is_empty() {
      <p class="muted">
        "Not counting {desk.split.unplaced.size.with_noun("unplaced item", "unplaced items")}"
      </p>
    }
  </section>
}
