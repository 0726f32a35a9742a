// The orders side by side, with the unplaced items after them. Lines are dragged between them.
import extra/sortable
import widgets/toasts
import ../desk { item_name, supplier_name }
import ../rules/catalog { ItemId, SupplierId }
import ../rules/moves { effect_of }
import ./effect_bar { EffectBar }
import ./line_card { LineCard }
import ./order_head { OrderHead }

pub view Board() {
  live lists =
    desk.split.orders.map(order => order.lines.map(line => line.item)) + [desk.split.unplaced]
  live board = sortable.board(@lists, id => id, id => item_name(id), on.move: drop(value))
  live held = @board.planned?.id
  live preview = if @board.planned is some(move) {
    effect_of(desk.catalog, desk.plan.placement, move.id, supplier_at(move.to.list))
  } else {
    none
  }

  <div class="board">
    for column, order in desk.split.orders key order.supplier {
      change = @preview?.orders.first_where(it => it.after.supplier == order.supplier)
      is_closed = @held is some(item) and desk.catalog.offer(item, order.supplier) is none
      <section class="order tint-{desk.tint(order.supplier)}" class.closed={is_closed}>
        <OrderHead order={change?.after else order} held={@held}/>
        <sortable.Column
          board={@board}
          index={column}
          label={supplier_name(order.supplier)}
          class="lines"
        >
          view row(id) {
            <LineCard id={id} bound_for={if @held == id { @preview?.to } else { none }}/>
          }
        </sortable.Column>
      </section>
    }
    <section class="unplaced">
      <header>
        <h2>"Unplaced"</h2>
        <p class="muted">
          "Needed, but on no order and not in the total. Drop a line here to set it aside."
        </p>
      </header>
      <sortable.Column board={@board} index={desk.split.orders.size} label="Unplaced" class="lines">
        view row(id) { <LineCard id={id} bound_for={none}/> }
      </sortable.Column>
    </section>
  </div>
  if @held is none and desk.last_move is some(effect) {
    <EffectBar effect={effect} is_made={true}/>
  } else if @preview is some(effect) {
    <EffectBar effect={effect} is_made={false}/>
  }
}

// The column after the last order is for unplaced items, and has no supplier.
fn supplier_at(column: Int) -> SupplierId? { desk.split.orders.get(column)?.supplier }

fn drop(move: sortable.Move<ItemId>) {
  if move.from.list == move.to.list { return }

  to = supplier_at(move.to.list)
  if to is some(supplier) and desk.catalog.offer(move.id, supplier) is none {
    toasts.show("{supplier_name(supplier)} doesn't stock {item_name(move.id)}.", kind: :warning)
  } else {
    desk.move_by_hand(move.id, to)
  }
}
