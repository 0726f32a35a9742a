// One item on the board, whether it's on an order or unplaced.
import ../desk { money }
import ../rules/catalog { ItemId, SupplierId }
import ../rules/notes { note_on }
import ../rules/orders { line_for, supplier_of }
import ../rules/printouts { printed_note }
import ./line_controls { MoveMenu, PinButton }
import ./wording

// While a line is dragged over another order, it's priced as it would be at `bound_for`.
pub view LineCard(id: ItemId, bound_for: SupplierId?) {
  live supplier = bound_for else supplier_of(desk.catalog, desk.plan.placement, id)
  live note = note_on(desk.catalog, desk.plan.placement, id)

  item = desk.catalog.items.get(id) else return

  <div class="line">
    <span class="name">{item.name}</span>
    if @supplier is some(supplier) and line_for(desk.catalog, id, supplier) is some(line) {
      <span class="cost">{money(line.cost)}</span>
      <small class="detail">
        {wording.cases(line)}
        if line.spare() > 0 {
          " " <span class="spare">"({line.spare().with_commas()} spare)"</span>
        }
      </small>
    } else {
      <small class="detail">{wording.why_unplaced(item)}</small>
    }
    if not item.offers.is_empty() {
      <span class="controls"><PinButton id={id}/><MoveMenu id={id}/></span>
    }
    if bound_for is none and @note is some(note) {
      named = printed_note(desk.catalog, note)
      <p class="note" class.saves={note.saving() is not none}>
        <strong>{wording.note_title(named, desk.currency)}</strong>
        " {wording.note_detail(named, desk.currency)}"
      </p>
    }
  </div>
}
