// The buttons on a line: its pin, and a menu of the other places that it could go.
import icons { Icon }
import widgets/menus
import ../desk
import ../rules/catalog { ItemId }
import ../rules/moves { effect_of }
import ./wording

pub view PinButton(id: ItemId) {
  live is_pinned = desk.plan.pinned.has(id)

  fn toggle() {
    if not desk.check_as_shown() { return }
    item = id
    if @is_pinned {
      desk.change_and_resplit(sheet => sheet.plan.pinned.swap_remove(item))
    } else {
      desk.change_unless_overtaken(sheet => sheet.plan.pinned.add(item))
    }
  }

  <button
    class="ghost icon small pin"
    aria-label="Pin {desk.item_name(id)}"
    aria-pressed={@is_pinned}
    data-tip={
      if @is_pinned { "Unpin, and let the page choose" } else { "Keep it with this supplier" }
    }
    on.click={toggle()}
  >
    <Icon name={icons.pin}/>
  </button>
}

// A line that has moved is drawn afresh in its new column, so the focus has to follow it there.
pub view MoveMenu(id: ItemId) {
  <menus.Menu
    autofocus={desk.last_move?.item == id}
    class="ghost icon small move"
    aria-label="Other suppliers for {desk.item_name(id)}"
  >
    view label() { <Icon name={icons.arrow_right_left}/> }
    <Destinations id={id}/>
  </menus.Menu>
}

view Destinations(id: ItemId) {
  for to in desk.catalog.suppliers.keys() {
    effect = effect_of(desk.catalog, desk.plan.placement, id, to) else continue
    <menus.MenuItem on.click={desk.move_by_hand(id, to)}>
      <span class="dot tint-{desk.tint(to)}"></span>
      <span>"Move to {desk.supplier_name(to)}"</span>
      <small class="outcome" class.good={effect.added < 0}>
        "{wording.difference(effect.added)} overall"
        if effect.orders.any(it => it.falls_under_minimum()) { ", misses a minimum" }
      </small>
    </menus.MenuItem>
  }
  if desk.plan.placement.has(id) {
    <menus.MenuItem on.click={desk.move_by_hand(id, none)}>"Set aside for now"</menus.MenuItem>
  }
}
