// The page's state: the saved worksheet, and what follows from it.
import locale
import storage
import extra/undo { History }
import widgets/toasts
import ./rules/catalog { ItemId, Money, SupplierId }
import ./rules/example { example }
import ./rules/moves { Effect, effect_of }
import ./rules/orders
import ./rules/worksheet { Worksheet }

live store =
  storage.slot("worksheet", example(), area: :unsent, on.outside_change: forget_history())

var history = History<Worksheet>.new(max_steps: 100)

// What the latest change did, if it was a move by hand.
pub var last_move: Effect? = none

pub live sheet = @store.value
pub live catalog = @sheet.catalog
pub live plan = @sheet.plan
pub live sent = @sheet.sent
pub live on_order = @sent.on_order()
pub live split = orders.split(@catalog, @plan.placement)
pub live is_unreadable = @store.is_unreadable
pub live is_unsaved = @store.has_failed
pub live can_undo = @history.can_undo()
pub live can_redo = @history.can_redo()
pub live currency = @sheet.letterhead.currency

// An item is unplaced only if she set it aside or nobody stocks it. A handler that changed the list
// and didn't split it again would break this.
tested claim have_reasons(@split.unplaced, @sheet)

fn have_reasons(unplaced: [ItemId], saved: Worksheet) -> Bool {
  unplaced.all(id => saved.plan.pinned.has(id) or saved.catalog.items[id].offers.is_empty())
}

pub fn money(amount: Money) -> Text { locale.money(amount, @currency.code) }

// These may be asked about something that has just been removed, while its view is going.
pub fn item_name(id: ItemId) -> Text { @catalog.items.get(id)?.name else "" }

pub fn supplier_name(id: SupplierId) -> Text { @catalog.suppliers.get(id)?.name else "" }

// The number of a supplier's color in style.css.
pub fn tint(id: SupplierId) -> Int { @catalog.suppliers.position(id) else 0 }

// A tab may not have heard of another's change, as when the browser has frozen it.
pub fn catch_up() { @store.read_again() }

// For a press that only suits the list on the screen. Returns false, and tells her, if that's
// stale.
pub fn check_as_shown() -> Bool {
  shown = copy @sheet
  catch_up()
  if @sheet == shown { return true }
  say_overtaken()
  false
}

fn say_overtaken() {
  toasts.show("Nothing was done, since another tab had changed the list.", kind: :warning)
}

// Saves a change as one step for Undo, and returns its result, which may be a refusal.
pub fn change<R: Owned, E>(make_change: pure fn(edit Worksheet) -> R fails E) -> R fails E {
  (before, outcome) = @store.change(saved => {
    earlier = copy saved
    (earlier, make_change(edit saved))
  })

  if before != @store.value { @history.record(before) }
  @last_move = none
  outcome
}

// Saves a change that calls for the list to be split again, such as a new quantity or price.
pub fn change_and_resplit<E>(make_change: pure fn(edit Worksheet) fails E) fails E {
  change(saved => {
    make_change(edit saved)
    saved.resplit()
  })
}

// Saves a change that suited the list as it was drawn, such as a move, a pin or a marking. It can
// only return false if another tab has since changed the list, and then she's told so.
pub fn change_unless_overtaken(make_change: pure fn(edit Worksheet) -> Bool) -> ignorable Bool {
  is_made = change(make_change)
  if not is_made { say_overtaken() }
  is_made
}

pub fn move_by_hand(item: ItemId, to: SupplierId?) {
  if not check_as_shown() { return }
  effect = effect_of(@catalog, @plan.placement, item, to)
  if change_unless_overtaken(saved => saved.move_by_hand(item, to)) { @last_move = effect }
}

pub fn dismiss_last_move() { @last_move = none }

pub fn step_back() {
  if not check_as_shown() { return }
  var restored = copy @sheet
  if @history.undo(edit restored) { restore(restored) }
}

pub fn step_forward() {
  if not check_as_shown() { return }
  var restored = copy @sheet
  if @history.redo(edit restored) { restore(restored) }
}

fn restore(restored: Worksheet) {
  @store.set(restored)
  @last_move = none
}

// Otherwise Undo would erase what another tab has done.
fn forget_history() {
  @history.clear()
  @last_move = none
}
