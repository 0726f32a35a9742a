// The screen with the purchase orders that haven't been sent yet.
import icons { Icon }
import locale
import time
import ../desk { supplier_name }
import ../rules/catalog { SupplierId }
import ../rules/orders { Order }
import ../rules/printouts { notes_for, printout_of, usual_reference }
import ./advice_notices { AdviceNotices }
import ./letterhead_fields { LetterheadFields }
import ./marking { GuardMarkButtons, MarkAllButton, MarkButton }
import ./notes_switch { notes_to_print }
import ./print_layout { PrintLayout }
import ./purchase_order { PurchaseOrder }
import ./unsaved { SavedOnChange }
import ./wording

pub view PrintScreen() {
  var today = locale.local_date(Clock.now())
  var only: SupplierId? = none

  live orders = desk.split.orders.filter(order => order.status != :empty)
  live chosen = @orders.first_where(order => order.supplier == @only)?.supplier
  live printing = @orders.filter(order => @chosen is none or @chosen == order.supplier)
  live is_empty = @orders.is_empty() and desk.split.unplaced.is_empty()

  // The screen may have been left open overnight.
  action print() {
    skip if running

    @today = locale.local_date(Clock.now())
    await next_draw()
    Window.print()
  }

  date = @today else return

  <PrintLayout>
    view controls() {
      <header class="screen-head"><h2>"Print your orders"</h2></header>
      <SavedOnChange><LetterheadFields usual={usual_reference(date)}/></SavedOnChange>
      <label>
        "Orders to print"
        <select value={@chosen} on.change={@only = value}>
          <option value="">"All of them"</option>
          for order in @orders key order.supplier {
            <option value="{Int(order.supplier)}">{supplier_name(order.supplier)}</option>
          }
        </select>
      </label>
      <button class="primary" disabled={@is_empty} on.click={print()}>
        <Icon name={icons.printer}/>"Print or save as PDF"
      </button>
      <MarkAllButton
        only={@chosen}
        date={date}
        drafts={@printing.count(order => order.status != :ready)}
      />
    }
    <AdviceNotices/>
    if @is_empty {
      <p class="empty">"There's nothing to order yet. Enter some quantities on the supply list."</p>
    }
    for order in @printing key order.supplier { <UnsentOrder order={order} date={date}/> }
    if @chosen is none and not desk.split.unplaced.is_empty() { <UnplacedSheet/> }
  </PrintLayout>
  <GuardMarkButtons/>
}

view UnsentOrder(order: Order, date: time.Date) {
  live printout = printout_of(desk.sheet, order.supplier, date)
  live notes = notes_to_print(() => notes_for(desk.catalog, desk.plan.placement, order.supplier))

  shown = @printout else return

  if order.status == :ready {
    <PurchaseOrder printout={shown} notes={@notes} standing={:ready}>
      <MarkButton supplier={order.supplier} printout={shown}/>
    </PurchaseOrder>
  } else {
    <PurchaseOrder printout={shown} notes={@notes} standing={:draft(order)}/>
  }
}

view UnplacedSheet() {
  <article class="paper light unplaced">
    <h3>"Unplaced items"</h3>
    <p class="muted">"These are needed, but aren't on any order."</p>
    <ul>
      for id in desk.split.unplaced {
        item = desk.catalog.items.get(id) else continue
        <li>
          <strong>{item.name}</strong>
          ", {item.needed.with_commas()} needed. {wording.why_unplaced(item)}."
        </li>
      }
    </ul>
  </article>
}
