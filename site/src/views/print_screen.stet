// The screen with the purchase orders, and the details that go at the top of each.
import icons { Icon }
import locale
import time
import widgets/dialog
import widgets/toasts
import ../desk { money, supplier_name }
import ../rules/advice { advise }
import ../rules/catalog { SupplierId }
import ../rules/orders { Order }
import ../rules/printouts { Printout, notes_for, printout_of, usual_reference }
import ../rules/sending { mark_all_sent, mark_sent, ready_printouts }
import ../rules/worksheet { Currency }
import ../screens
import ./double_press { GuardDoublePress }
import ./notes_switch { NotesSwitch, notes_to_print }
import ./print_layout { PrintLayout }
import ./purchase_order { PurchaseOrder }
import ./unsaved { SavedOnChange }
import ./wording

pub view PrintScreen() {
  var today = locale.local_date(Clock.now())
  var only: SupplierId? = none

  live orders = desk.split.orders.filter(order => order.status != :empty)
  live chosen = @orders.first_where(order => order.supplier == @only)?.supplier
  live printing = @orders.filter(order => @chosen is none or @chosen == order.supplier)
  live is_empty = @orders.is_empty() and desk.split.unplaced.is_empty()

  // The screen may have been left open overnight.
  action print() {
    skip if running

    @today = locale.local_date(Clock.now())
    await next_draw()
    Window.print()
  }

  date = @today else return

  <PrintLayout>
    view controls() {
      <header class="screen-head"><h2>"Print your orders"</h2></header>
      <SavedOnChange><LetterheadFields usual={usual_reference(date)}/></SavedOnChange>
      <label>
        "Orders to print"
        <select value={@chosen} on.change={@only = value}>
          <option value="">"All of them"</option>
          for order in @orders key order.supplier {
            <option value="{Int(order.supplier)}">{supplier_name(order.supplier)}</option>
          }
        </select>
      </label>
      <button class="primary" disabled={@is_empty} on.click={print()}>
        <Icon name={icons.printer}/>"Print or save as PDF"
      </button>
      <MarkAllButton
        only={@chosen}
        date={date}
        drafts={@printing.count(order => order.status != :ready)}
      />
    }
    <AdviceNotices/>
    if @is_empty {
      <p class="empty">"There's nothing to order yet. Enter some quantities on the supply list."</p>
    }
    for order in @printing key order.supplier { <UnsentOrder order={order} date={date}/> }
    if @chosen is none and not desk.split.unplaced.is_empty() { <UnplacedSheet/> }
  </PrintLayout>
  <GuardDoublePress selector=".mark, .mark-all, dialog.confirm button"/>
}

view UnsentOrder(order: Order, date: time.Date) {
  live printout = printout_of(desk.sheet, order.supplier, date)
  live notes = notes_to_print(() => notes_for(desk.catalog, desk.plan.placement, order.supplier))

  shown = @printout else return

  if order.status == :ready {
    <PurchaseOrder printout={shown} notes={@notes} standing={:ready}>
      <button
        class="mark small"
        aria-label="Mark as sent: {shown.number}"
        on.click={mark(order.supplier, shown)}
      >
        <Icon name={icons.send}/>"Mark as sent"
      </button>
    </PurchaseOrder>
  } else {
    <PurchaseOrder printout={shown} notes={@notes} standing={:draft(order)}/>
  }
}

fn mark(supplier: SupplierId, shown: Printout) {
  if not desk.check_as_shown() { return }
  if desk.take_offer(sheet => mark_sent(edit sheet, supplier, shown)) {
    toasts.show("Marked {shown.number} as sent. It's now under Sent orders.", kind: :success)
  }
}

view MarkAllButton(only: SupplierId?, date: time.Date, drafts: Int) {
  live ready = ready_printouts(desk.sheet, only, date).values()

  action mark_all() {
    skip if running

    if not desk.check_as_shown() { return }

    // What's marked is settled now, since the screen may change behind the question.
    (shown, printouts, supplier, day) = (copy desk.sheet, copy @ready, only, date)
    if not await confirm_marking(printouts, drafts) { return }

    if desk.change(sheet => mark_all_sent(edit sheet, shown, supplier, day)) {
      say_marked(printouts.map(it => it.number))
    } else {
      toasts.show(
        "Nothing was marked, since the list has changed. Check the orders against what you printed.",
        kind: :warning,
        duration: 10s,
      )
    }
  }

  <button class="mark-all" disabled={@ready.is_empty()} on.click={mark_all()}>
    <Icon name={icons.send}/>"Mark these as sent"
  </button>
}

fn confirm_marking(printouts: [Printout], drafts: Int) -> Bool {
  var detail = "The total is {money(printouts.sum(it => it.total()))}, delivery included."
  if drafts > 0 {
    detail += " That leaves out {drafts.with_noun("draft", "drafts")}, which can't be marked."
  }

  await dialog.confirm(
    "Mark {printouts.size.with_noun("order", "orders")} as sent?",
    detail: detail,
    accept: "Mark as sent",
    decline: "Not yet",
  )
}

// This stays for longer, since it may give a number for every supplier.
fn say_marked(numbers: [Text]) {
  subject = if numbers.size == 1 { "It's" } else { "They're" }
  toasts.show(
    "Marked {locale.list(numbers)} as sent. {subject} now under Sent orders.",
    kind: :success,
    duration: 10s,
  )
}

view AdviceNotices() {
  live advice = advise(desk.catalog, desk.plan)

  // The button goes with this screen, and moving the focus also brings the offer into sight.
  fn show_offer() {
    screens.show(:split)
    Window.focus("advice")
  }

  if not @advice.is_certain {
    <p class="cut-short"><Icon name={icons.hourglass}/>{wording.cut_short}</p>
  }
  if @advice.suggestions.map(it => it.saving).max() is some(saving) {
    <div class="saving row">
      <p>"Another split would save " <strong>{money(saving)}</strong> "."</p>
      <button class="small end" on.click={show_offer()}>"See the suggestion"</button>
    </div>
  }
  if @advice.tradeoff is some(tradeoff) {
    <div class="tradeoff row">
      <p>
        "Another split would save "
        <strong>{money(tradeoff.saving)}</strong>
        ", but miss a minimum."
      </p>
      <button class="small end" on.click={show_offer()}>"See the offer"</button>
    </div>
  }
}

view LetterheadFields(usual: Str) {
  live saved = desk.sheet.letterhead

  <label>
    "Your company"
    <input
      value={@saved.company}
      on.change={desk.change(it => it.letterhead.company = copy value)}
    />
  </label>
  <label>
    "Delivery address"
    <textarea
      value={@saved.deliver_to}
      on.change={desk.change(it => it.letterhead.deliver_to = copy value)}
    ></textarea>
  </label>
  <label>
    "Order numbers begin with"
    <input
      placeholder={usual}
      value={@saved.reference}
      on.change={desk.change(it => it.letterhead.reference = copy value)}
    />
  </label>
  <label>
    "Currency"
    <select value={@saved.currency} on.change={desk.change(it => it.letterhead.currency = value)}>
      for currency in Currency.all { <option value={currency.name}>{currency.code}</option> }
    </select>
  </label>
  <NotesSwitch/>
}

view UnplacedSheet() {
  <article class="paper light unplaced">
    <h3>"Unplaced items"</h3>
    <p class="muted">"These are needed, but aren't on any order."</p>
    <ul>
      for id in desk.split.unplaced {
        item = desk.catalog.items.get(id) else continue
        <li>
          <strong>{item.name}</strong>
          ", {item.needed.with_commas()} needed. {wording.why_unplaced(item)}."
        </li>
      }
    </ul>
  </article>
}
