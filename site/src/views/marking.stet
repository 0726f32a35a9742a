// The two ways to mark orders as sent: each by its own button, or all that she's printing at once.
import icons { Icon }
import locale
import time
import widgets/dialog
import widgets/toasts
import ../desk { money }
import ../rules/catalog { SupplierId }
import ../rules/printouts { Printout }
import ../rules/sending { mark_all_sent, mark_sent, ready_printouts }
import ./double_press { GuardDoublePress }

// Marking changes what's under the pointer, so a screen with these buttons has to draw this too.
// The selector matches the two buttons below, and those of the question that `confirm_marking`
// asks. That question covers other controls until it's answered, and since `dialog.confirm` draws
// its buttons, they can't be given a class.
pub view GuardMarkButtons() {
  <GuardDoublePress selector=".mark, .mark-all, dialog.confirm button"/>
}

pub view MarkButton(supplier: SupplierId, printout: Printout) {
  <button
    class="mark small"
    aria-label="Mark as sent: {printout.number}"
    on.click={mark(supplier, printout)}
  >
    <Icon name={icons.send}/>"Mark as sent"
  </button>
}

fn mark(supplier: SupplierId, printout: Printout) {
  if not desk.check_as_shown() { return }
  if desk.change_unless_overtaken(sheet => mark_sent(edit sheet, supplier, printout)) {
    toasts.show("Marked {printout.number} as sent. It's now under Sent orders.", kind: :success)
  }
}

pub view MarkAllButton(only: SupplierId?, date: time.Date, drafts: Int) {
  live ready = ready_printouts(desk.sheet, only, date).values()

  action mark_all() {
    skip if running

    if not desk.check_as_shown() { return }

    // What's marked is settled now, since the screen may change behind the question.
    (seen, printouts, supplier, day) = (copy desk.sheet, copy @ready, only, date)
    if not await confirm_marking(printouts, drafts) { return }

    if desk.change(sheet => mark_all_sent(edit sheet, seen, supplier, day)) {
      say_marked(printouts.map(it => it.number))
    } else {
      toasts.show(
        "Nothing was marked, since the list has changed. Check the orders against what you printed.",
        kind: :warning,
        duration: 10s,
      )
    }
  }

  <button class="mark-all" disabled={@ready.is_empty()} on.click={mark_all()}>
    <Icon name={icons.send}/>"Mark these as sent"
  </button>
}

fn confirm_marking(printouts: [Printout], drafts: Int) -> Bool {
  var detail = "The total is {money(printouts.sum(it => it.total()))}, delivery included."
  if drafts > 0 {
    detail += " That leaves out {drafts.with_noun("draft", "drafts")}, which can't be marked."
  }

  await dialog.confirm(
    "Mark {printouts.size.with_noun("order", "orders")} as sent?",
    detail: detail,
    accept: "Mark as sent",
    decline: "Not yet",
  )
}

// This stays for longer, since it may give a number for every supplier.
fn say_marked(numbers: [Text]) {
  subject = if numbers.size == 1 { "It's" } else { "They're" }
  toasts.show(
    "Marked {locale.list(numbers)} as sent. {subject} now under Sent orders.",
    kind: :success,
    duration: 10s,
  )
}
