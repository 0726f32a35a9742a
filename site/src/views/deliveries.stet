// The two ways to close an awaited order: checking in its delivery, and cancelling it.
import editing { Draft }
import locale
import widgets/dialog
import widgets/toasts
import ../desk
import ../rules/catalog { ItemId, Quantity }
import ../rules/printouts { PrintedLine, Printout }
import ../rules/record { Closing }
import ../rules/sending { close }
import ./form_dialog { FormDialog, FormFooter }
import ./selection { select_text }
import ./wording

data Count { key item: ItemId, cases: Quantity? }

// `order` is as it was when the form was opened.
pub view ReceiveDialog(order: Printout, on.close) {
  live in_full = order.lines.map((item, line) => Count { item, cases: line.cases() })

  var draft = Draft<List<Count>>.blank().preset((edit new) => new.set(@in_full))
  var problem: Text? = none

  fn save(counts: List<Count>) {
    var came = Map<ItemId, Quantity>()
    for count in counts {
      came[count.item] = count.cases else {
        @problem = ask_for_count(order.lines[count.item])
        return
      }
    }

    @problem = close_order(order, :received(came))
    if @problem is none { on.close() }
  }

  <FormDialog title="Receive {order.number}" on.close={on.close()}>
    <form edits={edit @draft} key="delivery" on.submit={save(form)}>
      <p class="muted">
        "How many cases came from {order.supplier.name}? Saving closes the order, and what you still "
        "need goes back on the supply list."
      </p>
      for at, count in @in_full {
        line = order.lines[count.item]
        <label class="count">
          <span>
            {line.name}
            <small>
              "{line.cases().with_noun("case", "cases")} ordered"
              if line.offer.case_size > 1 {
                ", of {wording.units(line.offer.case_size, line.unit)} each"
              }
            </small>
          </span>
          <input
            aria-label="Cases of {line.name} that came"
            inputmode="numeric"
            autocomplete="off"
            autofocus={at == 0}
            value={edit @draft[at].cases}
            on.focus={select_text(event.handle)}
          />
        </label>
      }
      <FormFooter problem={@problem} on.close={on.close()}/>
    </form>
  </FormDialog>
}

pub action cancel_order(order: Printout) {
  skip if running

  is_sure = await dialog.confirm(
    "Cancel {order.number}?",
    detail: "All that was needed on it goes back on the supply list. This doesn't tell {order.supplier.name}.",
    accept: "Cancel order",
    decline: "Keep it",
    is_destructive: true,
  )

  if is_sure and close_order(order, :cancelled) is some(problem) {
    toasts.show(problem, kind: :error, duration: 10s)
  }
}

// Tells her what went back. If it's refused, returns why.
fn close_order(order: Printout, closing: Closing) -> Text? {
  lacks = desk.change(sheet => close(edit sheet, order, closing)) catch refusal {
    return match refusal {
      :not_on_record => "Nothing was done, since another tab has taken this order off the record."
      :already_closed => "Nothing was done, since another tab has already closed {order.number}."
      :over_ordered(item) => ask_for_count(order.lines[item])
      :too_many(name) => "Nothing was done, since {name} would need more than 100,000."
    }
  }

  done = "{if closing is :cancelled { "Cancelled" } else { "Received" }} {order.number}."
  if lacks.is_empty() {
    toasts.show("{done} Nothing went back on the list.", kind: :success)
  } else {
    // This stays for longer, since it may name every line of the order.
    toasts.show("{done} Back on the list: {locale.list(lacks.map(describe))}.", duration: 20s)
  }

  none
}

fn describe(id: ItemId, lack: Quantity) -> Text {
  item = desk.catalog.items[id]
  "{item.name} ({wording.units(lack, item.unit)})"
}

fn ask_for_count(line: PrintedLine) -> Text {
  "{line.name}: enter a number of cases from 0 to {line.cases().with_commas()}."
}
