// The screen with the record of sent orders, and the copy of each.
import fields
import icons { Icon }
import locale
import time
import extra/data_table
import ../desk
import ../rules/catalog { Money }
import ../rules/printouts { Printout }
import ../rules/record { SentOrder, State }
import ./deliveries { ReceiveDialog }
import ./notes_switch { NotesSwitch, notes_to_print }
import ./print_layout { PrintLayout }
import ./purchase_order { PurchaseOrder }
import ./wording

data Row { number: Text, supplier: Text, date: time.Date, total: Money, state: Text }
pub Row is fields.Fields

fn row_for(order: SentOrder) -> Row {
  Row {
    number: order.printout.number,
    supplier: order.printout.supplier.name,
    date: order.printout.date,
    total: order.printout.total(),
    state: order.state().title,
  }
}

pub view SentScreen() {
  var opened: Text? = none
  var receiving: Printout? = none

  live rows = desk.sent.orders.map((_, order) => row_for(order)).reversed()
  live columns = [
    data_table.column("number", "Number"),
    data_table.column("supplier", "Supplier", cell_class: "wrap"),
    data_table.column("date", "Date"),
    data_table.column("total", "Total", numeric: true),
    data_table.column("state", "State", cell_class: "wrap"),
    data_table.actions_column("Actions", width: 210),
  ]

  live table = data_table.table(@rows, row => row.number, @columns)

  fn show(number: Text?) {
    @opened = number
    Window.focus("sent")
  }

  <div id="sent" class="stack" tabindex="-1">
    if @opened is some(number) and desk.sent.orders.get(number) is some(order) {
      <SentCopy order={order} on.receive={@receiving = order.printout} on.close={show(none)}/>
    } else {
      <header class="screen-head">
        <hgroup>
          <h2>"What have you sent?"</h2>
          <p>"Open an order to see or print it as it was sent."</p>
        </hgroup>
        <data_table.Search table={@table}/>
      </header>
      <data_table.Table
        table={@table}
        label="Sent orders"
        empty="There are no sent orders yet. Mark one as sent on the Purchase orders screen."
        class="record"
      >
        view cell(row, field) {
          order = desk.sent.orders.get(row.number) else return
          match field {
            "number" => <button
              class="link"
              aria-label="Open {row.number}"
              on.click={show(row.number)}
            >
              {row.number}
            </button>
            "supplier" => "{row.supplier}"
            "date" => "{locale.date(row.date)}"
            "total" => "{wording.money_in(order.printout.currency, row.total)}"
            "actions" => <ClosingButtons order={order} on.receive={@receiving = order.printout}/>
            else => <Progress order={order}/>
          }
        }
      </data_table.Table>
      <data_table.Footer table={@table}/>
    }
  </div>
  if @receiving is some(printout) {
    <ReceiveDialog order={printout} on.close={@receiving = none}/>
  }
}

view ClosingButtons(order: SentOrder, on.receive) {
  live number = order.printout.number

  if order.closing is none {
    <span class="closing">
      <button class="small" aria-label="Receive {@number}" on.click={on.receive()}>
        "Receive"
      </button>
      <button
        class="ghost small"
        aria-label="Cancel order {@number}"
        on.click={deliveries.cancel_order(order.printout)}
      >
        "Cancel order"
      </button>
    </span>
  }
}

view SentCopy(order: SentOrder, on.receive, on.close) {
  <PrintLayout>
    view controls() {
      <div>
        <button class="link" on.click={on.close()}>
          <Icon name={icons.arrow_left}/>"All sent orders"
        </button>
      </div>
      <header class="screen-head"><h2>{order.printout.number}</h2></header>
      <Progress order={order}/>
      <ClosingButtons order={order} on.receive={on.receive()}/>
      <NotesSwitch/>
      <button class="primary" on.click={Window.print()}>
        <Icon name={icons.printer}/>"Print or save as PDF"
      </button>
    }
    <PurchaseOrder
      printout={order.printout}
      notes={notes_to_print(() => order.notes)}
      standing={if order.state() == :cancelled { :cancelled } else { :ready }}
    />
  </PrintLayout>
}

table tone(state: State) -> Literal {
  :awaited        => "hue-1"
  :received       => "success"
  :received_short => "warning"
  :cancelled      => "muted"
}

// An order's state, and what came of each short line.
view Progress(order: SentOrder) {
  <div class="progress">
    <span class="badge {tone(order.state())}">{order.state().title}</span>
    for short in order.short_lines() key short.item {
      <small class="short-line">
        "{short.name}: {short.came.with_commas()} of {short.ordered.with_noun("case", "cases")} came"
      </small>
    }
  </div>
}
