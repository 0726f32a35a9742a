// One purchase order, as it's printed.
import locale
import ../desk
import ../rules/orders { Order }
import ../rules/printouts { Notes, Party, PrintedLine, PrintedNote, Printout }
import ../rules/worksheet { Currency }
import ./wording

pub type Standing = ready | draft(Order) | cancelled

// The children are its buttons, which aren't printed.
pub view PurchaseOrder(
  printout: Printout,
  notes: Notes,
  standing: Standing,
  children: view() = view() {},
) {
  live currency = printout.currency

  <article class="paper light tint-{printout.position}">
    <div class="buttons">children()</div>
    <header>
      <h3>
        match standing {
          :ready => "Purchase order"
          :draft(_) => "Draft order"
          :cancelled => "Cancelled order"
        }
      </h3>
      <p>
        <strong class="reference">{printout.number}</strong>
        <br/>
        {locale.date(printout.date, style: :long)}
      </p>
    </header>
    if standing is :draft(order) {
      <p class="not-ready">
        "Not ready to send: {wording.shortfall(order)} of {desk.money(order.terms.minimum)}."
      </p>
    } else if standing is :cancelled {
      <p class="not-ready">"This order has been cancelled."</p>
    }
    <div class="parties">
      <Address title="Supplier" party={printout.supplier}/>
      <Address title="Deliver to" party={printout.deliver_to}/>
    </div>
    <table>
      <thead>
        <tr>
          <th>"Item"</th><th>"Case size"</th><th>"Cases"</th><th>"Case price"</th><th>"Amount"</th>
        </tr>
      </thead>
      <tbody>
        for id, line in printout.lines key id {
          <OrderLine line={line} note={notes.get(id)} currency={@currency}/>
        }
      </tbody>
    </table>
    <dl>
      <dt>"Goods"</dt><dd>{wording.money_in(@currency, printout.goods)}</dd>
      <dt>"Delivery"</dt><dd>{wording.charge_in(@currency, printout.delivery)}</dd>
      <dt>"Total"</dt><dd>{wording.money_in(@currency, printout.total())}</dd>
    </dl>
    if standing is :ready {
      <footer><span>"Approved by"</span><span>"Date"</span></footer>
    }
  </article>
}

view Address(title: Str, party: Party) {
  <p class="party">
    <small>{title}</small><strong>{party.name}</strong><span>{party.details}</span>
  </p>
}

view OrderLine(line: PrintedLine, note: PrintedNote?, currency: Currency) {
  <tr>
    <td>
      {line.name}
      if not line.offer.code.is_empty() { " " <small class="code">{line.offer.code}</small> }
      if note is some(it) {
        <p class="note">
          <strong>{wording.note_title(it, currency)}</strong>
          " {wording.note_detail(it, currency)}"
        </p>
      }
    </td>
    <td>{case_size(line)}</td>
    <td><strong>{line.cases().with_commas()}</strong></td>
    <td>{wording.money_in(currency, line.offer.case_price)}</td>
    <td>{wording.money_in(currency, line.cost())}</td>
  </tr>
}

// A unit is spelled as she gave it, which is usually plural, so a single can't be "1 reams".
fn case_size(line: PrintedLine) -> Text {
  if line.offer.case_size == 1 and not line.unit.is_empty() { return "Each ({line.unit})" }
  wording.units(line.offer.case_size, line.unit)
}
