// One purchase order, as it's printed.
import locale
import time
import ../desk { money }
import ../rules/notes { note_on }
import ../rules/orders { Line, Order }
import ./wording

pub view PurchaseOrder(order: Order, date: time.Date) {
  live letterhead = desk.sheet.letterhead

  supplier = desk.catalog.suppliers.get(order.supplier) else return

  <article class="paper light tint-{desk.tint(order.supplier)}">
    <header>
      <h3>
        if order.status == :ready { "Purchase order" } else { "Draft order" }
      </h3>
      <p>
        <strong class="reference">{reference(order, date)}</strong>
        <br/>
        {locale.date(date, style: :long)}
      </p>
    </header>
    if order.status != :ready {
      <p class="not-ready">
        "Not ready to send: {wording.shortfall(order)} of {money(order.terms.minimum)}."
      </p>
    }
    <div class="parties">
      <Party title="Supplier" name={supplier.name} details={supplier.contact}/>
      <Party title="Deliver to" name={@letterhead.company} details={@letterhead.deliver_to}/>
    </div>
    <table>
      <thead>
        <tr>
          <th>"Item"</th><th>"Case size"</th><th>"Cases"</th><th>"Case price"</th><th>"Amount"</th>
        </tr>
      </thead>
      <tbody>
        for line in order.lines key line.item { <OrderLine line={line}/> }
      </tbody>
    </table>
    <dl>
      <dt>"Goods"</dt><dd>{money(order.goods)}</dd>
      <dt>"Delivery"</dt><dd>{wording.delivery(order)}</dd>
      <dt>"Total"</dt><dd>{money(order.total())}</dd>
    </dl>
    if order.status == :ready {
      <footer><span>"Approved by"</span><span>"Date"</span></footer>
    }
  </article>
}

// The supplier's position ends the number, so it stays the same when another order is emptied.
fn reference(order: Order, date: time.Date) -> Text {
  position = desk.catalog.suppliers.position(order.supplier) else 0
  typed = desk.sheet.letterhead.reference.trim()
  "{if typed.is_empty() { usual_reference(date) } else { typed }}-{position + 1}"
}

pub fn usual_reference(date: time.Date) -> Text { "PO-" + "{date}".replace("-", "") }

view Party(title: Str, name: Str, details: Str) {
  <p class="party"><small>{title}</small><strong>{name}</strong><span>{details}</span></p>
}

view OrderLine(line: Line) {
  live note = note_on(desk.catalog, desk.plan.placement, line.item)

  <tr>
    <td>
      {desk.item_name(line.item)}
      if not line.offer.code.is_empty() { " " <small class="code">{line.offer.code}</small> }
      if desk.sheet.letterhead.shows_notes and @note is some(note) and note.reason != :no_gain {
        <p class="note">
          <strong>{wording.note_title(note)}</strong>" {wording.note_detail(note)}"
        </p>
      }
    </td>
    <td>{line.offer.case_size.with_commas()}</td>
    <td><strong>{line.cases.with_commas()}</strong></td>
    <td>{money(line.offer.case_price)}</td>
    <td>{money(line.cost)}</td>
  </tr>
}
