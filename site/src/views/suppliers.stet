// The screen that lists the suppliers and their terms.
import icons { Icon }
import ../desk { money }
import ../rules/catalog { Supplier, SupplierId, Terms }
import ../rules/worksheet { max_suppliers }
import ./row_buttons { RowButtons, say_removed }
import ./supplier_dialog { SupplierDialog }

pub view Suppliers() {
  var is_adding = false
  var editing: (SupplierId, Supplier)? = none

  <header class="screen-head">
    <hgroup>
      <h2>"Who do you buy from?"</h2>
      <p>
        "Up to {max_suppliers} suppliers, each with its own terms. Their prices go on the supply list."
      </p>
    </hgroup>
    <button
      class="primary"
      disabled={desk.catalog.suppliers.size >= max_suppliers}
      on.click={@is_adding = true}
    >
      <Icon name={icons.plus}/>"Add supplier"
    </button>
  </header>
  if desk.catalog.suppliers.is_empty() {
    <div class="empty">
      <Icon name={icons.truck}/>
      <h3>"No suppliers yet"</h3>
      <p>"Add each place that you buy from, with its minimum order and delivery charge."</p>
    </div>
  }
  <div class="suppliers">
    for id, supplier in desk.catalog.suppliers key id {
      <SupplierCard id={id} supplier={supplier} on.edit={@editing = (id, supplier)}/>
    }
  </div>
  if @is_adding {
    <SupplierDialog id={none} supplier={Supplier { name: "" }} on.close={@is_adding = false}/>
  } else if @editing is some((id, supplier)) {
    <SupplierDialog id={id} supplier={supplier} on.close={@editing = none}/>
  }
}

view SupplierCard(id: SupplierId, supplier: Supplier, on.edit) {
  live stocked = desk.catalog.items.count((_, item) => item.offers.has(id))
  live terms = supplier.terms

  <article class="supplier tint-{desk.tint(id)}">
    <header>
      <h3>{supplier.name}</h3>
      <RowButtons name={supplier.name} on.edit={on.edit()} on.remove={remove(id, supplier.name)}/>
    </header>
    <p class="muted">{supplier.contact}</p>
    <dl>
      <dt>"Minimum order"</dt>
      <dd>
        if @terms.minimum == 0 { "None" } else { {money(@terms.minimum)} }
      </dd>
      <dt>"Delivery charge"</dt>
      <dd>
        if @terms.delivery == 0 { "None" } else { {money(@terms.delivery)} }
      </dd>
      <dt>"Free delivery"</dt><dd>{when_free(@terms)}</dd>
      <dt>"Stocks"</dt><dd>"{@stocked} of {desk.catalog.items.size.with_noun("item", "items")}"</dd>
    </dl>
  </article>
}

fn when_free(terms: Terms) -> Text {
  if terms.delivery == 0 { return "Always" }
  if terms.free_from is some(threshold) { "From {money(threshold)}" } else { "Never" }
}

fn remove(id: SupplierId, name: Str) {
  desk.change_and_resplit(sheet => sheet.remove_supplier(id))
  say_removed(name)
}
