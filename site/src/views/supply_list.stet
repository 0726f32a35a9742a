// The table in which quantities are entered, with what each item would cost at every supplier.
import fields
import icons { Icon }
import extra/data_table
import widgets/toasts
import ../desk { money }
import ../rules/catalog { Item, ItemId, Quantity, Supplier, SupplierId }
import ../rules/numbers { read_quantity }
import ../rules/orders { line_for, supplier_of }
import ./item_dialog { ItemDialog }
import ./row_buttons { RowButtons, say_removed }
import ./selection { select_text }
import ./unsaved { SavedOnChange }
import ./wording

data Row { id: ItemId, name: Text, unit: Text, needed: Quantity }
pub Row is fields.Fields

// A supplier's column has that supplier's id as its field.
fn columns_for(suppliers: Map<SupplierId, Supplier>) -> List<data_table.Column> {
  var columns: List<data_table.Column> = [
    data_table.column("name", "Item", cell_class: "wrap"),
    data_table.column("quantity", "Needed", has_data: false),
  ]

  for id, supplier in suppliers {
    columns.push(data_table.column("{Int(id)}", supplier.name, numeric: true, has_data: false))
  }

  columns + [data_table.actions_column("Actions", width: 96)]
}

pub view SupplyList() {
  var is_adding = false
  var editing: (ItemId, Item)? = none

  live rows = desk.catalog.items.map((id, item) => Row {
    id,
    name: item.name,
    unit: item.unit,
    needed: item.needed,
  })

  live columns = columns_for(desk.catalog.suppliers)
  live table = data_table.table(@rows, row => "{Int(row.id)}", @columns, is_paged: false)

  // Enter goes on to the next quantity, so that the whole list can be typed straight down.
  fn focus_after(id: ItemId) {
    listed = @table.matching_rows()
    at = listed.find_where(row => row.id == id) else return
    if listed.get(at + 1) is some(next) { Window.focus("needed-{Int(next.id)}") }
  }

  <header class="screen-head">
    <hgroup>
      <h2>"What do you need?"</h2>
      <p>"Each quantity is rounded up to whole cases. A tick shows where it will be bought."</p>
    </hgroup>
    <div class="row">
      <data_table.Search table={@table}/>
      <button
        disabled={@rows.all(row => row.needed == 0)}
        on.click={desk.change_and_resplit(sheet => sheet.clear_quantities())}
      >
        "Clear quantities"
      </button>
      <button class="primary" on.click={@is_adding = true}>
        <Icon name={icons.plus}/>"Add item"
      </button>
    </div>
  </header>
  <data_table.Table
    table={@table}
    label="Supply list"
    empty="There are no items yet. Add one, or import a spreadsheet from the ⋯ menu."
    class="supplies"
  >
    view cell(row, field) {
      if field.to_int() is some(supplier) {
        <PriceCell item={row.id} supplier={SupplierId(supplier)}/>
      } else if field == "quantity" {
        <SavedOnChange><QuantityCell row={row} on.next={focus_after(row.id)}/></SavedOnChange>
      } else if field == "actions" {
        <RowButtons
          name={row.name}
          on.edit={@editing = (row.id, desk.catalog.items[row.id])}
          on.remove={remove(row.id, row.name)}
        />
      } else {
        {row.name}
        if desk.split.unplaced.has(row.id) { " " <span class="badge warning">"Unplaced"</span> }
        if desk.on_order.get(row.id) is some(units) {
          <small class="on-order">"{units.with_commas()} on order"</small>
        }
      }
    }
  </data_table.Table>
  if @is_adding {
    <ItemDialog id={none} item={Item { name: "" }} on.close={@is_adding = false}/>
  } else if @editing is some((id, item)) {
    <ItemDialog id={id} item={item} on.close={@editing = none}/>
  }
}

fn remove(id: ItemId, name: Str) {
  desk.change_and_resplit(sheet => sheet.remove_item(id)) catch held {
    toasts.show("{wording.awaited(name, held)}, so it can't be removed.", kind: :error)
    return
  }

  say_removed(name)
}

view QuantityCell(row: Row, on.next) {
  live shown: Text = if row.needed == 0 { "" } else { "{row.needed}" }

  fn save(typed: Str) {
    id = row.id
    if read_quantity(if typed.is_blank() { "0" } else { typed.trim() }) is some(needed) {
      desk.change_and_resplit(sheet => sheet.set_needed(id, needed))
    } else {
      toasts.show("{row.name}: enter a whole number from 0 to 100,000.", kind: :error)
    }
  }

  <span class="quantity">
    <input
      id="needed-{Int(row.id)}"
      aria-label="{row.name} needed"
      inputmode="numeric"
      autocomplete="off"
      placeholder="0"
      value={@shown}
      on.change={save(value)}
      on.focus={select_text(event.handle)}
      on.keydown.enter={on.next()}
    />
    <span class="muted">{row.unit}</span>
  </span>
}

view PriceCell(item: ItemId, supplier: SupplierId) {
  live is_chosen = supplier_of(desk.catalog, desk.plan.placement, item) == supplier

  <span class="price tint-{desk.tint(supplier)}" class.chosen={@is_chosen}>
    if desk.catalog.offer(item, supplier) is some(offer) {
      if line_for(desk.catalog, item, supplier) is some(line) {
        <span class="line-cost">
          if @is_chosen { <Icon name={icons.check} aria-label="Bought here"/> }
          {money(line.cost)}
        </span>
      }
      <small>
        {money(offer.case_price)}
        if offer.case_size == 1 { " each" } else { " for {offer.case_size.with_commas()}" }
      </small>
    } else {
      <small role="img" aria-label="Not stocked">"—"</small>
    }
  </span>
}
