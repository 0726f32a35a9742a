// Adds an item or edits one, along with each supplier's case size and price.
import editing { Draft }
import widgets/toasts
import ../desk { supplier_name }
import ../rules/catalog { CaseSize, Item, ItemId, Offer, Price, Quantity, SupplierId }
import ../rules/revisions { NameRefusal }
import ../rules/worksheet { OnOrder }
import ./form_dialog { FormDialog, FormFooter, trim_if_changed }
import ./wording

data OfferRow { key supplier: SupplierId, case_size: CaseSize?, case_price: Price?, code: Text }

fn OfferRow.is_blank(self) -> Bool {
  @case_size is none and @case_price is none and @code.is_blank()
}

fn OfferRow.offer(self) -> Offer? {
  Offer { case_size: try @case_size, case_price: try @case_price, code: @code.trim() }
}

data Entries { name: Text, unit: Text, needed: Quantity?, rows: List<OfferRow> }

fn entries_for(item: Item) -> Entries {
  rows = desk.catalog.suppliers.map((supplier, _) => {
    offer = item.offers.get(supplier)
    OfferRow {
      supplier,
      case_size: offer?.case_size,
      case_price: offer?.case_price,
      code: offer?.code else "",
    }
  })

  needed: Quantity? = if item.needed == 0 { none } else { item.needed }
  Entries { name: item.name, unit: item.unit, needed, rows }
}

fn Entries.problem(self) -> Text? {
  if @name.is_blank() { return "Give the item a name." }
  unfinished = try @rows.first_where(row => not row.is_blank() and row.offer() is none)
  "Give both a case size and a price for {supplier_name(unfinished.supplier)}, or clear that row."
}

// `id` is none for a new item, and `item` is as it was when the form was opened.
pub view ItemDialog(id: ItemId?, item: Item, on.close) {
  // This is a var so that no row comes or goes when another tab changes the suppliers.
  var at_first = entries_for(item)
  var draft = Draft<Entries>.blank().preset((edit new) => new.set(@at_first))
  var problem: Text? = none

  fn save(typed: Entries) {
    @problem = typed.problem()
    if @problem is not none { return }

    offers = Map.of_pairs(typed.rows.filter_map(row => some((row.supplier, try row.offer()))))
    entered = Item {
      name: trim_if_changed(typed.name, item.name),
      unit: trim_if_changed(typed.unit, item.unit),
      needed: typed.needed else 0,
      offers,
    }

    (key, opened) = (id, copy item)
    desk.change_and_resplit(sheet => sheet.save_item(key, opened, entered)) catch refusal {
      @problem = match refusal {
        NameRefusal.gone => wording.gone(item.name)
        NameRefusal.taken(taken) => "{taken} is already on the list."
        OnOrder(held) => "{wording.awaited(item.name, held)}, so its unit can't be changed."
      }

      return
    }

    if id is none {
      toasts.show("Added {entered.name} to the end of the list.", kind: :success)
    }

    on.close()
  }

  <FormDialog title={if id is none { "New item" } else { "Edit item" }} on.close={on.close()}>
    <form edits={edit @draft} key="item" on.submit={save(form)}>
      <div class="basics">
        <label>"Name" <input autofocus value={edit @draft.name}/></label>
        <label>"How many" <input inputmode="numeric" value={edit @draft.needed}/></label>
        <label>"Counted in" <input placeholder="reams, pens…" value={edit @draft.unit}/></label>
      </div>
      <p class="muted">
        if @at_first.rows.is_empty() {
          "Once you've added suppliers, their prices go here."
        } else {
          "Leave a supplier's row blank if they don't stock it. For something sold singly, the case size is 1."
        }
      </p>
      for at, row in @at_first.rows {
        <OfferFields id={row.supplier} draft={edit @draft.rows[at]}/>
      }
      <FormFooter problem={@problem} on.close={on.close()}/>
    </form>
  </FormDialog>
}

view OfferFields(id: SupplierId, edit draft: Draft<OfferRow>) {
  live supplier = supplier_name(id)

  <div class="offer">
    <strong><span class="dot tint-{desk.tint(id)}"></span>{@supplier}</strong>
    <label>
      "Case size"
      <input
        aria-label="Case size at {@supplier}"
        inputmode="numeric"
        value={edit @draft.case_size}
      />
    </label>
    <label>
      "Case price"
      <input
        aria-label="Case price at {@supplier}"
        inputmode="decimal"
        value={edit @draft.case_price}
      />
    </label>
    <label>
      "Code"
      <input aria-label="Code at {@supplier}" placeholder="Optional" value={edit @draft.code}/>
    </label>
  </div>
}
