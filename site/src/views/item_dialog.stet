// Adds an item or edits one, along with each supplier's case size and price.
import unicode
import widgets/toasts
import ../desk { supplier_name }
import ../rules/catalog { CaseSize, Item, ItemId, Offer, Price, Quantity, SupplierId }
import ./form_dialog { FormDialog }
import ./wording

data OfferDraft { key supplier: SupplierId, case_size: CaseSize?, case_price: Price?, code: Text }

fn OfferDraft.is_blank(self) -> Bool {
  @case_size is none and @case_price is none and @code.is_blank()
}

fn OfferDraft.offer(self) -> Offer? {
  Offer { case_size: try @case_size, case_price: try @case_price, code: @code.trim() }
}

fn drafts_for(item: Item) -> List<OfferDraft> {
  desk.catalog.suppliers.map((supplier, _) => {
    offer = item.offers.get(supplier)
    OfferDraft {
      supplier,
      case_size: offer?.case_size,
      case_price: offer?.case_price,
      code: offer?.code else "",
    }
  })
}

// `id` is none for a new item, and `item` is as it was when the form was opened.
pub view ItemDialog(id: ItemId?, item: Item, on.close) {
  var name = item.name
  var unit = item.unit
  var needed: Quantity? = if item.needed == 0 { none } else { item.needed }
  var drafts = drafts_for(item)
  var problem: Text? = none

  fn find_problem() -> Text? {
    if @name.is_blank() { return "Give the item a name." }
    unfinished = try @drafts.first_where(draft => not draft.is_blank() and draft.offer() is none)
    "Give both a case size and a price for {supplier_name(unfinished.supplier)}, or clear that row."
  }

  fn save() {
    @problem = find_problem()
    if @problem is not none { return }

    offers = Map.of_pairs(@drafts.filter_map(draft => some((draft.supplier, try draft.offer()))))
    entered = Item {
      name: unicode.trim(@name),
      unit: unicode.trim(@unit),
      needed: @needed else 0,
      offers,
    }

    (key, opened) = (id, copy item)
    desk.change_and_resplit(sheet => sheet.save_item(key, opened, entered)) catch refusal {
      @problem = match refusal {
        :gone => wording.gone(item.name)
        :name_taken(taken) => "{taken} is already on the list."
        :unit_on_order(held) => "{wording.awaited(item.name, held)}, so its unit can't be changed."
        :no_room => panic("there's no limit on items")
      }

      return
    }

    if id is none {
      toasts.show("Added {entered.name} to the end of the list.", kind: :success)
    }

    on.close()
  }

  <FormDialog
    title={if id is none { "New item" } else { "Edit item" }}
    problem={@problem}
    on.save={save()}
    on.close={on.close()}
  >
    <div class="basics">
      <label>"Name" <input autofocus value={edit @name}/></label>
      <label>"How many" <input inputmode="numeric" value={edit @needed}/></label>
      <label>"Counted in" <input placeholder="reams, pens…" value={edit @unit}/></label>
    </div>
    <p class="muted">
      if @drafts.is_empty() {
        "Once you've added suppliers, their prices go here."
      } else {
        "Leave a supplier's row blank if they don't stock it. For something sold singly, the case size is 1."
      }
    </p>
    for at, draft in @drafts { <OfferFields draft={edit @drafts[at]}/> }
  </FormDialog>
}

view OfferFields(edit draft: OfferDraft) {
  live supplier = supplier_name(@draft.supplier)

  <div class="offer">
    <strong><span class="dot tint-{desk.tint(@draft.supplier)}"></span>{@supplier}</strong>
    <label>
      "Case size"
      <input
        aria-label="Case size at {@supplier}"
        inputmode="numeric"
        value={edit @draft.case_size}
      />
    </label>
    <label>
      "Case price"
      <input
        aria-label="Case price at {@supplier}"
        inputmode="decimal"
        value={edit @draft.case_price}
      />
    </label>
    <label>
      "Code"
      <input aria-label="Code at {@supplier}" placeholder="Optional" value={edit @draft.code}/>
    </label>
  </div>
}
