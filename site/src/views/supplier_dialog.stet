// Adds a supplier, or edits one's terms.
import editing { Draft }
import unicode
import ../desk
import ../rules/catalog { Charge, Supplier, SupplierId, Terms }
import ../rules/revisions { NameRefusal }
import ../rules/worksheet { NoRoom, max_suppliers }
import ./form_dialog { FormDialog, FormFooter, trim_if_changed }
import ./wording

data Entries { name: Text, contact: Text, minimum: Charge?, delivery: Charge?, free_from: Charge? }

fn entries_for(supplier: Supplier) -> Entries {
  Entries {
    name: supplier.name,
    contact: supplier.contact,
    minimum: unless_zero(supplier.terms.minimum),
    delivery: unless_zero(supplier.terms.delivery),
    free_from: supplier.terms.free_from,
  }
}

// `id` is none for a new supplier, and `supplier` is as it was when the form was opened.
pub view SupplierDialog(id: SupplierId?, supplier: Supplier, on.close) {
  var draft = Draft<Entries>.blank().preset((edit new) => new.set(entries_for(supplier)))
  var problem: Text? = none

  fn save(typed: Entries) {
    if typed.name.is_blank() {
      @problem = "Give the supplier a name."
      return
    }

    terms = Terms {
      minimum: typed.minimum else 0,
      delivery: typed.delivery else 0,
      free_from: typed.free_from,
    }

    entered = Supplier {
      name: trim_if_changed(typed.name, supplier.name),
      contact: unicode.trim(typed.contact),
      terms,
    }

    (key, opened) = (id, copy supplier)
    desk.change_and_resplit(sheet => sheet.save_supplier(key, opened, entered)) catch refusal {
      @problem = match refusal {
        NameRefusal.gone => wording.gone(supplier.name)
        NameRefusal.taken(taken) => "You already have a supplier called {taken}."
        NoRoom(_) => "There's only room for {max_suppliers} suppliers."
      }

      return
    }

    on.close()
  }

  <FormDialog
    title={if id is none { "New supplier" } else { "Edit supplier" }}
    on.close={on.close()}
  >
    <form edits={edit @draft} key="supplier" on.submit={save(form)}>
      <label>"Name" <input autofocus value={edit @draft.name}/></label>
      <label>"Address and account number" <textarea value={edit @draft.contact}></textarea></label>
      <div class="columns" style.--column-width="9rem">
        <div>
          <label>
            "Minimum order"
            <input inputmode="decimal" placeholder="None" value={edit @draft.minimum}/>
          </label>
        </div>
        <div>
          <label>
            "Delivery charge"
            <input inputmode="decimal" placeholder="Free" value={edit @draft.delivery}/>
          </label>
        </div>
        <div>
          <label>
            "Free delivery from"
            <input inputmode="decimal" placeholder="Never" value={edit @draft.free_from}/>
          </label>
        </div>
      </div>
      <p class="muted">"The minimum and free delivery both count the goods alone."</p>
      <FormFooter problem={@problem} on.close={on.close()}/>
    </form>
  </FormDialog>
}

fn unless_zero(amount: Charge) -> Charge? {
  if amount == 0 { none } else { amount }
}
