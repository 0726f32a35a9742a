// Adds a supplier, or edits one's terms.
import unicode
import ../desk
import ../rules/catalog { Charge, Supplier, SupplierId, Terms }
import ../rules/worksheet { max_suppliers }
import ./form_dialog { FormDialog }
import ./wording

// `id` is none for a new supplier, and `supplier` is as it was when the form was opened.
pub view SupplierDialog(id: SupplierId?, supplier: Supplier, on.close) {
  var name = supplier.name
  var contact = supplier.contact
  var minimum = unless_zero(supplier.terms.minimum)
  var delivery = unless_zero(supplier.terms.delivery)
  var free_from: Charge? = supplier.terms.free_from
  var problem: Text? = none

  fn save() {
    if @name.is_blank() {
      @problem = "Give the supplier a name."
      return
    }

    terms = Terms { minimum: @minimum else 0, delivery: @delivery else 0, free_from: @free_from }
    entered = Supplier { name: unicode.trim(@name), contact: unicode.trim(@contact), terms }
    (key, opened) = (id, copy supplier)
    desk.change_and_resplit(sheet => sheet.save_supplier(key, opened, entered)) catch refusal {
      @problem = match refusal {
        :gone => wording.gone(supplier.name)
        :name_taken(taken) => "You already have a supplier called {taken}."
        :no_room => "There's only room for {max_suppliers} suppliers."
        :unit_on_order(_) => panic("a supplier has no unit")
      }

      return
    }

    on.close()
  }

  <FormDialog
    title={if id is none { "New supplier" } else { "Edit supplier" }}
    problem={@problem}
    on.save={save()}
    on.close={on.close()}
  >
    <label>"Name" <input autofocus value={edit @name}/></label>
    <label>"Address and account number" <textarea value={edit @contact}></textarea></label>
    <div class="columns" style.--column-width="9rem">
      <label>
        "Minimum order" <input inputmode="decimal" placeholder="None" value={edit @minimum}/>
      </label>
      <label>
        "Delivery charge" <input inputmode="decimal" placeholder="Free" value={edit @delivery}/>
      </label>
      <label>
        "Free delivery from"
        <input inputmode="decimal" placeholder="Never" value={edit @free_from}/>
      </label>
    </div>
    <p class="muted">"The minimum and free delivery both count the goods alone."</p>
  </FormDialog>
}

fn unless_zero(amount: Charge) -> Charge? {
  if amount == 0 { none } else { amount }
}
