// The fields for what goes on every purchase order besides its lines.
import ../desk
import ../rules/worksheet { Currency }
import ./notes_switch { NotesSwitch }

// `usual` is what order numbers begin with if she gives nothing else.
pub view LetterheadFields(usual: Str) {
  live saved = desk.sheet.letterhead

  <label>
    "Your company"
    <input
      value={@saved.company}
      on.change={desk.change(it => it.letterhead.company = copy value)}
    />
  </label>
  <label>
    "Delivery address"
    <textarea
      value={@saved.deliver_to}
      on.change={desk.change(it => it.letterhead.deliver_to = copy value)}
    ></textarea>
  </label>
  <label>
    "Order numbers begin with"
    <input
      placeholder={usual}
      value={@saved.reference}
      on.change={desk.change(it => it.letterhead.reference = copy value)}
    />
  </label>
  <label>
    "Currency"
    <select value={@saved.currency} on.change={desk.change(it => it.letterhead.currency = value)}>
      for currency in Currency.all { <option value={currency.name}>{currency.code}</option> }
    </select>
  </label>
  <NotesSwitch/>
}
