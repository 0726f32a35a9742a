// The switch for the notes on printed orders. It only hides them, so marking records them anyway.
import ../desk
import ../rules/printouts { Notes }

live shows_notes = desk.sheet.letterhead.shows_notes

// This takes a function, since an unsent order's notes are slow to work out on a long list.
pub fn notes_to_print(all_notes: fn() -> Notes) -> Notes {
  if @shows_notes { all_notes() } else { Map() }
}

pub view NotesSwitch() {
  <label>
    <input
      type="checkbox"
      role="switch"
      checked={@shows_notes}
      on.change={desk.change(it => it.letterhead.shows_notes = checked)}
    />
    "Notes on dearer items"
  </label>
  <small class="muted">
    "Notes name your other suppliers, so you may want them off a copy that you send."
  </small>
}
