// The buttons that edit or remove an item or a supplier.
import icons { Icon }
import widgets/toasts

pub fn say_removed(name: Str) { toasts.show("Removed {name}. Undo brings it back.") }

pub view RowButtons(name: Str, on.edit, on.remove) {
  <span class="row-buttons">
    <button class="ghost icon small" aria-label="Edit {name}" data-tip="Edit" on.click={on.edit()}>
      <Icon name={icons.pencil}/>
    </button>
    <button
      class="ghost icon small"
      aria-label="Remove {name}"
      data-tip="Remove"
      on.click={on.remove()}
    >
      <Icon name={icons.trash_2}/>
    </button>
  </span>
}
