// The frame that the page's forms share.
import unicode
import widgets/dialog
import ./unsaved { AskBeforeLeaving }

// A click outside doesn't close it, since that would throw away a half-filled form. It sees typing
// for itself, and `is_filled` tells it of any other change, as when a file is dropped on a field.
//
// The children are a form that ends in a `FormFooter`. One that has numbers has to edit a `Draft`,
// which keeps text that isn't valid. Stet empties such a field if it's tied to a plain var, as soon
// as a click changes the page.
pub view FormDialog(title: Str, children: view(), on.close, is_filled: Bool = false) {
  var is_typed_in = false
  var is_asking = false

  live is_edited = @is_typed_in or is_filled

  // The dialogs close in turn, so that the focus finds its way back to where the form was opened.
  action discard() {
    skip if running

    @is_asking = false
    await next_draw()
    await on.close()
  }

  <dialog.AlertDialog
    class="form-dialog"
    aria-label={title}
    on.close={if @is_edited { @is_asking = true } else { on.close() }}
    on.input={@is_typed_in = true}
  >
    <h2>{title}</h2>
    children()
    <AskBeforeLeaving is_unsaved={@is_edited}/>
  </dialog.AlertDialog>
  if @is_asking {
    <AskToDiscard on.keep={@is_asking = false} on.discard={discard()}/>
  }
}

pub view FormFooter(problem: Text?, on.close, accept: Str = "Save") {
  if problem is some(message) { <p class="alert danger" role="alert">{message}</p> }
  <footer>
    <button type="button" class="ghost" on.click={on.close()}>"Cancel"</button>
    <button class="primary">{accept}</button>
  </footer>
}

// A field that she hasn't changed is left just as it was saved, so that it doesn't count as an
// edit.
pub fn trim_if_changed(typed: Str, opened: Str) -> Text {
  if typed == opened { typed } else { unicode.trim(typed) }
}

// This isn't `dialog.confirm`, since after a few Escapes Chromium sends one to both dialogs, which
// would ask again.
view AskToDiscard(on.keep, on.discard) {
  <dialog.AlertDialog
    aria-label="Discard your changes?"
    on.close={on.keep()}
    on.keydown.escape.prevent={on.keep()}
  >
    <form on.submit={on.keep()}>
      <h2>"Discard your changes?"</h2>
      <footer>
        <button autofocus>"Keep editing"</button>
        <button type="button" class="danger" on.click={on.discard()}>"Discard"</button>
      </footer>
    </form>
  </dialog.AlertDialog>
}
