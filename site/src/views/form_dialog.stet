// The frame that the page's forms share.
import widgets/dialog
import ./unsaved { AskBeforeLeaving }

// A click outside doesn't close it, since that would throw away a half-filled form. It sees typing
// for itself, and `is_filled` tells it of any other change, as when a file is dropped on a field.
pub view FormDialog(
  title: Str,
  problem: Text?,
  children: view(),
  on.save,
  on.close,
  accept: Str = "Save",
  is_filled: Bool = false,
) {
  var is_typed_in = false
  var is_asking = false

  live is_edited = @is_typed_in or is_filled

  // The dialogs close in turn, so that the focus finds its way back to where the form was opened.
  action discard() {
    skip if running

    @is_asking = false
    await next_draw()
    await on.close()
  }

  <dialog.AlertDialog
    class="form-dialog"
    aria-label={title}
    on.close={if @is_edited { @is_asking = true } else { on.close() }}
  >
    <form on.input={@is_typed_in = true} on.submit={on.save()}>
      <h2>{title}</h2>
      children()
      if problem is some(message) { <p class="alert danger" role="alert">{message}</p> }
      <footer>
        <button type="button" class="ghost" on.click={on.close()}>"Cancel"</button>
        <button class="primary">{accept}</button>
      </footer>
    </form>
    <AskBeforeLeaving is_unsaved={@is_edited}/>
  </dialog.AlertDialog>
  if @is_asking {
    <AskToDiscard on.keep={@is_asking = false} on.discard={discard()}/>
  }
}

// This isn't `dialog.confirm`, for two reasons. Stet clears a field whose text isn't valid when a
// click changes the page, but not when a form is sent. And after a few Escapes, Chromium sends one
// to both dialogs, which would ask again.
view AskToDiscard(on.keep, on.discard) {
  <dialog.AlertDialog
    aria-label="Discard your changes?"
    on.close={on.keep()}
    on.keydown.escape.prevent={on.keep()}
  >
    <form on.submit={on.keep()}>
      <h2>"Discard your changes?"</h2>
      <footer>
        <button autofocus>"Keep editing"</button>
        <button type="button" class="danger" on.click={on.discard()}>"Discard"</button>
      </footer>
    </form>
  </dialog.AlertDialog>
}
