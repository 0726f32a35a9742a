// The frame that the page's forms share.
import widgets/dialog
import ./unsaved { AskBeforeLeaving }

// A click outside doesn't close it, since that would throw away a half-filled form.
pub view FormDialog(
  title: Str,
  problem: Text?,
  children: view(),
  on.save,
  on.close,
  accept: Str = "Save",
) {
  var is_edited = false

  <dialog.AlertDialog class="form-dialog" aria-label={title} on.close={on.close()}>
    <form on.input={@is_edited = true} on.submit={on.save()}>
      <h2>{title}</h2>
      children()
      if problem is some(message) { <p class="alert danger" role="alert">{message}</p> }
      <footer>
        <button type="button" class="ghost" on.click={on.close()}>"Cancel"</button>
        <button class="primary">{accept}</button>
      </footer>
    </form>
    <AskBeforeLeaving is_unsaved={@is_edited}/>
  </dialog.AlertDialog>
}
