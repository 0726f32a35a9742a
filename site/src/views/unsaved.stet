// Has the browser ask before she leaves the page with something that isn't saved.
import router

pub view AskBeforeLeaving(is_unsaved: Bool) {
  task ask {
    run while is_unsaved

    await router.ask_before_leaving("Leave without saving?")
  }
}

// Goes round fields that are only saved at Enter, or when the focus leaves them.
pub view SavedOnChange(children: view()) {
  var is_typing = false

  <div
    style.display="contents"
    on.input={@is_typing = true}
    on.change={@is_typing = false}
    on.focusout={@is_typing = false}
  >
    children()
    <AskBeforeLeaving is_unsaved={@is_typing}/>
  </div>
}
