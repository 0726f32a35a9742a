// Divides an office's supply list into purchase orders, for the lowest delivered total.
import icons { Icon }
import widgets/dialog
import widgets/shortcuts { Command }
import widgets/tabs
import widgets/toasts
import widgets/tooltips
import ./desk
import ./screens { Screen }
import ./views/list_menu { ExampleBanner, ListMenu }
import ./views/print_screen { PrintScreen }
import ./views/sent_screen { SentScreen }
import ./views/split_screen { SplitScreen }
import ./views/suppliers { Suppliers }
import ./views/supply_list { SupplyList }
import ./views/unsaved { AskBeforeLeaving }

type Step = back | forward

const commands: List<Command<Step>> = [
  Command { id: :back, label: "Undo", keys: "mod+z" },
  Command { id: :forward, label: "Redo", keys: "mod+shift+z" },
]

view Page() {
  var listener = shortcuts.Listener()

  fn press(key: KeyEvent) {
    step = @listener.press(key, commands) else return
    match step {
      :back => desk.step_back()
      :forward => desk.step_forward()
    }
  }

  <div class="page" on.keydown={press(event)}>
    if desk.is_unreadable {
      <p class="alert danger" role="alert">
        "Your saved list couldn't be read, so this is the example."
      </p>
    } else if desk.sheet.is_example {
      <ExampleBanner/>
    }
    <header class="bar">
      <h1><img src="/icon.svg" alt=""/>"Purchase Orders by Supplier"</h1>
      <tabs.Tabs
        id="screens"
        class="screens"
        aria-label="Screens"
        items={Screen.all}
        selected={screens.current}
        on.select={screens.show(value)}
      >
        view label(screen) { {screen.title} }
      </tabs.Tabs>
      <div class="tools">
        <p class="running-total"><strong>{desk.money(desk.split.total())}</strong>" delivered"</p>
        <UndoButtons/>
        <ListMenu/>
      </div>
    </header>
    <main>
      <tabs.Panel id="screens" class="stack">
        match screens.current {
          :suppliers => <Suppliers/>
          :list => <SupplyList/>
          :split => <SplitScreen/>
          :orders => <PrintScreen/>
          :sent => <SentScreen/>
        }
      </tabs.Panel>
    </main>
    <AskBeforeLeaving is_unsaved={desk.is_unsaved}/>
    <dialog.ConfirmDialog/>
    <toasts.ToastList/>
    <tooltips.Tooltips/>
  </div>
}

view UndoButtons() {
  <button
    class="ghost icon"
    aria-label="Undo"
    data-tip="Undo"
    disabled={not desk.can_undo}
    on.click={desk.step_back()}
  >
    <Icon name={icons.undo_2}/>
  </button>
  <button
    class="ghost icon"
    aria-label="Redo"
    data-tip="Redo"
    disabled={not desk.can_redo}
    on.click={desk.step_forward()}
  >
    <Icon name={icons.redo_2}/>
  </button>
}
