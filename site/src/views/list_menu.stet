// What can be done to the whole list: importing it, downloading it and starting over.
import browser
import icons { Icon }
import widgets/dialog
import widgets/menus
import ../desk
import ../rules/download
import ../rules/example { example }
import ../rules/worksheet { Worksheet }
import ../screens { Screen }
import ./import_dialog { ImportDialog }

pub view ListMenu() {
  var is_importing = false

  <menus.Menu class="ghost icon" aria-label="More">
    view label() { <Icon name={icons.ellipsis}/> }
    <menus.MenuItem on.click={@is_importing = true}>"Import from a spreadsheet…"</menus.MenuItem>
    <menus.MenuItem on.click={download_list()}>"Download the list as CSV"</menus.MenuItem>
    <menus.MenuItem on.click={start_over(Worksheet {}, :suppliers)}>
      "Start an empty list"
    </menus.MenuItem>
    <menus.MenuItem on.click={start_over(example(), :split)}>"Load the example"</menus.MenuItem>
  </menus.Menu>
  if @is_importing { <ImportDialog on.close={@is_importing = false}/> }
}

pub view ExampleBanner() {
  <aside class="example">
    <p>"This is an example office, with made-up suppliers and prices. Change anything you like."</p>
    <button class="link" on.click={start_over(Worksheet {}, :suppliers)}>
      "Start my own list"
    </button>
    <button class="link" on.click={desk.change(sheet => sheet.is_example = false)}>
      "Hide this"
    </button>
  </aside>
}

fn download_list() {
  // Without the byte-order mark, Excel misreads accented letters.
  Files.download(File(["\u{feff}", download.write(desk.catalog)], "supply-list.csv"))
}

action start_over(fresh: Worksheet, screen: Screen) {
  skip if running

  desk.catch_up()
  has_work = desk.sheet != Worksheet {} and desk.sheet != example()
  var detail = "Your suppliers, items and prices will all be replaced."
  if not desk.sent.orders.is_empty() {
    detail += " {desk.sent.orders.size.with_noun("sent order", "sent orders")} would go too."
  }

  if has_work
      and not await dialog.confirm(
        "Replace your list?",
        detail: detail,
        accept: "Replace",
        is_destructive: true,
      ) {
    return
  }

  desk.change(sheet => sheet = copy fresh)
  screens.show(screen)
}
