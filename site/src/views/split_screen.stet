// The main screen: the total, the advice and the board.
import icons { Icon }
import ../desk
import ../screens
import ./advice_panel { AdvicePanel }
import ./board { Board }
import ./summary { Summary }

pub view SplitScreen() {
  if desk.catalog.items.any((_, item) => item.needed > 0) {
    <div class="overview"><Summary/><AdvicePanel/></div>
    <Board/>
  } else {
    <div class="empty">
      <Icon name={icons.clipboard_list}/>
      <h2>"Nothing to split yet"</h2>
      <p>"Enter how many of each item you need, and the orders will appear here."</p>
      <button class="primary" on.click={screens.show(:list)}>"Go to the supply list"</button>
    </div>
  }
}
