// What Purchase orders says of the advice that's waiting on Split. None of it is printed.
import icons { Icon }
import ../desk { money }
import ../rules/advice { advise }
import ../screens
import ./wording

pub view AdviceNotices() {
  live advice = advise(desk.catalog, desk.plan)

  // The button goes with this screen, and moving the focus also brings the offer into sight.
  fn show_offer() {
    screens.show(:split)
    Window.focus("advice")
  }

  if @advice.outcome == :cut_short {
    <p class="cut-short"><Icon name={icons.hourglass}/>{wording.cut_short}</p>
  }
  if @advice.suggestions.map(it => it.saving).max() is some(saving) {
    <div class="saving row">
      <p>"Another split would save " <strong>{money(saving)}</strong> "."</p>
      <button class="small end" on.click={show_offer()}>"See the suggestion"</button>
    </div>
  }
  if @advice.tradeoff is some(tradeoff) {
    <div class="tradeoff row">
      <p>
        "Another split would save "
        <strong>{money(tradeoff.saving)}</strong>
        ", but miss a minimum."
      </p>
      <button class="small end" on.click={show_offer()}>"See the offer"</button>
    </div>
  }
}
