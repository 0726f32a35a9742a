// Drops the second half of a double click or tap, since the first may have changed what's under the
// pointer. Stet only does that on a control, and only if the browser counts the two as a pair.
import browser

const pause = 500ms
const most_pixels = 32.0

data Press { x: F64, y: F64, is_guarded: Bool }

fn Press.is_near(self, other: Press) -> Bool {
  max((@x - other.x).abs(), (@y - other.y).abs()) <= most_pixels
}

// It guards any pair of presses in which either is on something that matches the selector.
pub view GuardDoublePress(selector: Str) {
  var recent: Press? = none
  var is_dropping = false

  fn press_of(event: MouseEvent) -> Press {
    is_guarded = event.target_element?.closest(selector) is not none
    Press { x: event.client_x, y: event.client_y, is_guarded }
  }

  // The pause begins once the page has caught up, since a busy one hears the second half late.
  action remember(press: Press) {
    restart if running

    @recent = press
    _ = await Window.next_frame()
    await next_draw()
    await sleep(pause)
    @recent = none
  }

  fn begin(event: MouseEvent) {
    press = press_of(event)
    @is_dropping =
      @recent is some(first) and press.is_near(first) and (first.is_guarded or press.is_guarded)
    if @is_dropping { drop(event) }
  }

  fn finish(event: MouseEvent) {
    is_from_keyboard = event.detail == 0
    if is_from_keyboard { return }
    if @is_dropping { drop(event) } else { remember(press_of(event)) }
    @is_dropping = false
  }

  fn listen() {
    document.on_mousedown(event => begin(event), capture: true)
    document.on_click(event => finish(event), capture: true)
  }

  <span hidden on.mount={listen()}></span>
}

fn drop(event: Event) {
  event.prevent_default()
  event.stop_propagation()
}
