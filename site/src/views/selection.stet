// For fields that hold a quantity, on the supply list and in a delivery.
import browser

// What's typed next should replace the old quantity, and not be added to its digits.
pub fn select_text(handle: EventHandle) {
  if browser.event_of(handle)?.target?.as<HTMLInputElement>() is some(field) { field.select() }
}
