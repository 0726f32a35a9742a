// The page's screens, and which one is showing.
import ./desk

pub table Screen | title: Str {
  suppliers      | "Suppliers"
  list           | "Supply list"
  split          | "Split"
  orders         | "Purchase orders"
  sent           | "Sent orders"
}

pub var current = Screen.split

pub fn show(screen: Screen) {
  @current = screen
  desk.dismiss_last_move()
}
