import test_tabs
import ./pages { change_unheard, open_office, saved_sheet }
import ./rules/fixtures { paper }

with test_tabs

test "Undo can't erase a change that this tab hasn't heard of" {
  tab = open_office()
  tab.click("Pin Pens")
  change_unheard(tab, other => other.set_needed(paper, 40))
  tab.click("Undo")
  expect saved_sheet(tab).catalog.items[paper].needed == 40
}
