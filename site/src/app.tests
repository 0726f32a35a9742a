import test_tabs { css, open_tab }
import ./pages { open_office, total }
import ./rules/fixtures { acme, brook, item_of, paper, small_catalog }

with test_tabs

test "a first visit opens on the example, already split" {
  tab = open_tab("/")
  expect tab.count(css(".order .line")) == 29
  expect tab.texts(css(".order .badge")) == ["Ready", "Ready", "Ready", "Ready"]
}

test "every screen fits a phone" {
  tab = open_tab("/")
  tab.resize(360, 740)
  for screen in Screen.all {
    tab.click(screen.title)
    expect not tab.overflows_horizontally(css("html"))
  }
}

test "the largest quantities and prices add up exactly" {
  var catalog = small_catalog()
  catalog.items[paper] = item_of("Paper", 100_000, [(acme, 1, 1_000_000), (brook, 1, 999_999.99)])

  // Everything goes to Brook, where the pens and coffee add $40.
  expect total(open_office(catalog)) == "$99,999,999,040.00"
}

test "clicking and typing at random breaks nothing" {
  set_time_limit(120s)
  open_office().run_random_steps(80)
}
