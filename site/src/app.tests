import test_tabs { css, open_tab }

with test_tabs

test "a first visit opens on the example, already split" {
  tab = open_tab("/")
  expect tab.count(css(".order .line")) == 29
  expect tab.texts(css(".order .badge")) == ["Ready", "Ready", "Ready", "Ready"]
}

test "every screen fits a phone" {
  tab = open_tab("/")
  tab.resize(360, 740)
  for screen in Screen.all {
    tab.click(screen.title)
    expect not tab.overflows_horizontally(css("html"))
  }
}
