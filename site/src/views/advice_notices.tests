// What Split and Purchase orders say of a search that was cut short, of a saving and of an offer.
import json
import random
import test_tabs { BrowserTab, css, open_tab }
import ../pages { accept_marking, move_by_menu, open_at, open_sheet, saved_sheet, shown, total }
import ../rules/advice { advise, each_where_cheapest }
import ../rules/catalog { Money, Supplier, Terms }
import ../rules/fixtures { readme_office, split_sheet, toner_catalog }
import ../rules/importing { import_into }
import ../rules/moves { Plan }
import ../rules/offices { draw_catalog, small_office }
import ../rules/search { best_placement }
import ../rules/worksheet { Worksheet }

with test_tabs

const warning = "The search for a better split was cut short, so there may be one that it missed."

fn close_prices() -> Worksheet {
  var sheet = Worksheet {}, rows = "Item,Needed,Supplier,Case size,Case price"
  terms = Terms { minimum: 150, delivery: 15, free_from: 300 }
  for s in 1..=8 { sheet.put_supplier(none, Supplier { name: "S{s}", terms }) }
  for i in 1..=30 {
    for s in 1..=8 { rows += "\nI{i},1,S{s},1,{10 + i % 13 + i * s % 11}" }
  }

  _ = import_into(edit sheet, rows)
  sheet
}

// Whether Split has the warning, and whether Purchase orders has. It ends on Purchase orders.
fn warnings(tab: BrowserTab) -> (Bool, Bool) {
  tab.click("Split")
  is_on_split = tab.is_visible(warning)
  tab.click("Purchase orders")
  (is_on_split, tab.is_visible(warning))
}

test "both screens say that the search was cut short, before and after its saving is taken" {
  set_time_limit(180s)
  tab = open_sheet(close_prices())
  expect total(tab) == "$612.00" and shown(tab, ".suggestion button")[0] == "Save $48.00"
  expect warnings(tab) == (true, true)
  expect shown(tab, ".saving p") == ["Another split would save $48.00."]

  tab.click("See the suggestion")
  expect tab.is_focused(css(".advice"))
  tab.click("Save $48.00")
  expect total(tab) == "$564.00" and warnings(tab) == (true, true) and shown(tab, ".saving") == []
  tab.reload()
  expect total(tab) == "$564.00" and warnings(tab) == (true, true) and shown(tab, ".saving") == []
}

test "the warning and the saving aren't printed or recorded, and don't stop printing or marking" {
  set_time_limit(180s)
  tab = open_sheet(close_prices())
  for screen in ["Split", "Purchase orders"] {
    tab.click(screen)
    expect tab.screen().contains("cut short") and tab.screen().contains("ave $48.00")
    tab.set_printing(true)
    expect not tab.screen().contains("cut short") and not tab.screen().contains("ave $48.00")
    tab.set_printing(false)
  }

  expect tab.is_enabled("Print or save as PDF")
  tab.click("Mark these as sent")
  tab.click(accept_marking)
  expect saved_sheet(tab).sent.orders.values().sum(it => it.printout.total()) == 612
  expect warnings(tab) == (false, false) and shown(tab, ".saving") == []
}

test "the example has neither" {
  tab = open_tab("/")
  expect warnings(tab) == (false, false) and shown(tab, ".saving") == []
}

test "a saving comes with no warning if the search was finished, and follows marking and Undo" {
  set_time_limit(120s)
  tab = open_sheet(readme_office())
  move_by_menu(tab, "Pens", "Brook")
  saving: List<Text> = ["Another split would save $3.00."]
  expect warnings(tab) == (false, false)
  expect total(tab) == "$101.00" and shown(tab, ".saving p") == saving

  tab.click("Mark as sent: PO-20270301-1")
  expect total(tab) == "$46.00" and shown(tab, ".saving p") == []
  tab.press("ctrl+z")
  expect total(tab) == "$101.00" and shown(tab, ".saving p") == saving
  tab.press("ctrl+shift+z")
  expect total(tab) == "$46.00"
}

// Every other office is large enough to cut the search short. Its lines are where a search left
// them, at any supplier that stocks them, or each where it's cheapest.
fn drawn_sheet(seed: Int) -> Worksheet {
  var numbers = random.new(seed / 6)
  catalog = if seed % 2 == 0 {
    draw_catalog(edit numbers, 8, 30)
  } else {
    small_office(seed).catalog
  }

  var placement = best_placement(catalog, Plan {}).placement
  if seed % 3 == 1 {
    for id in placement.keys() {
      placement[id] = numbers.choice(catalog.items[id].offers.keys()) else panic("not stocked")
    }
  } else if seed % 3 == 2 {
    placement = each_where_cheapest(catalog, placement)
  }

  Worksheet { catalog, plan: Plan { placement }, last_id: 100 }
}

fn amount_in(text: Str) -> Money {
  digits = text.cut('$').1 else panic("no amount")
  Money.read((digits.strip_suffix(".") else digits).replace(",", "")) else panic("no amount")
}

test "whatever else is advised, the warning follows the search, and the saving is Split's largest" {
  set_time_limit(300s)
  tab = open_sheet(Worksheet {})
  var kinds = Set<(Bool, Bool, Bool, Bool)>()
  for seed in 0..60 {
    sheet = drawn_sheet(seed)
    is_cut_short = not best_placement(sheet.catalog, sheet.plan).is_certain
    advice = advise(sheet.catalog, sheet.plan)
    offered = advice.suggestions.map(it => it.saving)
    is_first_largest = offered.first() == offered.max()

    // One office of each kind will do.
    kind = (is_cut_short, offered.is_empty(), advice.repair is none, is_first_largest)
    if not kinds.add(kind) { continue }
    tab.store(:unsent, "worksheet", json.encode(sheet))
    tab.click("Split")
    savings = shown(tab, ".suggestion button").map(amount_in)
    expect savings == offered and warnings(tab) == (is_cut_short, is_cut_short)
    expect shown(tab, ".saving p").map(amount_in).first() == savings.max()
  }

  // It was cut short beside a suggestion, beside a fix and beside neither.
  expect kinds.has((true, false, true, true)) and kinds.has((true, true, true, true))
  expect kinds.any(kind => kind.0 and not kind.2)
  expect kinds.any(kind => not kind.3)
}

test "an offer's saving is given beside the orders until it's taken, with a way to get to it" {
  tab = open_at("Purchase orders", split_sheet(toner_catalog()))
  expect shown(tab, ".tradeoff p") == ["Another split would save $355.00, but miss a minimum."]
  tab.click("See the offer")
  expect tab.is_focused(css(".advice"))
  tab.click("Leave it short")
  tab.click("Purchase orders")
  expect tab.count(css(".tradeoff")) == 0
  expect shown(tab, ".paper h3") == ["Purchase order", "Draft order"]
}

test "an offer isn't printed" {
  tab = open_at("Purchase orders", split_sheet(toner_catalog()))
  expect tab.is_visible(css(".tradeoff"))
  tab.set_printing(true)
  expect not tab.is_visible(css(".tradeoff")) and shown(tab, ".paper h3") == ["Purchase order"]
}
