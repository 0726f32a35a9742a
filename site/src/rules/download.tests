import ./catalog { Quantity }
import ./fixtures { acme, paper, small_catalog }
import ./importing { Imported, Skipped, merged }
import ./worksheet { Worksheet }

test "a list that's written reads back the same" {
  var catalog = small_catalog()
  catalog.items[paper].name = `=Paper, 8.5" wide`
  catalog.items[paper].offers[acme].code = "007"
  read_back = merged(Worksheet {}, write(catalog)).sheet.catalog
  expect write(read_back) == write(catalog)
  expect read_back.items.value_at(0).name == `=Paper, 8.5" wide`
  expect read_back.items.value_at(0).offers.value_at(0)
    == Offer { case_size: 5, case_price: 15, code: "007" }
}

test "a download is split at its commas, whatever its cells hold" {
  var sheet = Worksheet {}
  sheet.put_item(none, Item { name: "a", unit: "a\t\n\t\n\ta" })
  expect merged(sheet, write(sheet.catalog)).sheet == sheet
}

test "any list that's downloaded imports again as it was" (
  supplier_names: List<Text>,
  items: List<(Text, Text, Quantity, List<Offer?>)>,
) {
  // As in the forms, text is trimmed, and a name can't be blank or taken.
  var sheet = Worksheet {}
  for name in supplier_names {
    if name.is_blank() or sheet.supplier_named(name) is not none { continue }
    sheet.put_supplier(none, Supplier { name: unicode.trim(name) })
  }

  for (name, unit, needed, offers) in items {
    if name.is_blank() or sheet.item_named(name) is not none { continue }
    var item = Item { name: unicode.trim(name), unit: unicode.trim(unit), needed }
    for at, supplier in sheet.catalog.suppliers.keys() {
      if offers.get(at) is some(some(offer)) {
        item.offers[supplier] = Offer { ..offer, code: unicode.trim(offer.code) }
      }
    }

    sheet.put_item(none, item)
  }

  expect merged(sheet, "\u{feff}{write(sheet.catalog)}") == Imported { sheet, skipped: Skipped {} }
}

test "a download that's been edited is still known, though not as unedited" {
  file = "\u{feff}{write(small_catalog())}"
  expect is_download(file) and is_unedited(file)
  expect is_download("{file}Ink,,5") and not is_unedited("{file}Ink,,5")
  expect not is_download("Item,Needed\nInk,5") and not is_unedited("Item,Needed\nInk,5")
}
