// A catalog that's small enough to work out by hand, for the tests to share.
import time
import ./catalog {
  CaseSize, Catalog, Item, ItemId, Money, Offer, Price, Quantity, Supplier, SupplierId, Terms,
}
import ./importing { merged }
import ./orders { Placement }
import ./printouts { printout_of }
import ./record { Closing }
import ./rows { BadRow }
import ./sending { mark_sent }
import ./worksheet { Letterhead, Worksheet }

pub const acme = SupplierId(1)
pub const brook = SupplierId(2)
pub const paper = ItemId(1)
pub const pens = ItemId(2)
pub const coffee = ItemId(3)
pub const globe = ItemId(4)
pub const tape = ItemId(5)
pub const toner = ItemId(6)
pub const ink = ItemId(7)

pub fn item_of(name: Str, needed: Quantity, offers: [(SupplierId, CaseSize, Price)]) -> Item {
  Item {
    name,
    needed,
    offers: Map.of(offers, ((id, case_size, case_price)) => (id, Offer { case_size, case_price })),
  }
}

// Paper comes to $45 at Acme and $52 at Brook, and pens to $8 and $6. Only Brook has coffee, at
// $34. Nobody has a globe, and no tape is needed.
pub fn small_catalog() -> Catalog {
  Catalog {
    suppliers: Map.of_pairs([
      (acme, Supplier { name: "Acme", terms: Terms { delivery: 10, free_from: 50 } }),
      (
        brook,
        Supplier { name: "Brook", terms: Terms { minimum: 30, delivery: 6, free_from: 100 } },
      ),
    ]),
    items: Map.of_pairs([
      (paper, item_of("Paper", 12, [(acme, 5, 15), (brook, 10, 26)])),
      (pens, item_of("Pens", 10, [(acme, 12, 8), (brook, 10, 6)])),
      (coffee, item_of("Coffee", 2, [(brook, 1, 17)])),
      (globe, item_of("Globe", 1, [])),
      (tape, item_of("Tape", 0, [(acme, 6, 9)])),
    ]),
  }
}

// No line has been placed yet.
pub fn unsplit_sheet(catalog: Catalog = small_catalog()) -> Worksheet {
  Worksheet { catalog, last_id: Int(ink) }
}

// In the small catalog, the best split has paper and pens at Acme and coffee at Brook, for $93.
pub fn split_sheet(catalog: Catalog = small_catalog()) -> Worksheet {
  var sheet = unsplit_sheet(catalog)
  sheet.resplit()
  sheet
}

// The list in README.md's worked example: the small catalog's paper, pens and coffee, with their
// units. Paper and pens are at Acme for $53, and coffee is at Brook for $40.
pub fn readme_office() -> Worksheet {
  var sheet = unsplit_sheet()
  sheet.catalog.items.retain((id, _) => id != globe and id != tape)
  sheet.catalog.items[paper].unit = "reams"
  sheet.catalog.items[pens].unit = "pens"
  sheet.catalog.items[coffee].unit = "bags"
  sheet.resplit()
  sheet
}

// The same with a letterhead, which numbers Acme's order W-1 and Brook's W-2.
pub fn w_office() -> Worksheet {
  letterhead = Letterhead { company: "Wren & Co", deliver_to: "4 Quay Street", reference: "W" }
  Worksheet { ..readme_office(), letterhead }
}

// Why these rows can't be imported into the small catalog.
pub fn refusal_of(text: Str) -> BadRow {
  _ = merged(unsplit_sheet(), text) catch bad { return bad }
  panic("the rows were imported")
}

pub const march_1 = time.Date { year: 2027, month: 3, day: 1 }

pub fn send(edit sheet: Worksheet, supplier: SupplierId) -> ignorable Bool {
  mark_sent(edit sheet, supplier, printout_of(sheet, supplier, march_1) else return false)
}

// A delivery of so many cases.
pub fn came(of_paper: Quantity, of_pens: Quantity) -> Closing {
  :received(Map.of_pairs([(paper, of_paper), (pens, of_pens)]))
}

// Acme has no minimum, Brook's is $100, and delivery costs nothing.
pub fn steep_catalog(items: [(ItemId, Item)]) -> Catalog {
  Catalog {
    suppliers: Map.of_pairs([
      (acme, Supplier { name: "Acme" }),
      (brook, Supplier { name: "Brook", terms: Terms { minimum: 100 } }),
    ]),
    items: Map.of_pairs(items),
  }
}

// Only the toner can bring Brook's coffee up to its minimum.
pub fn toner_catalog(at_brook: Price = 400) -> Catalog {
  steep_catalog([
    (coffee, item_of("Coffee", 1, [(brook, 1, 99)])),
    (toner, item_of("Toner", 1, [(acme, 1, 45), (brook, 1, at_brook)])),
  ])
}

pub fn placed(at_acme: [ItemId], at_brook: [ItemId]) -> Placement {
  Map.of_pairs(at_acme.map(item => (item, acme)) + at_brook.map(item => (item, brook)))
}

// These are drawn from narrow ranges, so that ties, minimums and thresholds all come into play.
pub type Few = Int where 0 <= it <= 12
pub data DrawnTerms { minimum: Few, delivery: Few, free_from: Few? }
pub data DrawnCatalog { terms: [DrawnTerms; 3], prices: [[Few; 3]; 6] }

// The ids of a drawn catalog's items and suppliers.
pub type ItemNumber = Int where 0 <= it < 6
pub type SupplierNumber = Int where 0 <= it < 3

// A drawn price of 0 stands for an item that isn't stocked.
pub fn DrawnCatalog.catalog(self) -> Catalog {
  var catalog = Catalog {}
  for at, drawn in @terms {
    terms = Terms {
      minimum: dollars(drawn.minimum * 2),
      delivery: dollars(drawn.delivery),
      free_from: if drawn.free_from is some(amount) { dollars(amount * 3) } else { none },
    }

    catalog.suppliers[SupplierId(at)] = Supplier { name: "Supplier {at}", terms }
  }

  for at, prices in @prices {
    var item = Item { name: "Item {at}", needed: 1 }
    for supplier, price in prices {
      if price > 0 {
        item.offers[SupplierId(supplier)] = Offer { case_size: 1, case_price: dollars(price) }
      }
    }

    catalog.items[ItemId(at)] = item
  }

  catalog
}

fn dollars(amount: Int) -> Money { Money.units(amount * 100) }
