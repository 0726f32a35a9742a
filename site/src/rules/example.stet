// The worksheet that a first visit opens with. Its suppliers and prices are made up.
import ./catalog { Supplier, Terms }
import ./importing
import ./worksheet { Letterhead, Worksheet }

const rows: [u8] = embed "example.csv"

const letterhead = Letterhead {
  company: "Harbor & Finch Architects",
  deliver_to: "Maya Okafor, front desk\n210 Wharf Street, Suite 4\nPortland, ME 04101",
}

const suppliers: List<Supplier> = [
  Supplier {
    name: "Alder Office",
    contact: "48 Mill Road, Nashua, NH 03060\nAccount 20417",
    terms: Terms { minimum: 50, delivery: 14.95, free_from: 175 },
  },
  Supplier {
    name: "Bulk Depot",
    contact: "900 Freight Way, Worcester, MA 01604\nAccount HF-88",
    terms: Terms { minimum: 150, delivery: 24, free_from: 300 },
  },
  Supplier {
    name: "Corner Stationers",
    contact: "7 Exchange Lane, Portland, ME 04101",
    terms: Terms { minimum: 25, delivery: 8.50, free_from: 100 },
  },
  Supplier {
    name: "Dune Pantry",
    contact: "15 Shore Drive, Saco, ME 04072",
    terms: Terms { minimum: 75, delivery: 12, free_from: 300 },
  },
]

pub fn example() -> Worksheet {
  var sheet = Worksheet { letterhead, is_example: true }
  for supplier in suppliers { sheet.put_supplier(none, supplier) }

  sheet = (importing.merged(sheet, rows.utf8_lossy()).sheet) catch _ {
    panic("example.csv has a bad row")
  }

  sheet.resplit()
  sheet
}
