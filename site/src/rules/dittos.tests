import ./download { headings, write }
import ./fixtures { acme, paper, pens, refusal_of, small_catalog, unsplit_sheet }
import ./grid
import ./importing { Imported, Skipped, merged }
import ./worksheet { Worksheet }

// `cell` is as it's written between commas, and `unit` is what it stands for, unless it's a ditto.
table Quoting | cell: Str         | unit: Str {
  blank       | ""                | ""
  plain       | "pots"            | "pots"
  inches      | `12"`             | `12"`
  quoted      | `"pots, big"`     | "pots, big"
  comma_last  | `"pots,"`         | "pots,"
  two_lines   | "\"big\npots\n\"" | "big\npots"
  empty       | `""`              | ""
  escaped     | `""""`            | `"`
  ditto       | `"`               | "ditto"
  padded      | "\" \u{a0}"       | "ditto"
  indented    | ` "`              | "ditto"
  no_break    | "\u{a0}\""        | "ditto"
}

test "whatever quotes the rows hold, the first ditto refuses them, and otherwise none is lost" (
  rows: [(Quoting, Quoting); 3],
  is_needed_last: Bool,
) {
  // These are the download's own headings if Needed isn't last, and its own line endings.
  (separator, ending) = (each(",", ";", "|"), each("\n", "\r\n", "\r"))
  rest = "Supplier,Case size,Case price,Code"
  var text: Text = if is_needed_last { "Item,Unit,{rest},Needed" } else { headings.join(",") }
  for at, (unit, code) in rows {
    (offer, needed) = ("Acme,1,2,{code.cell}", at + 1)
    text += "\nInk {at},{unit.cell},"
    text += if is_needed_last { "{offer},{needed}" } else { "{needed},{offer}" }
  }

  text = "{text}\n".replace(",", separator).replace("\n", ending)
  if rows.find_where(((unit, code)) => unit.unit == "ditto" or code.unit == "ditto") is some(at) {
    bad = refusal_of(text)
    expect bad.row == at + 2 and bad.problem.contains("ditto")
  } else {
    expect merged(Worksheet {}, text).sheet.catalog.items.map((_, it) => (Int(it.needed), it.unit))
      == List.filled_by(3, at => {
        (at + 1, rows[at].0.unit.replace(",", separator).replace("\n", ending))
      })
  }
}

test "a download imports again even if its cells begin as a ditto would" {
  set_time_limit(120s)
  starts: List<Text> = [",", ", big", ",\"", "\"", "\u{a0},", ",=1", ",5\nTape,"]
  (name, unit) = (starts[each(0..starts.size)], starts[each(0..starts.size)])
  var sheet = unsplit_sheet()
  sheet.catalog.items[paper].name = name
  sheet.catalog.items[pens].unit = unit
  sheet.catalog.items[pens].offers[acme].code = unit
  file = "\u{feff}{write(sheet.catalog)}"
  expect merged(sheet, file) == Imported { sheet, skipped: Skipped {} }
  expect merged(Worksheet {}, file).sheet.catalog.items.size == 5

  // Pasting its text into the box takes out the CRs.
  expect merged(sheet, file.replace("\r\n", "\n").trim()).sheet == sheet
}

test "dittos in rows that are added to a download are refused" {
  ending = each("\n", "\r\n")
  added = each(
    "Ink,\",5,,,,{ending}Glue,\",7,,,,",
    `Ink,",",,,,`,
    "Ink,,5,Acme,1,2,\" {ending}Glue,,7,Acme,1,2,\"",
  ) + each("", ending)
  expect refusal_of(write(small_catalog()) + added).row == 9
}

test "dittos don't mislead the guess at the separator, and other quotes don't change it" {
  cells: List<Text> = ["x", `"`, "a, b, c", `"a,"`]
  var text = "Item;Notes", first: Int? = none
  for number in 2..=4 {
    (name, note) = (each("Ink {number}", "Ink, {number}", `"`), cells[each(0..cells.size)])
    text += "\n{name};{note}"
    if first is none and (name == `"` or note == `"`) { first = number }
  }

  if first is some(row) {
    expect refusal_of(text).row == row
  } else {
    expect grid.separator_of(text) == csv.guess_separator(text)
  }
}

test "two ditto marks in pasted cells don't swallow the request between them" {
  expect refusal_of("Item\tNeeded\tUnit\nGlue\t1\tpots\nPaper\t20\t\"\nPens\t30\t\"").row == 3
}

test "a ditto at the end of a pasted row doesn't swallow the next" {
  expect refusal_of("Item\tNeeded\tUnit\tNote\nPaper\t20\t\"\nBinder 2\"\t4").row == 2
}

table DrawnUnit | cell: Str {
  blank         | ""
  plain         | "pots"
  ditto         | `"`
  opened        | `"large`
  inches        | `12"`
}

test "whatever quotes a paste holds, it's refused or loses no quantity" (
  rows: [(DrawnUnit, DrawnUnit); 4],
  is_needed_last: Bool,
) {
  var text: Text = if is_needed_last {
    "Item\tUnit\tNote\tNeeded"
  } else {
    "Item\tNeeded\tUnit\tNote"
  }

  for at, (unit, note) in rows {
    (words, needed) = ("{unit.cell}\t{note.cell}", at + 1)
    text += if is_needed_last {
      "\nInk {at}\t{words}\t{needed}"
    } else {
      "\nInk {at}\t{needed}\t{words}"
    }
  }

  imported = merged(Worksheet {}, text) catch bad {
    (unit, note) = rows[bad.row - 2]
    expect unit.cell.starts_with(`"`) or note.cell.starts_with(`"`)
    return
  }

  expect imported.sheet.catalog.items.map((_, item) => item.needed) == [1, 2, 3, 4]
}
