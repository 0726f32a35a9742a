import ./fixtures { refusal_of, unsplit_sheet }
import ./importing { merged }

test "rows with no headings are refused" {
  expect merged(unsplit_sheet(), each("", "Paper,3")) fails BadRow { row: 1, .. }
}

test "a stray quote is refused by its row, even below a cell of two lines" {
  expect refusal_of("Item,Needed\n\"Glue\nsticks\",3\n\"Ink\"s,2").row == 3
}

test "two quantities under the same heading are refused" {
  expect refusal_of("Item,Needed,needed\nPens,,3\nPaper,20,5") == BadRow {
    row: 3,
    problem: "two columns are headed “Needed”, and their cells differ. Keep one of them.",
  }
}
