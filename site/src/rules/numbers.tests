test "prices are read as spreadsheets show them" {
  expect read_price(each("1234.5", "$1,234.50", "1.234,50 €", "£ 1234,5")) == 1234.50
  expect read_price("1,23,456.00") == 123_456
  expect read_price(each("0", "-3", "1.005", "free")) is none
  expect read_quantity("1,000") == 1000 and read_quantity("1,5") is none
}

test "a decimal comma isn't taken for a thousands mark" {
  expect read_price("4,5000") == 4.50 and read_price("1.200,000") == 1200
  expect read_price("0,125") is none and read_quantity("0,500") is none
}

test "a price is read alike with either decimal mark, and however it's padded" (price: Price) {
  (whole, cents) = (price.units / 100, price.units % 100)
  digits = each("{whole}", whole.with_commas())
  decimals = cents.zero_pad(2) + each("", "00", "000")
  expect read_price("{digits}.{decimals}") == price
  expect read_price("{digits.replace(",", ".")},{decimals}") == price
}

// Whether the cell shows this many cents, with either decimal mark, and however it's padded.
fn spells(cell: Str, cents: Int) -> Bool {
  [(",", "."), (".", ",")].any(((thousands_mark, decimal_mark)) => {
    (whole, fraction) = cell.cut_text(decimal_mark)
    is_grouped = whole == (cents / 100).with_commas().replace(",", thousands_mark)
    (is_grouped or whole.pad_start(9, fill: '0') == (cents / 100).zero_pad(9))
      and (fraction else "").pad_end(9, fill: '0') == (cents % 100).zero_pad(2) + "0000000"
  })
}

fn is_misread(cell: Str) -> Bool {
  bare = cell.strip_prefix("€") else cell.strip_suffix("€") else cell
  (read_price(cell) is some(price) and not spells(bare, price.units))
    or (read_quantity(cell) is some(quantity) and not spells(cell, quantity * 100))
    or (read_case_size(cell) is some(size) and not spells(cell, size * 100))
}

test "whatever is read as a number is a way of writing that number" {
  set_time_limit(120s)
  var cells: List<Text> = [""]
  for _ in 0..7 {
    cells = cells.flat_map(cell => ["0", "1", ",", ".", "€"].map(next => cell + next))
    expect cells.filter(cell => is_misread(cell)) == []
  }
}
