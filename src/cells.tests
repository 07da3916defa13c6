fn rows_in(piece: Str, columns: Size) -> List<List<Text>> {
  var rows = List<List<Text>>()
  Cells(concat(["\n", piece, "\n".repeat(padding)]), columns).each_line(line => {
    rows.push(List.filled_by(columns, column => line.bytes(line.cell(column)).utf8_lossy()))
    true
  })

  rows
}

expect rows_in("a, b \r\n\r\n\n,c", 2) == [["a", "b"], ["", "c"]]
expect rows_in("\"a,\n\"\"\",\" b\",\n", 3) == [["a,\n\"", "b", ""]]
expect rows_in("\"a,\n\"\"\",\" b\"\n", 2) fails Doubt {}

test "a row that the library would refuse is doubted, wherever it falls in a vector" {
  row = each("a", "a,b,c", "a\nb", " ", "\"\"", "a\rb,c", "a\"b\",c", "\"a\"b,c", "\"a,b")
  expect rows_in(
    "{"x".repeat(each(55..66))},y\n{row}\n{"x,y\n".repeat(each(0, 20))}",
    2,
  ) fails Doubt {}
}

fn number_in(written: [u8]) -> F64? {
  line = Line { text: concat([",", written, ",99999999"]), separators: [] }
  line.number(Cell { start: 1, size: written.size })
}

test "every number is the one that the library reads" (picks: List<u8>) {
  written =
    picks.first_items(10).map(pick => "0123456789012345678901234567890...-+e/: ".bytes[pick % 40])
  expect number_in(written) == written.to_float()
}

test "so is every number with one odd byte, in any place" {
  size = each(1, 2, 5, 8)
  for at in 0..size {
    for byte in 0..256 {
      var written = copy "98765432".bytes[..size]
      written[at] = u8(byte)
      expect number_in(written) == written.to_float()
    }
  }
}

test "every clearance that a report can print is read back to the micrometer" {
  set_time_limit(120s)
  for tenths in 0..=100_000 {
    written = "{tenths / 10}.{tenths % 10}"
    line = Line { text: concat([written, ",99999999"]), separators: [] }
    expect line.scaled(Cell { start: 0, size: written.size }, 0.0, 10_000.0, 1000.0) == tenths * 100
    expect number_in(written) == written.to_float()
  }
}
