import ./samples
import ./sheet

// Each panel's name and row. A share that has no gain can have any rate.
fn listed(batches: [Batch]) -> List<(Text, Row)> {
  batches.flat_map(one => List.filled_by(one.size, i => {
    row = one.rows()[i]
    var rates = row.rates
    for share, edit rate in rates {
      if row.gains[share] == 0 { rate = 1 }
    }

    (one.name(i).utf8_lossy(), Row { ..row, rates })
  }))
}

fn quickly(text: Str, piece_size: Size) -> List<(Text, Row)>? {
  listed(read(:text(text), piece_size)) catch _ { none }
}

fn plainly(text: Str) -> List<(Text, Row)>? {
  listed(batch.split(parts.read(text))) catch _ { none }
}

test "a valid list is read as the plain reader reads it, in pieces of any size" (
  seed: u64,
  size: u8,
) {
  text = samples.restyled(samples.list(seed, 1 + size % 8), seed)
  expect quickly(text, 1 + 4 * Int(size)) is some(rows) and rows == plainly(text)
}

test "a damaged list is never read differently" (seed: u64, size: u8) {
  text = samples.damaged(samples.restyled(samples.list(seed, 3), seed), seed)
  found = quickly(text, 1 + 4 * Int(size))
  expect found is none or found == plainly(text)
}

const header = "name,wood,cut,width_mm,thickness_mm,front,back,joint,swell_room_mm,shrink_room_mm,measured_at_rh,swelling,diffusivity,crush_limit,strain_limit"
const side = "side,oak,flat,500,12,wax,bare,fixed,1,2,50,,,,"

test "both readers draw the line at the same place in every column" {
  var row = side.split(',').map(cell => "{cell}")
  row[each(0..15)] = each(
    "",
    "-0",
    "-0.1",
    "0",
    "0.0009",
    "0.001",
    "0.009",
    "0.01",
    "0.09",
    "0.1",
    "0.8",
    "0.81",
    "0.9999",
    "1",
    "100",
    "100.01",
    "500",
    "500.0001",
    "1e3",
    "1000.1",
    "10000",
    "10000.01",
    "Rift",
    "mahoganyy",
    "oak\u{0}",
    "a\tb",
    "\u{202e}",
    "\u{7f}",
  )

  text = "{header}\n{row.join(",")}"
  expect quickly(text, 1000) == plainly(text)
}

test "a name that's repeated is doubted, in one piece or in two" {
  expect quickly("{header}\n{side}\nother {side}\n {side}\n", each(1, 1000)) is none
}

expect quickly(each(header, "{header}\n,,,,,,,,,,,,,,", "{header},colour\n{side},red"), 1000)
  is none

fn expect_no_other_reading(text: Str, piece_size: Size) {
  if quickly(text, piece_size) is some(rows) { expect (text, plainly(text)) == (text, rows) }
}

test "no edit of one byte is read differently, wherever it is" {
  set_time_limit(120s)
  columns = "name,joint,width_mm,thickness_mm,front,back,swell_room_mm,shrink_room_mm,"
    + "measured_at_rh,wood,cut,strain_limit\n"
  rows = "a,fixed,90,4.5,wax,oil,1,0,50,oak,rift,0.9\r\n{each("a0", "\"a \"\"\"")},fixed,9,1,wax,oil,9,0,5,elm,flat,\n"
  piece_size = each(1, 1000)
  for at in columns.size - 1..=columns.size + rows.size {
    for text in samples.edits_at(columns + rows, at) { expect_no_other_reading(text, piece_size) }
  }
}

test "nor are rows with several things wrong" (seed: u64, size: u8) {
  cells: [Str] = [
    "side #", "oak", "flat", "5##", "1#", "wax", "bare", "fixed", "#", "#.#", "##", "", "0.#", "",
    ".#",
  ]
  expect_no_other_reading("{header}\n{samples.jumbled(seed, cells)}", 1 + Int(size))
}

test "a row with a cell too many or too few is doubted, even if the next row makes up for it" {
  (first, second) =
    each(("{side},", "b{side[..side.size - 1]}"), (side[..side.size - 1], ",b{side}"))
  expect quickly("{header}\n{first}\n{second}\n", each(1, 1000)) is none
}

test "whatever becomes of a heading, its cells are heeded or the list is refused" (seed: u64) {
  text = samples.list(seed, 2)
  (first_line, some(rows)) = text.cut('\n') else panic("a list has rows")
  headings = first_line.split(',').map(heading => "{heading}")
  meant = plainly(text)
  for i, heading in headings {
    miswritten: List<Text> = ["", " ", "\"\"", heading[1..], headings[(i + 1) % headings.size]]
    for written in miswritten {
      var changed = copy headings
      changed[i] = written
      edited = "{changed.join(",")}\n{rows}"
      for found in [plainly(edited), quickly(edited, 1000)] {
        expect found is none or found == meant
      }
    }
  }
}

test "columns with no heading and nothing in them are passed over" {
  text = ",{header},,\n,{side}, ,\u{a0}\n"
  expect plainly(text) is some(rows) and rows == plainly("{header}\n{side}")
  expect quickly(text, 1000) == plainly(text)
}

test "no column can be there twice, even an optional one" {
  column = each(0..15)
  (heading, cell) = (header.split(',').list()[column], side.split(',').list()[column])
  text = "{header},{heading.upper_ascii()}\n{side},{cell}\n"
  expect plainly(text) is none and quickly(text, 1000) is none
}

fn list_of(names: [Str]) -> Text {
  header + names.map(name => "\n{name}{side.trim_prefix("side")}").join("")
}

const unseen: [Str] = [
  " ",
  "\u{a0}",
  "\u{2009}",
  "\u{202f}",
  "\u{3000}",
  "\u{ad}",
  "\u{200b}",
  "\u{200d}",
  "\u{2060}",
  "\u{3164}",
  "\u{fe0f}",
  "\u{feff}",
]

test "no two names look the same, and none looks blank" (before: List<u8>, after: List<u8>) {
  start = before.map(pick => unseen[pick % 12]).join("")
  end = after.map(pick => unseen[pick % 12]).join("")
  name = each(
    "",
    "c\u{f4}t\u{e9} 1",
    "co\u{302}te\u{301} 1",
    "c\u{f4}\u{ad}t\u{e9}\u{a0}1",
    "top rail",
    "top\u{202f}\u{200b}rail",
  )
  text = list_of(["c\u{f4}t\u{e9} 1", "top rail", "{start}{name}{end}"])
  expect parts.read(text) fails sheet.Mistake { line: 4, .. }
  expect quickly(text, each(1, 1000)) is none
}

test "names that can be told apart are all kept as they're written" {
  names: [Str] = ["cote", "Cote", "c\u{f4}te", "cote\u{301}", "co te", "co\u{a0} te", "\u{5929}"]
  text = list_of(names)
  expect plainly(text) is some(rows) and rows.map(row => row.0) == names.map(name => "{name}")
  expect quickly(text, each(1, 1000)) == plainly(text)
}
