// Reads a CSV file a row at a time, and says what's wrong with a cell in the restorer's terms.
import csv
import ./sorption { Humidity, one_percent }

pub data Mistake { line: Int, message: Text }

pub fn decode(take bytes: List<u8>) -> Text {
  if bytes.find_invalid_utf8() is some(at) {
    line = 1 + bytes[..at].count(byte => byte == '\n')
    fail Mistake { line, message: "this line isn't UTF-8. Save the file as UTF-8" }
  }

  bytes.into_text() else panic("it was just checked")
}

// The file, at its current row. Case and outer spaces don't matter in a column's name.
pub type Sheet { reader: csv.Reader, pub readonly columns: List<Text> }

fn malformed(error: csv.ParseError) -> Mistake {
  kind: csv.ErrorKind = if error.kind is :too_many_cells { :wrong_cell_count } else { error.kind }
  Mistake { line: error.line, message: "{kind.message()}" }
}

// Two ditto marks are valid CSV for one cell, which has all the rows between them in it.
pub fn may_hold_a_row(cell: Str, columns: Size) -> Bool {
  cell.has('\n') and cell.count(",") >= columns - 1
}

fn Sheet.refuse_swallowed_row(self) {
  if @reader.row.any(cell => may_hold_a_row(cell, @columns.size)) {
    fail @mistake(
      "a quotation mark may have swallowed a row, since a cell has a line break and a row's worth of commas"
    )
  }
}

// The columns that are read. A file may have others, under any names.
pub data Columns { required: [Str], optional: [Str] }

pub fn Columns.has(self, column: Str) -> Bool { @required.has(column) or @optional.has(column) }

pub fn open(text: Str, wanted: Columns) -> Sheet {
  var reader = csv.reader(text, ',')
  _ = reader.next() catch e { fail malformed(e) }
  columns = reader.row.map(name => name.trim().lower_ascii())
  reader.max_cells = columns.size  // A row of commas would otherwise take many times its size.
  sheet = Sheet { reader, columns }
  sheet.refuse_swallowed_row()
  for i, column in sheet.columns {
    if wanted.has(column) and sheet.columns[..i].has(column) {
      fail sheet.mistake("there are two columns named {column}")
    }
  }

  for column in wanted.required {
    if not sheet.columns.any(name => name == column) {
      fail sheet.mistake("there's no column named {column}")
    }
  }

  sheet
}

// Returns false after the last row. Skips the rows of bare commas that spreadsheets leave.
pub fn Sheet.next(edit self) -> Bool {
  while (@reader.next() catch e { fail malformed(e) }) {
    @refuse_swallowed_row()
    if @reader.row.size != @columns.size {
      fail malformed(csv.ParseError { line: @reader.line, kind: :wrong_cell_count })
    }

    if not @reader.row.all(cell => cell.is_blank()) { return true }
  }

  false
}

pub fn Sheet.mistake(self, take message: Text) -> Mistake {
  Mistake { line: @reader.line, message }
}

// A column that the file leaves out has blank cells.
pub fn Sheet.cell(self, column: Str) -> Str {
  at = @columns.find_where(name => name == column) else return ""
  @reader.row[at].trim()
}

// The first cell of the row that's filled in, though its column has no name.
pub fn Sheet.stray_cell(self) -> Str? {
  for i, column in @columns {
    if column.is_empty() and not @reader.row[i].is_blank() { return @reader.row[i].trim() }
  }

  none
}

pub fn Sheet.bad_cell(self, column: Str, expected: Str) -> Mistake {
  cell = @cell(column)
  found = if cell.is_empty() { "blank" } else { "\"{cell}\"" }
  @mistake("{column} is {found}, but has to be {expected}")
}

pub fn Sheet.number(self, column: Str, low: F64, high: F64) -> F64 {
  if @cell(column).to_float() is some(number) and low <= number <= high { return number }
  fail @bad_cell(column, "a number from {low} to {high}")
}

// Returns the number times `scale`, to the nearest whole number.
pub fn Sheet.scaled(self, column: Str, low: F64, high: F64, scale: F64) -> Int {
  (@number(column, low, high) * scale).round().to_int() else panic("the range is finite")
}

// In percent. A smaller number is likely a fraction, since a spreadsheet can write 55% as 0.55.
pub const least_humidity = 1.0

pub fn Sheet.humidity(self, column: Str) -> Humidity {
  Humidity(@scaled(column, least_humidity, 100.0, F64(one_percent))) catch _ {
    fail @bad_cell(column, "a percent from {least_humidity} to 100")
  }
}
