// Finds the cells in a piece of a CSV file, and reads the usual ones eight bytes at a time.
import csv
import masks
import ./pieces { Doubt, padding }
import ./sheet

// Outer spaces are left out. At least eight bytes of the text follow `start`.
pub data Cell { start: Size, size: Size }

// `separators` has the position of the comma or line break on each side of every cell.
pub type Cells { pub readonly text: List<u8>, separators: List<u32>, columns: Size }

// Also returns whether there's a quote or a stray CR, which would make these the wrong positions.
simd fn find_separators(text: [u8]) -> (List<u32>, Bool) {
  require text.size < 1 << 32

  var found = List<u32>(), at: Size = 0, odd: u64 = 0
  found.reserve(text.size / 4)
  while at + 65 <= text.size {
    block = text[at..at + 65]
    var marks = masks.bitmask_x64(k => (block[k] == ',') | (block[k] == '\n'))
    odd |= masks.bitmask_x64(k => (block[k] == '"') | ((block[k] == '\r') & (block[k + 1] != '\n')))
    while marks != 0 {
      found.push(u32(at + masks.first_set_bit(marks)))
      marks = masks.clear_first_set_bit(marks)
    }

    at += 64
  }

  for i in at..text.size {
    if text[i] is ',' | '\n' { found.push(u32(i)) }
    if text[i] == '"' or (text[i] == '\r' and text.get(i + 1) != '\n') { odd = 1 }
  }

  (found, odd != 0)
}

// Has the library take the quotes off, and notes where it puts each cell.
fn unquoted(piece: Str, columns: Size) -> Cells {
  var reader = csv.reader(piece, ','), text = copy "\n".bytes, separators: List<u32> = [0]
  while (reader.next() catch _ { fail Doubt {} }) {
    if reader.row.size != columns { fail Doubt {} }
    for i, cell in reader.row {
      if sheet.may_hold_a_row(cell, columns) { fail Doubt {} }
      text.extend(cell)
      separators.push(u32(text.size))
      text.push(if i == columns - 1 { '\n' } else { ',' })
    }
  }

  text.grow_by(padding, '\n')
  Cells { text, separators, columns }
}

pub fn Cells.new(take piece: List<u8>, columns: Size) -> Cells {
  if piece.size >= 1 << 32 { fail Doubt {} }
  checked = piece.utf8() else fail Doubt {}
  (separators, is_odd) = find_separators(piece)
  if is_odd { unquoted(checked, columns) } else { Cells { text: piece, separators, columns } }
}

pub fn Cells.most_lines(self) -> Size { @separators.size / @columns }

// The separators around one row's cells.
pub data Line { text: [u8], separators: [u32] }

pub inline fn Line.cell(self, column: Size) -> Cell {
  spec before = @separators[column]
  spec after = @separators[column + 1]
  claim if before < after <= @text.size { @bytes(result) == @text[before + 1..after].trim() }

  var start: Size = @separators[column] + 1, end: Size = @separators[column + 1]
  while (start < end) & (@text[start] <= ' ') and @text[start].is_space() { start += 1 }
  while (start < end) & (@text[end - 1] <= ' ') and @text[end - 1].is_space() { end -= 1 }
  Cell { start, size: end - start }
}

pub inline fn Line.bytes(self, cell: Cell) -> [u8] { @text[cell.start..cell.start + cell.size] }

pub fn Line.is_blank_in(self, column: Size) -> Bool {
  @bytes(@cell(column)).utf8_lossy().is_blank()
}

fn Line.is_blank(self) -> Bool {
  for column in 0..@separators.size - 1 {
    if not @is_blank_in(column) { return false }
  }

  true
}

// `read` returns false for a row that it can't use, which then has to be a row of blank cells.
pub inline fn Cells.each_line(self, read: fn(Line) -> Bool) {
  var first = 0
  while first + 1 < @separators.size {
    around = @separators[first..].first_items(@columns + 1)
    if @text[around[1]] == '\n' and @text[around[0] + 1..around[1]] is [] | ['\r'] {
      first += 1
      continue
    }

    var breaks = 0
    for at in around[1..] { breaks += Int(@text[at] == '\n') }
    if around.size <= @columns or breaks != 1 or @text[around[@columns]] != '\n' { fail Doubt {} }
    line = Line { text: @text, separators: around }
    if not read(line) and not line.is_blank() { fail Doubt {} }
    first += @columns
  }
}

const ones: u64 = 0x0101_0101_0101_0101

// A cell of one to eight bytes, in the top of a word that's otherwise 0. Each is XORed with `mask`.
inline fn Line.top_aligned(self, cell: Cell, mask: u8) -> u64 {
  require 1 <= cell.size <= 8

  (@text.load_le64(cell.start) ^ (ones * mask)) <<% (64 - 8 * cell.size)
}

// Each byte is a digit's value, and the lowest is the first digit. The products are meant to spill.
inline fn value_of(digits: u64) -> u64 {
  pairs = ((digits *% 0x0a01) >> 8) & 0x00ff_00ff_00ff_00ff
  fours = ((pairs *% 0x0064_0001) >> 16) & 0x0000_ffff_0000_ffff
  (fours *% 0x2710_0000_0001) >> 32
}

// Has 1 in each byte that isn't a digit's value.
inline fn non_digits(word: u64) -> u64 {
  ((((word & (ones * 0x7f)) + ones * 0x76) | word) >> 7) & ones
}

inline fn is_decimal(word: u64, others: u64, size: Size) -> Bool {
  (masks.clear_first_set_bit(others) == 0)
    & ((word & (others * 0xff)) == others * u64('.' ^ '0'))
    & (size > Int(others != 0))
}

spec fn byte_of(word: u64, k: Int) -> u8 {
  require 0 <= k < 8

  u8.wrap(word >> (8 * k)) ^ '0'
}

proof fn decimal_bytes(word: u64, size: Size) {
  require is_decimal(word, non_digits(word), size)
  claim every k in 0..8 { byte_of(word, k) is '0'..='9' | '.' } by bits
  claim every j in 0..8 {
    every i in 0..j { byte_of(word, i) != '.' or byte_of(word, j) != '.' }
  } by bits

  claim size > 1 or byte_of(word, 7) != '.' by bits
}

// The quick way only takes digits with at most one point. All else goes to the library.
pub proof fn only_decimals_are_quick(line: Line, cell: Cell) {
  require 1 <= cell.size <= 8, cell.start + 8 <= line.text.size

  spec word = line.top_aligned(cell, '0')

  require is_decimal(word, non_digits(word), cell.size)

  spec written = line.bytes(cell)
  claim every i in 0..cell.size { written[i] is '0'..='9' | '.' }
  claim every j in 0..cell.size {
    every i in 0..j { written[i] != '.' or written[j] != '.' }
  }

  claim cell.size > 1 or written[0] != '.'

  prove every i in 0..cell.size { written[i] == byte_of(word, 8 - cell.size + i) }

  decimal_bytes(word, cell.size)
}

// By the position of the point, and 8 is for no point.
const divisors = [1e7, 1e6, 1e5, 1e4, 1e3, 100.0, 10.0, 1.0, 1.0]

// The same as `to_float`. One division of two exact numbers is rounded just as that rounds.
pub inline fn Line.number(self, cell: Cell) -> F64? {
  if 1 <= cell.size <= 8 {
    word = @top_aligned(cell, '0')
    others = non_digits(word)
    if is_decimal(word, others, cell.size) {
      before_point = others - min(others, 1)
      digits = (word & ~(before_point | (others * 0xff))) | ((word & before_point) <<% 8)
      return F64(Int(value_of(digits))) / divisors[others.trailing_zeros() / 8]
    }
  }

  @bytes(cell).to_float()
}

pub inline fn Line.number_within(self, cell: Cell, low: F64, high: F64) -> F64? {
  number = try @number(cell)
  if low <= number <= high { number } else { none }
}

// Returns the number times `scale`, to the nearest whole number.
pub inline fn Line.scaled(self, cell: Cell, low: F64, high: F64, scale: F64) -> Int? {
  ((try @number_within(cell, low, high)) * scale).round().to_int()
}
