// Writes a batch's lines of the table of clearances, straight into bytes.
import ./batch { Batch }
import ./finding { Findings }
import ./parts { Length }

// Two spaces come before each column.
pub const gutter = 2

inline fn digit_count(number: Size) -> Size {
  var count: Size = 1, rest = number
  while rest >= 10 { (count, rest) = (count + 1, rest / 10) }
  count
}

// The line has this cell just before `end`, and is otherwise as it was.
spec fn is_put(before: [u8], line: [u8], end: Int, cell: [u8]) -> Bool {
  shows(line, end, cell)
    and line.size == before.size
    and every i in 0..line.size { end - cell.size <= i < end or line[i] == before[i] }
}

spec fn shows(line: [u8], end: Int, cell: [u8]) -> Bool {
  cell.size <= end <= line.size and line[end - cell.size..end] == cell
}

spec fn millimeters(tenths: Size) -> [u8] {
  signed_decimal(tenths / 10) + ['.', '0' + u8(tenths % 10)]
}

// Each `put` writes a cell so that it ends at `end`.
inline fn put_number(edit line: [u8], end: Int, number: Size) {
  claim is_put(old line, line, end, signed_decimal(number))

  var at = end, rest = number
  loop {
    invariant if at < end {
      signed_decimal(rest) + line[at..end] == signed_decimal(number)
    } else {
      rest == number
    }

    at -= 1
    line[at] = '0' + u8(rest % 10)
    rest /= 10
    if rest == 0 { break }
  }
}

inline fn put_tenths(edit line: [u8], end: Int, tenths: Size) {
  claim is_put(old line, line, end, millimeters(tenths))

  (line[end - 2], line[end - 1]) = ('.', '0' + u8(tenths % 10))
  put_number(edit line, end - 2, tenths / 10)
}

// A room is shown in millimeters, with as many places as it needs, and at least one.
inline fn places_in(room: Length) -> Size {
  if room % 100 == 0 { 1 } else if room % 10 == 0 { 2 } else { 3 }
}

inline fn room_width(room: Length) -> Size { digit_count(room / 1000) + 1 + places_in(room) }

inline fn put_room(edit line: [u8], end: Int, room: Length) {
  places = places_in(room)
  if places > 1 { line[end - places + 1] = '0' + u8(room / 10 % 10) }
  if places > 2 { line[end - 1] = '0' + u8(room % 10) }
  put_tenths(edit line, end - places + 1, room / 100)
}

const headings: [Str] = ["panel", "joint", "to swell", "has", "to shrink", "has", "of strain limit"]

// The columns that can be wider than their headings.
pub data Widths { name: Int = 5, joint: Int = 5, swell_room: Int = 3, shrink_room: Int = 3 }

pub fn Widths.widen(edit self, other: Widths) {
  (@name, @joint) = (max(@name, other.name), max(@joint, other.joint))
  @swell_room = max(@swell_room, other.swell_room)
  @shrink_room = max(@shrink_room, other.shrink_room)
}

pub fn Widths.of(batch: Batch) -> Widths {
  var widths = Widths {}
  for i in 0..batch.size {
    widths.widen(Widths {
      name: batch.name_width(i),
      joint: batch.joint(i).name.size,
      swell_room: room_width(batch.swell_room(i)),
      shrink_room: room_width(batch.shrink_room(i)),
    })
  }

  widths
}

// Where each column after the name ends, counted from the end of the name's column.
fn Widths.ends(self) -> [Int; 6] {
  var ends = [@joint, 0, @swell_room, 0, @shrink_room, 0], end = 0
  for i, edit column in ends {
    end += gutter + max(column, headings[i + 1].size)
    column = end
  }

  ends
}

pub fn heading(widths: Widths) -> Text {
  ends = widths.ends()
  var line = "  {headings[0].pad_end(widths.name)}  {headings[1].pad_end(widths.joint)}"
  for i in 1..ends.size { line.add(headings[i + 1].pad_start(ends[i] - ends[i - 1])) }
  "\nClearance that each joint needs to move freely, in mm\n{line}\n"
}

// Fills in what follows a panel's name.
inline fn put_cells(edit line: [u8], ends: [Int; 6], batch: Batch, findings: Findings, i: Size) {
  require i < findings.size

  // The clearances that are printed are the ones that were found.
  claim shows(line, ends[1], millimeters(findings.listed[i].to_swell))
  claim shows(line, ends[3], millimeters(findings.listed[i].to_shrink))
  proved require ends[1] + 7 <= ends[3] < ends[5]

  found = findings.get(i)
  is_fixed = batch.joint(i) is :fixed
  joint: Str = if is_fixed { "fixed   " } else { "floating" }
  line.store_le64(gutter, joint.bytes.load_le64(0))
  put_room(edit line, ends[2], batch.swell_room(i))
  put_room(edit line, ends[4], batch.shrink_room(i))
  if is_fixed { put_number(edit line, ends[5] - 1, Size(found.harm.tension)) }

  line[ends[5] - 1] = if is_fixed { '%' } else { '-' }
  line[ends[5]] = '\n'
  put_tenths(edit line, ends[1], found.to_swell)
  put_tenths(edit line, ends[3], found.to_shrink)
}

pub fn lines(batch: Batch, findings: Findings, widths: Widths) -> List<u8> {
  require findings.size == batch.size

  ends = widths.ends()
  var size = batch.size * (gutter + widths.name + ends[5] + 1)
  for i in 0..batch.size { size += batch.name(i).size - batch.name_width(i) }

  var text = List.filled(size, u8(' ')), at = 0
  for i in 0..batch.size {
    name = batch.name(i)
    text[at + gutter..][..name.size].copy_from(name)
    at += gutter + name.size - batch.name_width(i) + widths.name

    put_cells(edit text[at..at + ends[5] + 1], ends, batch, findings, i)
    at += ends[5] + 1
  }

  text
}
