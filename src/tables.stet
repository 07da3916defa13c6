// Writes a batch's lines of the report's tables, straight into bytes.
import time
import ./advice { Range }
import ./batch { Batch }
import ./finding { Day, Findings, Harm, Tenths }
import ./forecast { AtRisk, Remaining }
import ./parts { Length }
import ./stay { Period }
import ./worsening { Change, Way }

// Two spaces come before each column.
const gutter = 2

inline fn digit_count(number: Size) -> Size {
  var count: Size = 1, rest = number
  while rest >= 10 { (count, rest) = (count + 1, rest / 10) }
  count
}

// The line has this cell just before `end`, and is otherwise as it was.
spec fn is_put(before: [u8], line: [u8], end: Int, cell: [u8]) -> Bool {
  shows(line, end, cell)
    and line.size == before.size
    and every i in 0..line.size { end - cell.size <= i < end or line[i] == before[i] }
}

spec fn shows(line: [u8], end: Int, cell: [u8]) -> Bool {
  cell.size <= end <= line.size and line[end - cell.size..end] == cell
}

spec fn millimeters(tenths: Size) -> [u8] {
  signed_decimal(tenths / 10) + ['.', '0' + u8(tenths % 10)]
}

// Each `put` writes a cell so that it ends at `end`.
inline fn put_number(edit line: [u8], end: Int, number: Size) {
  claim is_put(old line, line, end, signed_decimal(number))

  var at = end, rest = number
  loop {
    invariant if at < end {
      signed_decimal(rest) + line[at..end] == signed_decimal(number)
    } else {
      rest == number
    }

    at -= 1
    line[at] = '0' + u8(rest % 10)
    rest /= 10
    if rest == 0 { break }
  }
}

inline fn put_tenths(edit line: [u8], end: Int, tenths: Size) {
  claim is_put(old line, line, end, millimeters(tenths))

  (line[end - 2], line[end - 1]) = ('.', '0' + u8(tenths % 10))
  put_number(edit line, end - 2, tenths / 10)
}

// A room is shown in millimeters, with as many places as it needs, and at least one.
inline fn places_in(room: Length) -> Size {
  if room % 100 == 0 { 1 } else if room % 10 == 0 { 2 } else { 3 }
}

inline fn room_width(room: Length) -> Size { digit_count(room / 1000) + 1 + places_in(room) }

inline fn put_room(edit line: [u8], end: Int, room: Length) {
  places = places_in(room)
  if places > 1 { line[end - places + 1] = '0' + u8(room / 10 % 10) }
  if places > 2 { line[end - 1] = '0' + u8(room % 10) }
  put_tenths(edit line, end - places + 1, room / 100)
}

const headings: [Str] = ["panel", "joint", "to swell", "has", "to shrink", "has", "of strain limit"]

// The columns of the table of clearances that can be wider than their headings.
pub data Widths { name: Int = 5, joint: Int = 5, swell_room: Int = 3, shrink_room: Int = 3 }

pub fn Widths.widen(edit self, other: Widths) {
  (@name, @joint) = (max(@name, other.name), max(@joint, other.joint))
  @swell_room = max(@swell_room, other.swell_room)
  @shrink_room = max(@shrink_room, other.shrink_room)
}

pub fn Widths.of(batch: Batch) -> Widths {
  var widths = Widths {}
  for i in 0..batch.size {
    widths.widen(Widths {
      name: batch.name_width(i),
      joint: batch.joint(i).name.size,
      swell_room: room_width(batch.swell_room(i)),
      shrink_room: room_width(batch.shrink_room(i)),
    })
  }

  widths
}

// Where each column after the name ends, counted from the end of the name's column.
fn Widths.ends(self) -> [Int; 6] {
  var ends = [@joint, 0, @swell_room, 0, @shrink_room, 0], end = 0
  for i, edit column in ends {
    end += gutter + max(column, headings[i + 1].size)
    column = end
  }

  ends
}

pub fn clearance_headings(widths: Widths) -> Text {
  ends = widths.ends()
  var line = "  {headings[0].pad_end(widths.name)}  {headings[1].pad_end(widths.joint)}"
  for i in 1..ends.size { line.add(headings[i + 1].pad_start(ends[i] - ends[i - 1])) }
  "{line}\n"
}

// Fills in what follows a panel's name.
inline fn put_cells(edit line: [u8], ends: [Int; 6], batch: Batch, findings: Findings, i: Size) {
  require i < findings.size

  // The clearances that are printed are the ones that were found.
  claim shows(line, ends[1], millimeters(findings.listed[i].to_swell))
  claim shows(line, ends[3], millimeters(findings.listed[i].to_shrink))
  proved require ends[1] + 7 <= ends[3] < ends[5]

  found = findings.get(i)
  is_fixed = batch.joint(i) is :fixed
  joint: Str = if is_fixed { "fixed   " } else { "floating" }
  line.store_le64(gutter, joint.bytes.load_le64(0))
  put_room(edit line, ends[2], batch.swell_room(i))
  put_room(edit line, ends[4], batch.shrink_room(i))
  if is_fixed { put_number(edit line, ends[5] - 1, Size(found.harm.tension)) }

  line[ends[5] - 1] = if is_fixed { '%' } else { '-' }
  line[ends[5]] = '\n'
  put_tenths(edit line, ends[1], found.to_swell)
  put_tenths(edit line, ends[3], found.to_shrink)
}

pub fn clearances(batch: Batch, findings: Findings, widths: Widths) -> List<u8> {
  require findings.size == batch.size

  ends = widths.ends()
  var size = batch.size * (gutter + widths.name + ends[5] + 1)
  for i in 0..batch.size { size += batch.name(i).size - batch.name_width(i) }

  var text = List.filled(size, u8(' ')), at = 0
  for i in 0..batch.size {
    name = batch.name(i)
    text[at + gutter..][..name.size].copy_from(name)
    at += gutter + name.size - batch.name_width(i) + widths.name

    put_cells(edit text[at..at + ends[5] + 1], ends, batch, findings, i)
    at += ends[5] + 1
  }

  text
}

// Has the text of a forecast's first days ready, since many panels share each of them.
pub type Calendar { first_day: time.Date, dates: List<Text> }

fn date_after(first_day: time.Date, days: Int) -> Text {
  "{first_day.plus_days(days) else panic("the day is in the forecast")}"
}

pub fn Calendar.new(period: Period, panel_count: Size) -> Calendar {
  ready = min(period.days(), panel_count)
  Calendar {
    first_day: period.first,
    dates: List.filled_by(ready, day => date_after(period.first, day)),
  }
}

inline fn Calendar.add_date(self, edit text: List<u8>, day: Day) {
  if day < @dates.size {
    text.extend(@dates[day])
  } else {
    text.extend(date_after(@first_day, day))
  }
}

inline fn add_tenths(edit text: List<u8>, tenths: Tenths) {
  text.extend_number(tenths / 10, 10)
  text.extend(['.', '0' + u8(tenths % 10)])
}

// `padding` is the spaces before the next line, which are `indent` once the name's line is used.
inline fn add_harm(
  edit text: List<u8>,
  harm: Harm,
  edit padding: Int,
  indent: Int,
  calendar: Calendar,
) {
  if harm.is_near_limit() {
    text.grow_by(replace(edit padding, indent), ' ')
    if harm.splits_on is some(day) {
      text.extend("may split: over its strain limit on ")
      calendar.add_date(edit text, day)
      text.extend(", and peaks at ")
      text.extend_number(harm.tension, 10)
      text.extend("% of it\n")
    } else {
      text.extend("comes close to splitting, at ")
      text.extend_number(harm.tension, 10)
      text.extend("% of its strain limit\n")
    }
  }

  if harm.binds_on is some(day) {
    text.grow_by(replace(edit padding, indent), ' ')
    text.extend("binds, first on ")
    calendar.add_date(edit text, day)
    text.push('\n')
  }

  if harm.gap > 0 {
    day = harm.gaps_on else panic("a gap has a day on which it opened")
    text.grow_by(replace(edit padding, indent), ' ')
    text.extend("opens a gap of up to ")
    add_tenths(edit text, harm.gap)
    text.extend(" mm, first on ")
    calendar.add_date(edit text, day)
    text.push('\n')
  }

  if harm.crushed > 0 {
    text.grow_by(replace(edit padding, indent), ' ')
    text.extend("is crushed by its frame, and stays up to ")
    add_tenths(edit text, harm.crushed)
    text.extend(" mm narrower\n")
  }
}

pub fn risks(batch: Batch, at_risk: [AtRisk], name_width: Int, calendar: Calendar) -> List<u8> {
  var text = List<u8>()
  text.reserve(at_risk.size * 2 * (name_width + 64))
  indent = gutter + name_width + gutter
  for AtRisk { position, harm } in at_risk {
    text.grow_by(gutter, ' ')
    text.extend(batch.name(position))

    // The name is on the first of its lines alone.
    var padding = indent - gutter - batch.name_width(position)
    add_harm(edit text, harm, edit padding, indent, calendar)
  }

  text
}

pub fn remaining(
  batch: Batch,
  at_risk: [Remaining],
  range: Range,
  name_width: Int,
  calendar: Calendar,
) -> List<u8> {
  var text = List<u8>()
  text.reserve(at_risk.size * 2 * (name_width + 64))
  indent = gutter + name_width + gutter
  would_bind = "would bind if the air stayed at {range.high}%\n"
  after_gap = " mm if the air stayed at {range.low}%\n"
  for Remaining { position, harm, at_ends } in at_risk {
    text.grow_by(gutter, ' ')
    text.extend(batch.name(position))

    var padding = indent - gutter - batch.name_width(position)
    add_harm(edit text, harm, edit padding, indent, calendar)
    if at_ends.binds and harm.binds_on is none {
      text.grow_by(replace(edit padding, indent), ' ')
      text.extend(would_bind)
    }

    if at_ends.gap > 0 and harm.gap == 0 {
      text.grow_by(padding, ' ')
      text.extend("would open a gap of up to ")
      add_tenths(edit text, at_ends.gap)
      text.extend(after_gap)
    }
  }

  text
}

inline fn add_growth(edit text: List<u8>, lead: Str, from: Tenths, to: Tenths) {
  text.extend(lead)
  add_tenths(edit text, from)
  text.extend(" to ")
  add_tenths(edit text, to)
  text.extend(" mm\n")
}

pub fn changes(batch: Batch, worse: [Change], name_width: Int) -> List<u8> {
  var text = List<u8>()
  indent = gutter + name_width + gutter
  for change in worse {
    Change { position, first_year, whole_stay } = change
    text.grow_by(gutter, ' ')
    text.extend(batch.name(position))

    var padding = indent - gutter - batch.name_width(position)
    for way in Way.all {
      if not change.is_worse_in(way) { continue }
      text.grow_by(replace(edit padding, indent), ' ')
      match way {
        :strain => {
          text.extend("strain rises from ")
          text.extend_number(first_year.tension, 10)
          text.extend("% to ")
          text.extend_number(whole_stay.tension, 10)
          text.extend("% of its limit\n")
        }
        :binding => text.extend("starts to bind\n")
        :gap => add_growth(edit text, "gap widens from ", first_year.gap, whole_stay.gap)
        :crushing =>
          add_growth(edit text, "crushing grows from ", first_year.crushed, whole_stay.crushed)
      }
    }
  }

  text
}
