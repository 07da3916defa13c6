// The list of panels is kept in batches. Each is small enough for a core's cache, and is forecast
// and printed by itself.
import unicode
import ./packed { Packed }
import ./panel { Gain, Joint, Limit, Panel, Rate, Strain }
import ./parts { Length, Part, Width }
import ./sorption { Humidity }

// A panel as the list gives it, apart from its name.
pub data Row {
  width: Width,
  measured_at: Humidity,
  rates: [Rate; 4],
  gains: [Gain; 4],
  joint: Joint,
  swell_room: Length,
  shrink_room: Length,
  crush_limit: Strain,
  strain_limit: Limit,
} where swell_room <= width, shrink_room <= width

pub fn Row.panel(self) -> Panel {
  Panel {
    start: sorption.settled_moisture(@measured_at),
    rates: @rates,
    gains: @gains,
    joint: @joint,
    swell_room: parts.strain_of(@swell_room, @width),
    shrink_room: parts.strain_of(@shrink_room, @width),
    crush_limit: @crush_limit,
    strain_limit: @strain_limit,
  }
}

// Where each of a row's numbers is packed. The four rates and the four gains come last.
type Column =
  | name_end
  | joint
  | swell_room
  | shrink_room
  | width
  | measured_at
  | crush_limit
  | strain_limit
  | rates

pub type Batch {
  names: Text,  // one after another
  is_ascii: Bool,
  numbers: Packed<16>,
  pub readonly size: Size,
  pub readonly driest: Humidity,  // that a panel was measured at
  pub readonly dampest: Humidity,
  pub readonly listed: ProofOnly<List<Row>>,
}
  claim @listed.size == @size and every i in 0..@size { is_packed(@numbers, i, @listed[i]) }
  claim every row in @listed { @driest <= row.measured_at <= @dampest }

spec fn is_packed(numbers: Packed<16>, i: Int, row: Row) -> Bool {
  numbers.has(i, Int(Column.joint), Int(row.joint))
    and numbers.has(i, Int(Column.swell_room), row.swell_room)
    and numbers.has(i, Int(Column.shrink_room), row.shrink_room)
    and numbers.has(i, Int(Column.width), row.width)
    and numbers.has(i, Int(Column.measured_at), row.measured_at)
    and numbers.has(i, Int(Column.crush_limit), row.crush_limit)
    and numbers.has(i, Int(Column.strain_limit), row.strain_limit)
    and every share in 0..4 {
      numbers.has(i, Int(Column.rates) + share, row.rates[share])
        and numbers.has(i, Int(Column.rates) + 4 + share, row.gains[share])
    }
}

pub spec fn Batch.panels(self) -> [Panel] { @listed.map(row => row.panel()) }

// The whole list.
pub spec fn panels_in(batches: [Batch]) -> [Panel] {
  last = batches.last() else return []
  panels_in(batches[..batches.size - 1]) + last.panels()
}

pub simd fn Batch.new(take names: Text, name_ends: [Size], rows: [Row]) -> Batch {
  require rows.size > 0, name_ends.size == rows.size
  claim result.listed == rows

  var driest: Humidity = 1000, dampest: Humidity = 0
  for row in rows {
    (driest, dampest) = (min(driest, row.measured_at), max(dampest, row.measured_at))
  }

  numbers = packed.of(rows.size, i => {
    row = rows[i]
    [
      name_ends[i],
      Size(Int(row.joint)),
      row.swell_room,
      row.shrink_room,
      row.width,
      row.measured_at,
      row.crush_limit,
      row.strain_limit,
      row.rates[0],
      row.rates[1],
      row.rates[2],
      row.rates[3],
      row.gains[0],
      row.gains[1],
      row.gains[2],
      row.gains[3],
    ]
  })

  Batch {
    is_ascii: names.bytes.is_ascii(),
    names,
    numbers,
    size: rows.size,
    driest,
    dampest,
    listed: proof_only(rows),
  }
}

inline fn Batch.number(self, i: Size, column: Column) -> Int { @numbers.get(i, Int(column)) }

inline fn Batch.name_bounds(self, i: Size) -> (Int, Int) {
  (if i == 0 { 0 } else { @number(i - 1, :name_end) }, @number(i, :name_end))
}

pub inline fn Batch.name(self, i: Size) -> [u8] {
  (start, end) = @name_bounds(i)
  @names.bytes[start..end]
}

// No line is padded further than this. A longer name only pushes its own line along.
const widest_name = 80

// The columns of a table that the name fills, on a terminal.
pub inline fn Batch.name_width(self, i: Size) -> Int {
  (start, end) = @name_bounds(i)
  width = if @is_ascii { end - start } else { unicode.display_width(@names[start..end]) }
  min(width, widest_name)
}

pub inline fn Batch.joint(self, i: Size) -> Joint { Joint.all[@number(i, :joint)] }
pub inline fn Batch.swell_room(self, i: Size) -> Length { @number(i, :swell_room) }
pub inline fn Batch.shrink_room(self, i: Size) -> Length { @number(i, :shrink_room) }

pub inline fn Batch.row(self, i: Size) -> Row {
  claim if i < @size { result == @listed[i] }

  var row = Row {
    width: @number(i, :width),
    measured_at: Humidity(@number(i, :measured_at)),
    rates: [1; 4],
    gains: [0; 4],
    joint: @joint(i),
    swell_room: @swell_room(i),
    shrink_room: @shrink_room(i),
    crush_limit: Strain(@number(i, :crush_limit)),
    strain_limit: Limit(@number(i, :strain_limit)),
  }

  for share in 0..4 {
    row.rates[share] = Rate(@numbers.get(i, Int(Column.rates) + share))
    row.gains[share] = Gain(@numbers.get(i, Int(Column.rates) + 4 + share))
  }

  row
}

pub fn Batch.rows(self) -> List<Row> {
  claim result == @listed

  List.filled_by(@size, i => @row(i))
}

fn of_parts(list: [Part]) -> Batch {
  var names = "", name_ends = List<Size>()
  for part in list {
    names.add(part.name)
    name_ends.push(names.size)
  }

  Batch(names, name_ends, list.map(part => Row {
    width: part.width,
    measured_at: part.measured_at,
    rates: part.panel.rates,
    gains: part.panel.gains,
    joint: part.panel.joint,
    swell_room: part.swell_room,
    shrink_room: part.shrink_room,
    crush_limit: part.panel.crush_limit,
    strain_limit: part.panel.strain_limit,
  }))
}

pub fn split(list: [Part], batch_size: Size = 4096) -> List<Batch> {
  require batch_size > 0

  list.chunks(batch_size).map(of_parts)
}
