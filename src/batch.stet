// The list of panels is kept in batches. Each is small enough for a core's cache, and is forecast
// and printed by itself.
import unicode
import ./panel { Gain, Joint, Limit, Panel, Rate }
import ./parts { Length, Part, Width }
import ./sorption { Humidity }

// A panel as the list gives it, with its name left in the batch.
pub data Row {
  name_start: Size,
  name_end: Size,
  width: Width,
  measured_at: Humidity,
  rates: [Rate; 4],
  gains: [Gain; 4],
  joint: Joint,
  swell_room: Length,
  shrink_room: Length,
  crush_limit: panel.Strain,
  strain_limit: Limit,
}

pub fn Row.panel(self) -> Panel {
  Panel {
    start: sorption.settled_moisture(@measured_at),
    rates: @rates,
    gains: @gains,
    joint: @joint,
    swell_room: parts.strain_of(@swell_room, @width),
    shrink_room: parts.strain_of(@shrink_room, @width),
    crush_limit: @crush_limit,
    strain_limit: @strain_limit,
  }
}

pub type Batch {
  names: Text,  // one after another
  is_ascii: Bool,
  pub readonly rows: List<Row>,
  pub readonly size: Size,
  pub readonly driest: Humidity,  // that a panel was measured at
  pub readonly dampest: Humidity,
}

pub fn Batch.new(take names: Text, take rows: List<Row>) -> Batch {
  require rows.size > 0

  measured = rows.map(row => row.measured_at)
  Batch {
    is_ascii: names.bytes.is_ascii(),
    names,
    size: rows.size,
    rows,
    driest: measured.min() else panic("there are rows"),
    dampest: measured.max() else panic("there are rows"),
  }
}

pub fn Batch.name(self, row: Row) -> [u8] { @names.bytes[row.name_start..row.name_end] }

// The columns that the name takes on a terminal.
pub inline fn Batch.name_width(self, row: Row) -> Int {
  if @is_ascii { return row.name_end - row.name_start }
  unicode.display_width(@names[row.name_start..row.name_end])
}

fn of_parts(list: [Part]) -> Batch {
  var names = "", rows = List<Row>()
  for part in list {
    names.add(part.name)
    rows.push(Row {
      name_start: names.size - part.name.size,
      name_end: names.size,
      width: part.width,
      measured_at: part.measured_at,
      rates: part.panel.rates,
      gains: part.panel.gains,
      joint: part.panel.joint,
      swell_room: part.swell_room,
      shrink_room: part.shrink_room,
      crush_limit: part.panel.crush_limit,
      strain_limit: part.panel.strain_limit,
    })
  }

  Batch(names, rows)
}

pub fn split(list: [Part], batch_size: Size = 4096) -> List<Batch> {
  require batch_size > 0

  list.chunks(batch_size).map(of_parts)
}
