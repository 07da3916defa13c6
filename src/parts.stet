// Reads the restorer's list of panels, and converts between millimeters and strains.
import unicode
import ./diffusion { Board }
import ./materials { Cut, Finish, Wood }
import ./panel { Joint, Limit, Panel, Response, Strain, TwoStrains }
import ./sheet { Sheet }
import ./sorption { Humidity }

// Lengths are in micrometers.
pub type Width = Int where 1000 <= it <= 10_000_000
pub type Length = Int where 0 <= it <= 10_000_000

pub data Part {
  name: Text,
  width: Width,  // across the grain
  measured_at: Humidity,
  swell_room: Length,
  shrink_room: Length,
  panel: Panel,
}

const million = 1_000_000

// Rounds down, so that a joint is never given more room than it has.
pub fn strain_of(length: Length, width: Width) -> Strain {
  require length <= width

  Strain(length * million / width)
}

// Rounds up to a tenth of a millimeter, so that a clearance of this size is enough.
pub fn length_of(strain: TwoStrains, width: Width) -> Int {
  (width * strain).ceil_div(100 * million) * 100
}

pub const columns = sheet.Columns {
  required: [
    "name", "width_mm", "thickness_mm", "front", "back", "joint", "swell_room_mm", "shrink_room_mm",
    "measured_at_rh",
  ],
  optional: ["wood", "cut", "swelling", "diffusivity", "crush_limit", "strain_limit", "note"],
}

pub fn is_known_column(column: Str) -> Bool { column.is_empty() or columns.has(column) }

fn one_of(names: [Str]) -> Text { "one of {names.join(", ")}" }

fn read_wood(row: Sheet) -> Wood {
  Wood.from_name(row.cell("wood").lower_ascii()) else fail row.bad_cell(
    "wood",
    "{one_of(Wood.all.map(wood => wood.name))}, unless swelling and diffusivity are given",
  )
}

fn read_cut(row: Sheet) -> Cut {
  Cut.from_name(row.cell("cut").lower_ascii())
    else fail row.bad_cell("cut", one_of(Cut.all.map(cut => cut.name)))
}

fn read_finish(row: Sheet, face: Str) -> Finish {
  Finish.from_name(row.cell(face).lower_ascii())
    else fail row.bad_cell(face, one_of(Finish.all.map(finish => finish.name)))
}

fn read_joint(row: Sheet) -> Joint {
  Joint.from_name(row.cell("joint").lower_ascii())
    else fail row.bad_cell("joint", "fixed or floating")
}

fn read_swelling(row: Sheet) -> F64 {
  if row.cell("swelling").is_empty() { return read_wood(row).swelling(read_cut(row)) }
  row.number("swelling", 0.01, 0.8)
}

fn read_board(row: Sheet) -> Board {
  Board {
    thickness: row.number("thickness_mm", 0.1, 1000.0),
    diffusivity: if row.cell("diffusivity").is_empty() {
      read_wood(row).diffusivity
    } else {
      row.number("diffusivity", 0.001, 100.0)
    },
    front: read_finish(row, "front").conductance,
    back: read_finish(row, "back").conductance,
  }
}

// Limits are written as percentages of the width.
fn read_limit(row: Sheet, column: Str, usual: Limit) -> Limit {
  if row.cell(column).is_empty() { usual } else { Limit(row.scaled(column, 0.01, 100.0, 10_000.0)) }
}

fn read_room(row: Sheet, column: Str, width: Width) -> Length {
  Length(row.scaled(column, 0.0, F64(width) / 1000.0, 1000.0))
}

// A name as a reader of the report sees it: every kind of space is the same, so is an accent
// however it's typed, and what's invisible isn't there. Printable ASCII is only trimmed.
pub fn appearance(name: Str) -> Text {
  var seen = ""
  for c in name.chars {
    if not unicode.is_default_ignorable(c) {
      seen.push_char(if c.is_space() { ' ' } else { c })
    }
  }

  unicode.nfc(seen.trim())
}

fn read_part(row: Sheet) -> Part {
  name = row.cell("name")
  if appearance(name).is_empty() or name.char_list().any(c => c.is_unsafe_to_print()) {
    fail row.bad_cell("name", "one line of printable text")
  }

  width = Width(row.scaled("width_mm", 1.0, 10_000.0, 1000.0))
  swell_room = read_room(row, "swell_room_mm", width)
  shrink_room = read_room(row, "shrink_room_mm", width)
  measured_at = row.humidity("measured_at_rh")
  swelling = read_swelling(row)
  Response { rates, gains } = panel.response(read_board(row), swelling)
  simulated = Panel {
    start: sorption.settled_moisture(measured_at),
    rates,
    gains,
    joint: read_joint(row),
    swell_room: strain_of(swell_room, width),
    shrink_room: strain_of(shrink_room, width),
    crush_limit: read_limit(row, "crush_limit", materials.usual_crush_limit),
    strain_limit: read_limit(row, "strain_limit", materials.usual_strain_limit),
  }

  Part { name, width, measured_at, swell_room, shrink_room, panel: simulated }
}

pub fn read(text: Str) -> List<Part> {
  var rows = sheet.open(text, columns), parts = List<Part>(), names = Set<Text>()

  // If a misspelled strain_limit were ignored, a fragile panel would be forecast as a sound one.
  for column in rows.columns {
    if not is_known_column(column) {
      fail rows.mistake(
        "\"{column}\" isn't a known column. The optional ones are {columns.optional.join(", ")}"
      )
    }
  }

  while rows.next() {
    if rows.stray_cell() is some(cell) {
      fail rows.mistake("\"{cell}\" is in a column that has no name")
    }

    part = read_part(rows)
    if not names.add(appearance(part.name)) {
      fail rows.mistake("there's already a panel named \"{part.name}\"")
    }

    parts.push(part)
  }

  if parts.is_empty() { fail rows.mistake("there are no panels") }
  parts
}
