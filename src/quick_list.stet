// Reads the list of panels on all cores, if it has no mistake in it. parts.stet has the rules.
import ./batch { Batch, Row }
import ./boards { Timber }
import ./cells { Cell, Cells, Line }
import ./diffusion { Board }
import ./materials { Cut, Finish, Wood }
import ./panel { Joint, Limit }
import ./parts { Length, Width }
import ./pieces { Doubt, Source }
import ./repeats { Hashes }
import ./sheet { least_humidity }
import ./sorption { Humidity, one_percent }
import ./words { Words }

const woods = Words(Wood.all.map(wood => wood.name))
const cuts = Words(Cut.all.map(cut => cut.name))
const finishes = Words(Finish.all.map(finish => finish.name))
const joints = Words(Joint.all.map(joint => joint.name))

const swellings = Wood.all.flat_map(wood => Cut.all.map(cut => wood.swelling(cut)))
const diffusivities = Wood.all.map(wood => wood.diffusivity)
const conductances = Finish.all.map(finish => finish.conductance)

type Column =
  | name
  | wood
  | cut
  | width_mm
  | thickness_mm
  | front
  | back
  | joint
  | swell_room_mm
  | shrink_room_mm
  | measured_at_rh
  | swelling
  | diffusivity
  | crush_limit
  | strain_limit

// A row's cells by their columns. A column that the file leaves out has blank cells.
data Entry { line: Line, positions: [Size?] }

inline fn Entry.cell(self, column: Column) -> Cell {
  @line.cell(@positions[Int(column)] else return Cell { start: 0, size: 0 })
}

inline fn Entry.word(self, column: Column, words: Words) -> Size? {
  words.find(@line, @cell(column))
}

inline fn Entry.scaled(self, column: Column, low: F64, high: F64, scale: F64) -> Int? {
  @line.scaled(@cell(column), low, high, scale)
}

inline fn Entry.limit(self, column: Column, usual: Limit) -> Limit? {
  if @cell(column).size == 0 { usual } else { Limit(try @scaled(column, 0.01, 100.0, 10_000.0)) }
}

inline fn Entry.timber(self) -> Timber? {
  (wood, swelling, diffusivity) = (@word(:wood, woods), @cell(:swelling), @cell(:diffusivity))
  Timber {
    swelling: if swelling.size == 0 {
      swellings[(try wood) * Cut.all.size + (try @word(:cut, cuts))]
    } else {
      try @line.number_within(swelling, 0.01, 0.8)
    },
    board: Board {
      thickness: try @line.number_within(@cell(:thickness_mm), 0.1, 1000.0),
      diffusivity: if diffusivity.size == 0 {
        diffusivities[try wood]
      } else {
        try @line.number_within(diffusivity, 0.001, 100.0)
      },
      front: conductances[try @word(:front, finishes)],
      back: conductances[try @word(:back, finishes)],
    },
  }
}

// The rates and gains are filled in later, for the whole batch at once.
inline fn Entry.row(self) -> Row? {
  width = Width(try @scaled(:width_mm, 1.0, 10_000.0, 1000.0))
  most_room = F64(width) / 1000.0
  Row {
    width,
    measured_at: Humidity(try @scaled(:measured_at_rh, least_humidity, 100.0, F64(one_percent))),
    rates: [1; 4],
    gains: [0; 4],
    joint: Joint.all[try @word(:joint, joints)],
    swell_room: Length(try @scaled(:swell_room_mm, 0.0, most_room, 1000.0)),
    shrink_room: Length(try @scaled(:shrink_room_mm, 0.0, most_room, 1000.0)),
    crush_limit: try @limit(:crush_limit, materials.usual_crush_limit),
    strain_limit: try @limit(:strain_limit, materials.usual_strain_limit),
  }
}

proof fn ascii_is_its_bytes(bytes: [u8]) {
  require every byte in bytes { ' ' <= byte <= '~' }
  claim every code in utf8_chars(bytes) { 32 <= code <= 126 }

  if bytes.size > 0 { ascii_is_its_bytes(bytes[1..]) }
}

simd fn is_printable(names: Str) -> Bool {
  claim if result {
    every c in names.char_list() { not c.is_unsafe_to_print() }
  }

  var highest: u8 = ' ', lowest: u8 = ' '
  for byte in names.bytes { (highest, lowest) = (max(highest, byte), min(lowest, byte)) }
  proof if ' ' <= lowest and highest <= '~' { ascii_is_its_bytes(names.bytes) }
  lowest >= ' ' and (highest <= '~' or not names.char_list().any(c => c.is_unsafe_to_print()))
}

// Names that look the same have the same hash, and one that looks blank has none.
inline fn hash_of_name(name: [u8]) -> u64? {
  if name.is_empty() { return none }
  if name.is_ascii() { return repeats.hash_of(name) }

  seen = parts.appearance(name.utf8() else panic("the piece is text, and was cut at ASCII"))
  if seen.is_empty() { none } else { repeats.hash_of(seen) }
}

data Parsed { batch: Batch, hashes: Hashes }

fn parse(columns: [Text], take piece: List<u8>) -> Parsed? {
  if not columns.all(parts.is_known_column) { fail Doubt {} }
  positions = Column.all.map(column => columns.find(column.name).map(at => Size(at)))
  unnamed = List.filled_by(columns.size, at => Size(at)).filter(at => columns[at].is_empty())
  table = Cells(piece, columns.size)
  var names = List<u8>(), name_ends = List<Size>(), rows = List<Row>(), timbers = List<Timber>()
  var hashes = List<u64>()
  hashes.reserve_exact(table.most_lines())
  rows.reserve_exact(table.most_lines())
  timbers.reserve_exact(table.most_lines())
  table.each_line(line => {
    entry = Entry { line, positions }
    name = line.bytes(entry.cell(:name))
    hash = hash_of_name(name) else return false
    if not unnamed.all(at => line.is_blank_in(at)) { return false }
    row = entry.row() else return false
    timbers.push(entry.timber() else return false)
    rows.push(row)
    names.extend(name)
    name_ends.push(names.size)
    hashes.push(hash)
    true
  })

  if rows.is_empty() { return none }
  for i, response in boards.responses(timbers) {
    (rows[i].rates, rows[i].gains) = (response.rates, response.gains)
  }

  names.shrink_to_fit()
  text = names.into_text() else panic("the piece is text, and was cut at ASCII")
  if not is_printable(text) { fail Doubt {} }
  Parsed { batch: Batch(text, name_ends, rows), hashes: Hashes(hashes) }
}

pub fn read(source: Source, piece_size: Size = pieces.usual_size) -> List<Batch> fails Doubt {
  require piece_size > 0

  var batches = List<Batch>(), all_hashes = List<Hashes>()
  for piece in take pieces.map(source, piece_size, parts.columns, parse) {
    some(Parsed { batch, hashes }) = take piece else continue
    batches.push(batch)
    all_hashes.push(hashes)
  }

  // Two names with the same hash are only a doubt, so a collision can't change the answer.
  if batches.is_empty() or repeats.has_repeat(all_hashes) { fail Doubt {} }
  batches
}
