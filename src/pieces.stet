// Reads a CSV file in pieces of whole rows, and parses them on all cores.
//
// The quick readers that are built on this only ever accept. At anything that may be a mistake they
// fail with Doubt, and the plain reader then has the last word, and puts it into words.
import cores
import io
import ./sheet

pub data Doubt {}

pub type Source = file(io.File) | text(Text)

// Small enough that a piece and what's made of it stay in a core's cache.
pub const usual_size = 256 * 1024

// Blank lines before and after a piece. They give every cell a separator on each side, and let it
// be loaded eight bytes at a time.
const margin = "\n"
pub const padding = 8

type Cursor { at: Size = 0, unused: List<u8> = [], is_done: Bool = false }

fn Source.size(self) -> Size {
  match self {
    :file(file) => file.size() catch _ { fail Doubt {} }
    :text(text) => text.size
  }
}

fn Source.read_at(self, at: Size, edit into: [u8]) -> Int {
  match self {
    :file(file) => file.read_at(at, edit into) catch _ { fail Doubt {} }
    :text(text) => {
      found = text.bytes[at..].first_items(into.size)
      into[..found.size].copy_from(found)
      found.size
    }
  }
}

// Adds up to `size` more of the source to `piece`.
fn Cursor.read_more(edit self, source: Source, size: Size, edit piece: List<u8>) {
  before = piece.size
  piece.reserve_exact(size + padding)
  piece.grow_by(size, 0)
  count = source.read_at(@at, edit piece[before..])
  piece.truncate(before + count)
  (@at, @is_done) = (@at + count, count < size)
}

// A line break ends a row if the quotes before it are paired.
fn last_row_end(piece: [u8]) -> Int? {
  var quotes = if piece.has('"') { piece.count(byte => byte == '"') } else { 0 }
  for i, byte in reverse piece {
    if byte == '\n' and i > 0 and quotes % 2 == 0 { return i }
    quotes -= Int(byte == '"')
  }

  none
}

fn first_row_end(piece: [u8]) -> Int? {
  var is_quoted = false
  for i, byte in piece {
    if byte == '\n' and i > 0 and not is_quoted { return i }
    is_quoted = is_quoted != (byte == '"')
  }

  none
}

// Returns the next rows, and reads at least `size` more bytes for them if there are any.
// `is_header` asks for only one row.
fn Cursor.next(edit self, source: Source, size: Size, is_header: Bool = false) -> List<u8>? {
  if @is_done and @unused.is_empty() { return none }

  var piece = concat([margin, replace(edit @unused, [])])
  loop {
    if not @is_done { @read_more(source, max(size, piece.size), edit piece) }
    end = if is_header {
      first_row_end(piece)
    } else if @is_done {
      none
    } else {
      last_row_end(piece)
    }

    if end is some(line_break) {
      @unused = piece.split_off(line_break + 1)
      break
    }

    // The padding would make a line ending of a stray CR.
    if @is_done and piece.ends_with("\r") { fail Doubt {} }
    if @is_done { break }
  }

  piece.grow_by(padding, '\n')
  piece
}

// Returns what `parse` makes of each piece, in order. It's also given the names of the columns.
pub fn map<T: Copy + Owned>(
  source: Source,
  size: Size,
  wanted: sheet.Columns,
  parse: concurrent fn([Text], take List<u8>) -> T fails Doubt,
) -> List<T> fails Doubt {
  require size > 0

  var cursor = Cursor {}
  first = cursor.next(source, min(size, 4096), is_header: true) else fail Doubt {}
  header = first[margin.size..].utf8() else fail Doubt {}
  columns = copy (sheet.open(header, wanted) catch _ { fail Doubt {} }).columns

  // For one piece, starting the other cores would take longer than the work.
  if source.size() < size {
    var parsed = List<T>()
    while cursor.next(source, source.size() + 1) is some(piece) {
      parsed.push(parse(columns, piece))
    }

    return parsed
  }

  (parsed, _) = cores.fold_stream(
    cursor,
    (edit rest) => rest.next(source, size),
    :in_order,
    List<T>(),
    (take piece) => parse(columns, piece),
    (edit all, take one) => all.push(one),
  )

  parsed
}
