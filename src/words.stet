// Finds a short word among a few, in either case, with one multiplication and no search.
import ./cells { Cell, Line }

const slot_bits = 6
const slot_count = 1 << slot_bits

// Each word has a slot to itself. A key is its letters in lower case, and 0 marks an empty slot.
pub type Words { multiplier: u64, keys: [u64; slot_count], positions: [u8; slot_count] }

inline fn slot_of(key: u64, multiplier: u64) -> Int { Int((key *% multiplier) >> (64 - slot_bits)) }

fn with_multiplier(names: [Str], multiplier: u64) -> Words? {
  var words = Words { multiplier, keys: [0; slot_count], positions: [0; slot_count] }
  for position, name in names {
    key = name.bytes.load_le64_padded()
    slot = slot_of(key, multiplier)
    if words.keys[slot] != 0 { return none }
    (words.keys[slot], words.positions[slot]) = (key, u8(position))
  }

  words
}

// This is for constants. It tries multipliers until no two words share a slot.
pub fn Words.new(names: [Str]) -> Words {
  require names.all(name => 1 <= name.size <= 8 and name.bytes.all(letter => letter is 'a'..='z'))

  for attempt in 1..1000 {
    if with_multiplier(names, u64(attempt) *% 0x9e37_79b9_7f4a_7c15) is some(words) { return words }
  }

  panic("there are too many words for the slots")
}

// Returns the position of the cell's word among the names.
pub inline fn Words.find(self, line: Line, cell: Cell) -> Size? {
  if not (1 <= cell.size <= 8) { return none }

  // Setting this bit makes a small letter of a letter, and of no other byte.
  letters = line.text.load_le64(cell.start) | 0x2020_2020_2020_2020
  key = letters & (u64.max_value() >> (64 - 8 * cell.size))
  slot = slot_of(key, @multiplier)
  if @keys[slot] == key { Size(@positions[slot]) } else { none }
}
