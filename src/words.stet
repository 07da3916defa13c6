// Finds a short word among a few, in either case, with one multiplication and no search.
import ./cells { Cell, Line }

const slot_bits = 6
const slot_count = 1 << slot_bits

// Each word has a slot to itself. A key is its letters in lower case, and 0 marks an empty slot.
pub type Words {
  multiplier: u64,
  keys: [u64; slot_count],
  positions: [u8; slot_count],
  pub readonly names: ProofOnly<List<List<u8>>>,
}
  claim every slot in 0..slot_count {
    @keys[slot] == 0
      or @positions[slot] < @names.size and is_key_of(@keys[slot], @names[@positions[slot]])
  }

spec fn is_key_of(key: u64, name: [u8]) -> Bool {
  1 <= name.size <= 8
    and (every letter in name { letter is 'a'..='z' })
    and every k in 0..8 { u8.wrap(key >> (8 * k)) == (name.get(k) else 0) }
}

inline fn slot_of(key: u64, multiplier: u64) -> Int { Int((key *% multiplier) >> (64 - slot_bits)) }

fn with_multiplier(names: [Str], multiplier: u64) -> Words? {
  claim if result is some(words) { words.names == names.map(name => name.bytes) }
  proved require every name in names {
    1 <= name.size <= 8 and every letter in name.bytes { letter is 'a'..='z' }
  }

  var keys = [u64(0); slot_count], positions = [u8(0); slot_count]
  for position, name in names {
    key = name.bytes.load_le64_padded()
    slot = slot_of(key, multiplier)
    if keys[slot] != 0 { return none }
    (keys[slot], positions[slot]) = (key, u8(position))
  }

  Words { multiplier, keys, positions, names: proof_only(names.map(name => name.bytes)) }
}

// This is for constants. It tries multipliers until no two words share a slot.
pub fn Words.new(names: [Str]) -> Words {
  require names.all(name => 1 <= name.size <= 8 and name.bytes.all(letter => letter is 'a'..='z'))
  claim result.names == names.map(name => name.bytes)

  for attempt in 1..1000 {
    if with_multiplier(names, u64(attempt) *% 0x9e37_79b9_7f4a_7c15) is some(words) { return words }
  }

  panic("there are too many words for the slots")
}

proof fn key_names_one_word(key: u64, written: [u8], name: [u8]) {
  require is_key_of(key, name), 1 <= written.size <= 8
  require every k in 0..8 {
    u8.wrap(key >> (8 * k)) == if k < written.size { written[k] | 0x20 } else { 0 }
  }

  claim written.lower_ascii() == name
}

// Returns the position of the cell's word among the names.
pub inline fn Words.find(self, line: Line, cell: Cell) -> Size? {
  // It's never a word that the plain reader wouldn't know, or would take for another.
  claim if result is some(position) {
    position < @names.size and line.bytes(cell).lower_ascii() == @names[position]
  }

  if not (1 <= cell.size <= 8) { return none }

  // Setting this bit makes a small letter of a letter, and of no other byte.
  letters = line.text.load_le64(cell.start) | 0x2020_2020_2020_2020
  key = letters & (u64.max_value() >> (64 - 8 * cell.size))
  slot = slot_of(key, @multiplier)

  proof if @keys[slot] == key {
    key_names_one_word(key, line.bytes(cell), @names[@positions[slot]])
  }

  if @keys[slot] == key { Size(@positions[slot]) } else { none }
}
