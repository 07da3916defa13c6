// Why every number comes back as it was packed.
part of packed

spec fn mask_of(size: Int) -> Int {
  require 0 <= size <= 8

  (1 << (8 * size)) - 1
}

// The column is inside its row, and is wide enough for this number.
spec fn Column.fits(self, number: Int, row_bytes: Int) -> Bool {
  0 <= @size <= 8
    and 0 <= @offset
    and @offset + @size <= row_bytes
    and @mask == mask_of(@size)
    and number - @least <= @mask
}

spec fn Column.has(self, bytes: [u8], row_start: Int, number: Int) -> Bool {
  is_written(bytes, row_start + @offset, @size, number - @least)
}

spec fn is_written(bytes: [u8], at: Int, size: Int, number: Int) -> Bool {
  opaque
  0 <= at
    and 0 <= size <= 8
    and at + 8 <= bytes.size <= 1 << 48
    and Int(bytes.load_le64(at) & u64(mask_of(size))) == number
}

proof fn stays_written(before: [u8], bytes: [u8], at: Int, size: Int, number: Int) {
  require is_written(before, at, size, number), bytes.size == before.size
  require every i in at..at + size { bytes[i] == before[i] }
  claim is_written(bytes, at, size, number)
}
