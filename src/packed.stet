// Keeps rows of numbers in few bytes. A column takes only the bytes that its range needs, and none
// if all its numbers are the same. Any one number can still be read by itself.

data Column { least: Size = 0, offset: Int = 0, mask: u64 = 0 }

// Every number is written and read as eight bytes, so the last one needs room after it.
const slack = 8

pub type Packed<n> { bytes: List<u8>, row_bytes: Int, columns: [Column; n] }

pub inline fn of<n>(count: Size, numbers_at: fn(Size) -> [Size; n]) -> Packed<n> {
  require count > 0

  var least = numbers_at(0), most = numbers_at(0)
  for row in 1..count {
    numbers = numbers_at(row)
    for i in 0..n {
      (least[i], most[i]) = (min(least[i], numbers[i]), max(most[i], numbers[i]))
    }
  }

  var columns = [Column {}; n], row_bytes = 0
  for i in 0..n {
    size = u64(most[i] - least[i]).bit_width().ceil_div(8)
    mask = if size == 0 { 0 } else { u64.max_value() >> (64 - 8 * size) }
    columns[i] = Column { least: least[i], offset: row_bytes, mask }
    row_bytes += size
  }

  // Each number's spare zeros are overwritten by the numbers after it.
  var bytes = List.filled(count * row_bytes + slack, u8(0))
  for row in 0..count {
    numbers = numbers_at(row)
    edit rest = bytes[row * row_bytes..]
    for i in 0..n {
      rest.store_le64(columns[i].offset, u64(numbers[i] - least[i]))
    }
  }

  Packed { bytes, row_bytes, columns }
}

pub inline fn Packed.get(self, row: Size, column: Int) -> Int {
  Column { least, offset, mask } = @columns[column]
  least + Int(@bytes.load_le64(row * @row_bytes + offset) & mask)
}
