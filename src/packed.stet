// Keeps rows of numbers in few bytes. A column takes only the bytes that its range needs, and none
// if all its numbers are the same. Any one number can still be read by itself.
part packed_proof

data Column {
  least: Size = 0,
  offset: Int = 0,
  mask: u64 = 0,
  size: ProofOnly<Int> = proof_only(0),
}

// Every number is written and read as eight bytes, so the last one needs room after it.
const slack = 8

pub type Packed<n> { bytes: List<u8>, row_bytes: Int, columns: [Column; n] }

inline fn size_of(range: Size) -> Int {
  claim 0 <= result <= 8 and range <= mask_of(result)

  u64(range).bit_width().ceil_div(8)
}

inline fn mask_for(size: Int) -> u64 {
  require 0 <= size <= 8
  claim result == mask_of(size)

  if size == 0 { 0 } else { u64.max_value() >> (64 - 8 * size) }
}

inline fn put(edit bytes: [u8], at: Int, number: u64, size: ProofOnly<Int>) {
  proved require 0 <= size <= 8 and number <= mask_of(size)
  claim is_written(bytes, at, size, number)
  claim every i in 0..at { bytes[i] == (old bytes)[i] }

  bytes.store_le64(at, number)
}

pub inline fn of<n>(count: Size, numbers_at: fn(Size) -> [Size; n]) -> Packed<n> {
  require count > 0
  claim every row in 0..count {
    every i in 0..n { result.has(row, i, numbers_at(row)[i]) }
  }

  var least = numbers_at(0), most = numbers_at(0)
  for row in 1..count {
    invariant every done in 0..row {
      every i in 0..n { least[i] <= numbers_at(done)[i] <= most[i] }
    }

    numbers = numbers_at(row)
    for i in 0..n {
      (least[i], most[i]) = (min(least[i], numbers[i]), max(most[i], numbers[i]))
    }
  }

  var columns = [Column {}; n], row_bytes = 0
  for i in 0..n {
    invariant 0 <= row_bytes <= 8 * i
    invariant every j in 0..i {
      columns[j].least == least[j] and columns[j].fits(most[j], row_bytes)
    }

    invariant every j in 0..i {
      every earlier in 0..j {
        columns[earlier].offset + columns[earlier].size <= columns[j].offset
      }
    }

    size = size_of(most[i] - least[i])
    columns[i] = Column {
      least: least[i],
      offset: row_bytes,
      mask: mask_for(size),
      size: proof_only(size),
    }

    row_bytes += size
  }

  // Each number's spare zeros are overwritten by the numbers after it.
  var bytes = List.filled(count * row_bytes + slack, u8(0))
  for row in 0..count {
    invariant bytes.size == count * row_bytes + slack
    invariant every done in 0..row {
      every j in 0..n { columns[j].has(bytes, done * row_bytes, numbers_at(done)[j]) }
    }

    numbers = numbers_at(row)
    spec earlier = bytes
    put_row(edit bytes, row * row_bytes, columns, numbers)
    prove every done in 0..row {
      every j in 0..n { columns[j].has(bytes, done * row_bytes, numbers_at(done)[j]) }
    } by {
      stays_written(
        earlier,
        bytes,
        done * row_bytes + columns[j].offset,
        columns[j].size,
        numbers_at(done)[j] - columns[j].least,
      )
    }
  }

  Packed { bytes, row_bytes, columns }
}

inline fn put_row<n>(edit bytes: [u8], start: Int, columns: [Column; n], numbers: [Size; n]) {
  proved require every j in 0..n {
    columns[j].least <= numbers[j] and columns[j].fits(numbers[j], 8 * n)
  }

  proved require every j in 0..n {
    every earlier in 0..j {
      columns[earlier].offset + columns[earlier].size <= columns[j].offset
    }
  }

  claim every j in 0..n { columns[j].has(bytes, start, numbers[j]) }
  claim every at in 0..start { bytes[at] == (old bytes)[at] }

  require 0 <= start <= bytes.size

  for i in 0..n {
    spec before = bytes
    put(edit bytes, start + columns[i].offset, u64(numbers[i] - columns[i].least), columns[i].size)
    prove every j in 0..i { columns[j].has(bytes, start, numbers[j]) } by {
      stays_written(
        before,
        bytes,
        start + columns[j].offset,
        columns[j].size,
        numbers[j] - columns[j].least,
      )
    }
  }
}

pub spec fn Packed.has(self, row: Int, column: Int, number: Int) -> Bool {
  opaque
  0 <= column < n
    and 0 <= @columns[column].size <= 8
    and @columns[column].mask == mask_of(@columns[column].size)
    and @columns[column].has(@bytes, row * @row_bytes, number)
}

pub inline fn Packed.get(self, row: Size, column: Int) -> Int {
  claim every number: Int {
    if @has(row, column, number) { result == number }
  }

  Column { least, offset, mask, .. } = @columns[column]
  least + Int(@bytes.load_le64(row * @row_bytes + offset) & mask)
}
