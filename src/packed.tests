test "every number comes back" (first: [Size; 3], others: List<[Size; 3]>) {
  rows = others + [first]
  table = of(rows.size, row => rows[row])
  for row, numbers in rows {
    for column, number in numbers { expect table.get(row, column) == number }
  }
}

test "a column takes the bytes that its range needs" {
  (range, size) = each((0, 0), (1, 1), (255, 1), (256, 2), (65_536, 3), (1 << 55, 7))
  table = of(2, row => [Size(1000 + row * range), Size(7)])
  expect table.row_bytes == size
  expect [table.get(0, 0), table.get(1, 0), table.get(1, 1)] == [1000, 1000 + range, 7]
}
