test "each row has the columns with its chosen value, and equal rows share their bits" {
  row: List<Entry> = [Entry { column: 1, value: 7 }, Entry { column: 70, value: 8 }]
  masks = Masks([row, row, row, []], [7, 8, 7, 7])
  for column in 0..200 {
    expect List.filled_by(4, at => masks.has(at, column))
      == [column == 1, column == 70, column == 1, false]
  }

  expect masks.byte_size() == 4 * 4 + 8 * (1 + 2 + 0)
}
