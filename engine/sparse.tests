type Dense = List<[i32?; 7]>

fn pack(dense: Dense) -> Sparse {
  Sparse(dense.map(row => {
    var entries = List<Entry>()
    for column, cell in row {
      if cell is some(value) { entries.push(Entry { column, value }) }
    }

    entries
  }))
}

test "a packed matrix has its own entries and no others" (dense: Dense) {
  packed = pack(dense + dense)
  for row, cells in dense + dense {
    expect packed.is_row_empty(row) == cells.all(cell => cell is none)
    for column in -9..20 {
      expect packed.get(row, column) == if 0 <= column < 7 { cells[column] } else { none }
    }
  }
}

test "equal rows are stored once, and short rows fill the gaps" {
  ends: [i32?; 7] = [1, none, none, 2, none, none, none]
  middle: [i32?; 7] = [none, none, none, none, none, 3, 4]
  expect pack([ends, ends, middle]).cells.size == 4
}
