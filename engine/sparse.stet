// A sparse matrix with constant-time lookups. Equal rows are stored once, and the others are slid
// over one another so that one row's entries fall in the gaps of the rest.

pub data Entry { column: Size, value: i32 }

// Equal rows share an owner, and no row's owner is `vacant`.
data Row { offset: i32, owner: i32 }
data Cell { owner: i32, value: i32 }

const vacant: i32 = -1

pub type Sparse { rows: List<Row>, cells: List<Cell>, empty_owner: Int? }

// Each row's entries have to be in order of their columns.
pub fn Sparse.new(rows: [List<Entry>]) -> Sparse {
  // Packing loses no entry, and no row gets one that it didn't have.
  claim result.row_count() == rows.size
  claim every row, entries in rows {
    every entry in entries { result.at(row, entry.column) is not none }
  }

  claim every row, entries in rows {
    every column: Int {
      if result.at(row, column) is some(value) { lists(entries, column, value) }
    }
  }

  var owners = Map<List<Entry>, Int>(), owner_of = List<Int>()
  for done, row in rows {
    invariant every at in 0..owners.size { owners.entry_list()[at].value == at }
    invariant owner_of.size == done and every at in 0..done {
      0 <= owner_of[at] < owners.size and owners.key_at(owner_of[at]) == rows[at]
    }

    owner_of.push(owners.get_or_insert(row, owners.size))
  }

  // Long rows are the hardest to fit, so they go first.
  var order = List.filled_by(owners.size, owner => Int(owner))
  order.sort_by_int(owner => -owners.key_at(owner).size)

  var cells = List<Cell>(), offsets = List.filled(owners.size, 0)
  var start = 0, last_size = 0

  for done, owner in order {
    invariant every at, cell in cells {
      cell.owner == vacant
        or (order[..done].has(Int(cell.owner))
          and 0 <= cell.owner < owners.size
          and lists(owners.key_at(cell.owner), at - offsets[cell.owner], cell.value))
    }

    invariant every i in 0..done {
      is_placed(cells, owners.key_at(order[i]), order[i], offsets[order[i]])
    }

    entries = owners.key_at(owner)
    first = entries.first() else continue

    // Gaps that were too tight for a row seldom suit another of its size. Not trying them again
    // keeps this from being quadratic in the number of rows.
    if entries.size != replace(edit last_size, entries.size) { start = 0 }
    while not fits(cells, entries, start - first.column) { start += 1 }

    offsets[owner] = start - first.column
    place(edit cells, entries, owner, offsets[owner])
  }

  prove every owner in 0..owners.size {
    is_placed(cells, owners.key_at(owner), owner, offsets[owner])
  }

  Sparse {
    rows: owner_of.map(owner => Row { offset: i32(offsets[owner]), owner: i32(owner) }),
    cells,
    empty_owner: owners.get([]),
  }
}

pub spec fn lists(entries: [Entry], column: Int, value: Int) -> Bool {
  any entry in entries { entry.column == column and entry.value == value }
}

spec fn is_placed(cells: [Cell], entries: [Entry], owner: Int, offset: Int) -> Bool {
  every entry in entries {
    0 <= offset + entry.column < cells.size and cells[offset + entry.column].owner == owner
  }
}

fn place(edit cells: List<Cell>, entries: [Entry], owner: Int, offset: Int) {
  proved require owner >= 0 and every entry in entries {
    if cells.get(offset + entry.column) is some(cell) { cell.owner == vacant }
  }

  claim is_placed(cells, entries, owner, offset)

  // The cells that were taken are left alone, and any that it takes has one of these entries.
  claim cells.size >= old cells.size and every at, cell in cells {
    if at < old cells.size and (old cells)[at].owner != vacant {
      cell == (old cells)[at]
    } else {
      cell.owner == vacant or (cell.owner == owner and lists(entries, at - offset, cell.value))
    }
  }

  for entry in entries {
    at = offset + entry.column
    cells.grow_to(at + 1, Cell { owner: vacant, value: 0 })
    cells[at] = Cell { owner: i32(owner), value: entry.value }
  }
}

fn fits(cells: [Cell], entries: [Entry], offset: Int) -> Bool {
  entries.all(
    entry => offset + entry.column >= cells.size or cells[offset + entry.column].owner == vacant
  )
}

pub spec fn Sparse.row_count(self) -> Int { @rows.size }

// What `get` returns, or none for a row that isn't there.
pub spec fn Sparse.at(self, row: Int, column: Int) -> i32? {
  found = @rows.get(row) else return none
  cell = @cells.get(found.offset + column) else return none
  if cell.owner == found.owner { cell.value } else { none }
}

pub fn Sparse.get(self, row: Int, column: Int) -> i32? {
  claim 0 <= row < @row_count() and result == @at(row, column)

  found = @rows[row]
  cell = try @cells.get(found.offset + column)
  if cell.owner == found.owner { cell.value } else { none }
}

pub fn Sparse.is_row_empty(self, row: Int) -> Bool { @empty_owner == Int(@rows[row].owner) }

pub fn Sparse.byte_size(self) -> Int { 8 * (@rows.size + @cells.size) }
