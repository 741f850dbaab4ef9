// A sparse matrix with constant-time lookups. Equal rows are stored once, and the others are slid
// over one another so that one row's entries fall in the gaps of the rest.

pub data Entry { column: Size, value: i32 }

// Equal rows share an owner, and no row's owner is `vacant`.
data Row { offset: i32, owner: i32 }
data Cell { owner: i32, value: i32 }

const vacant: i32 = -1

pub type Sparse { rows: List<Row>, cells: List<Cell>, empty_owner: Int? }

// Each row's entries have to be in order of their columns.
pub fn Sparse.new(rows: [List<Entry>]) -> Sparse {
  var owners = Map<List<Entry>, Int>()
  owner_of = rows.map(row => Int(owners.get_or_insert(row, owners.size)))

  // Long rows are the hardest to fit, so they go first.
  var order = List.filled_by(owners.size, owner => Int(owner))
  order.sort_by_int(owner => -owners.key_at(owner).size)

  var cells = List<Cell>(), offsets = List.filled(owners.size, 0)
  var start = 0, last_size = 0
  for owner in order {
    entries = owners.key_at(owner)
    first = entries.first() else continue

    // Gaps that were too tight for a row seldom suit another of its size. Not trying them again
    // keeps this from being quadratic in the number of rows.
    if entries.size != replace(edit last_size, entries.size) { start = 0 }
    while not fits(cells, entries, start - first.column) { start += 1 }

    offsets[owner] = start - first.column
    for entry in entries {
      at = offsets[owner] + entry.column
      cells.grow_to(at + 1, Cell { owner: vacant, value: 0 })
      cells[at] = Cell { owner: i32(owner), value: entry.value }
    }
  }

  Sparse {
    rows: owner_of.map(owner => Row { offset: i32(offsets[owner]), owner: i32(owner) }),
    cells,
    empty_owner: owners.get([]),
  }
}

fn fits(cells: [Cell], entries: [Entry], offset: Int) -> Bool {
  entries.all(
    entry => offset + entry.column >= cells.size or cells[offset + entry.column].owner == vacant
  )
}

pub fn Sparse.get(self, row: Int, column: Int) -> i32? {
  place = @rows[row]
  cell = try @cells.get(place.offset + column)
  if cell.owner == place.owner { cell.value } else { none }
}

pub fn Sparse.is_row_empty(self, row: Int) -> Bool { @empty_owner == Int(@rows[row].owner) }

pub fn Sparse.byte_size(self) -> Int { 8 * (@rows.size + @cells.size) }
