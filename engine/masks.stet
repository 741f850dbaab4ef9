// Says which cells of a matrix have their row's chosen value, with a bit for each. Equal rows of
// bits are stored once.

import bitset { BitSet }
import ./sparse { Entry }

// `set_of` has an index into `sets` for each row.
pub type Masks { set_of: List<i32>, sets: List<BitSet> }

pub fn Masks.new(rows: [List<Entry>], chosen: [i32]) -> Masks {
  require chosen.size == rows.size

  claim every row, entries in rows {
    every column: Int {
      result.at(row, column) == sparse.lists(entries, column, chosen[row])
    }
  }

  var numbers = Map<List<Size>, Int>(), set_of = List<i32>()
  for row, entries in rows {
    invariant every at in 0..numbers.size { numbers.entry_list()[at].value == at }
    invariant set_of.size == row and every at in 0..row {
      0 <= set_of[at] < numbers.size
        and numbers.key_at(set_of[at]) == columns_with(rows[at], chosen[at])
    }

    set_of.push(i32(numbers.get_or_insert(columns_with(entries, chosen[row]), numbers.size)))
  }

  Masks { set_of, sets: List.filled_by(numbers.size, at => BitSet.of(numbers.key_at(at))) }
}

fn columns_with(entries: [Entry], value: i32) -> List<Size> {
  claim every column: Int {
    (any each in result { each == column }) == sparse.lists(entries, column, value)
  }

  entries.filter(entry => entry.value == value).map(entry => entry.column)
}

// What `has` returns, or false for a row that isn't there.
pub spec fn Masks.at(self, row: Int, column: Int) -> Bool {
  number = @set_of.get(row) else return false
  @sets.get(number) is some(set) and 0 <= column <= Int.max_value() and set.has(column)
}

pub inline fn Masks.has(self, row: Int, column: Int) -> Bool {
  claim result == @at(row, column)

  @sets[@set_of[row]].has(column)
}

pub fn Masks.byte_size(self) -> Int { 4 * @set_of.size + @sets.sum(set => 8 * set.key().size) }
