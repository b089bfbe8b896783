// Finds an offer by two names, or all of the offers that share the first one.

import ./offers { OfferId }

pub type Index<Row: Key + Copy + Owned, Column: Key + Copy + Owned> {
  rows: Map<Row, Map<Column, OfferId>>,
}

pub fn Index.new() -> Index<Row, Column> {
  claim every row: Row, column: Column { result.get(row, column) is none }

  Index { rows: Map() }
}

pub fn Index.get(self, row: Row, column: Column) -> OfferId? {
  cells = try @rows.get(row)
  try cells.get(column)
}

// The offers come in no particular order.
pub fn Index.all_in(self, row: Row) -> List<OfferId> {
  claim every column: Column {
    if @get(row, column) is some(id) { result.has(id) }
  }

  claim if @has_distinct_ids(row) { has_no_repeats(result) }

  claim every id in result {
    any column: Column { @get(row, column) == id }
  }

  cells = @rows.get(row) else return []
  cells.values()
}

pub fn Index.put(edit self, row: Row, column: Column, id: OfferId) {
  claim @get(row, column) == id
  claim @differs_only_at(old self, row, column)

  edit cells = @rows.get_or_insert(row, Map())
  cells[column] = id
}

pub fn Index.remove(edit self, row: Row, column: Column) {
  claim @get(row, column) is none
  claim @differs_only_at(old self, row, column)

  edit cells = @rows.get(row) else return
  cells.swap_remove(column)

  // Otherwise every buyer and car that the site ever had would stay in memory.
  if cells.is_empty() { @rows.swap_remove(row) }
}

spec fn Index.differs_only_at(self, other: Index<Row, Column>, row: Row, column: Column) -> Bool {
  every r: Row, c: Column { (r, c) == (row, column) or @get(r, c) == other.get(r, c) }
}

pub spec fn has_no_repeats(ids: [OfferId]) -> Bool {
  every j in 0..ids.size {
    every i in 0..j { ids[i] != ids[j] }
  }
}

spec fn Index.has_distinct_ids(self, row: Row) -> Bool {
  cells = @rows.get(row) else return true
  every a, one in cells {
    every b, other in cells { one != other or a == b }
  }
}
