// A slow, plain model of a list, which model.tests compares with the package. It's a grid with a
// row for each item and a column for each edition, and it must use none of the package's code.

// Each edit writes a value that no other has, so a row's first value also identifies it.
pub data Row { id: Int, cells: List<Int?> }
pub data Grid { offered: List<Bool>, rows: List<Row> = [] }

pub fn Row.distinct_values(self) -> Set<Int> { Set.of(@cells.filter_map(cell => cell)) }

pub fn Grid.editions(self) -> List<Int> { List.filled_by(@offered.size, edition => edition) }

pub fn Grid.rows_in(self, edition: Int) -> List<Int> {
  List.filled_by(@rows.size, row => row).filter(row => @rows[row].cells[edition] is not none)
}

pub fn Grid.values(self, edition: Int) -> List<Int> { @rows.filter_map(row => row.cells[edition]) }
pub fn Grid.ids(self, edition: Int) -> List<Int> { @rows_in(edition).map(row => @rows[row].id) }

// The different sets of editions that show one of the values.
pub fn Grid.conditions(self) -> Set<List<Bool>> {
  var conditions = Set<List<Bool>>()
  for row in @rows {
    for value in row.distinct_values() { conditions.add(row.cells.map(cell => cell == value)) }
  }

  conditions
}

pub type Action = append | insert | remove | replace | move | reuse

// An edit, with its editions given as columns. Each action ignores the fields that it doesn't need.
pub data Edit {
  action: Action,
  here: Int,
  position: Int,
  value: Int,
  reach: List<Bool>,  // Which editions are in scope, or meet an append's condition.
  target: Int,
  source: Int,
  source_position: Int,
}

// Why an edit should be refused. A conflict lists all the editions that the package may name.
pub type Refusal =
  | not_offered
  | out_of_range(Int, Size)
  | already_present(Size)
  | order_conflict(List<Int>)
  | reuse_conflict(List<Int>)

pub fn Grid.apply(edit self, request: Edit) fails Refusal {
  Edit { action, here, position, value, reach, .. } = request
  if action is not :append and not @offered[here] { fail :not_offered }
  match action {
    :append => @insert(@rows.size, value, reach)
    :insert => @insert(@gap_at(here, position), value, reach)
    :remove => @overwrite(@row_at(here, position), none, reach)
    :replace => @overwrite(@row_at(here, position), value, reach)
    :move => @move(request)
    :reuse => @reuse(request)
  }

  @drop_empty_rows()
}

fn Grid.row_at(self, edition: Int, position: Int) -> Int fails Refusal {
  rows = @rows_in(edition)
  rows.get(position) else fail :out_of_range(position, rows.size)
}

// Returns the row that an insert at this position goes before, which may be past the last.
fn Grid.gap_at(self, edition: Int, position: Int) -> Int fails Refusal {
  if position == @rows_in(edition).size { @rows.size } else { @row_at(edition, position) }
}

fn Grid.insert(edit self, row: Int, value: Int, reach: [Bool]) {
  cells = List.filled_by(reach.size, edition => {
    if reach[edition] and @offered[edition] { some(value) } else { none }
  })

  @rows.insert(row, Row { id: value, cells })
}

fn Grid.overwrite(edit self, row: Int, value: Int?, reach: [Bool]) {
  for edition, is_reached in reach {
    if is_reached and @rows[row].cells[edition] is not none { @rows[row].cells[edition] = value }
  }
}

// Makes the move on a copy, and refuses it if that changed an edition that's out of scope.
fn Grid.move(edit self, request: Edit) fails Refusal {
  Edit { here, position, target, reach, .. } = request
  (row, place) = (@row_at(here, position), @row_at(here, target))
  var moved = copy self
  moved.rows.insert(place, moved.rows.remove(row))
  reordered = @editions().filter(at => not reach[at] and moved.ids(at) != @ids(at))
  if not reordered.is_empty() { fail :order_conflict(reordered) }
  self = moved
}

// Tries the row in every place, nearest first, and refuses only if none of them keeps the rules.
fn Grid.reuse(edit self, request: Edit) fails Refusal {
  Edit { here, position, source, source_position, reach, .. } = request
  row = @row_at(source, source_position)
  _ = @gap_at(here, position)
  id = @rows[row].id
  if @ids(here).find(id) is some(at) { fail :already_present(at) }

  holders = @editions().filter(at => @ids(at).has(id))
  outcomes = List
    .filled_by(@rows.size, place => place)
    .sorted_by(place => (place - row).abs())
    .map(place => @reused(row, place, source, reach))
    .filter(after => after.ids(here).find(id) == position)
  if outcomes.find_where(after => holders.all(at => after.ids(at) == @ids(at))) is some(best) {
    self = outcomes[best]
  } else {
    fail :reuse_conflict(holders.filter(at => outcomes.all(after => after.ids(at) != @ids(at))))
  }
}

// Returns the grid after a reuse, with the item's row moved to `place`.
fn Grid.reused(self, row: Int, place: Int, source: Int, reach: [Bool]) -> Grid {
  var grid = copy self
  for edition, is_reached in reach {
    if is_reached and @offered[edition] and @rows[row].cells[edition] is none {
      grid.rows[row].cells[edition] = @rows[row].cells[source]
    }
  }

  grid.rows.insert(place, grid.rows.remove(row))
  grid
}

pub fn Grid.withdraw(edit self, picked: [Bool]) {
  for edition, is_picked in picked {
    if not is_picked { continue }
    @offered[edition] = false
    for edit row in @rows { row.cells[edition] = none }
  }
}

pub fn Grid.copy_column(edit self, from: Int, to: Int) {
  @offered[to] = true
  for edit row in @rows { row.cells[to] = row.cells[from] }
}

// Makes the grid again from these of its columns.
pub fn Grid.choose_columns(edit self, columns: [Int]) {
  @offered = columns.map(column => @offered[column])
  for edit row in @rows { row.cells = columns.map(column => row.cells[column]) }
}

pub fn Grid.drop_empty_rows(edit self) {
  @rows.retain(row => row.cells.any(cell => cell is not none))
}
