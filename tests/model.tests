// Compares the package with a grid that has a row for each item and a column for each edition.
import random
import variants { Condition, Options, OrderConflict, OutOfRange, Place, Scope, VariantList }

// Each edit writes a value that no other has, so a row's first value also identifies it.
type Row { id: Int, cells: List<Int?> }
type Grid { rows: List<Row> = [] }

fn Row.distinct_values(self) -> Set<Int> { Set.of(@cells.filter_map(cell => cell)) }

fn Grid.rows_in(self, edition: Int) -> List<Int> {
  List.filled_by(@rows.size, row => row).filter(row => @rows[row].cells[edition] is not none)
}

fn Grid.values(self, edition: Int) -> List<Int> { @rows.filter_map(row => row.cells[edition]) }
fn Grid.ids(self, edition: Int) -> List<Int> { @rows_in(edition).map(row => @rows[row].id) }

fn Grid.insert(edit self, row: Int, value: Int, reach: [Bool]) {
  cells = reach.map(is_reached => if is_reached { some(value) } else { none })
  @rows.insert(row, Row { id: value, cells })
}

fn Grid.overwrite(edit self, row: Int, value: Int?, reach: [Bool]) {
  for edition, is_reached in reach {
    if is_reached and @rows[row].cells[edition] is not none { @rows[row].cells[edition] = value }
  }
}

// The different sets of editions that show one of the values.
fn Grid.conditions(self) -> Set<List<Bool>> {
  var conditions = Set<List<Bool>>()
  for row in @rows {
    for value in row.distinct_values() { conditions.add(row.cells.map(cell => cell == value)) }
  }

  conditions
}

// A pattern is a truth table, with a bit for each eighth of the editions.
type Reach = only_here | here_and(u8) | everywhere
type Action = append(u8) | insert | remove | replace | move(u8)
type Step { action: Action, edition: u8, position: u8, reach: Reach }
type Steps = List<Step> where it.size <= 40

fn is_in_pattern(pattern: u8, edition: Int, edition_count: Int) -> Bool {
  (pattern >> (edition * 8 / edition_count)) & 1 == 1
}

fn pattern_condition(options: Options, pattern: u8) -> Condition {
  var condition = options.always().negated()
  for edition, configuration in options.configurations() {
    if is_in_pattern(pattern, edition, options.configuration_count()) {
      condition = condition.or_else(configuration.exactly())
    }
  }

  condition
}

// Takes a step in both, and expects them to agree on whether it's refused.
fn take_step(edit list: VariantList<Int>, edit grid: Grid, step: Step, value: Int) {
  configurations = list.options.configurations()
  count = configurations.size
  here = Int(step.edition) % count
  through = configurations[here]
  scope: Scope = match step.reach {
    :only_here => :only_here
    :here_and(pattern) => :here_and(pattern_condition(list.options, pattern))
    :everywhere => :everywhere
  }

  reach = List.filled_by(count, edition => match step.reach {
    :only_here => edition == here
    :here_and(pattern) => edition == here or is_in_pattern(pattern, edition, count)
    :everywhere => true
  })

  // Positions run from one before the start to one past the end.
  rows = grid.rows_in(here)
  position = (Int(step.position) + 1) % (rows.size + 3) - 1
  refusal = OutOfRange { position, size: rows.size }
  match step.action {
    :append(pattern) => {
      list.append(value, pattern_condition(list.options, pattern))
      grid.insert(
        grid.rows.size,
        value,
        List.filled_by(count, edition => is_in_pattern(pattern, edition, count)),
      )
    }
    :insert => if 0 <= position <= rows.size {
      list.insert(through, position, value, scope)
      grid.insert(rows.get(position) else grid.rows.size, value, reach)
    } else {
      expect list.insert(through, position, value, scope) fails refusal
    }
    :remove => if rows.get(position) is some(row) {
      list.remove(through, position, scope)
      grid.overwrite(row, none, reach)
    } else {
      expect list.remove(through, position, scope) fails refusal
    }
    :replace => if rows.get(position) is some(row) {
      list.replace(through, position, value, scope)
      grid.overwrite(row, value, reach)
    } else {
      expect list.replace(through, position, value, scope) fails refusal
    }
    :move(pick) => if rows.get(position) is some(row) {
      target = Int(pick) % rows.size
      var moved = copy grid
      moved.rows.insert(rows[target], moved.rows.remove(row))
      changed = List
        .filled_by(count, edition => edition)
        .filter(edition => moved.ids(edition) != grid.ids(edition))
      if changed.any(edition => not reach[edition]) {
        expect list.move(through, position, target, scope) fails OrderConflict { edition: named }
          and changed.any(edition => not reach[edition] and configurations[edition] == named)
      } else {
        list.move(through, position, target, scope)
        grid = moved
      }
    } else {
      expect list.move(through, position, 0, scope) fails OutOfRange { .. }
    }
  }

  grid.rows.retain(row => row.cells.any(cell => cell is not none))
}

fn expect_same(list: VariantList<Int>, grid: Grid) {
  configurations = list.options.configurations()
  var sizes = List<Int>()
  for edition, through in configurations {
    expect list.edition(through) == grid.values(edition)
    sizes.push(grid.values(edition).size)
    expect list.size(through) == sizes[edition]
  }

  (shortest, longest) = (list.shortest(), list.longest())
  expect shortest.size == sizes.min() and longest.size == sizes.max()
  expect configurations.find(shortest.configuration) == sizes.find(shortest.size)
  expect configurations.find(longest.configuration) == sizes.find(longest.size)
  expect list.item_count() == grid.rows.size
  expect list.condition_count() == grid.conditions().size
}

// Checks that there's an entry for each of a row's values, under the editions that show it.
fn expect_same_entries(list: VariantList<Int>, grid: Grid) {
  (entries, configurations) = (list.entries(), list.options.configurations())
  expect entries.size == grid.rows.sum(row => row.distinct_values().size)
  for entry in entries {
    expect configurations.map(configuration => configuration.meets(entry.condition))
      == grid.rows[entry.item].cells.map(cell => cell == entry.value)
  }
}

// Checks each way of reading by position, from one edition and toward another.
fn expect_same_positions(list: VariantList<Int>, grid: Grid, here: Int, there: Int) {
  configurations = list.options.configurations()
  (through, other) = (configurations[here], configurations[there])
  rows = grid.rows_in(here)
  for position, row in rows {
    cells = grid.rows[row].cells
    expect list.get(through, position) == cells[here]
    expect other.meets(try list.condition_at(through, position)) == (cells[there] is not none)

    gap = grid.rows_in(there).count(earlier => earlier < row)
    place: Place = if grid.ids(there).find(grid.rows[row].id) is some(at) {
      :at(at)
    } else {
      :missing(gap)
    }

    expect list.translate(through, position, other) == place
    expect list.translate_gap(through, position, other) == gap
  }

  expect list.translate_gap(through, rows.size, other) == grid.values(there).size
}

fn expect_agreement(names: [Str], steps: [Step]) {
  var list = VariantList<Int>.new(Options.new(names)), grid = Grid {}
  count = list.options.configuration_count()
  for value, step in steps {
    take_step(edit list, edit grid, step, value)
    expect_same(list, grid)
    expect_same_entries(list, grid)
    expect_same_positions(list, grid, Int(step.edition) % count, Int(step.position) % count)
  }
}

test "any steps agree with the grid" (steps: Steps) { expect_agreement(["a", "b", "c"], steps) }

fn random_step(edit rng: random.Rng) -> Step {
  (pattern, pick) = (u8(rng.below(256)), u8(rng.below(256)))
  actions: List<Action> = [:append(pick), :insert, :remove, :remove, :replace, :move(pick)]
  reaches: List<Reach> = [:only_here, :here_and(pattern), :everywhere]
  Step {
    action: actions[rng.below(actions.size)],
    edition: u8(rng.below(256)),
    position: u8(rng.below(256)),
    reach: reaches[rng.below(reaches.size)],
  }
}

// With seven options, a condition takes more than one word.
test "a long run agrees with the grid, with few options or many" {
  var rng = random.new(2027)
  names = ["a", "b", "c", "d", "e", "f", "g"]
  expect_agreement(names[..each(0, 1, 3, 7)], List.filled_by(250, _ => random_step(edit rng)))
}
