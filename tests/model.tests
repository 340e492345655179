// Compares the package with a grid that has a row for each item and a column for each edition.
import random
import variants {
  AlreadyPresent, ReuseConflict, Condition, Configuration, NoEditionLeft, NotOffered, OptionError,
  Options, OrderConflict, OutOfRange, Place, Retirement, Scope, VariantList,
}
import ./helpers { met_by }

// Each edit writes a value that no other has, so a row's first value also identifies it.
type Row { id: Int, cells: List<Int?> }
type Grid { offered: List<Bool>, rows: List<Row> = [] }

fn Row.distinct_values(self) -> Set<Int> { Set.of(@cells.filter_map(cell => cell)) }

fn Grid.rows_in(self, edition: Int) -> List<Int> {
  List.filled_by(@rows.size, row => row).filter(row => @rows[row].cells[edition] is not none)
}

fn Grid.values(self, edition: Int) -> List<Int> { @rows.filter_map(row => row.cells[edition]) }
fn Grid.ids(self, edition: Int) -> List<Int> { @rows_in(edition).map(row => @rows[row].id) }

fn Grid.insert(edit self, row: Int, value: Int, reach: [Bool]) {
  cells = List.filled_by(reach.size, edition => {
    if reach[edition] and @offered[edition] { some(value) } else { none }
  })

  @rows.insert(row, Row { id: value, cells })
}

fn Grid.overwrite(edit self, row: Int, value: Int?, reach: [Bool]) {
  for edition, is_reached in reach {
    if is_reached and @rows[row].cells[edition] is not none { @rows[row].cells[edition] = value }
  }
}

// Returns the grid after a reuse, with the item's row moved to `place`.
fn Grid.reused(self, row: Int, place: Int, source: Int, reach: [Bool]) -> Grid {
  var grid = copy self
  for edition, is_reached in reach {
    if is_reached and @offered[edition] and @rows[row].cells[edition] is none {
      grid.rows[row].cells[edition] = @rows[row].cells[source]
    }
  }

  grid.rows.insert(place, grid.rows.remove(row))
  grid
}

fn Grid.withdraw(edit self, picked: [Bool]) {
  for edition, is_picked in picked {
    if not is_picked { continue }
    @offered[edition] = false
    for edit row in @rows { row.cells[edition] = none }
  }
}

fn Grid.copy_column(edit self, from: Int, to: Int) {
  @offered[to] = true
  for edit row in @rows { row.cells[to] = row.cells[from] }
}

// Makes the grid again from these of its columns.
fn Grid.choose_columns(edit self, columns: [Int]) {
  @offered = columns.map(column => @offered[column])
  for edit row in @rows { row.cells = columns.map(column => row.cells[column]) }
}

fn Grid.drop_empty_rows(edit self) { @rows.retain(row => row.cells.any(cell => cell is not none)) }

// The different sets of editions that show one of the values.
fn Grid.conditions(self) -> Set<List<Bool>> {
  var conditions = Set<List<Bool>>()
  for row in @rows {
    for value in row.distinct_values() { conditions.add(row.cells.map(cell => cell == value)) }
  }

  conditions
}

// A pattern is a truth table, with a bit for each eighth of the editions.
type Reach = only_here | here_and(u8) | everywhere
type Action = append(u8) | insert | remove | replace | move(u8) | reuse(u8, u8)
type Step { action: Action, edition: u8, position: u8, reach: Reach }
type Steps = List<Step> where it.size <= 40

fn is_in_pattern(pattern: u8, edition: Int, edition_count: Int) -> Bool {
  (pattern >> (edition * 8 / edition_count)) & 1 == 1
}

fn pattern_condition(options: Options, pattern: u8) -> Condition {
  count = options.configuration_count()
  met_by(options, edition => is_in_pattern(pattern, edition, count))
}

fn edit_through(
  edit list: VariantList<Int>,
  through: Configuration,
  action: Action,
  position: Int,
  scope: Scope,
) {
  match action {
    :append(_) => panic("an append isn't made through an edition")
    :insert => list.insert(through, position, -1, scope)
    :remove => list.remove(through, position, scope)
    :replace => list.replace(through, position, -1, scope)
    :move(target) => list.move(through, position, target, scope)
    :reuse(_, source_position) => list.reuse(through, position, through, source_position, scope)
  }
}

// Positions run from one before the start to one past the end.
fn position_of(pick: u8, size: Size) -> Int { (Int(pick) + 1) % (size + 3) - 1 }

// A reuse, with its editions given as the grid's columns.
type Reuse { here: Int, position: Int, source: Int, source_position: Int, scope: Scope }

fn Reuse.apply_to(self, edit list: VariantList<Int>) {
  configurations = list.options.configurations()
  list.reuse(configurations[@here], @position, configurations[@source], @source_position, @scope)
}

// Tries the row in every place, and expects a refusal only if none of them keeps the rules.
fn reuse_in_both(edit list: VariantList<Int>, edit grid: Grid, reuse: Reuse, reach: [Bool]) {
  Reuse { here, position, source, source_position, .. } = reuse
  (ids, source_rows) = (grid.ids(here), grid.rows_in(source))
  row = source_rows.get(source_position) else {
    expect reuse.apply_to(edit list) fails OutOfRange {
      position: source_position,
      size: source_rows.size,
    }

    return
  }

  if not (0 <= position <= ids.size) {
    expect reuse.apply_to(edit list) fails OutOfRange { position, size: ids.size }
    return
  }

  id = grid.rows[row].id
  if ids.find(id) is some(at) {
    expect reuse.apply_to(edit list) fails AlreadyPresent { position: at }
    return
  }

  holders = List.filled_by(reach.size, edition => edition).filter(at => grid.ids(at).has(id))
  outcomes = List
    .filled_by(grid.rows.size, place => place)
    .sorted_by(place => (place - row).abs())
    .map(place => grid.reused(row, place, source, reach))
    .filter(after => after.ids(here).find(id) == position)
  if outcomes.find_where(after => holders.all(at => after.ids(at) == grid.ids(at))) is some(best) {
    reuse.apply_to(edit list)
    grid = outcomes[best]
  } else {
    reordered = holders.filter(at => outcomes.all(after => after.ids(at) != grid.ids(at)))
    expect reuse.apply_to(edit list) fails ReuseConflict { edition: named }
      and reordered.has(column_of(named.options, named.names_on()))
  }
}

// Takes a step in both, and expects them to agree on whether it's refused.
fn take_step(edit list: VariantList<Int>, edit grid: Grid, step: Step, value: Int) {
  configurations = list.options.configurations()
  count = configurations.size
  here = Int(step.edition) % count
  through = configurations[here]
  scope: Scope = match step.reach {
    :only_here => :only_here
    :here_and(pattern) => :here_and(pattern_condition(list.options, pattern))
    :everywhere => :everywhere
  }

  reach = List.filled_by(count, edition => match step.reach {
    :only_here => edition == here
    :here_and(pattern) => edition == here or is_in_pattern(pattern, edition, count)
    :everywhere => true
  })

  rows = grid.rows_in(here)
  position = position_of(step.position, rows.size)
  size = rows.size
  if not grid.offered[here] and step.action is not :append(_) {
    expect edit_through(edit list, through, step.action, position, scope) fails NotOffered {
      edition: through,
    }

    return
  }

  match step.action {
    :append(pattern) => {
      list.append(value, pattern_condition(list.options, pattern))
      grid.insert(
        grid.rows.size,
        value,
        List.filled_by(count, edition => is_in_pattern(pattern, edition, count)),
      )
    }
    :insert => if 0 <= position <= rows.size {
      list.insert(through, position, value, scope)
      grid.insert(rows.get(position) else grid.rows.size, value, reach)
    } else {
      expect list.insert(through, position, value, scope) fails OutOfRange { position, size }
    }
    :remove => if rows.get(position) is some(row) {
      list.remove(through, position, scope)
      grid.overwrite(row, none, reach)
    } else {
      expect list.remove(through, position, scope) fails OutOfRange { position, size }
    }
    :replace => if rows.get(position) is some(row) {
      list.replace(through, position, value, scope)
      grid.overwrite(row, value, reach)
    } else {
      expect list.replace(through, position, value, scope) fails OutOfRange { position, size }
    }
    :move(pick) => if rows.get(position) is some(row) {
      target = Int(pick) % rows.size
      var moved = copy grid
      moved.rows.insert(rows[target], moved.rows.remove(row))
      changed = List
        .filled_by(count, edition => edition)
        .filter(edition => moved.ids(edition) != grid.ids(edition))
      if changed.any(edition => not reach[edition]) {
        expect list.move(through, position, target, scope) fails OrderConflict { edition: named }
          and changed.any(edition => not reach[edition] and configurations[edition] == named)
      } else {
        list.move(through, position, target, scope)
        grid = moved
      }
    } else {
      expect list.move(through, position, 0, scope) fails OutOfRange { .. }
    }
    :reuse(edition, pick) => {
      source = Int(edition) % count
      source_position = position_of(pick, grid.rows_in(source).size)
      reuse = Reuse { here, position, source, source_position, scope }
      reuse_in_both(edit list, edit grid, reuse, reach)
    }
  }

  grid.drop_empty_rows()
}

// A seed stands for some of the editions, and an offer has another for some of the names.
type Change = withdraw(u8) | offer(u8, u8) | add_option(u8) | retire_option(u8, Bool)

// Seven options are enough for a condition to take more than one word, and keep the grid small.
const all_names: List<Text> = ["a", "b", "c", "d", "e", "f", "g"]

// Returns the place in `options.configurations()` of the one that has these options on.
fn column_of(options: Options, names_on: [Text]) -> Int {
  names_on.sum(name => 1 << (options.names.find(name) else panic("it's one of the options")))
}

// Picks about a quarter, a half or three quarters of the editions.
fn picked_by(seed: u8, count: Size) -> List<Bool> {
  var rng = random.new(seed)
  List.filled_by(count, _ => rng.below(4) <= seed % 3)
}

// Changes the range of both, and expects them to agree on whether that's refused.
fn make_change(edit list: VariantList<Int>, edit grid: Grid, change: Change) {
  options = copy list.options
  configurations = options.configurations()
  editions = List.filled_by(configurations.size, edition => edition)
  match change {
    :withdraw(seed) => {
      picked = picked_by(seed, editions.size)
      if editions.any(edition => grid.offered[edition] and not picked[edition]) {
        list.withdraw(met_by(options, edition => picked[edition]))
        grid.withdraw(picked)
      } else {
        expect list.withdraw(met_by(options, edition => picked[edition])) fails NoEditionLeft {}
      }
    }
    :offer(seed, name_seed) => {
      picked = picked_by(seed, editions.size)
      is_named = picked_by(name_seed, options.names.size)
      names = options.names.filter(name => options.names.find(name) is some(at) and is_named[at])
      models = configurations.map(own => {
        column_of(options, options.names.filter(name => own.is_on(name) != names.has(name)))
      })

      new = editions.filter(at => picked[at] and not grid.offered[at] and grid.offered[models[at]])
      expect list.offer(met_by(options, edition => picked[edition]), names) == new.size
      for edition in new { grid.copy_column(models[edition], edition) }
    }
    :add_option(pick) => {
      name = all_names[Int(pick) % all_names.size]
      if options.names.has(name) {
        expect list.add_option(name) fails :repeated(name)
      } else {
        list.add_option(name)
        expect list.options.names.value == options.names.value + [name]
        grid.choose_columns(list.options.configurations().map(new => {
          column_of(options, new.names_on().filter(other => other != name))
        }))
      }
    }
    :retire_option(pick, is_on) => {
      name = all_names[Int(pick) % all_names.size]
      retirement: Retirement = if is_on { :keep_on } else { :keep_off }
      if not options.names.has(name) {
        expect list.retire_option(name, retirement) fails OptionError.unknown(name)
      } else if editions.any(at => grid.offered[at] and configurations[at].is_on(name) == is_on) {
        list.retire_option(name, retirement)
        expect list.options.names.value == options.names.filter(other => other != name)
        grid.choose_columns(list.options.configurations().map(new => {
          column_of(options, new.names_on() + if is_on { [name] } else { [] })
        }))
      } else {
        expect list.retire_option(name, retirement) fails NoEditionLeft {}
      }
    }
  }

  grid.drop_empty_rows()
}

fn expect_same(list: VariantList<Int>, grid: Grid) {
  configurations = list.options.configurations()
  expect configurations.map(configuration => configuration.meets(list.range())) == grid.offered

  var offered = List<Configuration>(), sizes = List<Int>()
  for edition, through in configurations {
    values = grid.values(edition)
    expect list.edition(through) == values and list.size(through) == values.size
    if grid.offered[edition] {
      offered.push(through)
      sizes.push(values.size)
    }
  }

  (shortest, longest) = (list.shortest(), list.longest())
  expect shortest.size == sizes.min() and longest.size == sizes.max()
  expect offered.find(shortest.configuration) == sizes.find(shortest.size)
  expect offered.find(longest.configuration) == sizes.find(longest.size)
  expect list.item_count() == grid.rows.size
  expect list.condition_count() == grid.conditions().size
}

// Checks that there's an entry for each of a row's values, under the editions that show it.
fn expect_same_entries(list: VariantList<Int>, grid: Grid) {
  (entries, configurations) = (list.entries(), list.options.configurations())
  expect entries.size == grid.rows.sum(row => row.distinct_values().size)
  for entry in entries {
    expect configurations.map(configuration => configuration.meets(entry.condition))
      == grid.rows[entry.item].cells.map(cell => cell == entry.value)
  }
}

// Checks each way of reading by position, from one edition and toward another.
fn expect_same_positions(list: VariantList<Int>, grid: Grid, here: Int, there: Int) {
  configurations = list.options.configurations()
  (through, other) = (configurations[here], configurations[there])
  rows = grid.rows_in(here)
  for position, row in rows {
    cells = grid.rows[row].cells
    expect list.get(through, position) == cells[here]
    expect other.meets(try list.condition_at(through, position)) == (cells[there] is not none)

    gap = grid.rows_in(there).count(earlier => earlier < row)
    place: Place = if grid.ids(there).find(grid.rows[row].id) is some(at) {
      :at(at)
    } else {
      :missing(gap)
    }

    expect list.translate(through, position, other) == place
    expect list.translate_gap(through, position, other) == gap
  }

  expect list.translate_gap(through, rows.size, other) == grid.values(there).size
}

type Event = step(Step) | change(Change)
type Events = List<Event> where it.size <= 40

fn expect_agreement(names: [Str], events: [Event]) {
  var list = VariantList<Int>.new(Options.new(names))
  var grid = Grid { offered: List.filled(list.options.configuration_count(), true) }
  for value, event in events {
    count = grid.offered.size
    match event {
      :step(step) => {
        take_step(edit list, edit grid, step, value)
        expect_same_positions(list, grid, Int(step.edition) % count, Int(step.position) % count)
      }
      :change(change) => make_change(edit list, edit grid, change)
    }

    expect_same(list, grid)
    expect_same_entries(list, grid)
  }
}

test "any steps agree with the grid" (steps: Steps) {
  expect_agreement(["a", "b", "c"], steps.map(step => Event.step(step)))
}

test "any steps and changes of range agree with the grid" (events: Events) {
  expect_agreement(["a", "b", "c"], events)
}

fn random_step(edit rng: random.Rng) -> Step {
  (pattern, pick) = (u8(rng.below(256)), u8(rng.below(256)))
  actions: List<Action> = [
    :append(pick),
    :insert,
    :remove,
    :remove,
    :replace,
    :move(pick),
    :reuse(pattern, pick),
  ]
  reaches: List<Reach> = [:only_here, :here_and(pattern), :everywhere]
  Step {
    action: actions[rng.below(actions.size)],
    edition: u8(rng.below(256)),
    position: u8(rng.below(256)),
    reach: reaches[rng.below(reaches.size)],
  }
}

// With seven options, a condition takes more than one word.
test "a long run agrees with the grid, with few options or many" {
  var rng = random.new(2027)
  names = ["a", "b", "c", "d", "e", "f", "g"]
  expect_agreement(
    names[..each(0, 1, 3, 7)],
    List.filled_by(250, _ => Event.step(random_step(edit rng))),
  )
}

fn random_event(edit rng: random.Rng) -> Event {
  if rng.below(6) > 0 { return :step(random_step(edit rng)) }
  (seed, pick) = (u8(rng.below(256)), u8(rng.below(256)))
  changes: List<Change> = [
    :withdraw(seed),
    :offer(seed, pick),
    :offer(seed, pick),
    :add_option(pick),
    :retire_option(pick, seed % 2 == 0),
  ]
  :change(changes[rng.below(changes.size)])
}

test "a long run with changes of range agrees with the grid, with few options or many" {
  var rng = random.new(u64(each(0..3)))
  expect_agreement(all_names[..each(0, 1, 3, 7)], List.filled_by(150, _ => random_event(edit rng)))
}

// Among mixed steps, few reuses get as far as finding a place. So this tries all that do, on a list
// whose items are each in few editions.
test "every reuse on a short list agrees with the grid, with few options or many" {
  var rng = random.new(u64(each(0..6)))
  var list = VariantList<Int>.new(Options.new(all_names[..each(2, 3, 7)]))
  count = list.options.configuration_count()
  var grid = Grid { offered: List.filled(count, true) }
  for value in 0..8 {
    pattern = u8(rng.below(256) & rng.below(256))
    take_step(
      edit list,
      edit grid,
      Step { ..random_step(edit rng), action: :append(pattern) },
      value,
    )
    take_step(edit list, edit grid, Step { ..random_step(edit rng), action: :replace }, 8 + value)
  }

  make_change(edit list, edit grid, :withdraw(u8(3 * rng.below(80))))
  for _ in 0..4 {
    (step, source) = (random_step(edit rng), u8(rng.below(count)))
    here = Int(step.edition) % count
    for position in 0..=grid.ids(here).size {
      for source_position in 0..grid.ids(source).size {
        var changed = copy list, expected = copy grid
        action: Action = :reuse(source, u8(source_position))
        take_step(edit changed, edit expected, Step { ..step, action, position: u8(position) }, 0)
        expect_same(changed, expected)
        expect_same_entries(changed, expected)
        expect_same_positions(changed, expected, here, source)
      }
    }
  }
}
