// Makes the same edits and changes of range to a list and to the grid, and compares the two.
import random
import variants {
  AlreadyPresent, ReuseConflict, Configuration, NoEditionLeft, NotOffered, OptionError, Options,
  OrderConflict, OutOfRange, Place, Retirement, Scope, VariantList,
}
import ./grid { Action, Edit, Grid, Refusal }
import ./helpers { met_by }

// Seven options are enough for a condition to take more than one word, and keep the grid small.
const all_names: List<Text> = ["a", "b", "c", "d", "e", "f", "g"]

// Returns the place in `options.configurations()` of the one that has these options on.
fn column_of(options: Options, names_on: [Text]) -> Int {
  names_on.sum(name => 1 << (options.names.find(name) else panic("it's one of the options")))
}

// Edits pick their editions by a pattern, which is a truth table with a bit for each eighth of
// them. With three options, that can be any set. With more, it keeps the sets few and coarse, so
// that items still often have equal conditions, or share no edition.
fn picked_by_pattern(pattern: u8, count: Size) -> List<Bool> {
  List.filled_by(count, edition => (pattern >> (edition * 8 / count)) & 1 == 1)
}

// Changes of range pick theirs by a seed, which scatters about a quarter, a half or three quarters
// of them. A pattern only depends on the last three options, so with ranges made from patterns, an
// offer that names only earlier options would seldom find a model.
fn picked_by_seed(seed: u8, count: Size) -> List<Bool> {
  var rng = random.new(seed)
  List.filled_by(count, _ => rng.below(4) <= seed % 3)
}

type ScopeKind = only_here | here_and | everywhere

// An edit as it's drawn. Its numbers are fitted to the list when its turn comes.
type Step {
  action: Action,
  edition: u8,
  position: u8,
  scope: ScopeKind,
  pattern: u8,  // The condition of an append, or of the scope.
  source: u8,
  other_position: u8,  // A move's target, or a reuse's position in its source.
}

type Steps = List<Step> where it.size <= 40

// Positions run from one before the start to one past the end.
fn position_of(pick: u8, size: Size) -> Int { (Int(pick) + 1) % (size + 3) - 1 }

fn Step.fitted_to(self, grid: Grid, value: Int) -> Edit {
  count = grid.offered.size
  (here, source) = (Int(@edition) % count, Int(@source) % count)
  size = grid.rows_in(here).size
  Edit {
    action: @action,
    here,
    position: position_of(@position, size),
    value,
    reach: @reach(here, count),
    target: if size > 0 { Int(@other_position) % size } else { @other_position },
    source,
    source_position: position_of(@other_position, grid.rows_in(source).size),
  }
}

fn Step.reach(self, here: Int, count: Size) -> List<Bool> {
  picked = picked_by_pattern(@pattern, count)
  if @action is :append { return picked }
  List.filled_by(count, edition => match @scope {
    :only_here => edition == here
    :here_and => edition == here or picked[edition]
    :everywhere => true
  })
}

// Makes the step's call. The list is given a scope, and never the grid's `reach`, so that the two
// work out which editions are in scope separately.
fn edit_list(edit list: VariantList<Int>, step: Step, request: Edit) {
  Edit { here, position, value, target, source, source_position, .. } = request
  configurations = list.options.configurations()
  through = configurations[here]
  picked = picked_by_pattern(step.pattern, configurations.size)
  condition = met_by(list.options, edition => picked[edition])
  scope: Scope = match step.scope {
    :only_here => :only_here
    :here_and => :here_and(condition)
    :everywhere => :everywhere
  }

  match step.action {
    :append => list.append(value, condition)
    :insert => list.insert(through, position, value, scope)
    :remove => list.remove(through, position, scope)
    :replace => list.replace(through, position, value, scope)
    :move => list.move(through, position, target, scope)
    :reuse => list.reuse(through, position, configurations[source], source_position, scope)
  }
}

// Takes a step in both, and expects them to agree on whether it's refused, and why.
fn take_step(edit list: VariantList<Int>, edit grid: Grid, step: Step, value: Int) {
  request = step.fitted_to(grid, value)
  grid.apply(request) catch refusal {
    expect_refusal(edit list, step, request, refusal)
    return
  }

  edit_list(edit list, step, request)
}

fn expect_refusal(edit list: VariantList<Int>, step: Step, request: Edit, refusal: Refusal) {
  configurations = list.options.configurations()
  match refusal {
    :not_offered => {
      edition = configurations[request.here]
      expect edit_list(edit list, step, request) fails NotOffered { edition }
    }
    :out_of_range(position, size) => {
      expect edit_list(edit list, step, request) fails OutOfRange { position, size }
    }
    :already_present(position) => {
      expect edit_list(edit list, step, request) fails AlreadyPresent { position }
    }
    :order_conflict(reordered) => {
      expect edit_list(edit list, step, request) fails OrderConflict { edition: named }
        and reordered.any(edition => configurations[edition] == named)
    }
    :reuse_conflict(reordered) => {
      expect edit_list(edit list, step, request) fails ReuseConflict { edition: named }
        and reordered.any(edition => configurations[edition] == named)
    }
  }
}

// A seed stands for some of the editions, and an offer has another for some of the names.
type Change = withdraw(u8) | offer(u8, u8) | add_option(u8) | retire_option(u8, Bool)

// Changes the range of both, and expects them to agree on whether that's refused.
fn make_change(edit list: VariantList<Int>, edit grid: Grid, change: Change) {
  options = copy list.options
  configurations = options.configurations()
  editions = grid.editions()
  match change {
    :withdraw(seed) => {
      picked = picked_by_seed(seed, editions.size)
      if editions.any(edition => grid.offered[edition] and not picked[edition]) {
        list.withdraw(met_by(options, edition => picked[edition]))
        grid.withdraw(picked)
      } else {
        expect list.withdraw(met_by(options, edition => picked[edition])) fails NoEditionLeft {}
      }
    }
    :offer(seed, name_seed) => {
      picked = picked_by_seed(seed, editions.size)
      is_named = picked_by_seed(name_seed, options.names.size)
      names = options.names.filter(name => options.names.find(name) is some(at) and is_named[at])
      models = configurations.map(own => {
        column_of(options, options.names.filter(name => own.is_on(name) != names.has(name)))
      })

      new = editions.filter(at => picked[at] and not grid.offered[at] and grid.offered[models[at]])
      expect list.offer(met_by(options, edition => picked[edition]), names) == new.size
      for edition in new { grid.copy_column(models[edition], edition) }
    }
    :add_option(pick) => {
      name = all_names[Int(pick) % all_names.size]
      if options.names.has(name) {
        expect list.add_option(name) fails :repeated(name)
      } else {
        list.add_option(name)
        expect list.options.names.value == options.names.value + [name]
        grid.choose_columns(list.options.configurations().map(new => {
          column_of(options, new.names_on().filter(other => other != name))
        }))
      }
    }
    :retire_option(pick, is_on) => {
      name = all_names[Int(pick) % all_names.size]
      retirement: Retirement = if is_on { :keep_on } else { :keep_off }
      if not options.names.has(name) {
        expect list.retire_option(name, retirement) fails OptionError.unknown(name)
      } else if editions.any(at => grid.offered[at] and configurations[at].is_on(name) == is_on) {
        list.retire_option(name, retirement)
        expect list.options.names.value == options.names.filter(other => other != name)
        grid.choose_columns(list.options.configurations().map(new => {
          column_of(options, new.names_on() + if is_on { [name] } else { [] })
        }))
      } else {
        expect list.retire_option(name, retirement) fails NoEditionLeft {}
      }
    }
  }

  grid.drop_empty_rows()
}

fn expect_same(list: VariantList<Int>, grid: Grid) {
  configurations = list.options.configurations()
  expect configurations.map(configuration => configuration.meets(list.range())) == grid.offered

  var offered = List<Configuration>(), sizes = List<Int>()
  for edition, through in configurations {
    values = grid.values(edition)
    expect list.edition(through) == values and list.size(through) == values.size
    if grid.offered[edition] {
      offered.push(through)
      sizes.push(values.size)
    }
  }

  (shortest, longest) = (list.shortest(), list.longest())
  expect shortest.size == sizes.min() and longest.size == sizes.max()
  expect offered.find(shortest.configuration) == sizes.find(shortest.size)
  expect offered.find(longest.configuration) == sizes.find(longest.size)
  expect list.item_count() == grid.rows.size
  expect list.condition_count() == grid.conditions().size
}

// Checks that there's an entry for each of a row's values, under the editions that show it.
fn expect_same_entries(list: VariantList<Int>, grid: Grid) {
  (entries, configurations) = (list.entries(), list.options.configurations())
  expect entries.size == grid.rows.sum(row => row.distinct_values().size)
  for entry in entries {
    expect configurations.map(configuration => configuration.meets(entry.condition))
      == grid.rows[entry.item].cells.map(cell => cell == entry.value)
  }
}

// Checks each way of reading by position, from one edition and toward another.
fn expect_same_positions(list: VariantList<Int>, grid: Grid, here: Int, there: Int) {
  configurations = list.options.configurations()
  (through, other) = (configurations[here], configurations[there])
  rows = grid.rows_in(here)
  for position, row in rows {
    cells = grid.rows[row].cells
    expect list.get(through, position) == cells[here]
    expect other.meets(try list.condition_at(through, position)) == (cells[there] is not none)

    gap = grid.rows_in(there).count(earlier => earlier < row)
    place: Place = if grid.ids(there).find(grid.rows[row].id) is some(at) {
      :at(at)
    } else {
      :missing(gap)
    }

    expect list.translate(through, position, other) == place
    expect list.translate_gap(through, position, other) == gap
  }

  expect list.translate_gap(through, rows.size, other) == grid.values(there).size
}

type Event = step(Step) | change(Change)
type Events = List<Event> where it.size <= 40

fn expect_agreement(names: [Str], events: [Event]) {
  var list = VariantList<Int>.new(Options.new(names))
  var grid = Grid { offered: List.filled(list.options.configuration_count(), true) }
  for value, event in events {
    count = grid.offered.size
    match event {
      :step(step) => {
        take_step(edit list, edit grid, step, value)
        expect_same_positions(list, grid, Int(step.edition) % count, Int(step.position) % count)
      }
      :change(change) => make_change(edit list, edit grid, change)
    }

    expect_same(list, grid)
    expect_same_entries(list, grid)
  }
}

test "any steps agree with the grid" (steps: Steps) {
  expect_agreement(all_names[..3], steps.map(step => Event.step(step)))
}

test "any steps and changes of range agree with the grid" (events: Events) {
  expect_agreement(all_names[..3], events)
}

fn random_step(edit rng: random.Rng) -> Step {
  actions: List<Action> = [:append, :insert, :remove, :remove, :replace, :move, :reuse]
  Step {
    action: actions[rng.below(actions.size)],
    edition: u8(rng.below(256)),
    position: u8(rng.below(256)),
    scope: ScopeKind.all[rng.below(ScopeKind.all.size)],
    pattern: u8(rng.below(256)),
    source: u8(rng.below(256)),
    other_position: u8(rng.below(256)),
  }
}

test "a long run agrees with the grid, with few options or many" {
  var rng = random.new(2027)
  expect_agreement(
    all_names[..each(0, 1, 3, 7)],
    List.filled_by(250, _ => Event.step(random_step(edit rng))),
  )
}

fn random_event(edit rng: random.Rng) -> Event {
  if rng.below(6) > 0 { return :step(random_step(edit rng)) }
  (seed, pick) = (u8(rng.below(256)), u8(rng.below(256)))
  changes: List<Change> = [
    :withdraw(seed),
    :offer(seed, pick),
    :offer(seed, pick),
    :add_option(pick),
    :retire_option(pick, seed % 2 == 0),
  ]
  :change(changes[rng.below(changes.size)])
}

test "a long run with changes of range agrees with the grid, with few options or many" {
  var rng = random.new(u64(each(0..3)))
  expect_agreement(all_names[..each(0, 1, 3, 7)], List.filled_by(150, _ => random_event(edit rng)))
}

// Among mixed steps, few reuses get as far as finding a place. So this tries all that do, on a list
// whose items are each in few editions.
test "every reuse on a short list agrees with the grid, with few options or many" {
  var rng = random.new(u64(each(0..6)))
  var list = VariantList<Int>.new(Options.new(all_names[..each(2, 3, 7)]))
  count = list.options.configuration_count()
  var grid = Grid { offered: List.filled(count, true) }
  for value in 0..8 {
    pattern = u8(rng.below(256) & rng.below(256))
    append = Step { ..random_step(edit rng), action: :append, pattern }
    take_step(edit list, edit grid, append, value)
    take_step(edit list, edit grid, Step { ..random_step(edit rng), action: :replace }, 8 + value)
  }

  make_change(edit list, edit grid, :withdraw(u8(3 * rng.below(80))))
  for _ in 0..4 {
    step = random_step(edit rng)
    (here, source) = (Int(step.edition) % count, Int(step.source) % count)
    for position in 0..=grid.ids(here).size {
      for source_position in 0..grid.ids(source).size {
        var changed = copy list, expected = copy grid
        reuse = Step {
          ..step,
          action: :reuse,
          position: u8(position),
          other_position: u8(source_position),
        }

        take_step(edit changed, edit expected, reuse, 0)
        expect_same(changed, expected)
        expect_same_entries(changed, expected)
        expect_same_positions(changed, expected, here, source)
      }
    }
  }
}
