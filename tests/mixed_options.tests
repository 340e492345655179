// A configuration or a condition of other options would mean the wrong editions, so every call that
// takes one has to refuse it.
import sim
import tasks
import variants { Options, VariantList }

// There's a case for each parameter that's a configuration, a condition or a scope.
type Argument =
  | meets
  | and_also
  | or_else
  | append
  | append_unmeetable
  | edition
  | size
  | get
  | condition_at
  | translate_through
  | translate_other
  | gap_through
  | gap_other
  | insert_through
  | insert_scope
  | remove_through
  | remove_scope
  | replace_through
  | replace_scope
  | move_through
  | move_scope
  | reuse_through
  | reuse_source
  | reuse_scope
  | withdraw
  | offer
  | describe

// Makes a call on the options [pro, metric], with one argument from options that have these names.
// That only mentions edition 0, which all options have, so no check of a range can refuse it.
fn call_with(argument: Argument, names: [Str]) {
  options = Options.new(["pro", "metric"])
  (own, pro) = (options.configuration([]), options.configuration(["pro"]))
  var list = VariantList<Int>.new(options)
  list.append(1, options.always())

  foreign = Options.new(names).configuration([])
  condition = foreign.exactly()
  match argument {
    :meets => _ = own.meets(condition)
    :and_also => _ = options.always().and_also(condition)
    :or_else => _ = options.always().or_else(condition)
    :append => list.append(2, condition)
    :append_unmeetable => list.append(2, condition.and_also(condition.negated()))
    :edition => _ = list.edition(foreign)
    :size => _ = list.size(foreign)
    :get => _ = list.get(foreign, 0)
    :condition_at => _ = list.condition_at(foreign, 0)
    :translate_through => _ = list.translate(foreign, 0, own)
    :translate_other => _ = list.translate(own, 0, foreign)
    :gap_through => _ = list.translate_gap(foreign, 0, own)
    :gap_other => _ = list.translate_gap(own, 0, foreign)
    :insert_through => list.insert(foreign, 0, 2, :only_here)
    :insert_scope => list.insert(own, 0, 2, :here_and(condition))
    :remove_through => list.remove(foreign, 0, :only_here)
    :remove_scope => list.remove(own, 0, :here_and(condition))
    :replace_through => list.replace(foreign, 0, 2, :only_here)
    :replace_scope => list.replace(own, 0, 2, :here_and(condition))
    :move_through => list.move(foreign, 0, 0, :only_here)
    :move_scope => list.move(own, 0, 0, :here_and(condition))
    :reuse_through => {
      list.remove(own, 0, :only_here)
      list.reuse(foreign, 0, pro, 0, :only_here)
    }
    :reuse_source => {
      list.remove(pro, 0, :only_here)
      list.reuse(pro, 0, foreign, 0, :only_here)
    }
    :reuse_scope => {
      list.remove(own, 0, :only_here)
      list.reuse(own, 0, pro, 0, :here_and(condition))
    }
    :withdraw => list.withdraw(condition)
    :offer => _ = list.offer(condition, ["pro"])
    :describe => _ = list.describe(condition)
  }
}

test "a configuration or a condition of other options is a panic" {
  sim.allow_panics(1)
  argument = each(Argument.all)
  names = each("metric pro", "pro tall", "pro", "pro metric tall")
  expect tasks.isolated(() => call_with(argument, names.words().list())) fails tasks.StopReport {
    reason: :panic,
    ..,
  }
}

test "options that were made separately from the same names can be mixed" {
  expect call_with(each(Argument.all), ["pro", "metric"]) succeeds
}

test "a configuration from before an option was added or retired is of other options" {
  sim.allow_panics(1)
  is_added = each(true, false)
  expect tasks.isolated(() => {
    var list = VariantList<Int>.new(Options.new(["pro"]))
    earlier = list.options.configuration([])
    if is_added { list.add_option("metric") } else { list.retire_option("pro", :keep_off) }
    list.size(earlier)
  }) fails tasks.StopReport { reason: :panic, .. }
}
