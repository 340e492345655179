// One item can have a value for each edition, as a part number or an exam's code does.
import tasks
import variants { Options, VariantList }

test "thousands of editions can each be given their own value, in a short time" {
  names = List.filled_by(16, n => "o{n}")
  options = Options.new(names)
  editions = options.configurations().last_items(2000).map(edition => edition)
  expect tasks.isolated(limits: tasks.Limits { cpu: :total(10s) }, () => {
    var list = VariantList<Int>.new(options)
    list.append(-1, options.always())
    for value, edition in editions { list.replace(edition, 0, value, :only_here) }
    editions.filter_map(edition => list.get(edition, 0).map(value => value))
  }) == List.filled_by(editions.size, value => value)
}
