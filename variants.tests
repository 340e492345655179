// A manual whose basic edition is [unpack, tighten], and whose pro one is [unpack, level, tighten].
fn three_steps() -> VariantList<Text> {
  options = Options.new(["pro", "metric"])
  var list = VariantList<Text>.new(options)
  list.append("unpack", options.always())
  list.append("level", options.on("pro"))
  list.append("tighten", options.always())
  list
}

fn VariantList.at(self, names_on: [Str]) -> Configuration { @options.configuration(names_on) }

// The editions in the order [], [pro], [metric], [pro, metric].
fn all_editions(list: VariantList<Text>) -> List<Text> {
  list.options.configurations().map(through => list.edition(through).join(" "))
}

test "each configuration sees an ordinary list" {
  list = three_steps()
  (basic, pro) = (list.at([]), list.at(["pro"]))
  expect list.edition(basic) == ["unpack", "tighten"]
  expect list.size(basic) == 2 and list.size(pro) == 3 and list.item_count() == 3
  expect list.get(basic, 1) == "tighten" and list.get(pro, 1) == "level"
  expect list.get(basic, each(-1, 2)) is none
  expect list.condition_at(pro, 1) == list.options.on("pro")
  expect list.condition_at(pro, 3) is none
}

test "equivalent conditions are stored once" {
  var list = three_steps()
  list.append("oil", list.options.condition("pro and metric or not (metric or not pro)"))
  list.append("wipe", list.options.condition("metric or not metric"))
  expect list.item_count() == 5 and list.condition_count() == 2
}

test "an item whose condition can't be met isn't stored" {
  var list = three_steps()
  list.append("levitate", list.options.condition("pro and not pro"))
  expect list.item_count() == 3 and list.condition_count() == 2
}

test "with no options, it's a plain list" {
  options = Options.new([])
  var list = VariantList<Text>.new(options)
  list.append("only", options.always())
  expect all_editions(list) == ["only"]
}

test "a position is translated to the same item, or to where it would be" {
  list = three_steps()
  (basic, pro) = (list.at([]), list.at(["pro"]))
  expect list.translate(basic, 1, pro) == :at(2)
  expect list.translate(pro, 2, basic) == :at(1)
  expect list.translate(pro, 1, basic) == :missing(1)
  expect list.translate(pro, 1, pro) == :at(1)
  expect list.translate(basic, 2, pro) fails OutOfRange { position: 2, size: 2 }
  expect list.translate(basic, -1, pro) fails OutOfRange { position: -1, size: 2 }
}

test "a gap stays before its item, or at the end" {
  var list = three_steps()
  list.append("calibrate", list.options.on("pro"))
  (basic, pro) = (list.at([]), list.at(["pro"]))
  expect [0, 1, 2].map(gap => list.translate_gap(basic, gap, pro)) == [0, 2, 4]
  expect [0, 1, 2, 3, 4].map(gap => list.translate_gap(pro, gap, basic)) == [0, 1, 1, 2, 2]
  expect list.translate_gap(basic, 3, pro) fails OutOfRange { position: 3, size: 2 }
}

test "an insert reaches its scope and no further" {
  var list = three_steps()
  list.insert(list.at([]), 1, "a", :only_here)
  list.insert(list.at([]), 0, "b", :here_and(list.options.on("metric")))
  list.insert(list.at(["pro"]), 3, "c", :everywhere)
  expect all_editions(list) == [
    "b unpack a tighten c",
    "unpack level tighten c",
    "b unpack tighten c",
    "b unpack level tighten c",
  ]
}

test "an insert goes directly before its item, after any that are hidden" {
  var list = three_steps()
  list.insert(list.at([]), 1, "warning", :everywhere)
  expect list.edition(list.at(["pro"])) == ["unpack", "level", "warning", "tighten"]
}

test "an insert that's out of range changes nothing" {
  var list = three_steps()
  position = each(-1, 3, Int.max_value())
  expect list.insert(list.at([]), position, "a", :everywhere) fails OutOfRange { position, size: 2 }
  expect all_editions(list) == all_editions(three_steps())
}

test "a removal narrows the item's condition" {
  var list = three_steps()
  list.remove(list.at([]), 0, :here_and(list.options.on("metric")))
  expect all_editions(list) == ["tighten", "unpack level tighten", "tighten", "level tighten"]
  expect list.condition_at(list.at(["pro"]), 0) == list.options.condition("pro and not metric")
}

test "an item goes when its last edition loses it, and so does its condition" {
  var list = three_steps()
  list.remove(list.at(["pro"]), 1, :only_here)
  expect list.item_count() == 3 and list.condition_count() == 2
  list.remove(list.at(["pro", "metric"]), 1, :only_here)
  expect list.item_count() == 2 and list.condition_count() == 1
}

test "a narrowed condition is shared with one that it has come to equal" {
  var list = three_steps()
  list.remove(list.at([]), 0, :here_and(list.options.condition("not pro")))
  expect list.condition_count() == 2
}

test "a removal that's out of range changes nothing" {
  var list = three_steps()
  position = each(-1, 2)
  expect list.remove(list.at([]), position, :everywhere) fails OutOfRange { position, size: 2 }
  expect all_editions(list) == all_editions(three_steps())
}

test "a replacement reaches only the editions in scope that have the item" {
  var list = three_steps()
  list.replace(list.at(["pro", "metric"]), 1, "align", :here_and(list.options.on("metric")))
  expect all_editions(list)
    == ["unpack tighten", "unpack level tighten", "unpack tighten", "unpack align tighten"]
  expect list.replace(list.at([]), 2, "a", :everywhere) fails OutOfRange { position: 2, size: 2 }
}

test "an item that's replaced in some editions is still one item" {
  var list = three_steps()
  (basic, metric) = (list.at([]), list.at(["metric"]))
  list.replace(metric, 1, "14Nm", :here_and(list.options.on("metric")))
  expect list.item_count() == 3 and list.translate(metric, 1, basic) == :at(1)
  expect list.condition_at(metric, 1) == list.options.always()

  list.insert(each(basic, metric), 1, "warning", :everywhere)
  expect list.edition(basic) == ["unpack", "warning", "tighten"]
  expect list.edition(metric) == ["unpack", "warning", "14Nm"]

  list.remove(basic, 2, :everywhere)
  expect list.edition(metric) == ["unpack", "warning"] and list.condition_count() == 2
}

test "a replacement everywhere leaves one version" {
  var list = three_steps()
  list.replace(list.at([]), 0, "unbox", :only_here)
  expect list.condition_count() == 4
  list.replace(list.at(["pro"]), 0, "open", :everywhere)
  expect list.condition_count() == 2 and list.get(list.at([]), 0) == "open"
}

test "a move goes just past its target, in every edition that has the item" {
  var list = three_steps()
  list.move(list.at([]), 1, 0, :everywhere)
  expect list.edition(list.at(["pro"])) == ["tighten", "unpack", "level"]
  list.move(list.at([]), 0, 1, :everywhere)
  expect list.edition(list.at(["pro"])) == ["unpack", "tighten", "level"]
  expect list.move(list.at([]), 0, 2, :everywhere) fails OutOfRange { position: 2, size: 2 }
}

test "a move is refused if it would reorder an edition that's out of scope" {
  var list = three_steps()
  (pro, metric) = (list.at(["pro"]), list.at(["metric"]))
  expect list.move(
    pro,
    0,
    2,
    :here_and(list.options.condition("pro or not metric")),
  ) fails OrderConflict { edition: metric }
  expect all_editions(list) == all_editions(three_steps())
}

test "a conflict names an edition that would be reordered, and not just one that has the item" {
  var list = three_steps()
  (position, target) = each((0, 1), (2, 1))
  expect list.move(list.at(["pro"]), position, target, :only_here) fails OrderConflict {
    edition: list.at(["pro", "metric"]),
  }
}

test "a shared item may pass items that only the editions in scope have" {
  var list = three_steps()
  list.move(list.at(["pro"]), 0, 1, :here_and(list.options.on("pro")))
  list.move(list.at([]), 1, 1, :only_here)
  expect all_editions(list)
    == ["unpack tighten", "level unpack tighten", "unpack tighten", "level unpack tighten"]
}

test "the shortest and longest editions are found, and a tie goes to the first" {
  var list = three_steps()
  expect list.shortest() == EditionSize { configuration: list.at([]), size: 2 }
  expect list.longest() == EditionSize { configuration: list.at(["pro"]), size: 3 }

  list.remove(list.at(["metric"]), 0, :only_here)
  list.insert(list.at(["pro", "metric"]), 0, "convert", :only_here)
  expect list.shortest() == EditionSize { configuration: list.at(["metric"]), size: 1 }
  expect list.longest() == EditionSize { configuration: list.at(["pro", "metric"]), size: 4 }
}

test "an empty list's editions are all as short as they are long" {
  list = VariantList<Text>.new(Options.new(["pro"]))
  expect list.shortest() == list.longest() and list.longest().size == 0
}

test "the entries show how the edits rewrote the conditions" {
  var list = three_steps()
  list.remove(list.at([]), 0, :only_here)
  list.replace(list.at(["metric"]), 1, "14Nm", :here_and(list.options.on("metric")))
  expect list.entries().map(entry => "{entry.item} {entry.value}: {entry.condition}")
    == ["0 unpack: pro or metric", "1 level: pro", "2 tighten: not metric", "2 14Nm: metric"]
}

test "a refusal says what was wrong" {
  expect "{OutOfRange { position: 7, size: 2 }}"
    == "position 7 is out of range in an edition of size 2"
  expect "{OrderConflict { edition: three_steps().at(["pro"]) }}"
    == "the move would reorder the edition [pro], which is out of scope"
  expect "{OptionError.too_many(17)}" == "there are 17 options, and the most is 16"
}
