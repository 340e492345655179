// Makes each of the package's calls on lists of eight types. So `stet prove` proves the package's
// claims for all of these, and test/release_every_call.sh releases this as a program of its own.
import variants { Options, VariantList }

data Step { title: Text }
data Part { name: Text, count: Int, price: F64, note: Text? }
type Block = heading(Text) | figure(Int) | page_break

fn main() {
  make_every_call(Step { title: "Unpack" }, Step { title: "Level" }, Step { title: "Plug in" })
  make_every_call(
    Part { name: "Shelf", count: 3, price: 12.5, note: none },
    Part { name: "Screw", count: 12, price: 0.05, note: "4 mm" },
    Part { name: "Foot", count: 4, price: 1.25, note: none },
  )

  make_every_call<Block>(:heading("Safety"), :figure(2), :page_break)
  make_every_call<F64>(0.5, -1.5, 2.25)
  make_every_call<Text?>("A", none, "C")
  make_every_call<List<Text>>(["A"], [], ["C", "c"])
  make_every_call<Text>("A", "B", "C")
  make_every_call<Int>(1, 2, 3)
  Console.print("every answer is right")
}

fn make_every_call<T: Owned + Copy + Equal>(a: T, b: T, c: T) {
  options = Options.new(["eu", "uk"])
  (neither, both) = (options.configuration([]), options.configuration(["eu", "uk"]))
  (eu, uk) = (options.configuration(["eu"]), options.configuration(["uk"]))
  var list = VariantList<T>.new(options)
  list.append(a, options.on("eu"))
  list.insert(eu, 1, b, :only_here)
  list.replace(eu, 0, c, :only_here)
  list.move(eu, 0, 1, :only_here)
  list.reuse(uk, 0, eu, 0, :only_here)
  check(list.edition(eu) == [b, c] and list.edition(uk) == [b], "the edited editions")
  check(list.size(both) == 1 and list.get(both, 0) is some(value) and value == a, "[eu, uk]")
  check(list.translate(uk, 0, eu) == :at(0) and list.translate_gap(uk, 1, eu) == 2, "translations")
  check(list.condition_at(uk, 0) == eu.exactly().or_else(uk.exactly()), "the reused condition")

  list.remove(eu, 1, :only_here)
  check(list.item_count() == 2 and list.condition_count() == 2, "the counts")
  check(list.entries().map(entry => entry.value) == [b, a], "the entries")
  (shortest, longest) = (list.shortest(), list.longest())
  check(shortest.configuration == neither and shortest.size == 0, "the shortest")
  check(longest.configuration == eu and longest.size == 1, "the longest")

  list.withdraw(options.condition("eu and uk"))
  check(list.offer(options.condition("eu and uk"), ["eu"]) == 1, "the offer")
  list.add_option("ca")
  list.retire_option("ca", :keep_off)
  check(list.edition(neither).is_empty(), "[]")
  check([eu, uk, both].all(edition => list.edition(edition) == [b]), "the other editions")
  check(list.describe(list.range()) == "always", "the range")
}

fn check(is_right: Bool, subject: Str) {
  if not is_right { panic("a wrong answer for {subject}") }
}
