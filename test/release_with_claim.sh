#!/bin/sh
# A program that has a claim can be released too, though that proves the package's claims again for
# its items' type. This one rests on what `move` and `reuse` claim.
. test/callers/release.sh

expect_release "a program with a claim" "1 1" <<'END'
import docs/variants { Configuration, Options, VariantList }

data Step { title: Text }

fn bring_to_front(edit manual: VariantList<Step>, here: Configuration, source: Configuration) {
  require here.options == manual.options, source.options == manual.options
  claim manual.options == old manual.options

  manual.reuse(here, manual.size(here), source, 0, :only_here)
  manual.move(here, manual.size(here) - 1, 0, :only_here)
}

fn main() {
  options = Options.new(["eu", "uk"])
  (eu, uk) = (options.configuration(["eu"]), options.configuration(["uk"]))
  var manual = VariantList<Step>.new(options)
  manual.append(Step { title: "Level" }, options.on("eu"))
  bring_to_front(edit manual, uk, eu)
  Console.print("{manual.size(eu)} {manual.size(uk)}")
}
END
