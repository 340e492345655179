#!/bin/sh
# A program that reuses or moves an item of its own type can be released.
. test/callers/release.sh

# program TYPE VALUE EDIT
program() {
  cat <<END
import docs/variants { Options, VariantList }

pub data Step { title: Text }

fn main() {
  options = Options.new(["eu", "uk"])
  (eu, uk) = (options.configuration(["eu"]), options.configuration(["uk"]))
  var manual = VariantList<$1>.new(options)
  manual.append($2, options.on("eu"))
  manual.$3
  Console.print("{manual.size(eu)} {manual.size(uk)}")
}
END
}

step='Step { title: "Level" }'
reuse='reuse(uk, 0, eu, 0, :only_here)'
move='move(eu, 0, 0, :only_here)'

program Step "$step" "$reuse" | expect_release "a reuse of a record" "1 1"
program Step "$step" "$move" | expect_release "a move of a record" "1 0"
program F64 1.5 "$reuse" | expect_release "a reuse of a float" "1 1"
program F64 1.5 "$move" | expect_release "a move of a float" "1 0"
