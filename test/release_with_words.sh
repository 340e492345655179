#!/bin/sh
# The `pub spec fn`s are part of the package's interface, since a program's own claims can name
# them. This one names those of `move` and `reuse`, and relies on what they mean.
. test/callers/release.sh

expect_release "a program that names the claims' words" "B A / A" <<'END'
import docs/variants { Configuration, Options, Scope, VariantList }

type Manual = VariantList<Text>

fn swap_first_two(edit manual: Manual, here: Configuration, scope: Scope) {
  claim if succeeds {
    every other: Size {
      if (old manual).would_reorder(here, 0, 1, other) { scope.reaches(here, other) }
    }
  }

  claim if succeeds {
    every other: Size {
      identical(manual.values(other), (old manual).values_after_move(here, 0, 1, other))
    }
  }

  manual.move(here, 0, 1, scope)
}

fn reuse_first(edit manual: Manual, here: Configuration, source: Configuration) {
  spec slot = (old manual).slot(source, 0)
  spec new_slot = (old manual).nearest_slot(here, 0, slot)
  claim if succeeds {
    every other: Size { not (old manual).would_shift(slot, new_slot, other) }
  }

  manual.reuse(here, 0, source, 0, :only_here)
}

pub proof fn meanings(manual: Manual, here: Configuration, a: Size, b: Size, other: Size) {
  claim manual.would_reorder(here, a, b, other)
    == (manual.is_shared(here, a, other)
      and manual.destination(here, a, b, other) != manual.landing(here, a, other))
  claim if manual.would_shift(manual.slot(here, a), b, other) {
    manual.position_at(manual.slot(here, a), b, other) != manual.landing(here, a, other)
  }
}

fn main() {
  options = Options.new(["eu", "uk"])
  (eu, uk) = (options.configuration(["eu"]), options.configuration(["uk"]))
  var manual = Manual.new(options)
  manual.append("A", eu.exactly())
  manual.append("B", eu.exactly())
  reuse_first(edit manual, uk, eu)
  swap_first_two(edit manual, eu, :only_here)
  Console.print("{manual.edition(eu).join(" ")} / {manual.edition(uk).join(" ")}")
}
END
