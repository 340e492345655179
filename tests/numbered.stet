// This is ordinary code, and not in helpers.tests, so that test/scale.stet can import it too.
import variants { Options }

// Returns the options o0, o1 and so on. Some of the names begin with others, as o12 does with o1.
pub fn numbered_options(count: Size) -> Options {
  names = List.filled_by(count, n => "o{n}")
  Options.new(names)
}
