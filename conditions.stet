// Yes-or-no options, the configurations that set them, and conditions over them.

part condition_describer, condition_parser, condition_printer

import ./edition_set { EditionSet }

// A condition takes a bit for each configuration, which comes to 8 KB with this many options. Each
// further option would double that. The claims on `Options.new` and `has_room_for` spell out the
// 16, so that they check this limit and don't just follow it.
pub const max_options = 16

pub type OptionError = too_many(Size) | bad_name(Text) | repeated(Text) | unknown(Text)

OptionError is Shown {
  fn text(self) -> Text {
    match self {
      :too_many(count) => "there are {count} options, and the most is {max_options}"
      :bad_name(name) => "`{name}` can't be an option's name"
      :repeated(name) => "two options are named `{name}`"
      :unknown(name) => "no option is named `{name}`"
    }
  }
}

// The names of a list's options. Two Options are the same if they have the same names in the same
// order, and a configuration or a condition may only be used with the options that it came from.
pub type Options { pub readonly names: Frozen<List<Text>> } where names.size <= max_options
  // A name picks just one option.
  claim every at in 0..@names.size {
    every earlier in 0..at { @names[earlier] != @names[at] }
  }

// A setting of every option, which picks one edition. Bit n of its number is option n.
pub type Configuration { pub readonly options: Options, internal readonly number: Size }
  claim @number < @options.configuration_count()

// A rule that each configuration either meets or doesn't. Equivalent conditions are ==.
pub type Condition { pub readonly options: Options, internal readonly editions: Frozen<EditionSet> }
  claim every edition: Size {
    if @editions.has(edition) { edition < @options.configuration_count() }
  }

pub Options is Equal
pub Configuration is Equal
pub Condition is Equal

// A name is one word, with no spaces or parentheses, and isn't one of a condition's own words.
pub fn Options.new(names: [Str]) -> Options fails OptionError {
  claim succeeds
    == (names.size <= 16
      and every at, name in names { is_valid_name(name) and not names[..at].has(name) })
  claim if succeeds {
    result.names.size == names.size and every at, name in names { result.names[at] == name }
  }

  if names.size > max_options { fail :too_many(names.size) }
  for at, name in names {
    if not is_valid_name(name) { fail :bad_name(name) }
    if names[..at].has(name) { fail :repeated(name) }
  }

  Options { names: Frozen.of(names.map(name => copy name)) }
}

// Returns these options with one more at the end, or refuses it as `new` would.
internal fn Options.with_name(self, name: Str) -> Options fails OptionError {
  claim succeeds == @has_room_for(name)
  claim if succeeds { result.names.value == @names.value + [copy name] }

  if @names.size == max_options { fail :too_many(@names.size + 1) }
  if not is_valid_name(name) { fail :bad_name(name) }
  if @names.has(name) { fail :repeated(name) }
  Options { names: Frozen.of(@names.value + [copy name]) }
}

// Returns these options without the one that has this place among the names.
internal fn Options.without_bit(self, bit: Size) -> Options {
  require bit < @names.size
  claim result.names.value == @names.without(bit)

  var names = copy @names.value
  names.remove(bit)
  Options { names: Frozen.of(names) }
}

// A name that had any of these couldn't be read back from a condition's text.
const keywords: List<Text> = ["and", "or", "not", "always", "never"]
fn is_name_char(c: Char) -> Bool { not (c.is_space() or c is '(' | ')') }

fn is_valid_name(name: Str) -> Bool {
  not name.is_empty() and name.chars.all(is_name_char) and not keywords.has(name)
}

pub fn Options.configuration_count(self) -> Size {
  claim result == 2.power(@names.size)

  1 << @names.size
}

// Returns the configuration in which these options are on, and the rest are off.
pub fn Options.configuration(self, names_on: [Str]) -> Configuration fails OptionError {
  claim succeeds == every name in names_on { @has_name(name) }
  claim if succeeds { result.options == self }
  claim if succeeds {
    every bit, name in @names { is_on_in(result.number, bit) == names_on.has(name) }
  }

  var number = 0
  for name in names_on { number |= 1 << @bit_of(name) }
  @numbered(number)
}

// Returns every configuration, counting up in binary with the first option as the lowest digit.
pub fn Options.configurations(self) -> List<Configuration> {
  claim result.size == @configuration_count()
  claim every at, listed in result { listed.options == self and listed.number == at }

  List.filled_by(@configuration_count(), number => @numbered(number))
}

internal fn Options.numbered(self, number: Size) -> Configuration {
  require number < @configuration_count()

  Configuration { options: self, number }
}

internal fn Options.bit_of(self, name: Str) -> Size fails OptionError {
  claim if succeeds { result < @names.size and @names[result] == name }

  @names.find_where(known => known == name) else fail :unknown(name)
}

pub fn Configuration.is_on(self, name: Str) -> Bool fails OptionError {
  claim succeeds == @options.has_name(name)
  claim if succeeds {
    every bit, known in @options.names {
      if known == name { result == is_on_in(@number, bit) }
    }
  }

  @has_bit(@options.bit_of(name))
}

// Returns the names of the options that are on, in the order that they were declared.
pub fn Configuration.names_on(self) -> List<Text> {
  var names = List<Text>()
  for bit, name in @options.names {
    if @has_bit(bit) { names.push(name) }
  }

  names
}

fn Configuration.has_bit(self, bit: Size) -> Bool {
  require bit < max_options

  (@number >> bit) & 1 == 1
}

Configuration is Shown {
  fn text(self) -> Text { "[{@names_on().join(", ")}]" }
}

pub fn Configuration.meets(self, condition: Condition) -> Bool {
  require condition.options == @options
  claim result == condition.editions.has(@number)

  condition.editions.has(@number)
}

internal fn Options.condition_of(self, take editions: Frozen<EditionSet>) -> Condition {
  proved require every edition: Size {
    if editions.has(edition) { edition < @configuration_count() }
  }

  Condition { options: self, editions }
}

// Returns the condition that every configuration meets.
pub fn Options.always(self) -> Condition {
  claim result.options == self
  claim every edition: Size {
    result.editions.has(edition) == (edition < @configuration_count())
  }

  @condition_of(Frozen.of(EditionSet.below(@configuration_count())))
}

// Returns the condition that this option is on.
pub fn Options.on(self, name: Str) -> Condition fails OptionError {
  claim succeeds == @has_name(name)
  claim if succeeds { result.options == self }
  claim if succeeds {
    every bit, known in @names {
      if known == name {
        every edition in 0..@configuration_count() {
          result.editions.has(edition) == is_on_in(edition, bit)
        }
      }
    }
  }

  @condition_of(Frozen.of(EditionSet.with_bit(@bit_of(name), @configuration_count())))
}

// Returns the condition that only this configuration meets.
pub fn Configuration.exactly(self) -> Condition {
  claim result.options == @options
  claim every edition: Size { result.editions.has(edition) == (edition == @number) }

  @options.condition_of(Frozen.of(EditionSet.only(@number)))
}

pub fn Condition.negated(self) -> Condition {
  claim result.options == @options
  claim every edition in 0..@options.configuration_count() {
    result.editions.has(edition) != @editions.has(edition)
  }

  @options.condition_of(Frozen.of(@options.always().editions.difference(@editions)))
}

pub fn Condition.and_also(self, other: Condition) -> Condition {
  require other.options == @options
  claim result.options == @options
  claim every edition: Size {
    result.editions.has(edition) == (@editions.has(edition) and other.editions.has(edition))
  }

  @options.condition_of(Frozen.of(@editions.intersection(other.editions)))
}

pub fn Condition.or_else(self, other: Condition) -> Condition {
  require other.options == @options
  claim result.options == @options
  claim every edition: Size {
    result.editions.has(edition) == (@editions.has(edition) or other.editions.has(edition))
  }

  @options.condition_of(Frozen.of(@editions.union(other.editions)))
}

// Returns false if no configuration meets the condition.
pub fn Condition.can_be_met(self) -> Bool {
  claim result == any edition: Size { @editions.has(edition) }

  not @editions.is_empty()
}

pub spec fn Options.has_name(self, name: Str) -> Bool {
  any known in @names { known == name }
}

pub spec fn Options.has_room_for(self, name: Str) -> Bool {
  @names.size < 16 and is_valid_name(name) and not @has_name(name)
}

// Whether the option that has this place among the names is on in an edition.
pub spec fn is_on_in(edition: Int, bit: Int) -> Bool { 0 <= bit < 64 and (edition >> bit) & 1 == 1 }
