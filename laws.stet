// Laws that compare several calls. This file is only here for its proofs, so users can't import it.
import ./variants { Configuration, Options, VariantList, landing_on_an_item }

// An option is on, and its condition is met, just where the user named it.
pub proof fn names_pick_their_editions(options: Options, names_on: [Str], name: Str) {
  require options.has_name(name), every chosen in names_on { options.has_name(chosen) }
  claim options.configuration(names_on).is_on(name) == names_on.has(name)
  claim options.configuration(names_on).meets(options.on(name)) == names_on.has(name)
}

// Two items appear in the same relative order in every edition that has both.
pub proof fn editions_agree_on_order(
  list: VariantList<Int>,
  one: Configuration,
  other: Configuration,
  first: Int,
  second: Int,
) {
  require one.options == list.options, other.options == list.options
  require 0 <= first < second < list.size(one)
  claim if list.translate(one, first, other) is :at(a)
      and list.translate(one, second, other) is :at(b) {
    a < b
  }
}

// A translated position is that of the same stored item, unless the other edition lacks that item.
pub proof fn translating_finds_the_item(
  list: VariantList<Int>,
  one: Configuration,
  other: Configuration,
  position: Int,
) {
  require one.options == list.options, other.options == list.options
  require 0 <= position < list.size(one)

  spec slot = list.slot(one, position)
  claim list.presence(one.number)[slot]
  claim match list.translate(one, position, other) {
    :at(there) => list.presence(other.number)[slot] and list.slot(other, there) == slot
    :missing(_) => not list.presence(other.number)[slot]
  }

  landing_on_an_item(list, one, position, other)
}

// A translated position is one that the other edition has, and it leads back to the same item.
pub proof fn translating_back_returns(
  list: VariantList<Int>,
  one: Configuration,
  other: Configuration,
  position: Int,
) {
  require one.options == list.options, other.options == list.options
  require 0 <= position < list.size(one)
  claim if list.translate(one, position, other) is :at(there) {
    list.translate(other, there, one) is :at(back) and back == position
  }

  landing_on_an_item(list, one, position, other)
}
