// Laws that compare several calls. This file is only here for its proofs, so users can't import it.
import ./variants { Configuration, VariantList }

// Two items appear in the same relative order in every edition that has both.
pub proof fn editions_agree_on_order(
  list: VariantList<Int>,
  one: Configuration,
  other: Configuration,
  first: Int,
  second: Int,
) {
  require one.options == list.options, other.options == list.options
  require 0 <= first < second < list.size(one)
  claim if list.translate(one, first, other) is :at(a)
      and list.translate(one, second, other) is :at(b) {
    a < b
  }
}

// A translated position is one that the other edition has, and it leads back to the same item.
pub proof fn translating_back_returns(
  list: VariantList<Int>,
  one: Configuration,
  other: Configuration,
  position: Int,
) {
  require one.options == list.options, other.options == list.options
  require 0 <= position < list.size(one)
  claim if list.translate(one, position, other) is :at(there) {
    list.translate(other, there, one) is :at(back) and back == position
  }
}
