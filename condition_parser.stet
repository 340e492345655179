// Reads a condition from text.

part of conditions

import scan

// Reads a condition such as "pro and not (metric or lite)". `not` binds tightest, then `and`, and
// then `or`. Every configuration meets `always`, and none meets `never`.
pub fn Options.condition(self, text: Str) -> Condition fails scan.ParseError | TooDeep {
  var input = scan.new(text)
  condition = parse_or(edit input, self)
  skip_spaces(edit input)
  if not input.is_at_end() { fail input.error("expected `and` or `or`") }
  condition
}

fn parse_or(edit input: scan.Scanner, options: Options) -> Condition {
  max_depth 256  // Deeper parentheses fail with TooDeep, where they could overflow the stack.
  claim if succeeds { input.remaining() <= (old input).remaining() }

  var condition = parse_and(edit input, options)
  while eat_keyword(edit input, "or") {
    condition = condition.or_else(parse_and(edit input, options))
  }

  condition
}

fn parse_and(edit input: scan.Scanner, options: Options) -> Condition {
  claim if succeeds { input.remaining() <= (old input).remaining() }

  var condition = parse_not(edit input, options)
  while eat_keyword(edit input, "and") {
    condition = condition.and_also(parse_not(edit input, options))
  }

  condition
}

fn parse_not(edit input: scan.Scanner, options: Options) -> Condition {
  claim if succeeds { input.remaining() <= (old input).remaining() }

  var is_negated = false
  while eat_keyword(edit input, "not") { is_negated = not is_negated }
  operand = parse_operand(edit input, options)
  if is_negated { operand.negated() } else { operand }
}

fn parse_operand(edit input: scan.Scanner, options: Options) -> Condition {
  claim if succeeds { input.remaining() <= (old input).remaining() }

  skip_spaces(edit input)
  if input.eat("(") {
    inner = parse_or(edit input, options)
    skip_spaces(edit input)
    if not input.eat(")") { fail input.error("expected `)`") }
    return inner
  }

  if eat_keyword(edit input, "always") { return options.always() }
  if eat_keyword(edit input, "never") { return options.always().negated() }

  start = input.offset()
  name = input.eat_chars_while(is_name_char)
  if not is_valid_name(name) { fail input.error_at(start, "expected an option") }
  options.on(name) catch e { fail input.error_at(start, "{e}") }
}

// The Scanner's own method only knows ASCII words, so it would find "or" at the start of "orçado".
fn eat_keyword(edit input: scan.Scanner, keyword: Str) -> Bool {
  claim input.remaining() <= (old input).remaining() - if result { keyword.size } else { 0 }

  skip_spaces(edit input)
  var ahead = copy input
  ahead.eat_chars_while(is_name_char) == keyword and input.eat(keyword)
}

// The Scanner's own methods only skip ASCII spaces, and any kind of space ends a name.
fn skip_spaces(edit input: scan.Scanner) { _ = input.eat_chars_while(c => c.is_space()) }
