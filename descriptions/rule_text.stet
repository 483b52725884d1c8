// Reads ranges from a rule's text. Stet gives none for a rule that has two bounds on one side, if
// one doesn't fit in an Int, as in `it == 1 and it <= 0xffff_ffff_ffff_ffff`.

part of pinouts

// What a type's rules can be about. A named type's say `it`, and a record's name its fields.
type RuleScope = whole_value | fields(names: List<Str>)

// What one rule is about: the word that it uses for that, and its `part` in a Range.
data Subject { word: Str, part: Str }

// A rule that's read from its source is repeated for each of its bounds, which all apply together.
fn with_ranges_from_text(rules: [Rule], scope: RuleScope) -> List<Rule> {
  rules.flat_map(rule => {
    if rule.range is none and ranges_in_text(rule.source, scope) is some(ranges) {
      ranges.map(range => Rule { ..rule, range })
    } else {
      [rule]
    }
  })
}

// Returns none unless all that the source does is compare one subject with numbers that are written
// out. The source has only a constant's name, so a bound that names one can't be read.
fn ranges_in_text(source: Str, scope: RuleScope) -> List<Range>? {
  words = source.words().list()
  subject = match scope {
    :whole_value => Subject { word: "it", part: "" }
    :fields(names) => {
      name = try names.first_where(each => words.has(each))
      Subject { word: name, part: name }
    }
  }

  var ranges = List<Range>()
  for chain in words.split_where(word => word == "and") {
    if chain.size < 3 or chain.size % 2 == 0 { return none }
    for at in 0..chain.size - 2 by 2 {
      ranges.push(try compared(subject, chain[at], chain[at + 1], chain[at + 2]))
    }
  }

  ranges
}

// Returns none unless one side is the subject, and the other is a number.
fn compared(subject: Subject, left: Str, operator: Str, right: Str) -> Range? {
  is_on_left = left == subject.word
  if not is_on_left and right != subject.word { return none }
  end = try end_in_text(if is_on_left { right } else { left }, operator is "<" | ">")
  open_ended = Range { part: subject.part, unit: :number, low: none, high: none }
  match (operator, is_on_left) {
    ("==", _) => Range { ..open_ended, low: end, high: end }
    ("<" | "<=", true) | (">" | ">=", false) => Range { ..open_ended, high: end }
    (">" | ">=", true) | ("<" | "<=", false) => Range { ..open_ended, low: end }
    else => none
  }
}

// Returns none if the word isn't an integer, such as -1 or 0xff_ff.
fn end_in_text(word: Str, is_open: Bool) -> End? {
  unsigned = word.trim_prefix("-")
  (radix, prefix) = match unsigned.bytes {
    ['0', 'x', ..] => (16, "0x")
    ['0', 'o', ..] => (8, "0o")
    ['0', 'b', ..] => (2, "0b")
    ['0'..='9', ..] => (10, "")
    else => return none
  }

  digits = unsigned.trim_prefix(prefix).bytes.filter(byte => byte != '_')
  if digits.any(digit => digit.to_digit(radix) is none) { return none }
  sign = if word.starts_with("-") { -1 } else { 1 }
  End { words: word, whole: digits.parse_digits(radix).map(size => sign * size), is_open }
}
