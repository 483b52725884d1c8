// Works out which numbers a field's range rules allow, and so which pins it takes.

part of pinouts

// A rule that's a range, with what a `BadRule` would need to say of it.
internal data RangeRule { path: Text, source: Str, range: Range }

// Returns the rules that a record puts on one field, as if they were the field's own.
fn rules_on(name: Str, rules: [RangeRule]) -> List<RangeRule> {
  claim every rule in rules {
    if rule.range.part == name {
      result.has(RangeRule { ..rule, range: Range { ..rule.range, part: "" } })
    }
  }

  claim every own in result {
    any rule in rules {
      rule.range.part == name
        and own == RangeRule { ..rule, range: Range { ..rule.range, part: "" } }
    }
  }

  rules
    .filter(rule => rule.range.part == name)
    .map(rule => RangeRule { ..rule, range: Range { ..rule.range, part: "" } })
}

// Says that the number meets every range that limits the value itself.
spec fn allows(rules: [RangeRule], number: Int) -> Bool {
  every rule in rules {
    if rule.range.part == "" and rule.range.unit == :number { meets_spec(rule.range, number) }
  }
}

// Says that the ranges allow the `count` numbers from `first` on, and no others.
spec fn allows_just(rules: [RangeRule], first: Int, count: Int) -> Bool {
  every number: Int { allows(rules, number) == (first <= number < first + count) }
}

spec fn meets_spec(range: Range, number: Int) -> Bool {
  (if range.low is some(low) { meets_low(low, number) })
    and (if range.high is some(high) { meets_high(high, number) })
}

// A bound with no `whole` is beyond every Int, on the side that its sign gives.
spec fn meets_low(low: End, number: Int) -> Bool {
  match low.whole {
    some(whole) => number > whole or (number == whole and not low.is_open)
    none => low.words.starts_with("-")
  }
}

spec fn meets_high(high: End, number: Int) -> Bool {
  match high.whole {
    some(whole) => number < whole or (number == whole and not high.is_open)
    none => not high.words.starts_with("-")
  }
}

fn meets(range: Range, number: Int) -> Bool {
  claim result == meets_spec(range, number)

  is_too_low = closed_end(range.low, 1) is some(low) and number < low
  is_too_high = closed_end(range.high, -1) is some(high) and number > high
  not is_too_low and not is_too_high
}

// Returns the number at one end of a range, where `inward` is the step from that end into the
// range. A bound that doesn't fit in an Int has only its words, and the first number past the Ints
// stands in for it.
fn closed_end(end: End?, inward: i8) -> i128? {
  bound = try end
  match bound.whole {
    some(whole) => if bound.is_open { i128(whole) + inward } else { i128(whole) }
    none if bound.words.starts_with("-") => i128(Int.min_value()) - 1
    none => i128(Int.max_value()) + 1
  }
}

// Says that these are the lowest and the highest number that the ranges allow. None is no limit.
spec fn are_ends(rules: [RangeRule], low: i128?, high: i128?) -> Bool {
  every number: Int {
    allows(rules, number)
      == ((if low is some(first) { first <= number })
        and (if high is some(last) { number <= last }))
  }
}

fn tightest_ends(rules: [RangeRule]) -> (i128?, i128?) {
  claim are_ends(rules, result.0, result.1)

  own = rules.map(rule => rule.range).filter(range => range.part == "" and range.unit == :number)
  (
    own.filter_map(range => closed_end(range.low, 1)).max(),
    own.filter_map(range => closed_end(range.high, -1)).min(),
  )
}

// If the ranges allow just one run of numbers, their ends are that run's.
proof fn ends_of_run(rules: [RangeRule], low: i128?, high: i128?, count: Size) {
  require are_ends(rules, low, high)

  claim every first: Size {
    if count > 0 and allows_just(rules, first, count) { low == first and high == first + count - 1 }
  }
}

// Returns the first pin of a field that takes `width` pins, if its rules allow either just that
// number, or exactly the pins that it takes. Any other range would need a guess.
fn first_pin_between(low: i128?, high: i128?, width: Size) -> Size? {
  claim if result is some(pin) { low == pin }
  claim (result is not none)
    == (low is some(first)
      and high is some(last)
      and 0 <= first <= 1 << 56
      and (last == first or last - first + 1 == width))

  first = try Size.of(try low)
  last = try high
  if last == first or last == first + width - 1 { first } else { none }
}
