// Walks a connector's type, and reads each field's pins from its range rules.

part of pinouts

// A type that describes signals: an integer with a range rule, an array of those, or a record of
// any of them. A `data` record meets it without a line.
pub trait Signals reads {
  note Mark

  // This has no default, which any type could get by writing a line.
  internal find_fields(at: Position, edit found: Findings) uses nothing

  else "A signal is an integer whose rule gives its pin, as in `ground: Int where it == 5`."
}

// The types that can hold a pin number. Other packages can't add one.
internal trait Integer {}

Int is Integer
i8 is Integer
i16 is Integer
i32 is Integer
i128 is Integer
u8 is Integer
u16 is Integer
u32 is Integer
u64 is Integer

// Each `where` on a field or a named type wraps the type beneath it.
every wrapper of Signals is Signals {
  const end_check: () = stop_build_if_endless(Self.facts.full_name, Self.facts.nests)

  fn find_fields(at: Position, edit found: Findings) {
    end_check
    written = with_written_ranges(Self.facts.rules, [Subject { word: "it", part: "" }])
    rules = found.read_rules(at.name_or(Self.facts.name), written)
    inner = Position { ..at, rules: at.rules + rules }
    for part<F> in Self { F.find_fields(inner, edit found) }
  }
}

every record of Signals is Signals {
  const end_check: () = stop_build_if_endless(Self.facts.full_name, Self.facts.nests)

  fn find_fields(at: Position, edit found: Findings) {
    end_check
    is_refused = found.refuse_if_item(at)
    var subjects = Self.facts.skipped.map(name => Subject { word: name, part: name })
    for part in Self { subjects.push(Subject { word: part.name, part: part.name }) }
    written = with_written_ranges(Self.facts.rules, subjects)
    rules = found.read_rules(at.name_or(Self.facts.name), written)
    for part<F> in Self {
      name = if Self.facts.is_tuple { "{part.index}" } else { part.name }
      inner = Position {
        path: child_path(at.path, name),
        rules: rules_on(name, rules),
        marks: at.marks_with(part.note),
        bus_size: at.bus_size,
        is_refused,
      }

      F.find_fields(inner, edit found)
    }
  }
}

// Blocks are tried in order, so the wrappers' has already collected this integer's rules.
every Integer is Signals {
  fn find_fields(at: Position, edit found: Findings) {
    found.add_marks(at)
    if not at.is_refused { found.add_number(at) }
  }
}

Array<Item: Signals, size> is Signals {
  fn find_fields(at: Position, edit found: Findings) {
    is_refused = found.refuse_if_item(at)
    found.check_size(at.rules, size)
    Item.find_fields(Position { ..at, rules: [], bus_size: size, is_refused }, edit found)
  }
}

// The walk of a type that contains itself would never end. A block's constant is only worked out if
// its code names it, so each `find_fields` that goes through parts names its `end_check`.
fn stop_build_if_endless(type_name: Str, contains_itself: Bool) fails Refused {
  if contains_itself {
    fail Refused { message: "`{type_name}` contains itself, so its signals would never end" }
  }
}

// Where the walk is, and the range rules and marks that it has met for the value there. `bus_size`
// is set inside an array.
internal data Position {
  path: Text = "",
  rules: List<RangeRule> = [],
  marks: List<Mark> = [],
  bus_size: Size? = none,
  // This is inside a field that's already refused, where the walk only looks for rules and marks.
  is_refused: Bool = false,
}

// A rule that's a range, with what a `BadRule` would need to say of it.
internal data RangeRule { path: Text, source: Str, range: Range }

// The whole connector has no path, so it goes by its type's name.
fn Position.name_or(self, type_name: Str) -> Str {
  if @path.is_empty() { type_name } else { @path }
}

fn Position.marks_with(self, note: Mark?) -> List<Mark> {
  if note is some(mark) { @marks + [mark] } else { @marks }
}

internal type Findings {
  fields: List<Field> = [],
  bad_rules: List<BadRule> = [],
  bad_fields: List<BadField> = [],
  markings: List<Marking> = [],
}

// Records the marks on each signal here, even if it turns out to have no pin.
fn Findings.add_marks(edit self, at: Position) {
  for mark in at.marks {
    for item in 0..(at.bus_size else 1) {
      @markings.push(Marking { signal: item_path(at.path, at.bus_size, item), mark })
    }
  }
}

// Returns those of a type's rules that are ranges, and records the rest as bad.
fn Findings.read_rules(edit self, path: Str, rules: [Rule]) -> List<RangeRule> {
  // No rule is passed over, and no range is refused.
  claim every rule in rules {
    if rule.range is some(range) { result.has(RangeRule { path, source: rule.source, range }) }
  }

  claim @bad_rules
    == old @bad_rules + rules
      .filter(rule => rule.range is none)
      .map(rule => BadRule { path, source: rule.source, problem: :not_a_range })

  // A bad rule costs no field its pins.
  claim @fields == old @fields and @bad_fields == old @bad_fields

  var ranges = List<RangeRule>()
  for rule in rules {
    match rule.range {
      some(range) => ranges.push(RangeRule { path, source: rule.source, range })
      none => @bad_rules.push(BadRule { path, source: rule.source, problem: :not_a_range })
    }
  }

  ranges
}

// Records each rule on a bus that its size doesn't meet. An array has nothing else that a range
// could limit.
fn Findings.check_size(edit self, rules: [RangeRule], size: Size) {
  claim @bad_rules
    == old @bad_rules + rules
      .filter(rule => not meets(rule.range, size))
      .map(rule => BadRule { path: rule.path, source: rule.source, problem: :wrong_size(size) })
  claim @fields == old @fields and @bad_fields == old @bad_fields

  for rule in rules {
    is_too_few = closed_end(rule.range.low, 1) is some(low) and size < low
    is_too_many = closed_end(rule.range.high, -1) is some(high) and size > high
    if is_too_few or is_too_many {
      @bad_rules.push(BadRule { path: rule.path, source: rule.source, problem: :wrong_size(size) })
    }
  }
}

// Refuses a bus whose item is the record or array that's here. Returns whether the walk is now
// inside a refused field.
fn Findings.refuse_if_item(edit self, at: Position) -> Bool {
  if at.is_refused { return true }
  if at.bus_size is none { return false }
  @add_bad_field(at, :compound_items)
  true
}

// Says that the number meets every range that limits the value itself.
spec fn allows(rules: [RangeRule], number: Int) -> Bool {
  every rule in rules {
    if rule.range.part == "" and rule.range.unit == :number { meets(rule.range, number) }
  }
}

spec fn meets(range: Range, number: Int) -> Bool {
  (if range.low is some(low) { meets_low(low, number) })
    and (if range.high is some(high) { meets_high(high, number) })
}

// A bound with no `whole` is beyond every Int, on the side that its sign gives.
spec fn meets_low(low: End, number: Int) -> Bool {
  match low.whole {
    some(whole) => number > whole or (number == whole and not low.is_open)
    none => low.words.starts_with("-")
  }
}

spec fn meets_high(high: End, number: Int) -> Bool {
  match high.whole {
    some(whole) => number < whole or (number == whole and not high.is_open)
    none => not high.words.starts_with("-")
  }
}

// Says that the ranges allow the `count` numbers from `first` on, and no others.
spec fn allows_just(rules: [RangeRule], first: Int, count: Int) -> Bool {
  every number: Int { allows(rules, number) == (first <= number < first + count) }
}

// Says that the rules allow just the number `first`, or just the pins of a bus that starts there.
spec fn starts_at(at: Position, first: Int) -> Bool {
  allows_just(at.rules, first, 1)
    or (at.bus_size is some(size) and allows_just(at.rules, first, size))
}

fn Findings.add_number(edit self, at: Position) {
  // No field is left out, and none is given a pin by a guess.
  claim (@bad_fields == old @bad_fields and any first_pin: Size {
    starts_at(at, first_pin)
      and @fields == old @fields + [Field { path: at.path, first_pin, bus_size: at.bus_size }]
  })
    or (@fields == old @fields and any problem: FieldProblem {
      @bad_fields == old @bad_fields + [BadField { path: at.path, problem }]
    })

  // A field whose rules give its pins isn't refused, so long as its signals have paths.
  claim every first_pin: Size {
    if starts_at(at, first_pin)
        and allows(at.rules, first_pin)
        and (at.bus_size is not none or not is_blank_spec(at.path)) {
      @bad_fields == old @bad_fields
    }
  }

  claim @bad_rules == old @bad_rules

  if at.bus_size is none and is_blank(at.path) { return @add_bad_field(at, :not_a_record) }
  (low, high) = tightest_ends(at.rules)
  proof ends_of_run(at.rules, low, high, 1)
  proof ends_of_run(at.rules, low, high, at.bus_size else 1)
  match (first_pin_between(low, high, at.bus_size else 1), at.bus_size) {
    (some(first_pin), bus_size) => @fields.push(Field { path: at.path, first_pin, bus_size })
    (none, none) => @add_bad_field(at, :no_single_pin)
    (none, some(size)) => @add_bad_field(at, :no_run_of_pins(size))
  }
}

// Says that these are the lowest and the highest number that the ranges allow. None is no limit.
spec fn are_ends(rules: [RangeRule], low: i128?, high: i128?) -> Bool {
  every number: Int {
    allows(rules, number)
      == ((if low is some(first) { first <= number })
        and (if high is some(last) { number <= last }))
  }
}

// If the ranges allow just one run of numbers, their ends are that run's.
proof fn ends_of_run(rules: [RangeRule], low: i128?, high: i128?, count: Size) {
  require are_ends(rules, low, high)

  claim every first: Size {
    if count > 0 and allows_just(rules, first, count) { low == first and high == first + count - 1 }
  }
}

fn tightest_ends(rules: [RangeRule]) -> (i128?, i128?) {
  claim are_ends(rules, result.0, result.1)

  own = rules.map(rule => rule.range).filter(range => range.part == "" and range.unit == :number)
  (
    own.filter_map(range => closed_end(range.low, 1)).max(),
    own.filter_map(range => closed_end(range.high, -1)).min(),
  )
}

fn Findings.add_bad_field(edit self, at: Position, problem: FieldProblem) {
  @bad_fields.push(BadField { path: at.path, problem })
}

// Returns the first pin of a field that takes `width` pins, if its rules allow either just that
// number, or exactly the pins that it takes. Any other range would need a guess.
fn first_pin_between(low: i128?, high: i128?, width: Size) -> Size? {
  claim if result is some(pin) { low == pin }
  claim (result is not none)
    == (low is some(first)
      and high is some(last)
      and 0 <= first <= 1 << 56
      and (last == first or last - first + 1 == width))

  first = try Size.of(try low)
  last = try high
  if last == first or last == first + width - 1 { first } else { none }
}

// Returns the number at one end of a range, where `inward` is the step from that end into the
// range. A bound that doesn't fit in an Int has only its words, and the first number past the Ints
// stands in for it.
fn closed_end(end: End?, inward: i8) -> i128? {
  bound = try end
  match bound.whole {
    some(whole) => if bound.is_open { i128(whole) + inward } else { i128(whole) }
    none if bound.words.starts_with("-") => i128(Int.min_value()) - 1
    none => i128(Int.max_value()) + 1
  }
}

// Returns the rules that a record puts on one field, as if they were the field's own.
fn rules_on(name: Str, rules: [RangeRule]) -> List<RangeRule> {
  claim every rule in rules {
    if rule.range.part == name {
      result.has(RangeRule { ..rule, range: Range { ..rule.range, part: "" } })
    }
  }

  claim every own in result {
    any rule in rules {
      rule.range.part == name
        and own == RangeRule { ..rule, range: Range { ..rule.range, part: "" } }
    }
  }

  rules
    .filter(rule => rule.range.part == name)
    .map(rule => RangeRule { ..rule, range: Range { ..rule.range, part: "" } })
}
