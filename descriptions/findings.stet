// Collects the fields, marks and mistakes that the walk meets.

part of pinouts

// All that the walk has found, in the order that the fields are declared.
internal type Findings {
  fields: List<Field> = [],
  bad_rules: List<BadRule> = [],
  bad_fields: List<BadField> = [],
  markings: List<Marking> = [],
}

// One signal, or a bus of them.
type Field { path: Text, first_pin: Size, bus_size: Size? = none }
  claim @bus_size is not none or not is_blank_spec(@path)

fn Field.signal_path(self, item: Int) -> Text {
  claim if @bus_size is none { result == @path }
  claim if @bus_size is not none {
    result.bytes == @path.bytes + ['['] + signed_decimal(item) + [']']
  }

  claim not is_blank_spec(result)

  item_path(@path, @bus_size, item)
}

// One mark that covers one signal.
data Marking { signal: Text, mark: Mark }

// Returns the ranges that a type's rules give, and records each other rule as bad.
fn Findings.read_rules(edit self, path: Str, rules: [Rule], scope: RuleScope) -> List<RangeRule> {
  @keep_ranges(path, with_ranges_from_text(rules, scope))
}

// Returns the rules that have a range, and records the rest as bad.
fn Findings.keep_ranges(edit self, path: Str, rules: [Rule]) -> List<RangeRule> {
  // No rule is passed over, and no range is refused.
  claim every rule in rules {
    if rule.range is some(range) { result.has(RangeRule { path, source: rule.source, range }) }
  }

  claim @bad_rules
    == old @bad_rules + rules
      .filter(rule => rule.range is none)
      .map(rule => BadRule { path, source: rule.source, problem: :not_a_range })

  // A bad rule costs no field its pins.
  claim @fields == old @fields and @bad_fields == old @bad_fields

  var ranges = List<RangeRule>()
  for rule in rules {
    match rule.range {
      some(range) => ranges.push(RangeRule { path, source: rule.source, range })
      none => @bad_rules.push(BadRule { path, source: rule.source, problem: :not_a_range })
    }
  }

  ranges
}

// Records each rule on a bus that its size doesn't meet. An array has nothing else that a range
// could limit.
fn Findings.check_size(edit self, rules: [RangeRule], size: Size) {
  claim @bad_rules
    == old @bad_rules + rules
      .filter(rule => not meets_spec(rule.range, size))
      .map(rule => BadRule { path: rule.path, source: rule.source, problem: :wrong_size(size) })
  claim @fields == old @fields and @bad_fields == old @bad_fields

  for rule in rules {
    if not meets(rule.range, size) {
      @bad_rules.push(BadRule { path: rule.path, source: rule.source, problem: :wrong_size(size) })
    }
  }
}

// Says that the rules allow just the number `first`, or just the pins of a bus that starts there.
spec fn starts_at(at: Position, first: Int) -> Bool {
  allows_just(at.rules, first, 1)
    or (at.bus_size is some(size) and allows_just(at.rules, first, size))
}

// Records the integer that's here as a signal or a bus, or as a bad field if it has no pins.
fn Findings.add_number(edit self, at: Position) {
  // No field is left out, and none is given a pin by a guess.
  claim (@bad_fields == old @bad_fields and any first_pin: Size {
    starts_at(at, first_pin)
      and @fields == old @fields + [Field { path: at.path, first_pin, bus_size: at.bus_size }]
  })
    or (@fields == old @fields and any problem: FieldProblem {
      @bad_fields == old @bad_fields + [BadField { path: at.path, problem }]
    })

  // A field whose rules give its pins isn't refused, so long as its signals have paths.
  claim every first_pin: Size {
    if starts_at(at, first_pin)
        and allows(at.rules, first_pin)
        and (at.bus_size is not none or not is_blank_spec(at.path)) {
      @bad_fields == old @bad_fields
    }
  }

  claim @bad_rules == old @bad_rules

  if at.bus_size is none and is_blank(at.path) { return @add_bad_field(at, :not_a_record) }
  (low, high) = tightest_ends(at.rules)
  proof ends_of_run(at.rules, low, high, 1)
  proof ends_of_run(at.rules, low, high, at.bus_size else 1)
  match (first_pin_between(low, high, at.bus_size else 1), at.bus_size) {
    (some(first_pin), bus_size) => @fields.push(Field { path: at.path, first_pin, bus_size })
    (none, none) => @add_bad_field(at, :no_single_pin)
    (none, some(size)) => @add_bad_field(at, :no_run_of_pins(size))
  }
}

// Refuses a bus whose item is the record or array that's here. Returns whether the walk is now
// inside a refused field.
fn Findings.refuse_if_item(edit self, at: Position) -> Bool {
  if at.is_refused { return true }
  if at.bus_size is none { return false }
  @add_bad_field(at, :compound_items)
  true
}

fn Findings.add_bad_field(edit self, at: Position, problem: FieldProblem) {
  @bad_fields.push(BadField { path: at.path, problem })
}

// Records the marks on each signal here, even if it turns out to have no pin.
fn Findings.add_marks(edit self, at: Position) {
  for mark in at.marks {
    for item in 0..(at.bus_size else 1) {
      @markings.push(Marking { signal: item_path(at.path, at.bus_size, item), mark })
    }
  }
}
