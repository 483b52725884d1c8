// Walks a connector's type, and reads each field's pins from its range rules.

part of pinouts

// A type that describes signals: an integer with a range rule, an array of those, or a record of
// any of them. A `data` record meets it without a line.
pub trait Signals reads {
  // The default is for integers.
  internal find_fields(at: Position, edit found: Findings) uses nothing { found.add_number(at) }

  else "A signal is an integer whose rule gives its pin, as in `ground: Int where it == 5`."
}

Int is Signals
i8 is Signals
i16 is Signals
i32 is Signals
i128 is Signals
u8 is Signals
u16 is Signals
u32 is Signals
u64 is Signals

// Each `where` on a field or a named type wraps the type beneath it.
every wrapper of Signals is Signals {
  fn find_fields(at: Position, edit found: Findings) {
    inner = Position { ..at, ranges: at.ranges + ranges_of(Self.facts.rules) }
    for part<F> in Self { F.find_fields(inner, edit found) }
  }
}

every record of Signals is Signals {
  fn find_fields(at: Position, edit found: Findings) {
    if at.bus_size is not none { return found.add_bad_field(at, :compound_items) }
    ranges = ranges_of(Self.facts.rules)
    for part<F> in Self {
      name = if Self.facts.is_tuple { "{part.index}" } else { part.name }
      F.find_fields(
        Position { path: child_path(at.path, name), ranges: ranges_on(name, ranges) },
        edit found,
      )
    }
  }
}

Array<Item: Signals, size> is Signals {
  fn find_fields(at: Position, edit found: Findings) {
    if at.bus_size is not none { return found.add_bad_field(at, :compound_items) }
    Item.find_fields(Position { path: at.path, bus_size: size }, edit found)
  }
}

// Where the walk is, and the range rules that it has met for the value there. `bus_size` is set
// inside an array.
internal data Position { path: Text = "", ranges: List<Range> = [], bus_size: Size? = none }

internal type Findings { fields: List<Field> = [], bad_fields: List<BadField> = [] }

fn Findings.add_number(edit self, at: Position) {
  ranges = at.ranges.filter(range => range.part == "" and range.unit == :number)
  low = ranges.filter_map(range => whole_end(range.low)).max()
  high = ranges.filter_map(range => whole_end(range.high)).min()
  match (first_pin_between(low, high, at.bus_size else 1), at.bus_size) {
    (some(first_pin), bus_size) => @fields.push(Field { path: at.path, first_pin, bus_size })
    (none, none) => @add_bad_field(at, :no_single_pin)
    (none, some(size)) => @add_bad_field(at, :no_run_of_pins(size))
  }
}

fn Findings.add_bad_field(edit self, at: Position, problem: FieldProblem) {
  @bad_fields.push(BadField { path: at.path, problem })
}

// Returns the first pin of a field that takes `width` pins, if its rules allow either just that
// number, or exactly the pins that it takes. Any other range would need a guess.
fn first_pin_between(low: Int?, high: Int?, width: Size) -> Size? {
  claim if result is some(pin) { low == pin }
  claim (result is not none)
    == (low is some(first)
      and high is some(last)
      and 0 <= first <= 1 << 56
      and (last == first or last - first + 1 == width))

  first = try Size.of(try low)
  last = try high
  if last == first or last == first + width - 1 { first } else { none }
}

// An integer's bounds arrive closed, so `it < 4` has the end 3. One that doesn't fit in an Int has
// only its words, and the nearest Int stands in for it, since no pin lies between the two.
fn whole_end(end: End?) -> Int? {
  bound = try end
  match bound.whole {
    some(whole) => if bound.is_open { none } else { whole }
    none => if bound.words.starts_with("-") { Int.min_value() } else { Int.max_value() }
  }
}

fn ranges_of(rules: [Rule]) -> List<Range> { rules.filter_map(rule => rule.range) }

// Returns the ranges that a record puts on one field, as if they were the field's own.
fn ranges_on(name: Str, ranges: [Range]) -> List<Range> {
  ranges.filter(range => range.part == name).map(range => Range { ..range, part: "" })
}

fn child_path(parent: Str, name: Str) -> Text {
  if parent.is_empty() { name } else { "{parent}.{name}" }
}
