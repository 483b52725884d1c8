// Walks a connector's type, and carries each field's path, rules and marks down to its signals.

part of pinouts

// A type that describes signals: an integer with a range rule, an array of those, or a record of
// any of them. A `data` record meets it without a line.
pub trait Signals reads {
  note Mark

  // This has no default, which any type could get by writing a line.
  internal find_fields(at: Position, edit found: Findings) uses nothing

  else "A signal is an integer whose rule gives its pin, as in `ground: Int where it == 5`."
}

// The types that can hold a pin number. Other packages can't add one.
internal trait Integer {}

Int is Integer
i8 is Integer
i16 is Integer
i32 is Integer
i128 is Integer
u8 is Integer
u16 is Integer
u32 is Integer
u64 is Integer

// Each `where` on a field or a named type wraps the type beneath it.
every wrapper of Signals is Signals {
  const end_check: () = stop_build_if_endless(Self.facts.full_name, Self.facts.nests)

  fn find_fields(at: Position, edit found: Findings) {
    end_check
    rules = found.read_rules(at.name_or(Self.facts.name), Self.facts.rules, :whole_value)
    inner = Position { ..at, rules: at.rules + rules }
    for part<F> in Self { F.find_fields(inner, edit found) }
  }
}

every record of Signals is Signals {
  const end_check: () = stop_build_if_endless(Self.facts.full_name, Self.facts.nests)

  fn find_fields(at: Position, edit found: Findings) {
    end_check
    is_refused = found.refuse_if_item(at)
    var field_names = copy Self.facts.skipped
    for part in Self { field_names.push(part.name) }
    rules = found.read_rules(at.name_or(Self.facts.name), Self.facts.rules, :fields(field_names))
    for part<F> in Self {
      name = if Self.facts.is_tuple { "{part.index}" } else { part.name }
      inner = Position {
        path: child_path(at.path, name),
        rules: rules_on(name, rules),
        marks: at.marks_with(part.note),
        bus_size: at.bus_size,
        is_refused,
      }

      F.find_fields(inner, edit found)
    }
  }
}

// Blocks are tried in order, so the wrappers' has already collected this integer's rules.
every Integer is Signals {
  fn find_fields(at: Position, edit found: Findings) {
    found.add_marks(at)
    if not at.is_refused { found.add_number(at) }
  }
}

Array<Item: Signals, size> is Signals {
  fn find_fields(at: Position, edit found: Findings) {
    is_refused = found.refuse_if_item(at)
    found.check_size(at.rules, size)
    Item.find_fields(Position { ..at, rules: [], bus_size: size, is_refused }, edit found)
  }
}

// The walk of a type that contains itself would never end. A block's constant is only worked out if
// its code names it, so each `find_fields` that goes through parts names its `end_check`.
fn stop_build_if_endless(type_name: Str, contains_itself: Bool) fails Refused {
  if contains_itself {
    fail Refused { message: "`{type_name}` contains itself, so its signals would never end" }
  }
}

// Where the walk is, and the range rules and marks that it has met for the value there. `bus_size`
// is set inside an array.
internal data Position {
  path: Text = "",
  rules: List<RangeRule> = [],
  marks: List<Mark> = [],
  bus_size: Size? = none,
  // This is inside a field that's already refused, where the walk only looks for rules and marks.
  is_refused: Bool = false,
}

// The whole connector has no path, so it goes by its type's name.
fn Position.name_or(self, type_name: Str) -> Str {
  if @path.is_empty() { type_name } else { @path }
}

fn Position.marks_with(self, note: Mark?) -> List<Mark> {
  if note is some(mark) { @marks + [mark] } else { @marks }
}
