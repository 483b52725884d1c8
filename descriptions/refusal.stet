// What a caller is told about the mistakes in a description.

part of pinouts

// Every mistake in a connector's description. Fields are in the order that they're declared, and
// pins are in rising order.
pub data Refusal {
  bad_rules: List<BadRule> = [],
  bad_fields: List<BadField>,
  conflicts: List<MarkConflict> = [],
  bad_nets: List<BadNet> = [],
  shared: List<ClaimedPin>,
  // Pin 0, and pins above the connector's count.
  out_of_range: List<ClaimedPin>,
  unassigned: List<Int>,
}

fn Refusal.is_empty(self) -> Bool {
  @bad_rules.is_empty()
    and @bad_fields.is_empty()
    and @conflicts.is_empty()
    and @bad_nets.is_empty()
    and @shared.is_empty()
    and @out_of_range.is_empty()
    and @unassigned.is_empty()
}

// A rule that a map might contradict. `source` is the rule as it was written. `path` is the field
// or inner record that it's on, or for the whole connector, the name of its type.
pub data BadRule { path: Text, source: Text, problem: RuleProblem }

pub type RuleProblem =
  | not_a_range
  // It's a range on a bus's size, which doesn't allow the `size` items that the bus has.
  | wrong_size(size: Size)

// A field whose pins can't be read from its type. It takes no pins.
pub data BadField { path: Text, problem: FieldProblem }

pub type FieldProblem =
  // A signal's rules don't allow exactly one pin number.
  | no_single_pin
  // The rules of a bus's items give neither its first pin, nor exactly `size` pins.
  | no_run_of_pins(size: Size)
  // A bus's items are records or arrays.
  | compound_items
  // The whole connector is one integer, so its signal would have no path.
  | not_a_record

// A signal that's covered by different marks. `marks` has each of them once, outermost first.
pub data MarkConflict { signal: Text, marks: List<Mark> }

// A net with several problems has an entry for each.
pub data BadNet { name: Text, problem: NetProblem }

pub type NetProblem =
  // The net has just this signal, so its name is probably misspelled.
  | one_signal(path: Text)
  // A table couldn't tell a row for the net from an open pin.
  | blank_name
  // A table couldn't tell a row for the net from one for that signal.
  | name_is_a_path
  // Nor from one with that signal's label. A name that's a path too is only `name_is_a_path`.
  | name_is_a_label
  // Another net's name differs only by case or spaces, so one of them is probably misspelled.
  | name_is_like_another

// A pin, and the paths of the signals that claim it, in the order that they're declared.
pub data ClaimedPin { pin: Int, signals: List<Text> }
