// Derives a connector's pin map from a record type, and checks a harness against it.

pub module

part pin_map, walk

import type_parts { Array, End, Range, Rule }

must be proved

// Derives the pin map that T describes, for a connector whose pins are 1 to `pin_count`.
pub fn derive<T: Signals>(pin_count: Size) -> PinMap fails Refusal {
  var found = Findings {}
  T.find_fields(Position {}, edit found)
  lay_out(found.fields, found.bad_fields, pin_count)
}
