// Derives a connector's pin map from a record type, and checks a harness against it.

pub module

part pin_map
part names
part ordering
part messages

part descriptions/refusal
part descriptions/walk
part descriptions/findings
part descriptions/ranges
part descriptions/rule_text
part descriptions/layout
part descriptions/marks
part descriptions/bad_nets
part descriptions/mark_lemmas

part tables/report
part tables/check
part tables/labels
part tables/index
part tables/opens
part tables/shorts
part tables/miswires
part tables/broken_nets
part tables/report_spec
part tables/rules_spec
part tables/label_lemmas
part tables/fault_lemmas
part tables/rules_lemmas

import json
import type_parts { Array, End, Range, Refused, Rule }

must be proved
must only panic explicitly

// A type that describes a whole connector. Its map is derived as the program is built, so a mistake
// in the type stops the build at its line:
//
//     Sensor is pinouts.Connector { pin_count = 6 }
pub trait Connector: Signals {
  const pin_count: Size
  internal const map: PinMap = derive_or_stop_build<Self>(Self.pin_count)
}

pub fn pin_map<C: Connector>() -> PinMap { C.map }

// Derives the pin map that T describes, for a connector whose pins are 1 to `pin_count`. This is
// for a caller that wants a refusal as data, and not as a build error.
pub fn derive<T: Signals>(pin_count: Size) -> PinMap fails Refusal {
  var found = Findings {}
  T.find_fields(Position {}, edit found)
  lay_out(found, pin_count)
}

fn derive_or_stop_build<T: Signals>(pin_count: Size) -> PinMap fails Refused {
  // The compiler shows only one error for each line, so one message has to hold every mistake.
  derive<T>(pin_count) catch refusal { fail Refused { message: "{refusal}" } }
}
