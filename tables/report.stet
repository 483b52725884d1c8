// What a caller gives to `PinMap.check`, and what it gets back.

part of pinouts

// One row of a tester's table: this pin has continuity with the wire of this signal. A pin has a
// row for each signal that it reaches. One that reaches nothing has no row, or one with no signal.
// A row with a net's name counts as one for each of that net's signals. One with a signal's label,
// such as DATA0 for data[0], counts as one with its path, unless two signals share that label.
// A signal that's empty, or has only spaces, tabs and line breaks, means the same as none.
pub data Reading { pin: Int, signal: Text? }

// The faults in a harness, in pin order.
pub data Report {
  // The pins that have no row, or have one with no signal, and aren't spare.
  open: List<Int>,
  // Each is a group of pins that reach the same signal, and aren't all on one net.
  shorts: List<List<Int>>,
  miswired: List<Miswire>,
  broken_nets: List<BrokenNet> = [],
  // These are sorted by label. Each pin that has one is in `miswired`.
  shared_labels: List<SharedLabel> = [],
}

pub fn Report.is_empty(self) -> Bool {
  @open.is_empty()
    and @shorts.is_empty()
    and @miswired.is_empty()
    and @broken_nets.is_empty()
    and @shared_labels.is_empty()
}

// A pin that's wired, but not to its own signal, or also to one that no short accounts for.
// `expected` is the name of its net, or else its path. `found` is every signal that it reaches,
// sorted. A spare pin is miswired if it reaches anything, even its own path.
pub data Miswire { pin: Int, expected: Text, found: List<Text>, is_spare: Bool = false }

// The pins of a net that reach some of its signals, and lack exactly those in `missing`. Both lists
// are in pin order.
pub data BrokenNet { net: Text, pins: List<Int>, missing: List<Text> }

// A label in the table that could mean any of these signals, which are in pin order.
pub data SharedLabel { label: Text, signals: List<Text> }

// The table has a pin that the connector doesn't, so it's probably of another connector. `pin` is
// from the first such row.
pub data UnknownPin { pin: Int }
