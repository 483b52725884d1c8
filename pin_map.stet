// Lays a connector's fields out on its pins, or says why they don't fit.

part of pinouts

// The signal that each pin of a connector should carry, and the mark of each signal that has one.
pub type PinMap {
  signals: List<Text>,
  marks: Map<Text, Mark> = Map(),
  // The paths of each net's signals, in pin order.
  nets: Map<Text, List<Text>> = Map(),
}
  // A table couldn't tell a signal with a blank path from an open pin.
  claim every signal in @signals { not is_blank_spec(signal) }
  claim are_unmistakable(@signals, @nets)
  claim lists_nets(@signals, @marks, @nets)

// Says that no net's name can be mistaken for anything else.
spec fn are_unmistakable(signals: [Text], nets: Map<Text, List<Text>>) -> Bool {
  every net, _ in nets {
    // A table couldn't tell the net from an open pin or a signal.
    not is_blank_spec(net)
      and not signals.has(net)
      // A row for one wire must never count for a whole net, or a missing join could pass.
      and (every signal in signals { label_of_spec(signal) != net.bytes })
      // A slip of the shift key or the space bar must never split a net in two.
      and every other, _ in nets { not are_alike(net, other) }
  }
}

// Says that only these signals have marks, and that `nets` has just their nets, each with its
// signals in order.
spec fn lists_nets(signals: [Text], marks: Map<Text, Mark>, nets: Map<Text, List<Text>>) -> Bool {
  (every signal, mark in marks {
    signals.has(signal) and if mark is :net(net) { nets.has(net) }
  })
    and every net, on_net in nets {
      not on_net.is_empty() and on_net == signals.filter(signal => is_on(marks, signal, net))
    }
}

spec fn is_on(marks: Map<Text, Mark>, signal: Str, net: Str) -> Bool {
  marks.get(signal) is some(:net(name)) and name == net
}

// Returns the paths of each net's signals, in the order given.
fn nets_of(signals: [Text], marks: Map<Text, Mark>) -> Map<Text, List<Text>> {
  proved require every signal, _ in marks { signals.has(signal) }

  claim lists_nets(signals, marks, result)

  var nets = Map<Text, List<Text>>()
  for at, signal in signals {
    invariant every done in signals[..at] {
      if marks.get(done) is some(:net(net)) { nets.has(net) }
    }

    invariant every net, on_net in nets {
      not on_net.is_empty() and on_net == signals[..at].filter(done => is_on(marks, done, net))
    }

    if marks.get(signal) is some(:net(name)) { nets.get_or_insert(name, []).push(signal) }
  }

  nets
}

pub fn PinMap.pin_count(self) -> Size { @signals.size }

// Returns the path of the signal on a pin, or none if the connector has no such pin.
pub fn PinMap.signal(self, pin: Int) -> Str? {
  claim (result is not none) == (1 <= pin <= @pin_count())
  claim every at, signal in @signals {
    if pin == at + 1 { result == signal }
  }

  if 1 <= pin <= @signals.size { @signals[pin - 1] } else { none }
}

pub fn PinMap.is_spare(self, pin: Int) -> Bool {
  claim if result { 1 <= pin <= @pin_count() and @net(pin) is none }

  @signal(pin) is some(signal) and @marks.get(signal) is some(:spare)
}

// Returns the name of a pin's net, or none if it's on no net, or the connector has no such pin.
pub fn PinMap.net(self, pin: Int) -> Str? {
  claim result is none or 1 <= pin <= @pin_count()

  @net_of(try @signal(pin))
}

fn PinMap.net_of(self, signal: Str) -> Str? {
  if @marks.get(signal) is some(:net(name)) { name } else { none }
}

// Every mistake in a connector's description. Fields are in the order that they're declared, and
// pins are in rising order.
pub data Refusal {
  bad_rules: List<BadRule> = [],
  bad_fields: List<BadField>,
  conflicts: List<MarkConflict> = [],
  bad_nets: List<BadNet> = [],
  shared: List<ClaimedPin>,
  // Pin 0, and pins above the connector's count.
  out_of_range: List<ClaimedPin>,
  unassigned: List<Int>,
}

// A rule that a map might contradict. `source` is the rule as it was written. `path` is the field
// or inner record that it's on, or for the whole connector, the name of its type.
pub data BadRule { path: Text, source: Text, problem: RuleProblem }

pub type RuleProblem =
  | not_a_range
  // It's a range on a bus's size, which doesn't allow the `size` items that the bus has.
  | wrong_size(size: Size)

// A field whose pins can't be read from its type. It takes no pins.
pub data BadField { path: Text, problem: FieldProblem }

pub type FieldProblem =
  // A signal's rules don't allow exactly one pin number.
  | no_single_pin
  // The rules of a bus's items give neither its first pin, nor exactly `size` pins.
  | no_run_of_pins(size: Size)
  // A bus's items are records or arrays.
  | compound_items
  // The whole connector is one integer, so its signal would have no path.
  | not_a_record

// A pin, and the paths of the signals that claim it, in the order that they're declared.
pub data ClaimedPin { pin: Int, signals: List<Text> }

fn Refusal.is_empty(self) -> Bool {
  @bad_rules.is_empty()
    and @bad_fields.is_empty()
    and @conflicts.is_empty()
    and @bad_nets.is_empty()
    and @shared.is_empty()
    and @out_of_range.is_empty()
    and @unassigned.is_empty()
}

// The paths of the signals that claim each pin. A pin that none claims has no entry.
type SignalsByPin = Map<Int, List<Text>>

// One signal, or a bus of them.
type Field { path: Text, first_pin: Size, bus_size: Size? = none }
  claim @bus_size is not none or not is_blank_spec(@path)

fn Field.signal_path(self, item: Int) -> Text {
  claim if @bus_size is none { result == @path }
  claim if @bus_size is not none {
    result.bytes == @path.bytes + ['['] + signed_decimal(item) + [']']
  }

  claim not is_blank_spec(result)

  item_path(@path, @bus_size, item)
}

// A signal takes one pin, and a bus takes one for each item.
spec fn takes(field: Field, pin: Int) -> Bool {
  match field.bus_size {
    none => pin == field.first_pin
    some(size) => field.first_pin <= pin < field.first_pin + size
  }
}

spec fn takers(fields: [Field], pin: Int) -> Int { fields.count(field => takes(field, pin)) }

// The paths of the signals that claim the pin, in the order that they're declared.
spec fn claimants(fields: [Field], pin: Int) -> [Text] {
  claim result.size == takers(fields, pin)

  fields.filter(field => takes(field, pin)).map(field => field.signal_path(pin - field.first_pin))
}

spec fn pins_rise(claimed: [ClaimedPin]) -> Bool {
  every later in 0..claimed.size {
    every earlier in 0..later { claimed[earlier].pin < claimed[later].pin }
  }
}

fn lay_out(found: Findings, pin_count: Size) -> PinMap fails Refusal {
  claim succeeds
    == (found.bad_rules.is_empty()
      and found.bad_fields.is_empty()
      and marks_fit(found)
      and every pin: Int {
        takers(found.fields, pin) == if 1 <= pin <= pin_count { 1 } else { 0 }
      })

  claim if succeeds { result.pin_count() == pin_count }

  // Each signal is on the pin that it asked for, so a bus is consecutive and in item order.
  claim if succeeds {
    every field in found.fields {
      every item in 0..(field.bus_size else 1) {
        result.signal(field.first_pin + item) == field.signal_path(item)
      }
    }
  }

  // Each pin has the mark that covers its signal, and no other.
  claim if succeeds {
    every at, signal in result.signals {
      result.is_spare(at + 1) == covers(found.markings, :spare, signal) and every net: Text {
        (result.net(at + 1) == net) == covers(found.markings, :net(net), signal)
      }
    }
  }

  claim if fails Refusal(refusal) { lists_conflicts(found.markings, refusal.conflicts) }
  claim if fails Refusal(refusal) {
    every bad: BadNet { refusal.bad_nets.has(bad) == is_bad_net(found, bad) }
  }

  claim if fails Refusal(refusal) {
    refusal.bad_rules == found.bad_rules and refusal.bad_fields == found.bad_fields
  }

  claim if fails Refusal(refusal) {
    every pin: Int {
      refusal.unassigned.has(pin) == (1 <= pin <= pin_count and takers(found.fields, pin) == 0)
    }
  }

  claim if fails Refusal(refusal) {
    every pin: Int {
      refusal.shared.any(each => each.pin == pin) == (takers(found.fields, pin) > 1)
    }
  }

  claim if fails Refusal(refusal) {
    every pin: Int {
      refusal.out_of_range.any(each => each.pin == pin)
        == (not (1 <= pin <= pin_count) and takers(found.fields, pin) > 0)
    }
  }

  claim if fails Refusal(refusal) {
    every each in refusal.shared + refusal.out_of_range {
      each.signals == claimants(found.fields, each.pin)
    }
  }

  claim if fails Refusal(refusal) {
    pins_rise(refusal.shared) and pins_rise(refusal.out_of_range) and rises(refusal.unassigned)
  }

  claimed = signals_by_pin(found.fields)
  refusal = Refusal {
    bad_rules: found.bad_rules,
    bad_fields: found.bad_fields,
    conflicts: find_conflicts(found.markings),
    bad_nets: find_bad_nets(found),
    shared: shared_pins(claimed),
    out_of_range: out_of_range_pins(claimed, pin_count),
    unassigned: missing_pins(claimed, pin_count),
  }

  // A pin is only listed as shared if it really is, so a good description isn't refused.
  prove if refusal.shared.first() is some(each) { takers(found.fields, each.pin) > 1 }
  proof fit_by_lists(found, refusal.conflicts, refusal.bad_nets)
  if not refusal.is_empty() { fail refusal }

  prove every pin, signals in claimed { 1 <= pin <= pin_count and signals.size == 1 }
  prove every field in found.fields {
    every item in 0..(field.bus_size else 1) {
      takes(field, field.first_pin + item)
        and claimed.get(field.first_pin + item) is some(signals)
        and signals[0] == field.signal_path(item)
    }
  }

  signals = List.filled_by(pin_count, at => claimed[at + 1][0])
  prove every at, signal in signals { is_path(found, signal) } by {
    claimant_is_path(found, at + 1)
  }

  marks = marks_of(signals, found.markings)
  nets = nets_of(signals, marks)
  proof net_names_fit(found, signals, marks, nets)
  PinMap { signals, marks, nets }
}

fn shared_pins(claimed: SignalsByPin) -> List<ClaimedPin> {
  claim every pin, signals in claimed {
    if signals.size > 1 { result.any(each => each.pin == pin) }
  }

  claim every each in result {
    claimed.get(each.pin) == each.signals and each.signals.size > 1
  }

  claim pins_rise(result)

  in_pin_order(claimed).filter(each => each.signals.size > 1)
}

fn out_of_range_pins(claimed: SignalsByPin, pin_count: Size) -> List<ClaimedPin> {
  claim every pin, _ in claimed { 1 <= pin <= pin_count or result.any(each => each.pin == pin) }
  claim every each in result {
    claimed.get(each.pin) == each.signals and not (1 <= each.pin <= pin_count)
  }

  claim pins_rise(result)

  in_pin_order(claimed).filter(each => not (1 <= each.pin <= pin_count))
}

fn in_pin_order(claimed: SignalsByPin) -> List<ClaimedPin> {
  claim every pin, _ in claimed { result.any(each => each.pin == pin) }
  claim every each in result { claimed.get(each.pin) == each.signals }
  claim pins_rise(result)

  claimed.keys().sorted().map(pin => ClaimedPin { pin, signals: claimed[pin] })
}

// Returns the connector's pins that have no entry.
fn missing_pins(claimed: SignalsByPin, pin_count: Size) -> List<Int> {
  claim every pin: Int {
    result.has(pin) == (1 <= pin <= pin_count and not claimed.has(pin))
  }

  claim rises(result)

  var pins = List<Int>()
  for pin in 1..pin_count + 1 {
    if not claimed.has(pin) { pins.push(pin) }
  }

  pins
}

spec fn has_no_blank(claimed: SignalsByPin) -> Bool {
  every _, signals in claimed {
    every signal in signals { not is_blank_spec(signal) }
  }
}

fn signals_by_pin(fields: [Field]) -> SignalsByPin {
  claim every pin: Int { result.has(pin) == (takers(fields, pin) > 0) }
  claim every pin, signals in result { signals == claimants(fields, pin) }
  claim has_no_blank(result)

  var claimed = SignalsByPin()
  for at, field in fields {
    invariant every pin: Int { claimed.has(pin) == (takers(fields[..at], pin) > 0) }
    invariant every pin, signals in claimed { signals == claimants(fields[..at], pin) }
    invariant has_no_blank(claimed)

    add_signals(edit claimed, field)
  }

  claimed
}

fn add_signals(edit claimed: SignalsByPin, field: Field) {
  claim every pin: Int {
    if takes(field, pin) {
      claimed.get(pin) is some(signals)
        and signals == ((old claimed).get(pin) else []) + [field.signal_path(pin - field.first_pin)]
    } else {
      claimed.get(pin) == (old claimed).get(pin)
    }
  }

  claim if has_no_blank(old claimed) { has_no_blank(claimed) }

  for item in 0..(field.bus_size else 1) {
    invariant if has_no_blank(old claimed) { has_no_blank(claimed) }
    invariant every pin: Int {
      if field.first_pin <= pin < field.first_pin + item {
        claimed.get(pin) is some(signals)
          and signals
            == ((old claimed).get(pin) else []) + [field.signal_path(pin - field.first_pin)]
      } else {
        claimed.get(pin) == (old claimed).get(pin)
      }
    }

    claimed.get_or_insert(field.first_pin + item, []).push(field.signal_path(item))
  }
}
