// Lays a connector's fields out on its pins, or says why they don't fit.

part of pinouts

// A signal takes one pin, and a bus takes one for each item.
spec fn takes(field: Field, pin: Int) -> Bool {
  match field.bus_size {
    none => pin == field.first_pin
    some(size) => field.first_pin <= pin < field.first_pin + size
  }
}

spec fn takers(fields: [Field], pin: Int) -> Int { fields.count(field => takes(field, pin)) }

// The paths of the signals that claim the pin, in the order that they're declared.
spec fn claimants(fields: [Field], pin: Int) -> [Text] {
  claim result.size == takers(fields, pin)

  fields.filter(field => takes(field, pin)).map(field => field.signal_path(pin - field.first_pin))
}

spec fn pins_rise(claimed: [ClaimedPin]) -> Bool {
  every later in 0..claimed.size {
    every earlier in 0..later { claimed[earlier].pin < claimed[later].pin }
  }
}

fn lay_out(found: Findings, pin_count: Size) -> PinMap fails Refusal {
  claim succeeds
    == (found.bad_rules.is_empty()
      and found.bad_fields.is_empty()
      and marks_fit(found)
      and every pin: Int {
        takers(found.fields, pin) == if 1 <= pin <= pin_count { 1 } else { 0 }
      })

  claim if succeeds { result.pin_count() == pin_count }

  // Each signal is on the pin that it asked for, so a bus is consecutive and in item order.
  claim if succeeds {
    every field in found.fields {
      every item in 0..(field.bus_size else 1) {
        result.signal(field.first_pin + item) == field.signal_path(item)
      }
    }
  }

  // Each pin has the mark that covers its signal, and no other.
  claim if succeeds {
    every at, signal in result.signals {
      result.is_spare(at + 1) == covers(found.markings, :spare, signal) and every net: Text {
        (result.net(at + 1) == net) == covers(found.markings, :net(net), signal)
      }
    }
  }

  claim if fails Refusal(refusal) { lists_conflicts(found.markings, refusal.conflicts) }
  claim if fails Refusal(refusal) {
    every bad: BadNet { refusal.bad_nets.has(bad) == is_bad_net(found, bad) }
  }

  claim if fails Refusal(refusal) {
    refusal.bad_rules == found.bad_rules and refusal.bad_fields == found.bad_fields
  }

  claim if fails Refusal(refusal) {
    every pin: Int {
      refusal.unassigned.has(pin) == (1 <= pin <= pin_count and takers(found.fields, pin) == 0)
    }
  }

  claim if fails Refusal(refusal) {
    every pin: Int {
      refusal.shared.any(each => each.pin == pin) == (takers(found.fields, pin) > 1)
    }
  }

  claim if fails Refusal(refusal) {
    every pin: Int {
      refusal.out_of_range.any(each => each.pin == pin)
        == (not (1 <= pin <= pin_count) and takers(found.fields, pin) > 0)
    }
  }

  claim if fails Refusal(refusal) {
    every each in refusal.shared + refusal.out_of_range {
      each.signals == claimants(found.fields, each.pin)
    }
  }

  claim if fails Refusal(refusal) {
    pins_rise(refusal.shared) and pins_rise(refusal.out_of_range) and rises(refusal.unassigned)
  }

  claimed = signals_by_pin(found.fields)
  refusal = Refusal {
    bad_rules: found.bad_rules,
    bad_fields: found.bad_fields,
    conflicts: find_conflicts(found.markings),
    bad_nets: find_bad_nets(found),
    shared: shared_pins(claimed),
    out_of_range: out_of_range_pins(claimed, pin_count),
    unassigned: missing_pins(claimed, pin_count),
  }

  // A pin is only listed as shared if it really is, so a good description isn't refused.
  prove if refusal.shared.first() is some(each) { takers(found.fields, each.pin) > 1 }
  proof fit_by_lists(found, refusal.conflicts, refusal.bad_nets)
  if not refusal.is_empty() { fail refusal }

  prove every pin, signals in claimed { 1 <= pin <= pin_count and signals.size == 1 }
  prove every field in found.fields {
    every item in 0..(field.bus_size else 1) {
      takes(field, field.first_pin + item)
        and claimed.get(field.first_pin + item) is some(signals)
        and signals[0] == field.signal_path(item)
    }
  }

  signals = List.filled_by(pin_count, at => claimed[at + 1][0])
  marks = marks_of(signals, found.markings)
  nets = nets_of(signals, marks)
  proof net_names_fit(found, signals, marks, nets)
  PinMap { signals, marks, nets }
}

// The paths of the signals that claim each pin. A pin that none claims has no entry.
type SignalsByPin = Map<Int, List<Text>>

spec fn has_no_blank(claimed: SignalsByPin) -> Bool {
  every _, signals in claimed {
    every signal in signals { not is_blank_spec(signal) }
  }
}

fn signals_by_pin(fields: [Field]) -> SignalsByPin {
  claim every pin: Int { result.has(pin) == (takers(fields, pin) > 0) }
  claim every pin, signals in result { signals == claimants(fields, pin) }
  claim has_no_blank(result)

  var claimed = SignalsByPin()
  for at, field in fields {
    invariant every pin: Int { claimed.has(pin) == (takers(fields[..at], pin) > 0) }
    invariant every pin, signals in claimed { signals == claimants(fields[..at], pin) }
    invariant has_no_blank(claimed)

    add_signals(edit claimed, field)
  }

  claimed
}

fn add_signals(edit claimed: SignalsByPin, field: Field) {
  claim every pin: Int {
    if takes(field, pin) {
      claimed.get(pin) is some(signals)
        and signals == ((old claimed).get(pin) else []) + [field.signal_path(pin - field.first_pin)]
    } else {
      claimed.get(pin) == (old claimed).get(pin)
    }
  }

  claim if has_no_blank(old claimed) { has_no_blank(claimed) }

  for item in 0..(field.bus_size else 1) {
    invariant if has_no_blank(old claimed) { has_no_blank(claimed) }
    invariant every pin: Int {
      if field.first_pin <= pin < field.first_pin + item {
        claimed.get(pin) is some(signals)
          and signals
            == ((old claimed).get(pin) else []) + [field.signal_path(pin - field.first_pin)]
      } else {
        claimed.get(pin) == (old claimed).get(pin)
      }
    }

    claimed.get_or_insert(field.first_pin + item, []).push(field.signal_path(item))
  }
}

fn shared_pins(claimed: SignalsByPin) -> List<ClaimedPin> {
  claim every pin, signals in claimed {
    if signals.size > 1 { result.any(each => each.pin == pin) }
  }

  claim every each in result {
    claimed.get(each.pin) == each.signals and each.signals.size > 1
  }

  claim pins_rise(result)

  in_pin_order(claimed).filter(each => each.signals.size > 1)
}

fn out_of_range_pins(claimed: SignalsByPin, pin_count: Size) -> List<ClaimedPin> {
  claim every pin, _ in claimed { 1 <= pin <= pin_count or result.any(each => each.pin == pin) }
  claim every each in result {
    claimed.get(each.pin) == each.signals and not (1 <= each.pin <= pin_count)
  }

  claim pins_rise(result)

  in_pin_order(claimed).filter(each => not (1 <= each.pin <= pin_count))
}

fn in_pin_order(claimed: SignalsByPin) -> List<ClaimedPin> {
  claim every pin, _ in claimed { result.any(each => each.pin == pin) }
  claim every each in result { claimed.get(each.pin) == each.signals }
  claim pins_rise(result)

  claimed.keys().sorted().map(pin => ClaimedPin { pin, signals: claimed[pin] })
}

// Returns the connector's pins that have no entry.
fn missing_pins(claimed: SignalsByPin, pin_count: Size) -> List<Int> {
  claim every pin: Int {
    result.has(pin) == (1 <= pin <= pin_count and not claimed.has(pin))
  }

  claim rises(result)

  var pins = List<Int>()
  for pin in 1..pin_count + 1 {
    if not claimed.has(pin) { pins.push(pin) }
  }

  pins
}
