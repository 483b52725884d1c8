// Finds the groups of pins that are shorted.

part of pinouts

// Some signals, and the pins that they all reach.
data Short { signals: List<Text>, pins: List<Int> }

// Says that there are signals, which all show a short between just these pins.
spec fn describes_short(map: PinMap, table: [Reading], short: Short) -> Bool {
  not short.signals.is_empty() and rises(short.pins) and every signal in short.signals {
    shows_short(map, table, signal) and lists_pins_reaching(map, table, signal, short.pins)
  }
}

// What the rest of a report needs to know of all the shorts.
type ShortSummary {
  pin_groups: List<List<Int>>,
  // The signals that show those shorts, and the nets whose signals all do. A short explains why a
  // pin has such a name, so that needn't be a miswire too.
  explained: Set<Text>,
}

// Says that every signal that the name counts as shows a short.
spec fn shorts_explain(map: PinMap, table: [Reading], name: Str) -> Bool {
  every signal: Text {
    if counts_as(map, name, signal) { shows_short(map, table, signal) }
  }
}

fn find_shorts(map: PinMap, index: Index, shared_labels: [SharedLabel]) -> ShortSummary {
  spec table = index.table

  proved require lists_shared_labels(map, table, shared_labels)

  claim lists_shorts(map, table, result.pin_groups)
  claim every name: Text {
    result.explained.has(name) == shorts_explain(map, table, name)
  }

  shared = Set.of(shared_labels.map(each => each.label))
  proof shared_labels_in_index(map, index, shared_labels, shared)
  prove every signal: Text {
    if shows_short(map, table, signal) {
      index.pins_on.has(filed_under(map, index, signal)) and not map.nets.has(signal)
    }
  } by {
    pins_of_signal(map, index, signal)
  }

  var groups = List<List<Int>>(), shorted = Set<Text>()
  for name, pins in index.pins_on {
    invariant every group in groups { lists_pins_of_a_short(map, table, group) }
    invariant every signal in shorted {
      shows_short(map, table, signal)
        and any group in groups { lists_pins_reaching(map, table, signal, group) }
    }

    invariant every signal: Text {
      if shows_short(map, table, signal) {
        shorted.has(signal) or _rest.has(filed_under(map, index, signal))
      }
    }

    // Two pins with a shared label may each have their own wire.
    if shared.has(name) { continue }
    short = short_under(map, index, name, pins) else continue
    shorted.extend(short.signals)
    groups.push(take short.pins)
  }

  // A short shows up once for each signal that passes through it.
  sort_without_repeats(edit groups)

  // The prover finds this by itself, but only after a long search.
  prove every signal: Text {
    if shows_short(map, table, signal) {
      any group in groups { lists_pins_reaching(map, table, signal, group) }
    }
  }

  prove every net, on_net in map.nets {
    shorts_explain(map, table, net) == on_net.all(signal => shorted.has(signal))
  } by {
    signals_of_net(map, net)
  }

  ShortSummary { pin_groups: groups, explained: with_whole_nets(map, shorted) }
}

// The name that a signal's short is looked for under. A net's signals that reach only the pins with
// the net's name are dealt with together, under that name.
spec fn filed_under(map: PinMap, index: Index, signal: Str) -> Text {
  if map.net_of(signal) is some(net)
      and index.pins_on.get(net) is some(net_pins)
      and index.is_only_on(signal, net_pins) {
    net
  } else {
    signal
  }
}

// Returns the short of the signals that are filed under this name, whose rows are for `pins`.
fn short_under(map: PinMap, index: Index, name: Str, pins: Set<Int>) -> Short? {
  proved require index.pins_on.get(name) is some(its_pins) and identical(its_pins, pins)
  proved require not is_shared_label(map, name)

  claim if result is some(short) { describes_short(map, index.table, short) }
  claim every signal: Text {
    if filed_under(map, index, signal) == name and shows_short(map, index.table, signal) {
      result is some(short) and short.signals.has(signal)
    }
  }

  // A net's name stands for its signals that reach no other pins, so they're all judged at once.
  if map.nets.get(name) is some(on_net) {
    proof net_signals_share_pins(map, index, name, pins)
    signals = on_net.filter(signal => index.is_only_on(signal, pins))
    if signals.is_empty() or not are_wrongly_joined(map, name, pins) { return none }
    return Short { signals, pins: in_order(pins) }
  }

  // A net's signal also reaches each pin that has the net's name. If it reaches no others, it's
  // filed under that name, and not its own.
  proof pins_of_signal(map, index, name)
  if map.net_of(name) is some(net) and index.pins_on.get(net) is some(net_pins) {
    if index.is_only_on(name, net_pins) { return none }
    all_pins = pins.union(net_pins)
    proof short_in_table(map, index.table, name, name, all_pins)
    return short_of_signal(map, name, all_pins)
  }

  // Any other signal reaches just the pins that have its own name.
  proof short_in_table(map, index.table, name, name, pins)
  short_of_signal(map, name, pins)
}

fn short_of_signal(map: PinMap, signal: Str, pins: Set<Int>) -> Short? {
  if are_wrongly_joined(map, signal, pins) {
    Short { signals: [signal], pins: in_order(pins) }
  } else {
    none
  }
}

// `pins` are all those that reach some signal, and `name` counts as that signal.
fn are_wrongly_joined(map: PinMap, name: Str, pins: Set<Int>) -> Bool {
  are_kept_apart(map, pins) and pins.any(pin => not map.expects(pin, name))
}

// Returns whether the map keeps some of these pins apart: there are several, and not all on one
// net.
fn are_kept_apart(map: PinMap, pins: Set<Int>) -> Bool {
  pins.size > 1
    and not (map.net(pins.key_at(0)) is some(net) and pins.all(pin => map.net(pin) == net))
}

// Adds the name of each net that has all its signals in the set.
fn with_whole_nets(map: PinMap, take signals: Set<Text>) -> Set<Text> {
  proved require every signal in signals { not map.nets.has(signal) }

  claim every name: Text {
    result.has(name)
      == if map.nets.get(name) is some(on_net) {
        on_net.all(signal => (old signals).has(signal))
      } else {
        (old signals).has(name)
      }
  }

  whole = map.nets.keys().filter(net => map.nets[net].all(signal => signals.has(signal)))
  signals.union(Set.of(whole))
}
