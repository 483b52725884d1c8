// The code finds faults in a table's two indexes, where a net's name is one entry. The claims
// describe them by the signals that each pin reaches. These lemmas show that the two agree.

part of pinouts

proof fn signals_of_net(map: PinMap, net: Str) {
  require map.nets.has(net)

  claim every signal: Text { map.nets[net].has(signal) == (map.net_of(signal) == net) }
  claim not map.nets[net].is_empty() and map.net_of(map.nets[net][0]) == net
}

proof fn net_of_signal(map: PinMap, signal: Str) {
  claim if map.net_of(signal) is some(net) {
    map.nets.has(net) and not map.nets.has(signal) and map.signals.has(signal)
  }
}

// A signal that the name counts as. There always is one.
spec fn example_of(map: PinMap, name: Str) -> Text {
  claim counts_as(map, name, result)

  if map.nets.has(name) { proof signals_of_net(map, name) }
  if map.nets.get(name) is some(signals) { signals[0] } else { name }
}

proof fn pins_of_signal(map: PinMap, index: Index, signal: Str) {
  claim every pin: Int {
    reaches(map, index.table, pin, signal)
      == ((not map.nets.has(signal) and is_indexed(index, pin, signal))
        or (map.net_of(signal) is some(net) and is_indexed(index, pin, net)))
  }

  claim map.net_of(signal) is none or not map.nets.has(signal)
}

spec fn is_indexed(index: Index, pin: Int, name: Str) -> Bool {
  index.pins_on.get(name) is some(pins) and pins.has(pin)
}

spec fn is_set_of_pins_reaching(
  map: PinMap,
  table: [Reading],
  signal: Str,
  pins: Set<Int>,
) -> Bool {
  every pin: Int { pins.has(pin) == reaches(map, table, pin, signal) }
}

proof fn short_in_table(map: PinMap, table: [Reading], name: Str, signal: Str, pins: Set<Int>) {
  require counts_as(map, name, signal), not is_shared_label(map, signal)
  require is_set_of_pins_reaching(map, table, signal, pins)

  claim are_wrongly_joined(map, name, pins) == shows_short(map, table, signal)

  prove every pin in pins { map.expects(pin, name) == is_own(map, pin, signal) }
  prove every pin in pins {
    reaches_outsider(map, table, pin, signal) == are_kept_apart(map, pins)
  } by {
    outsider_in_set(map, pin, pins)
  }
}

// A net's signals that have no rows of their own beyond `pins` all reach just those.
proof fn net_signals_share_pins(map: PinMap, index: Index, net: Str, pins: Set<Int>) {
  require map.nets.has(net), index.pins_on.get(net) is some(its_pins) and identical(its_pins, pins)

  claim every signal: Text { map.nets[net].has(signal) == (map.net_of(signal) == net) }
  claim every signal in map.nets[net] {
    if index.is_only_on(signal, pins) {
      is_set_of_pins_reaching(map, index.table, signal, pins)
        and are_wrongly_joined(map, net, pins) == shows_short(map, index.table, signal)
    }
  } by {
    if index.is_only_on(signal, pins) { short_in_table(map, index.table, net, signal, pins) }
  }
}

proof fn outsider_in_set(map: PinMap, pin: Int, pins: Set<Int>) {
  require pins.has(pin)

  claim are_kept_apart(map, pins) == any other in pins { not are_joined(map, pin, other) }
}

// A signal that isn't a pin's own shows a short just if it also reaches a pin off that one's net.
proof fn short_at_pin(map: PinMap, table: [Reading], pin: Int, signal: Str) {
  require reaches(map, table, pin, signal), not is_own(map, pin, signal)

  claim shows_short(map, table, signal) == reaches_outsider(map, table, pin, signal)
}

spec fn is_set_of_names_on(table: [Reading], pin: Int, names: Set<Text>) -> Bool {
  every name: Text { names.has(name) == has_row(table, pin, name) }
}

proof fn reach_by_names(map: PinMap, table: [Reading], pin: Int, names: Set<Text>) {
  require is_set_of_names_on(table, pin, names)

  claim every signal: Text {
    reaches(map, table, pin, signal) == any name in names { counts_as(map, name, signal) }
  }

  claim every name in names { reaches(map, table, pin, example_of(map, name)) }
}

proof fn own_by_names(map: PinMap, table: [Reading], pin: Int, names: Set<Text>) {
  require is_set_of_names_on(table, pin, names)

  claim reaches_own(map, table, pin) == names.any(name => map.expects(pin, name))
}

proof fn miswire_in_table(
  map: PinMap,
  table: [Reading],
  pin: Int,
  names: Set<Text>,
  explained: Set<Text>,
) {
  require is_wired(table, pin), is_set_of_names_on(table, pin, names)
  require every name: Text { explained.has(name) == shorts_explain(map, table, name) }

  claim shows_miswire(map, table, pin) == is_miswired(map, pin, names, explained)

  reach_by_names(map, table, pin, names)
  own_by_names(map, table, pin, names)
  if not reaches_own(map, table, pin) {
    if table.first_where(row => row.pin == pin and name_of_spec(row) is not none) is some(row)
        and name_of_spec(row) is some(name) {
      prove names.has(name) and reaches(map, table, pin, example_of(map, name))
    }

    prove shows_miswire(map, table, pin)
    return
  }

  prove every signal: Text {
    if reaches(map, table, pin, signal) and not is_own(map, pin, signal) {
      shows_short(map, table, signal) == reaches_outsider(map, table, pin, signal)
    }
  } by {
    short_at_pin(map, table, pin, signal)
  }

  prove every name in names {
    if not map.expects(pin, name) and not shorts_explain(map, table, name) {
      shows_miswire(map, table, pin)
    }
  }

  prove every signal: Text {
    if reaches(map, table, pin, signal)
        and not is_own(map, pin, signal)
        and not shows_short(map, table, signal) {
      is_miswired(map, pin, names, explained)
    }
  } by {
    if names.keys().first_where(name => counts_as(map, name, signal)) is some(name) {
      prove names.has(name) and not map.expects(pin, name) and not shorts_explain(map, table, name)
    }
  }
}

// What a pin reaches of its own net, if it has no row with the net's name.
proof fn break_in_table(map: PinMap, table: [Reading], pin: Int, net: Str, names: Set<Text>) {
  require map.net(pin) == net, is_set_of_names_on(table, pin, names), map.nets.has(net)

  claim if names.has(net) { not shows_break(map, table, pin) }
  claim if not names.has(net) {
    lacked_by(map, table, pin, net) == map.nets[net].filter(signal => not names.has(signal))
      and reaches_own(map, table, pin) == names.any(name => map.net_of(name) == net)
  }

  prove every signal: Text {
    if map.net_of(signal) == net {
      reaches(map, table, pin, signal) == (names.has(signal) or names.has(net))
    }
  }

  if not names.has(net) {
    filter_twice(
      map.signals,
      signal => is_on(map.marks, signal, net),
      signal => not names.has(signal),
    )
  }
}

proof fn filter_twice(items: [Text], first: fn(Text) -> Bool, second: fn(Text) -> Bool) {
  claim items.filter(first).filter(second) == items.filter(item => first(item) and second(item))
}

proof fn part_in_table(map: PinMap, table: [Reading], pin: Int, names: Set<Text>, part: NetPart) {
  require map.net(pin) == part.net, map.nets.has(part.net), reaches_own(map, table, pin)
  require lacked_by(map, table, pin, part.net)
    == map.nets[part.net].filter(signal => not names.has(signal))
  require not lacked_by(map, table, pin, part.net).is_empty(), rises(part.signals)
  require every signal: Text {
    part.signals.has(signal) == (names.has(signal) and map.nets[part.net].has(signal))
  }

  claim reaches_part(map, table, pin, part)
}

proof fn only_one_part(map: PinMap, table: [Reading], pin: Int, a: NetPart, b: NetPart) {
  require reaches_part(map, table, pin, a), reaches_part(map, table, pin, b)

  claim a == b

  same_rest(map, a, b)
}

proof fn same_rest(map: PinMap, a: NetPart, b: NetPart) {
  require is_net_part(map, a), is_net_part(map, b), a.net == b.net
  require rest_of_net_spec(map, a) == rest_of_net_spec(map, b)

  claim a == b

  same_members_sorted(a.signals, b.signals, (x, y) => x < y)
}

proof fn pins_of_break(map: PinMap, table: [Reading], part: NetPart, pins: [Int]) {
  require lists_pins_with_part(map, table, part, map.pin_count() + 1, pins)

  claim map.nets.has(part.net)
  claim lists_pins_lacking(map, table, part.net, rest_of_net_spec(map, part), pins)

  prove pins.has(pins[0])
}
