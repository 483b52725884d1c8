// Finds the pins that reach some of their net's signals, but not all.

part of pinouts

// Some of a net's signals, sorted.
data NetPart { net: Text, signals: List<Text> }

spec fn is_net_part(map: PinMap, part: NetPart) -> Bool {
  map.nets.has(part.net)
    and rises(part.signals)
    and every signal in part.signals { map.nets[part.net].has(signal) }
}

// The net's other signals, in pin order.
spec fn rest_of_net_spec(map: PinMap, part: NetPart) -> [Text] {
  opaque
  (map.nets.get(part.net) else []).filter(signal => not part.signals.has(signal))
}

spec fn reaches_part(map: PinMap, table: [Reading], pin: Int, part: NetPart) -> Bool {
  opaque
  is_net_part(map, part) and is_broken_at(map, table, pin, part.net, rest_of_net_spec(map, part))
}

// Says that the list has just the pins below `end` that reach this part of their net, in order.
spec fn lists_pins_with_part(
  map: PinMap,
  table: [Reading],
  part: NetPart,
  end: Int,
  pins: [Int],
) -> Bool {
  not pins.is_empty() and rises(pins) and every pin: Int {
    pins.has(pin) == (1 <= pin < end and reaches_part(map, table, pin, part))
  }
}

// Pins that reach the same signals lack the same ones, so each list is worked out just once.
fn find_broken_nets(map: PinMap, index: Index) -> List<BrokenNet> {
  claim lists_broken_nets(map, index.table, result)

  pins_with = pins_by_part(map, index)
  prove every part, pins in pins_with {
    map.nets.has(part.net)
      and lists_pins_lacking(map, index.table, part.net, rest_of_net_spec(map, part), pins)
  } by {
    pins_of_break(map, index.table, part, pins)
  }

  pins_with.map((part, pins) => BrokenNet { net: part.net, pins, missing: rest_of_net(map, part) })
}

fn pins_by_part(map: PinMap, index: Index) -> Map<NetPart, List<Int>> {
  spec table = index.table

  claim every pin in 1..map.pin_count() + 1 {
    if shows_break(map, table, pin) {
      any _, pins in result { pins.has(pin) }
    }
  }

  claim every part, pins in result {
    lists_pins_with_part(map, table, part, map.pin_count() + 1, pins)
  }

  claim first_pins_rise(result.values())

  var pins_with = Map<NetPart, List<Int>>()
  for pin in 1..map.pin_count() + 1 {
    invariant every done in 1..pin {
      every part: NetPart {
        if reaches_part(map, table, done, part) { pins_with.has(part) }
      }
    }

    invariant every done in 1..pin {
      if shows_break(map, table, done) {
        any part: NetPart { reaches_part(map, table, done, part) }
      }
    }

    invariant every part, pins in pins_with { lists_pins_with_part(map, table, part, pin, pins) }

    reached = part_reached(map, index, pin)
    prove every part: NetPart {
      if reaches_part(map, table, pin, part) { reached == part }
    } by {
      if reached is some(its_part) { only_one_part(map, table, pin, its_part, part) }
    }

    if reached is some(part) { add_last_pin(edit pins_with, part, pin) }
  }

  pins_with
}

// Returns what a pin reaches of its net, if that's some of it but not all.
fn part_reached(map: PinMap, index: Index, pin: Int) -> NetPart? {
  claim (result is not none) == shows_break(map, index.table, pin)
  claim if result is some(part) { reaches_part(map, index.table, pin, part) }

  net = try map.net(pin)
  names = try index.names_on.get(pin)
  proof signals_of_net(map, net)
  proof break_in_table(map, index.table, pin, net, names)
  if names.has(net) or map.nets[net].all(signal => names.has(signal)) { return none }
  signals = in_order(names.filter(name => map.net_of(name) == net))
  if signals.is_empty() { return none }
  part = NetPart { net, signals }
  proof part_in_table(map, index.table, pin, names, part)
  part
}

fn add_last_pin(edit pins_with: Map<NetPart, List<Int>>, part: NetPart, pin: Int) {
  proved require every _, pins in pins_with {
    not pins.is_empty() and rises(pins) and every earlier in pins { earlier < pin }
  }

  proved require first_pins_rise(pins_with.values())

  claim pins_with.get(part) is some(pins)
    and pins == ((old pins_with).get(part) else []) + [pin]
    and rises(pins)
  claim every other: NetPart {
    other == part or pins_with.get(other) == (old pins_with).get(other)
  }

  claim first_pins_rise(pins_with.values())

  pins_with.get_or_insert(part, []).push(pin)
}

fn rest_of_net(map: PinMap, part: NetPart) -> List<Text> {
  require map.nets.has(part.net)

  claim result == rest_of_net_spec(map, part)

  reached = Set.of(part.signals)
  map.nets[part.net].filter(signal => not reached.has(signal))
}
