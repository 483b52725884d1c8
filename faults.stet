// Finds each kind of fault in a tester's table.

part of pinouts

// The table, looked up from each end. Neither has an entry for what reaches nothing. A net's name
// is kept as it was recorded, since a row for each of its signals would give a good net of n pins
// n * n rows.
type Index { table: [Reading], names_on: NamesOnPin, pins_on: PinsOnName }
  claim every pin: Int { @names_on.has(pin) == is_wired(@table, pin) }
  claim every pin, names in @names_on {
    every name: Text { names.has(name) == has_row(@table, pin, name) }
  }

  claim every row in @table {
    if signal_of(row) is some(name) { @pins_on.has(name) }
  }

  claim every _, pins in @pins_on { not pins.is_empty() }
  claim every name, pins in @pins_on {
    every pin: Int { pins.has(pin) == has_row(@table, pin, name) }
  }

type NamesOnPin = Map<Int, Set<Text>>
type PinsOnName = Map<Text, Set<Int>>

fn names_on_pins(table: [Reading]) -> NamesOnPin {
  claim every pin: Int { result.has(pin) == is_wired(table, pin) }
  claim every pin, names in result {
    every name: Text { names.has(name) == has_row(table, pin, name) }
  }

  var names_on = NamesOnPin()
  for at, row in table {
    invariant every pin: Int { names_on.has(pin) == is_wired(table[..at], pin) }
    invariant every pin, names in names_on {
      every name: Text { names.has(name) == has_row(table[..at], pin, name) }
    }

    if row.reached() is some(name) { names_on.get_or_insert(row.pin, Set()).add(name) }
  }

  names_on
}

fn pins_on_names(table: [Reading]) -> PinsOnName {
  claim every row in table {
    if signal_of(row) is some(name) { result.has(name) }
  }

  claim every _, pins in result { not pins.is_empty() }
  claim every name, pins in result {
    every pin: Int { pins.has(pin) == has_row(table, pin, name) }
  }

  var pins_on = PinsOnName()
  for at, row in table {
    invariant every done in table[..at] {
      if signal_of(done) is some(name) { pins_on.has(name) }
    }

    invariant every name, pins in pins_on {
      every pin: Int { pins.has(pin) == has_row(table[..at], pin, name) }
    }

    if row.reached() is some(name) { pins_on.get_or_insert(name, Set()).add(row.pin) }
  }

  pins_on
}

// One row with no signal is enough, since a loose contact is only open in some runs.
fn find_opens(map: PinMap, index: Index) -> List<Int> {
  claim lists_opens(map, index.table, result)

  found_open = Set.of(index.table.filter(row => row.reached() is none).map(row => row.pin))
  var pins = List<Int>()
  for pin in 1..map.pin_count() + 1 {
    // The prover finds this by itself, but only after a long search.
    invariant every done: Int {
      pins.has(done) == (done < pin and shows_open(map, index.table, done))
    }

    if map.is_spare(pin) { continue }
    if found_open.has(pin) or not index.names_on.has(pin) { pins.push(pin) }
  }

  pins
}

// Returns whether a row with this name belongs on the pin.
fn PinMap.expects(self, pin: Int, name: Str) -> Bool {
  claim every signal: Text {
    if counts_as(self, name, signal) { result == is_own(self, pin, signal) }
  }

  match @net(pin) {
    some(net) => name == net or @net_of(name) == net
    none => @signal(pin) == name and not @is_spare(pin)
  }
}

// Returns whether there are several pins, which aren't all on one net.
fn is_spread(map: PinMap, pins: Set<Int>) -> Bool {
  pins.size > 1
    and not (map.net(pins.key_at(0)) is some(net) and pins.all(pin => map.net(pin) == net))
}

// `pins` are those that reach a signal, and `name` counts as that signal.
fn is_short(map: PinMap, name: Str, pins: Set<Int>) -> Bool {
  is_spread(map, pins) and pins.any(pin => not map.expects(pin, name))
}

// Says that the list has the set's items, in rising order.
spec fn lists<T: Copy + Key + Ordered>(set: Set<T>, items: [T]) -> Bool {
  rises(items) and every item: T { items.has(item) == set.has(item) }
}

fn in_order<T: Copy + Key + Ordered>(set: Set<T>) -> List<T> {
  claim lists(set, result)

  set.keys().sorted()
}

type Shorts {
  groups: List<List<Int>>,
  // The signals that show those shorts, and the nets whose signals all do.
  names: Set<Text>,
}

// Says that every signal that the name counts as shows a short.
spec fn is_shorted(map: PinMap, table: [Reading], name: Str) -> Bool {
  every signal: Text {
    if counts_as(map, name, signal) { shows_short(map, table, signal) }
  }
}

fn find_shorts(map: PinMap, index: Index, shared_labels: [SharedLabel]) -> Shorts {
  spec table = index.table

  proved require lists_shared_labels(map, table, shared_labels)

  claim lists_shorts(map, table, result.groups)
  claim every name: Text { result.names.has(name) == is_shorted(map, table, name) }

  shared = Set.of(shared_labels.map(each => each.label))
  proof shared_labels_in_index(map, index, shared_labels, shared)
  prove every signal: Text {
    if shows_short(map, table, signal) {
      index.pins_on.has(filed_under(map, index, signal)) and not map.nets.has(signal)
    }
  } by {
    pins_of_signal(map, index, signal)
  }

  var groups = List<List<Int>>(), shorted = Set<Text>()
  for name, pins in index.pins_on {
    invariant every group in groups { is_real_short(map, table, group) }
    invariant every signal in shorted {
      shows_short(map, table, signal)
        and any group in groups { are_pins_on(map, table, signal, group) }
    }

    invariant every signal: Text {
      if shows_short(map, table, signal) {
        shorted.has(signal) or _rest.has(filed_under(map, index, signal))
      }
    }

    // Two pins with a shared label may each have their own wire.
    if shared.has(name) { continue }
    short = short_under(map, index, name, pins) else continue
    shorted.extend(short.signals)
    groups.push(take short.pins)
  }

  // A short shows up once for each signal that passes through it.
  sort_without_repeats(edit groups)
  prove every net, on_net in map.nets {
    is_shorted(map, table, net) == on_net.all(signal => shorted.has(signal))
  } by {
    signals_of_net(map, net)
  }

  Shorts { groups, names: with_whole_nets(map, shorted) }
}

// Adds the name of each net that has all its signals in the set.
fn with_whole_nets(map: PinMap, take signals: Set<Text>) -> Set<Text> {
  proved require every signal in signals { not map.nets.has(signal) }

  claim every name: Text {
    result.has(name)
      == if map.nets.get(name) is some(on_net) {
        on_net.all(signal => (old signals).has(signal))
      } else {
        (old signals).has(name)
      }
  }

  whole = map.nets.keys().filter(net => map.nets[net].all(signal => signals.has(signal)))
  signals.union(Set.of(whole))
}

// The name that a signal's short is looked for under. A net's signals that reach only the pins with
// the net's name are dealt with together, under that name.
spec fn filed_under(map: PinMap, index: Index, signal: Str) -> Text {
  if map.net_of(signal) is some(net)
      and index.pins_on.get(net) is some(net_pins)
      and index.is_only_on(signal, net_pins) {
    net
  } else {
    signal
  }
}

// Some signals, and the pins that they all reach.
data Short { signals: List<Text>, pins: List<Int> }

fn short_under(map: PinMap, index: Index, name: Str, pins: Set<Int>) -> Short? {
  proved require index.pins_on.get(name) is some(its_pins) and identical(its_pins, pins)
  proved require not is_shared_label(map, name)

  claim if result is some(short) {
    not short.signals.is_empty() and rises(short.pins) and every signal in short.signals {
      shows_short(map, index.table, signal) and are_pins_on(map, index.table, signal, short.pins)
    }
  }

  claim every signal: Text {
    if filed_under(map, index, signal) == name and shows_short(map, index.table, signal) {
      result is some(short) and short.signals.has(signal)
    }
  }

  if map.nets.get(name) is some(on_net) {
    signals = on_net.filter(signal => index.is_only_on(signal, pins))
    proof signals_of_net(map, name)
    prove every signal in signals {
      are_pins_of(map, index.table, signal, pins)
        and is_short(map, name, pins) == shows_short(map, index.table, signal)
    } by {
      pins_of_signal(map, index, signal)
      short_in_table(map, index.table, name, signal, pins)
    }

    if signals.is_empty() or not is_short(map, name, pins) { return none }
    return Short { signals, pins: in_order(pins) }
  }

  proof pins_of_signal(map, index, name)
  if map.net_of(name) is some(net) and index.pins_on.get(net) is some(net_pins) {
    if index.is_only_on(name, net_pins) { return none }
    all_pins = pins.union(net_pins)
    proof short_in_table(map, index.table, name, name, all_pins)
    return short_of(map, name, all_pins)
  }

  proof short_in_table(map, index.table, name, name, pins)
  short_of(map, name, pins)
}

fn short_of(map: PinMap, signal: Str, pins: Set<Int>) -> Short? {
  if is_short(map, signal, pins) { Short { signals: [signal], pins: in_order(pins) } } else { none }
}

// Returns whether every row with this name is for one of these pins.
fn Index.is_only_on(self, name: Str, pins: Set<Int>) -> Bool {
  if @pins_on.get(name) is some(its_pins) { pins.has_all(its_pins) } else { true }
}

fn sort_without_repeats(edit groups: List<List<Int>>) {
  claim every group in old groups { groups.has(group) }
  claim every group in groups { (old groups).has(group) }
  claim rises(groups)

  // The prover doesn't assume that `<` on lists is an order that can be sorted by.
  prove is_strict_weak_order(groups, (a, b) => a < b)
  groups.sort()
  groups.dedup()
}

// If a pin has a signal of its own, and each wrong one shows a short, the shorts explain them, and
// its wire is in the right place.
fn is_miswired(map: PinMap, pin: Int, names: Set<Text>, shorted: Set<Text>) -> Bool {
  not names.any(name => map.expects(pin, name))
    or names.any(name => not map.expects(pin, name) and not shorted.has(name))
}

fn find_miswires(map: PinMap, index: Index, shorted: Set<Text>) -> List<Miswire> {
  proved require has_known_pins(map, index.table)
  proved require every name: Text { shorted.has(name) == is_shorted(map, index.table, name) }

  claim lists_miswires(map, index.table, result)

  var miswired = List<Miswire>()
  for at, path in map.signals {
    invariant rises(miswired.map(each => each.pin))
    invariant every each in miswired {
      each.pin <= at
        and shows_miswire(map, index.table, each.pin)
        and is_accurate(map, index.table, each)
    }

    invariant every done in 1..at + 1 {
      if shows_miswire(map, index.table, done) { miswired.any(each => each.pin == done) }
    }

    pin = at + 1
    names = index.names_on.get(pin) else continue
    proof miswire_in_table(map, index.table, pin, names, shorted)
    proof reach_by_names(map, index.table, pin, names)
    if is_miswired(map, pin, names, shorted) {
      miswired.push(Miswire {
        pin,
        expected: map.net(pin) else path,
        found: map.signals_for(names),
        is_spare: map.is_spare(pin),
      })
    }
  }

  miswired
}

// Returns the signals that rows with these names count as, sorted.
fn PinMap.signals_for(self, names: Set<Text>) -> List<Text> {
  claim every signal: Text {
    result.has(signal) == any name in names { counts_as(self, name, signal) }
  }

  claim rises(result)

  var signals = List<Text>()
  signals.reserve(names.size)
  for name in names {
    invariant every signal: Text {
      signals.has(signal)
        == any done in names { not _rest.has(done) and counts_as(self, done, signal) }
    }

    if @nets.get(name) is some(on_net) {
      proof signals_of_net(self, name)
      signals.extend(on_net)
    } else {
      signals.push(name)
    }
  }

  signals.sort()
  signals.dedup()
  signals
}

// Some of a net's signals, sorted.
data NetPart { net: Text, signals: List<Text> }

spec fn is_net_part(map: PinMap, part: NetPart) -> Bool {
  map.nets.has(part.net)
    and rises(part.signals)
    and every signal in part.signals { map.nets[part.net].has(signal) }
}

// The net's other signals, in pin order.
spec fn rest_of_net(map: PinMap, part: NetPart) -> [Text] {
  opaque
  (map.nets.get(part.net) else []).filter(signal => not part.signals.has(signal))
}

spec fn reaches_part(map: PinMap, table: [Reading], pin: Int, part: NetPart) -> Bool {
  opaque
  is_net_part(map, part) and is_broken_at(map, table, pin, part.net, rest_of_net(map, part))
}

// Returns what a pin reaches of its net, if that's some of it but not all.
fn part_reached(map: PinMap, index: Index, pin: Int) -> NetPart? {
  claim (result is not none) == shows_break(map, index.table, pin)
  claim if result is some(part) { reaches_part(map, index.table, pin, part) }

  net = try map.net(pin)
  names = try index.names_on.get(pin)
  proof signals_of_net(map, net)
  proof break_in_table(map, index.table, pin, net, names)
  if names.has(net) or map.nets[net].all(signal => names.has(signal)) { return none }
  signals = in_order(names.filter(name => map.net_of(name) == net))
  if signals.is_empty() { return none }
  part = NetPart { net, signals }
  proof part_in_table(map, index.table, pin, names, part)
  part
}

// Says that the list has just the pins below `end` that reach this part of their net, in order.
spec fn are_pins_with(map: PinMap, table: [Reading], part: NetPart, end: Int, pins: [Int]) -> Bool {
  not pins.is_empty() and rises(pins) and every pin: Int {
    pins.has(pin) == (1 <= pin < end and reaches_part(map, table, pin, part))
  }
}

fn pins_by_part(map: PinMap, index: Index) -> Map<NetPart, List<Int>> {
  spec table = index.table

  claim every pin in 1..map.pin_count() + 1 {
    if shows_break(map, table, pin) {
      any _, pins in result { pins.has(pin) }
    }
  }

  claim every part, pins in result { are_pins_with(map, table, part, map.pin_count() + 1, pins) }
  claim first_pins_rise(result.values())

  var pins_with = Map<NetPart, List<Int>>()
  for pin in 1..map.pin_count() + 1 {
    invariant every done in 1..pin {
      every part: NetPart {
        if reaches_part(map, table, done, part) { pins_with.has(part) }
      }
    }

    invariant every done in 1..pin {
      if shows_break(map, table, done) {
        any part: NetPart { reaches_part(map, table, done, part) }
      }
    }

    invariant every part, pins in pins_with { are_pins_with(map, table, part, pin, pins) }

    reached = part_reached(map, index, pin)
    prove every part: NetPart {
      if reaches_part(map, table, pin, part) { reached == part }
    } by {
      if reached is some(its_part) { only_one_part(map, table, pin, its_part, part) }
    }

    if reached is some(part) { add_last_pin(edit pins_with, part, pin) }
  }

  pins_with
}

fn add_last_pin(edit pins_with: Map<NetPart, List<Int>>, part: NetPart, pin: Int) {
  proved require every _, pins in pins_with {
    not pins.is_empty() and rises(pins) and every earlier in pins { earlier < pin }
  }

  proved require first_pins_rise(pins_with.values())

  claim pins_with.get(part) is some(pins)
    and pins == ((old pins_with).get(part) else []) + [pin]
    and rises(pins)
  claim every other: NetPart {
    other == part or pins_with.get(other) == (old pins_with).get(other)
  }

  claim first_pins_rise(pins_with.values())

  pins_with.get_or_insert(part, []).push(pin)
}

// Pins that reach the same signals lack the same ones, so each list is worked out just once.
fn find_broken_nets(map: PinMap, index: Index) -> List<BrokenNet> {
  claim lists_broken_nets(map, index.table, result)

  pins_with = pins_by_part(map, index)
  prove every part, pins in pins_with {
    map.nets.has(part.net)
      and are_broken_pins(map, index.table, part.net, rest_of_net(map, part), pins)
  } by {
    pins_of_break(map, index.table, part, pins)
  }

  pins_with.map((part, pins) => BrokenNet { net: part.net, pins, missing: map.left_out_of(part) })
}

fn PinMap.left_out_of(self, part: NetPart) -> List<Text> {
  require @nets.has(part.net)

  claim result == rest_of_net(self, part)

  reached = Set.of(part.signals)
  @nets[part.net].filter(signal => not reached.has(signal))
}
