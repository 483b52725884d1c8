// Finds each kind of fault in a tester's table.

part of pinouts

// The table, looked up from each end. Neither has an entry for what reaches nothing. A net's name
// is kept as it was recorded, since a row for each of its signals would give a good net of n pins
// n * n rows.
type Index { table: [Reading], names_on: NamesOnPin, pins_on: PinsOnName }
  claim every pin: Int { @names_on.has(pin) == is_wired(@table, pin) }
  claim every pin, names in @names_on {
    every name: Text { names.has(name) == has_row(@table, pin, name) }
  }

  claim every row in @table {
    if signal_of(row) is some(name) { @pins_on.has(name) }
  }

  claim every name, pins in @pins_on {
    every pin: Int { pins.has(pin) == has_row(@table, pin, name) }
  }

type NamesOnPin = Map<Int, Set<Text>>
type PinsOnName = Map<Text, Set<Int>>

fn names_on_pins(table: [Reading]) -> NamesOnPin {
  claim every pin: Int { result.has(pin) == is_wired(table, pin) }
  claim every pin, names in result {
    every name: Text { names.has(name) == has_row(table, pin, name) }
  }

  var names_on = NamesOnPin()
  for at, row in table {
    invariant every pin: Int { names_on.has(pin) == is_wired(table[..at], pin) }
    invariant every pin, names in names_on {
      every name: Text { names.has(name) == has_row(table[..at], pin, name) }
    }

    if row.reached() is some(name) { names_on.get_or_insert(row.pin, Set()).add(name) }
  }

  names_on
}

fn pins_on_names(table: [Reading]) -> PinsOnName {
  claim every row in table {
    if signal_of(row) is some(name) { result.has(name) }
  }

  claim every name, pins in result {
    every pin: Int { pins.has(pin) == has_row(table, pin, name) }
  }

  var pins_on = PinsOnName()
  for at, row in table {
    invariant every done in table[..at] {
      if signal_of(done) is some(name) { pins_on.has(name) }
    }

    invariant every name, pins in pins_on {
      every pin: Int { pins.has(pin) == has_row(table[..at], pin, name) }
    }

    if row.reached() is some(name) { pins_on.get_or_insert(name, Set()).add(row.pin) }
  }

  pins_on
}

// One row with no signal is enough, since a loose contact is only open in some runs.
fn find_opens(map: PinMap, index: Index) -> List<Int> {
  claim every pin: Int {
    result.has(pin)
      == (1 <= pin <= map.pin_count()
        and not map.is_spare(pin)
        and (was_found_open(index.table, pin) or not is_wired(index.table, pin)))
  }

  claim rises(result)

  found_open = Set.of(index.table.filter(row => row.reached() is none).map(row => row.pin))
  var pins = List<Int>()
  for pin in 1..map.pin_count() + 1 {
    if map.is_spare(pin) { continue }
    if found_open.has(pin) or not index.names_on.has(pin) { pins.push(pin) }
  }

  pins
}

// Returns whether a row with this name belongs on the pin.
fn PinMap.expects(self, pin: Int, name: Str) -> Bool {
  claim every signal: Text {
    if counts_as(self, name, signal) { result == is_own(self, pin, signal) }
  }

  match @net(pin) {
    some(net) => name == net or @net_of(name) == net
    none => @signal(pin) == name and not @is_spare(pin)
  }
}

// The pins that reach a signal are a short if there are several, it isn't the own signal of them
// all, and they aren't all on one net. `name` is one that counts as the signal.
fn is_short(map: PinMap, name: Str, pins: Set<Int>) -> Bool {
  pins.size > 1
    and pins.any(pin => not map.expects(pin, name))
    and not (map.net(pins.key_at(0)) is some(net) and pins.all(pin => map.net(pin) == net))
}

// Says that the list has the set's items, in rising order.
spec fn lists<T: Copy + Key + Ordered>(set: Set<T>, items: [T]) -> Bool {
  rises(items) and every item: T { items.has(item) == set.has(item) }
}

fn in_order<T: Copy + Key + Ordered>(set: Set<T>) -> List<T> {
  claim lists(set, result)

  set.keys().sorted()
}

type Shorts {
  groups: List<List<Int>> = [],
  // The signals that show those shorts, and the nets whose signals all do.
  names: Set<Text> = Set(),
}

fn Shorts.add(edit self, signals: [Text], pins: Set<Int>) {
  @groups.push(in_order(pins))
  @names.extend(signals)
}

spec fn is_real_short(map: PinMap, table: [Reading], pins: [Int]) -> Bool {
  rises(pins) and any signal: Text {
    shows_short(map, table, signal) and are_pins_on(map, table, signal, pins)
  }
}

// Says that every signal that the name counts as shows a short.
spec fn is_shorted(map: PinMap, table: [Reading], name: Str) -> Bool {
  every signal: Text {
    if counts_as(map, name, signal) { shows_short(map, table, signal) }
  }
}

fn find_shorts(map: PinMap, index: Index) -> Shorts {
  claim every signal: Text {
    if shows_short(map, index.table, signal) {
      any pins in result.groups { are_pins_on(map, index.table, signal, pins) }
    }
  }

  claim every pins in result.groups { is_real_short(map, index.table, pins) }
  claim every name: Text { result.names.has(name) == is_shorted(map, index.table, name) }
  claim rises(result.groups)

  var shorts = Shorts {}
  for name, pins in index.pins_on {
    if map.nets.get(name) is some(signals) {
      // The net's signals that reach just these pins are dealt with together.
      alike = signals.filter(signal => index.is_only_on(signal, pins))
      if not alike.is_empty() and is_short(map, name, pins) { shorts.add(alike, pins) }
    } else if map.net_of(name) is some(net) and index.pins_on.get(net) is some(net_pins) {
      if index.is_only_on(name, net_pins) { continue }
      all_pins = pins.union(net_pins)
      if is_short(map, name, all_pins) { shorts.add([name], all_pins) }
    } else if is_short(map, name, pins) {
      shorts.add([name], pins)
    }
  }

  for net, signals in map.nets {
    if signals.all(signal => shorts.names.has(signal)) { shorts.names.add(net) }
  }

  // A short shows up once for each signal that passes through it.
  sort_without_repeats(edit shorts.groups)
  shorts
}

// Returns whether every row with this name is for one of these pins.
fn Index.is_only_on(self, name: Str, pins: Set<Int>) -> Bool {
  if @pins_on.get(name) is some(its_pins) { pins.has_all(its_pins) } else { true }
}

fn sort_without_repeats(edit groups: List<List<Int>>) {
  claim every group in old groups { groups.has(group) }
  claim every group in groups { (old groups).has(group) }
  claim rises(groups)

  // The prover doesn't assume that `<` on lists is an order that can be sorted by.
  prove is_strict_weak_order(groups, (a, b) => a < b)
  groups.sort()
  groups.dedup()
}

// If a pin has a signal of its own, and each wrong one shows a short, the shorts explain them, and
// its wire is in the right place.
fn is_miswired(map: PinMap, pin: Int, names: Set<Text>, shorted: Set<Text>) -> Bool {
  not names.any(name => map.expects(pin, name))
    or names.any(name => not map.expects(pin, name) and not shorted.has(name))
}

fn find_miswires(map: PinMap, index: Index, shorted: Set<Text>) -> List<Miswire> {
  proved require every name: Text { shorted.has(name) == is_shorted(map, index.table, name) }

  claim every pin in 1..map.pin_count() + 1 {
    if shows_miswire(map, index.table, pin) { result.any(each => each.pin == pin) }
  }

  claim every each in result {
    shows_miswire(map, index.table, each.pin) and is_accurate(map, index.table, each)
  }

  claim rises(result.map(each => each.pin))

  var miswired = List<Miswire>()
  for at, path in map.signals {
    invariant every each in miswired { each.pin <= at }

    pin = at + 1
    if index.names_on.get(pin) is some(names) and is_miswired(map, pin, names, shorted) {
      miswired.push(Miswire {
        pin,
        expected: map.net(pin) else path,
        found: map.signals_for(names),
        is_spare: map.is_spare(pin),
      })
    }
  }

  miswired
}

// Returns the signals that rows with these names count as, sorted.
fn PinMap.signals_for(self, names: Set<Text>) -> List<Text> {
  claim every signal: Text {
    result.has(signal) == any name in names { counts_as(self, name, signal) }
  }

  claim rises(result)

  var signals = List<Text>()
  signals.reserve(names.size)
  for name in names {
    if @nets.get(name) is some(on_net) { signals.extend(on_net) } else { signals.push(name) }
  }

  signals.sort()
  signals.dedup()
  signals
}

fn find_broken_nets(map: PinMap, index: Index) -> List<BrokenNet> {
  claim every pin: Int {
    if shows_break(map, index.table, pin) { result.any(each => each.pins.has(pin)) }
  }

  claim every each in result { is_real_break(map, index.table, each) }
  claim rises(result.map(each => each.pins))

  // Pins that reach the same signals lack the same ones, so each list is worked out just once.
  var broken = Map<List<Text>, BrokenNet>()
  for pin in 1..map.pin_count() + 1 {
    net = map.net(pin) else continue
    names = index.names_on.get(pin) else continue
    signals = map.nets[net]
    if names.has(net) or signals.all(signal => names.has(signal)) { continue }
    reached = in_order(names.filter(name => map.net_of(name) == net))
    if reached.is_empty() { continue }
    edit entry = broken.get_or_insert_by(reached, () => {
      BrokenNet { net, pins: [], missing: signals.filter(signal => not names.has(signal)) }
    })

    entry.pins.push(pin)
  }

  broken.values()
}
