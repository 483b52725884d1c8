// Indexes a tester's table, so that no fault has to be found by searching its rows.

part of pinouts

// The table, looked up from each end. Neither has an entry for what reaches nothing. A net's name
// is kept as it was recorded, since a row for each of its signals would give a good net of n pins
// n * n rows.
type Index { table: [Reading], names_on: NamesOnPin, pins_on: PinsOnName }
  claim every pin: Int { @names_on.has(pin) == is_wired(@table, pin) }
  claim every pin, names in @names_on {
    every name: Text { names.has(name) == has_row(@table, pin, name) }
  }

  claim every row in @table {
    if name_of_spec(row) is some(name) { @pins_on.has(name) }
  }

  claim every _, pins in @pins_on { not pins.is_empty() }
  claim every name, pins in @pins_on {
    every pin: Int { pins.has(pin) == has_row(@table, pin, name) }
  }

type NamesOnPin = Map<Int, Set<Text>>
type PinsOnName = Map<Text, Set<Int>>

fn names_on_pins(table: [Reading]) -> NamesOnPin {
  claim every pin: Int { result.has(pin) == is_wired(table, pin) }
  claim every pin, names in result {
    every name: Text { names.has(name) == has_row(table, pin, name) }
  }

  var names_on = NamesOnPin()
  for at, row in table {
    invariant every pin: Int { names_on.has(pin) == is_wired(table[..at], pin) }
    invariant every pin, names in names_on {
      every name: Text { names.has(name) == has_row(table[..at], pin, name) }
    }

    if name_of(row) is some(name) { names_on.get_or_insert(row.pin, Set()).add(name) }
  }

  names_on
}

fn pins_on_names(table: [Reading]) -> PinsOnName {
  claim every row in table {
    if name_of_spec(row) is some(name) { result.has(name) }
  }

  claim every _, pins in result { not pins.is_empty() }
  claim every name, pins in result {
    every pin: Int { pins.has(pin) == has_row(table, pin, name) }
  }

  var pins_on = PinsOnName()
  for at, row in table {
    invariant every done in table[..at] {
      if name_of_spec(done) is some(name) { pins_on.has(name) }
    }

    invariant every name, pins in pins_on {
      every pin: Int { pins.has(pin) == has_row(table[..at], pin, name) }
    }

    if name_of(row) is some(name) { pins_on.get_or_insert(name, Set()).add(row.pin) }
  }

  pins_on
}

// Returns whether every row with this name is for one of these pins.
fn Index.is_only_on(self, name: Str, pins: Set<Int>) -> Bool {
  if @pins_on.get(name) is some(its_pins) { pins.has_all(its_pins) } else { true }
}

// Returns whether a row with this name belongs on the pin.
fn PinMap.expects(self, pin: Int, name: Str) -> Bool {
  claim every signal: Text {
    if counts_as(self, name, signal) { result == is_own(self, pin, signal) }
  }

  match @net(pin) {
    some(net) => name == net or @net_of(name) == net
    none => @signal(pin) == name and not @is_spare(pin)
  }
}
