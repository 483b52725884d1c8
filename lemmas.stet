// The code finds faults in a table's two indexes, and the claims describe them in its rows. These
// lemmas show that the two agree.

part of pinouts

proof fn short_in_table(map: PinMap, table: [Reading], signal: Str, pins: Set<Int>) {
  require every pin: Int { pins.has(pin) == reaches(table, pin, signal) }

  claim is_short(map, signal, pins) == shows_short(map, table, signal)

  prove every row in table {
    if signal_of(row) == signal { pins.has(row.pin) }
  }
}

proof fn shared_in_table(table: [Reading], pin: Int, signal: Str, pins: Set<Int>) {
  require pins.has(pin), every other: Int { pins.has(other) == reaches(table, other, signal) }

  claim (pins.size > 1) == reaches_another(table, pin, signal)

  // If the set has one pin, every row for the signal is for that one.
  spec keys = pins.keys()
  if pins.size <= 1 {
    prove every row in table {
      if signal_of(row) == signal {
        pins.has(row.pin) and keys.has(row.pin) and row.pin == keys[0]
      }
    }
  }
}

proof fn miswire_in_table(
  map: PinMap,
  table: [Reading],
  pin: Int,
  signals_on: SignalsOnPin,
  pins_on: PinsOnSignal,
) {
  require signals_on.has(pin) == is_wired(table, pin)
  require if signals_on.get(pin) is some(found) {
    every signal: Text { found.has(signal) == reaches(table, pin, signal) }
  }

  require every row in table {
    if signal_of(row) is some(signal) { pins_on.has(signal) }
  }

  require every signal, pins in pins_on {
    every other: Int { pins.has(other) == reaches(table, other, signal) }
  }

  claim shows_miswire(map, table, pin)
    == (map.signal(pin) is some(own)
      and signals_on.get(pin) is some(found)
      and is_miswired(own, found, pins_on))

  if signals_on.get(pin) is some(found) {
    prove every signal in found {
      is_shared(signal, pins_on) == reaches_another(table, pin, signal)
    } by {
      shared_in_table(table, pin, signal, pins_on[signal])
    }
  }
}
