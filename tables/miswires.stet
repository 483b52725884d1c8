// Finds the pins that are wired to a wrong signal.

part of pinouts

fn find_miswires(map: PinMap, index: Index, explained: Set<Text>) -> List<Miswire> {
  proved require has_known_pins(map, index.table)
  proved require every name: Text {
    explained.has(name) == shorts_explain(map, index.table, name)
  }

  claim lists_miswires(map, index.table, result)

  var miswired = List<Miswire>()
  for at, path in map.signals {
    invariant rises(miswired.map(each => each.pin))
    invariant every each in miswired {
      each.pin <= at
        and shows_miswire(map, index.table, each.pin)
        and is_accurate(map, index.table, each)
    }

    invariant every done in 1..at + 1 {
      if shows_miswire(map, index.table, done) { miswired.any(each => each.pin == done) }
    }

    pin = at + 1
    names = index.names_on.get(pin) else continue
    proof miswire_in_table(map, index.table, pin, names, explained)
    proof reach_by_names(map, index.table, pin, names)
    if is_miswired(map, pin, names, explained) {
      miswired.push(Miswire {
        pin,
        expected: map.net(pin) else path,
        found: map.signals_for(names),
        is_spare: map.is_spare(pin),
      })
    }
  }

  miswired
}

// If a pin has a signal of its own, and each wrong one shows a short, the shorts explain them, and
// its wire is in the right place.
fn is_miswired(map: PinMap, pin: Int, names: Set<Text>, explained: Set<Text>) -> Bool {
  not names.any(name => map.expects(pin, name))
    or names.any(name => not map.expects(pin, name) and not explained.has(name))
}

// Returns the signals that rows with these names count as, sorted.
fn PinMap.signals_for(self, names: Set<Text>) -> List<Text> {
  claim every signal: Text {
    result.has(signal) == any name in names { counts_as(self, name, signal) }
  }

  claim rises(result)

  var signals = List<Text>()
  signals.reserve(names.size)
  for name in names {
    invariant every signal: Text {
      signals.has(signal)
        == any done in names { not _rest.has(done) and counts_as(self, done, signal) }
    }

    if @nets.get(name) is some(on_net) {
      proof signals_of_net(self, name)
      signals.extend(on_net)
    } else {
      signals.push(name)
    }
  }

  signals.sort()
  signals.dedup()
  signals
}
