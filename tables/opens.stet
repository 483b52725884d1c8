// Finds the pins that are open.

part of pinouts

// One row with no signal is enough, since a loose contact is only open in some runs.
fn find_opens(map: PinMap, index: Index) -> List<Int> {
  claim lists_opens(map, index.table, result)

  found_open = Set.of(index.table.filter(row => name_of(row) is none).map(row => row.pin))
  var pins = List<Int>()
  for pin in 1..map.pin_count() + 1 {
    // The prover finds this by itself, but only after a long search.
    invariant every done: Int {
      pins.has(done) == (done < pin and shows_open(map, index.table, done))
    }

    if map.is_spare(pin) { continue }
    if found_open.has(pin) or not index.names_on.has(pin) { pins.push(pin) }
  }

  pins
}
