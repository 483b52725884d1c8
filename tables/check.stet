// Compares the table that a continuity tester recorded with a pin map.

part of pinouts

// The rows may come in any order, and may repeat.
pub fn PinMap.check(self, table: [Reading]) -> Report fails UnknownPin {
  spec rows = rows_by_path_spec(self, table)

  // These say when a table is rejected.
  claim fails == any row in table { row.pin < 1 or row.pin > @pin_count() }
  claim if fails UnknownPin(unknown) {
    table.first_where(row => row.pin < 1 or row.pin > @pin_count()) is some(stray)
      and unknown.pin == stray.pin
  }

  // These define a report, one field at a time.
  claim if succeeds { lists_opens(self, table, result.open) }
  claim if succeeds { lists_shorts(self, rows, result.shorts) }
  claim if succeeds { lists_miswires(self, rows, result.miswired) }
  claim if succeeds { lists_broken_nets(self, rows, result.broken_nets) }
  claim if succeeds { lists_shared_labels(self, table, result.shared_labels) }

  // The rest restate rules of NOTES.md, which have to hold however those definitions change.
  // Rule 6: a table passes just if it matches the map, and the right pins are blamed if it doesn't.
  claim if succeeds { result.is_empty() == matches(self, rows) }
  claim if succeeds { blames_wrong_signals(self, rows, result) }
  claim if succeeds { blames_missing_joins(self, rows, result) }
  claim if succeeds { blames_shared_labels(self, table, result) }
  claim if succeeds { blames_no_sound_pin(self, rows, result) }

  // Rule 7: a row with no signal makes its pin open, and is never taken for a wire.
  claim if succeeds { hides_no_open_pin(self, table, result) }
  claim if succeeds { takes_no_blank_for_a_wire(table, result) }

  // Rule 8: neither a net nor a shared label makes a short.
  claim if succeeds { takes_no_net_for_a_short(self, result) }
  claim if succeeds { takes_no_shared_label_for_a_short(self, rows, result) }

  // Rule 10: signals go by their paths.
  claim if succeeds { names_signals_by_path(self, table, result) }

  if table.first_where(row => @signal(row.pin) is none) is some(row) {
    fail UnknownPin { pin: row.pin }
  }

  proof replacing_labels_keeps(self, table)
  report = if table.any(row => @may_have_label(row)) {
    owners = @owners_by_label()
    find_faults(self, rows_by_path(self, table, owners), find_shared_labels(self, table, owners))
  } else {
    // A table with no labels is neither copied nor slowed down by working out the map's.
    find_faults(self, table, [])
  }

  proof rules_follow(self, table, report)
  report
}

// Each label that stands for a path has already been replaced in `rows`.
fn find_faults(map: PinMap, rows: [Reading], take shared_labels: List<SharedLabel>) -> Report {
  proved require has_known_pins(map, rows), lists_shared_labels(map, rows, shared_labels)

  claim lists_opens(map, rows, result.open)
  claim lists_shorts(map, rows, result.shorts)
  claim lists_miswires(map, rows, result.miswired)
  claim lists_broken_nets(map, rows, result.broken_nets)
  claim result.shared_labels == old shared_labels

  index = Index { table: rows, names_on: names_on_pins(rows), pins_on: pins_on_names(rows) }
  shorts = find_shorts(map, index, shared_labels)
  Report {
    open: find_opens(map, index),
    shorts: shorts.pin_groups,
    miswired: find_miswires(map, index, shorts.explained),
    broken_nets: find_broken_nets(map, index),
    shared_labels,
  }
}
