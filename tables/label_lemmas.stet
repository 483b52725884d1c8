// These lemmas say what replacing a table's labels keeps, and which names it leaves.

part of pinouts

proof fn replacing_labels_keeps(map: PinMap, table: [Reading]) {
  spec rows = rows_by_path_spec(map, table)

  claim if has_known_pins(map, table) { has_known_pins(map, rows) }
  claim every pin: Int { was_found_open(rows, pin) == was_found_open(table, pin) }
  claim every pin: Int { is_wired(rows, pin) == is_wired(table, pin) }
  claim every name: Text {
    has_shared_label(map, rows, name) == has_shared_label(map, table, name)
  }

  prove rows.size == table.size
}

proof fn shared_label_is_miswire(map: PinMap, table: [Reading], row: Reading, name: Str) {
  require table.has(row), name_of_spec(row) == name
  require is_shared_label(map, name)

  claim shows_miswire(map, rows_by_path_spec(map, table), row.pin)
}

proof fn shared_labels_in_index(map: PinMap, index: Index, listed: [SharedLabel], set: Set<Text>) {
  require lists_shared_labels(map, index.table, listed)
  require every name: Text { set.has(name) == listed.any(each => each.label == name) }

  claim every name, _ in index.pins_on { set.has(name) == is_shared_label(map, name) }

  prove every name, pins in index.pins_on { has_row(index.table, pins.key_at(0), name) }
}

proof fn other_name_is_as_recorded(map: PinMap, table: [Reading], pin: Int, name: Str) {
  require reaches(map, rows_by_path_spec(map, table), pin, name), not map.signals.has(name)

  claim is_unknown_on(map, table, pin, name)
}
