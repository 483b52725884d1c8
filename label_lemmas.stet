// These lemmas say what replacing a table's labels keeps, and which names it leaves.

part of pinouts

proof fn same_pins(map: PinMap, table: [Reading]) {
  spec rows = rows_by_path(map, table)

  claim every row in rows {
    any recorded in table { recorded.pin == row.pin }
  }

  claim every pin: Int { was_found_open(rows, pin) == was_found_open(table, pin) }
  claim every pin: Int { is_wired(rows, pin) == is_wired(table, pin) }

  prove rows.size == table.size
}

proof fn shared_label_is_miswire(map: PinMap, table: [Reading], row: Reading, name: Str) {
  require table.has(row), signal_of(row) == name
  require is_shared_label(map, name)

  claim shows_miswire(map, rows_by_path(map, table), row.pin)
}

proof fn miswired_if_shared(map: PinMap, table: [Reading], shared: Set<Text>, miswired: [Miswire]) {
  require every name: Text { shared.has(name) == has_shared_label(map, table, name) }
  require every pin: Int {
    miswired.any(each => each.pin == pin) == shows_miswire(map, rows_by_path(map, table), pin)
  }

  claim shared.is_empty() or not miswired.is_empty()

  if shared.is_empty() { return }
  name = shared.key_at(0)
  if table.first_where(row => signal_of(row) == name) is some(row) {
    shared_label_is_miswire(map, table, row, name)
  }
}

proof fn shared_labels_in_index(map: PinMap, table: [Reading], index: Index, shared: Set<Text>) {
  require index.table == rows_by_path(map, table)
  require every name: Text { shared.has(name) == has_shared_label(map, table, name) }

  claim every name, _ in index.pins_on { shared.has(name) == is_shared_label(map, name) }

  prove every name, pins in index.pins_on { has_row(index.table, pins.key_at(0), name) }
}

proof fn other_name_is_as_recorded(map: PinMap, table: [Reading], pin: Int, name: Str) {
  require reaches(map, rows_by_path(map, table), pin, name), not map.signals.has(name)

  claim is_unknown_on(map, table, pin, name)
}
