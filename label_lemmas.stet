// These lemmas say what replacing a table's labels keeps, and which names it leaves.

part of pinouts

proof fn same_pins(map: PinMap, table: [Reading]) {
  spec rows = rows_by_path(map, table)

  claim every row in rows {
    any recorded in table { recorded.pin == row.pin }
  }

  claim every pin: Int { was_found_open(rows, pin) == was_found_open(table, pin) }
  claim every pin: Int { is_wired(rows, pin) == is_wired(table, pin) }

  prove rows.size == table.size
}

proof fn shared_label_is_wrong(map: PinMap, table: [Reading], row: Reading, name: Str) {
  require table.has(row), signal_of(row) == name
  require is_shared_label(map, name), not is_map_name(map, name)

  claim reaches(map, rows_by_path(map, table), row.pin, name) and not is_own(map, row.pin, name)

  prove row_by_path(map, row) == row
}

proof fn other_name_is_as_recorded(map: PinMap, table: [Reading], pin: Int, name: Str) {
  require reaches(map, rows_by_path(map, table), pin, name), not map.signals.has(name)

  claim is_unknown_on(map, table, pin, name)
}

proof fn same_row(map: PinMap, paths: PathsByLabel, row: Reading) {
  require lists_labels(map, paths)

  claim row.with_path(paths) == row_by_path(map, row)

  name = signal_of(row) else return
  if paths.get(name.bytes) is some(some(path)) {
    prove gives(paths, name, path) and stands_for(map, name, path)
  }
}
