// Reads a tester's labels, such as DATA0, as the paths that they stand for.

part of pinouts

// The signals that have this label, in pin order. A path keeps its meaning, so it's no one's label.
spec fn owners_of(map: PinMap, name: Str) -> [Text] {
  opaque

  claim every path in result { map.signals.has(path) }
  claim if is_map_name(map, name) { result.is_empty() }

  if map.signals.has(name) {
    []
  } else {
    map.signals.filter(path => label_of_spec(path) == name.bytes)
  }
}

spec fn is_shared_label(map: PinMap, name: Str) -> Bool { owners_of(map, name).size > 1 }

spec fn is_map_name(map: PinMap, name: Str) -> Bool { map.signals.has(name) or map.nets.has(name) }

spec fn has_only_map_names(map: PinMap, table: [Reading]) -> Bool {
  every row in table {
    if name_of_spec(row) is some(name) { is_map_name(map, name) }
  }
}

spec fn row_by_path_spec(map: PinMap, row: Reading) -> Reading {
  if name_of_spec(row) is some(name) and owners_of(map, name) is [path] {
    Reading { pin: row.pin, signal: path }
  } else {
    row
  }
}

// The table with a path in place of each label that stands for one.
spec fn rows_by_path_spec(map: PinMap, table: [Reading]) -> [Reading] {
  opaque

  // A table of paths, nets' names and rows with no signal is judged just as it was recorded.
  claim if has_only_map_names(map, table) { result == table }

  table.map(row => row_by_path_spec(map, row))
}

// Returns whether the row's name is spelled like a label, and isn't a net's.
fn PinMap.may_have_label(self, row: Reading) -> Bool {
  claim if name_of_spec(row) is some(name) { result or owners_of(self, name).is_empty() }

  name_of(row) is some(name) and is_spelled_like_label(name) and not @nets.has(name)
}

// The paths of the signals that have each label, in pin order.
type OwnersByLabel = Map<List<u8>, List<Text>>

// Says that `owners` is right about every name that the table has.
spec fn lists_owners(map: PinMap, table: [Reading], owners: OwnersByLabel) -> Bool {
  every row in table {
    if name_of_spec(row) is some(name) { (owners.get(name.bytes) else []) == owners_of(map, name) }
  }
}

fn PinMap.owners_by_label(self) -> OwnersByLabel {
  claim every name: Text { (result.get(name.bytes) else []) == owners_of(self, name) }

  var owners = @signals.group_by(label_of)

  // A path keeps its meaning, even if it's also a label.
  spec all = owners
  for at, path in @signals {
    invariant every name: Text {
      owners.get(name.bytes) == if @signals[..at].has(name) { none } else { all.get(name.bytes) }
    }

    _ = owners.swap_remove(path.bytes)
  }

  owners
}

// If a shared label stood for either signal, swapping their wires wouldn't show in a table.
fn row_by_path(row: Reading, owners: OwnersByLabel) -> Reading {
  if name_of(row) is some(name) and owners.get(name.bytes) is some([path]) {
    Reading { pin: row.pin, signal: path }
  } else {
    row
  }
}

fn rows_by_path(map: PinMap, table: [Reading], owners: OwnersByLabel) -> List<Reading> {
  proved require lists_owners(map, table, owners)

  claim result == rows_by_path_spec(map, table)

  prove every row in table { row_by_path(row, owners) == row_by_path_spec(map, row) }
  table.map(row => row_by_path(row, owners))
}

fn shared_labels_in(map: PinMap, table: [Reading], owners: OwnersByLabel) -> Set<Text> {
  proved require lists_owners(map, table, owners)

  claim every name: Text { result.has(name) == has_shared_label(map, table, name) }

  var labels = Set<Text>()
  for at, row in table {
    invariant every name: Text { labels.has(name) == has_shared_label(map, table[..at], name) }

    if name_of(row) is some(name) and owners.get(name.bytes) is some([_, _, ..]) {
      labels.add(name)
    }
  }

  labels
}

fn find_shared_labels(map: PinMap, table: [Reading], owners: OwnersByLabel) -> List<SharedLabel> {
  proved require lists_owners(map, table, owners)

  claim lists_shared_labels(map, table, result)

  labels = in_order(shared_labels_in(map, table, owners))
  labels.map(name => SharedLabel { label: name, signals: owners[name.bytes] })
}
