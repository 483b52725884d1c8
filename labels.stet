// Reads a tester's labels, such as DATA0, as the paths that they stand for.

part of pinouts

// The path with no square brackets, an underscore for each dot, and capitals for a to z.
spec fn label(path: Str) -> [u8] {
  opaque
  path.bytes.filter(byte => byte != '[' and byte != ']').map(label_byte)
}

spec fn label_byte(byte: u8) -> u8 {
  if byte == '.' { '_' } else if 'a' <= byte <= 'z' { byte - 'a' + 'A' } else { byte }
}

// The name is the label of this signal and no other, and isn't a path.
spec fn stands_for(map: PinMap, name: Str, path: Str) -> Bool {
  is_only_owner(map.signals, name.bytes, path) and not map.signals.has(name)
}

spec fn is_only_owner(signals: [Text], name: [u8], path: Str) -> Bool {
  signals.has(path) and every other in signals { (label(other) == name) == (other == path) }
}

spec fn is_map_name(map: PinMap, name: Str) -> Bool { map.signals.has(name) or map.nets.has(name) }

spec fn has_only_map_names(map: PinMap, table: [Reading]) -> Bool {
  every row in table {
    if signal_of(row) is some(name) { is_map_name(map, name) }
  }
}

// The name is the label of several signals, and isn't a path.
spec fn is_shared_label(map: PinMap, name: Str) -> Bool {
  not map.signals.has(name) and any first in map.signals {
    label(first) == name.bytes
      and any second in map.signals { second != first and label(second) == name.bytes }
  }
}

// The pin has a row with just this name, which stands for no path.
spec fn is_unknown_on(map: PinMap, table: [Reading], pin: Int, name: Str) -> Bool {
  has_row(table, pin, name) and not map.signals.any(path => stands_for(map, name, path))
}

spec fn row_by_path(map: PinMap, row: Reading) -> Reading {
  if signal_of(row) is some(name)
      and map.signals.first_where(path => stands_for(map, name, path)) is some(path) {
    Reading { pin: row.pin, signal: path }
  } else {
    row
  }
}

// The table with a path in place of each label that stands for one.
spec fn rows_by_path(map: PinMap, table: [Reading]) -> [Reading] {
  opaque

  // A table of paths, nets' names and rows with no signal is judged just as it was recorded.
  claim if has_only_map_names(map, table) { result == table }

  table.map(row => row_by_path(map, row))
}

fn label_of(path: Str) -> List<u8> {
  claim result == label(path)

  path.bytes.filter_map(byte => match byte {
    '[' | ']' => none
    '.' => '_'
    else => byte.upper_ascii()
  })
}

// Returns whether the row's name is spelled like a label, and isn't a net's.
fn PinMap.may_have_label(self, row: Reading) -> Bool {
  claim result or row_by_path(self, row) == row

  row.reached() is some(name)
    and not name.bytes.any(byte => byte is 'a'..='z' | '.' | '[' | ']')
    and not @nets.has(name)
}

// A label that stands for no path has none, or has no entry.
type PathsByLabel = Map<List<u8>, Text?>

spec fn lists_labels(map: PinMap, paths: PathsByLabel) -> Bool {
  every name: Text {
    every path: Text { gives(paths, name, path) == stands_for(map, name, path) }
  }
}

spec fn gives(paths: PathsByLabel, name: Str, path: Str) -> Bool {
  paths.get(name.bytes) is some(some(owner)) and owner == path
}

fn PinMap.paths_by_label(self) -> PathsByLabel {
  claim lists_labels(self, result)

  var paths = PathsByLabel()
  for at, path in @signals {
    invariant every done in @signals[..at] { paths.has(label(done)) }
    invariant every name, _ in paths {
      any done in @signals[..at] { label(done) == name }
    }

    invariant every name, owner in paths {
      every done: Text { (owner == done) == is_only_owner(@signals[..at], name, done) }
    }

    // If a shared label stood for either signal, swapping their wires wouldn't show in a table.
    edit owner = paths.get_or_insert(label_of(path), path)
    if owner != path { owner = none }
  }

  // A path keeps its meaning, even if it's also a label.
  spec all = paths
  for at, path in @signals {
    invariant every name: Text {
      paths.get(name.bytes) == if @signals[..at].has(name) { none } else { all.get(name.bytes) }
    }

    _ = paths.swap_remove(path.bytes)
  }

  paths
}

fn PinMap.replace_labels(self, table: [Reading]) -> List<Reading> {
  claim result == rows_by_path(self, table)

  paths = @paths_by_label()
  prove every row in table { row.with_path(paths) == row_by_path(self, row) } by {
    same_row(self, paths, row)
  }

  table.map(row => row.with_path(paths))
}

fn Reading.with_path(self, paths: PathsByLabel) -> Reading {
  if @reached() is some(name) and paths.get(name.bytes) is some(some(path)) {
    Reading { pin: @pin, signal: path }
  } else {
    self
  }
}
