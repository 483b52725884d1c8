// Reads a tester's labels, such as DATA0, as the paths that they stand for.

part of pinouts

fn label_of(path: Str) -> List<u8> {
  path.bytes.filter_map(byte => match byte {
    '[' | ']' => none
    '.' => '_'
    else => byte.upper_ascii()
  })
}

// Returns whether the row's name is spelled like a label, and isn't a net's.
fn PinMap.may_have_label(self, row: Reading) -> Bool {
  row.reached() is some(name)
    and not name.bytes.any(byte => byte is 'a'..='z' | '.' | '[' | ']')
    and not @nets.has(name)
}

// A label that stands for no path has none, or has no entry.
type PathsByLabel = Map<List<u8>, Text?>

fn PinMap.paths_by_label(self) -> PathsByLabel {
  var paths = PathsByLabel()
  for path in @signals {
    // If a shared label stood for either signal, swapping their wires wouldn't show in a table.
    edit owner = paths.get_or_insert(label_of(path), path)
    if owner != path { owner = none }
  }

  // A path or a net's name keeps its meaning, even if it's also a label.
  for path in @signals { _ = paths.swap_remove(path.bytes) }
  for net, _ in @nets { _ = paths.swap_remove(net.bytes) }
  paths
}

// Returns the table with a path in place of each label that stands for one.
fn PinMap.replace_labels(self, table: [Reading]) -> List<Reading> {
  paths = @paths_by_label()
  table.map(row => {
    if row.reached() is some(name) and paths.get(name.bytes) is some(some(path)) {
      Reading { pin: row.pin, signal: path }
    } else {
      row
    }
  })
}
