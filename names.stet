// The names that a description and a table use: paths, labels, blank names and look-alike ones.
//
// A spec function that says what the function `f` returns is called `f_spec`, here and elsewhere.
// The two are written separately on purpose, so that one slip can't change both.

part of pinouts

// The path of a record's field, such as `aux.shield`. The whole connector's path is empty.
fn child_path(parent: Str, name: Str) -> Text {
  claim result.bytes == if parent == "" { name.bytes } else { parent.bytes + ['.'] + name.bytes }

  if parent.is_empty() { name } else { "{parent}.{name}" }
}

// The path of one of a field's signals, such as `data[0]` for a bus, or just the field's otherwise.
fn item_path(path: Str, bus_size: Size?, item: Int) -> Text {
  if bus_size is none { path } else { "{path}[{item}]" }
}

// Says that the name is empty, or has only spaces, tabs and line breaks.
spec fn is_blank_spec(name: Str) -> Bool {
  every byte in name.bytes { byte == ' ' or byte == '\t' or byte == '\n' or byte == '\r' }
}

fn is_blank(name: Str) -> Bool {
  claim result == is_blank_spec(name)

  name.bytes.all(byte => byte is ' ' | '\t' | '\n' | '\r')
}

// The name in a table's row. A blank one means the same as none.
spec fn name_of_spec(row: Reading) -> Text? {
  if row.signal is some(signal) and not is_blank_spec(signal) { signal } else { none }
}

fn name_of(row: Reading) -> Str? {
  claim result == name_of_spec(row)

  if row.signal is some(signal) and not is_blank(signal) { signal } else { none }
}

// A label is a path with no square brackets, an underscore for each dot, and capitals for a to z.
spec fn label_of_spec(path: Str) -> [u8] {
  opaque
  path.bytes.filter(byte => byte != '[' and byte != ']').map(label_byte)
}

spec fn label_byte(byte: u8) -> u8 {
  if byte == '.' { '_' } else if 'a' <= byte <= 'z' { byte - 'a' + 'A' } else { byte }
}

fn label_of(path: Str) -> List<u8> {
  claim result == label_of_spec(path)

  path.bytes.filter_map(byte => match byte {
    '[' | ']' => none
    '.' => '_'
    else => byte.upper_ascii()
  })
}

// Returns false if the name has a character that no label does.
fn is_spelled_like_label(name: Str) -> Bool {
  not name.bytes.any(byte => byte is 'a'..='z' | '.' | '[' | ']')
}

// The name with no spaces, tabs or line breaks, and with capitals for a to z.
spec fn folded_spec(name: Str) -> [u8] {
  opaque
  name.bytes
    .filter(byte => byte != ' ' and byte != '\t' and byte != '\n' and byte != '\r')
    .map(byte => if 'a' <= byte <= 'z' { byte - 'a' + 'A' } else { byte })
}

fn folded(name: Str) -> List<u8> {
  claim result == folded_spec(name)

  name.bytes.filter_map(byte => match byte {
    ' ' | '\t' | '\n' | '\r' => none
    else => byte.upper_ascii()
  })
}

// Says that the names differ, but only by the case of a to z, or by spaces, tabs and line breaks.
spec fn are_alike(name: Str, other: Str) -> Bool {
  name != other and folded_spec(name) == folded_spec(other)
}
