// A test can't generate types, so this script writes a program that declares many, and runs it.
// Each connector starts from the map that it should have, and its rules are written to fit that.
// A third of them also get stray rules, which aren't ranges, and ranges on their buses' sizes.
// Their refusals have to list just the strays, and the ranges that a bus doesn't meet. Another
// third get marks, which have to show on just the signals that they cover.

import exec
import io
import random

const connector_count = 180
const max_depth = 5
const integers: List<Text> = ["Int", "Size", "i8", "i16", "i32", "i128", "u8", "u16", "u32", "u64"]

const huge_numbers: List<Text> = [
  "0xffff_ffff_ffff_ffff", "9223372036854775808", "0o1777777777777777777777",
]

// The names repeat at every level, and some start with others, so a mix-up would show.
const names: List<Text> = ["a", "ab", "data", "data2"]

// A connector stops growing at this many pins, so that all its bounds fit in an i8.
const enough_pins = 60

// These are marks: "spare", and the names of nets. A connector can't have both of `alike_nets`.
const all_marks: List<Text> = ["spare", "GND", "AGND", "Gnd"]
const alike_nets: List<Text> = ["GND", "Gnd"]

type Writer {
  rng: random.Rng,
  declarations: List<Text> = [],
  // The map of the connector that's being written.
  paths: List<Text> = [],
  has_strays: Bool = false,
  has_marks: Bool = false,
  // The marks on the field that's being written and on those around it, outermost first.
  covering: List<Text> = [],
  // The different marks that cover each of `paths`.
  marks: List<List<Text>> = [],
  // What its refusal should say of each mistake.
  complaints: List<Text> = [],
}

fn Writer.next_name(self) -> Text { "T{@declarations.size}" }

// Declares a type, such as `type T7 = Int`, and returns its name.
fn Writer.declare(edit self, keyword: Str, definition: Str) -> Text {
  name = @next_name()
  @declarations.push("{keyword} {name} {definition}")
  name
}

// Returns one of the ways to say that `name` is from `low` to `high`.
fn Writer.range_rule(edit self, name: Str, low: Int, high: Int) -> Text {
  match @rng.below(4) {
    0 if low == high => "{name} == {low}"
    1 => "{low - 1} < {name} < {high + 1}"
    2 => "{name} <= {high} and {name} >= {low}"
    else => "{low} <= {name} <= {high}"
  }
}

// The same for a number of this type, perhaps with looser bounds too, which may not fit in an Int.
fn Writer.integer_rule(edit self, integer: Str, name: Str, low: Int, high: Int) -> Text {
  var bounds = [@range_rule(name, low, high)].list()
  if @rng.chance(0.2) { bounds.push(@range_rule(name, low, high + 2)) }
  if integer is "u64" | "i128" and @rng.chance(0.5) {
    huge = huge_numbers[@rng.below(huge_numbers.size)]
    bounds.push(if @rng.chance(0.5) { "{name} <= {huge}" } else { "{huge} > {name}" })
    if integer == "i128" and @rng.chance(0.5) { bounds.push("{name} > -{huge}") }
  }

  @rng.shuffle(edit bounds)
  bounds.join(" and ")
}

fn Writer.integer(edit self) -> Text { integers[@rng.below(integers.size)] }

// Declares an integer type that allows the numbers from `low` to `high`.
fn Writer.ranged(edit self, low: Int, high: Int) -> Text {
  integer = @integer()
  rule = @integer_rule(integer, "it", low, high)
  match @rng.below(3) {
    0 => @declare("type", "= {integer} where {rule}")
    // Stet doesn't allow a rule on a distinct Size.
    1 if integer != "Size" => @declare("type", "= distinct {integer} where {rule}")
    else => {
      wider_rule = @integer_rule(integer, "it", low, high + 2)
      wider = @declare("type", "= {integer} where {wider_rule}")
      @declare("type", "= {wider} where it <= {high}")
    }
  }
}

fn Writer.wants_stray(edit self) -> Bool { @has_strays and @rng.chance(0.15) }

// Returns a rule about `name` that isn't a range, and that the refusal should put at `path`.
fn Writer.stray_rule(edit self, name: Str, path: Str) -> Text {
  call = "holds({name}, {@complaints.size})"
  rule = match @rng.below(3) {
    0 => "not {call}"
    1 => "{call} or holds({name}, -1)"
    else => call
  }

  @complaints.push("{path} has the rule `{rule}`, which isn't a range")
  rule
}

// Returns the type for the value at `path`, perhaps inside named types that have stray rules.
fn Writer.with_strays(edit self, inner: Str, path: Str) -> Text {
  var outer = Text(inner)
  while @wants_stray() {
    rule = @stray_rule("it", path)
    outer = @declare("type", "= {outer} where {rule}")
  }

  outer
}

// Gives a signal the next pin, and returns that.
fn Writer.assign(edit self, path: Str) -> Int {
  @paths.push(path)
  @marks.push(Set.of(@covering).keys())
  @paths.size
}

// Perhaps returns a mark for a field. It's usually the same as one that covers the field already.
fn Writer.pick_mark(edit self) -> Text? {
  if not @has_marks or @rng.chance(0.7) { return none }
  if not @covering.is_empty() and @rng.chance(0.9) { return @covering[0] }
  all_marks[@rng.below(all_marks.size)]
}

fn Writer.complain_of_marks(edit self) {
  var nets = Map<Text, List<Text>>()
  for at, marks in @marks {
    words = marks.map(mark => if mark == "spare" { "as spare" } else { "as on net \"{mark}\"" })
    if words.size > 1 {
      all_but_last = words[..words.size - 1].join(", ")
      @complaints.push("{@paths[at]} is marked {all_but_last} and {words[words.size - 1]}")
    }

    for mark in marks { nets.get_or_insert(mark, []).push(@paths[at]) }
  }

  for name, paths in nets {
    if name != "spare" and paths is [path] {
      @complaints.push("net \"{name}\" has just one signal, {path}")
    }

    if alike_nets.has(name) and alike_nets.all(net => nets.has(net)) {
      @complaints.push("net \"{name}\" differs from another only by case or spaces")
    }
  }
}

// Returns a type for the field at `path`, with records at most `depth` levels deep.
// allow(may-not-terminate): `depth` falls with each record or tuple, and none is written at 0.
fn Writer.field_type(edit self, path: Str, depth: Int) -> Text {
  may_nest = depth > 0 and @paths.size < enough_pins
  inner = match @rng.below(if may_nest { 8 } else { 2 }) {
    0 => {
      pin = @assign(path)
      @ranged(pin, pin)
    }
    1 => @bus(path)
    2 => @tuple("{path}.", depth - 1)
    else => @record("{path}.", depth - 1)
  }

  @with_strays(inner, path)
}

fn Writer.bus(edit self, path: Str) -> Text {
  // Some buses are long enough for an index of two digits.
  size = 1 + @rng.below(if @paths.size < enough_pins { 12 } else { 2 })
  first = @paths.size + 1
  for item in 0..size { _ = @assign("{path}[{item}]") }
  last = if @rng.chance(0.5) { first } else { @paths.size }
  item = @ranged(first, last)
  array = "[{@with_strays(item, path)}; {size}]"
  if not @wants_stray() { return array }
  rule = @size_rule("it", path, size)
  @declare("type", "= {array} where {rule}")
}

// Returns a range on the size of the bus `name`, which the bus may or may not meet.
fn Writer.size_rule(edit self, name: Str, path: Str, size: Int) -> Text {
  low = size - 1 + @rng.below(3)
  high = low + @rng.below(2)
  rule = @range_rule("{name}.size", low, high)
  if not (low <= size <= high) {
    items = size.with_noun("item", "items")
    @complaints.push("{path} has the rule `{rule}`, which doesn't allow a bus of {items}")
  }

  rule
}

// The second item gets its pins first, so the pins' order isn't that of the declarations.
fn Writer.tuple(edit self, prefix: Str, depth: Int) -> Text {
  second = @field_type("{prefix}1", depth)
  first = @field_type("{prefix}0", depth)
  "({first}, {second})"
}

// The parts of a record that's being written.
type Draft {
  fields: List<Text> = [],
  rules: List<Text> = [],
  // What its line for `Signals` says.
  notes: List<Text> = [],
  // The buses whose sizes the record will put a range on.
  bus_sizes: Map<Text, Int> = Map(),
}

fn Writer.record(edit self, prefix: Str, depth: Int) -> Text {
  var draft = Draft {}
  field_count = 1 + @rng.below(names.size)
  field_names = @rng.sample(names, field_count)
  outer_marks = @covering.size
  for name in field_names {
    if @pick_mark() is some(mark) {
      @covering.push(mark)
      draft.add_note(name, mark)
    }

    @add_field(edit draft, name, "{prefix}{name}", depth)
    @covering.truncate(outer_marks)
  }

  own_path = if prefix.is_empty() { @next_name() } else { Text(prefix.trim_suffix(".")) }
  @add_doubtful_rules(edit draft, field_names, own_path)
  @declare_record(draft)
}

fn Draft.add_note(edit self, name: Str, mark: Str) {
  @notes.push(if mark == "spare" { "{name} as :spare" } else { "{name} as :net(\"{mark}\")" })
}

fn Writer.add_field(edit self, edit draft: Draft, name: Str, path: Str, depth: Int) {
  if @wants_stray() {
    pins_before = @paths.size
    draft.fields.push("{name}: {@bus(path)}")
    draft.bus_sizes[name] = @paths.size - pins_before
  } else if @rng.chance(0.6) {
    var field = "{name}: {@field_type(path, depth)}"
    if @wants_stray() { field.add(" where {@stray_rule("it", path)}") }
    draft.fields.push(field)
  } else {
    @add_signal(edit draft, name, path)
  }
}

// Adds one signal, whose pin is given on the field, on the record, or partly on each.
fn Writer.add_signal(edit self, edit draft: Draft, name: Str, path: Str) {
  pin = @assign(path)
  integer = @integer()
  match @rng.below(3) {
    0 => draft.fields.push("{name}: {integer} where {@integer_rule(integer, "it", pin, pin)}")
    1 => {
      draft.fields.push("{name}: {integer}")
      draft.rules.push(@integer_rule(integer, name, pin, pin))
    }
    else => {
      draft.fields.push("{name}: {@ranged(pin, pin + 2)}")
      draft.rules.push("{name} <= {pin}")
    }
  }
}

// Adds the rules that may get the record at `path` refused: strays, and ranges on buses' sizes.
fn Writer.add_doubtful_rules(edit self, edit draft: Draft, field_names: [Text], path: Str) {
  for name, size in draft.bus_sizes { draft.rules.push(@size_rule(name, path, size)) }
  for name in field_names {
    if @wants_stray() {
      draft.rules.insert(@rng.below(draft.rules.size + 1), @stray_rule(name, path))
    }
  }
}

// Declares the record with its fields in any order, and returns its name.
fn Writer.declare_record(edit self, take draft: Draft) -> Text {
  @rng.shuffle(edit draft.fields)
  where_clause = if draft.rules.is_empty() { "" } else { " where {draft.rules.join(", ")}" }
  record = @declare("data", "\{ {draft.fields.join(", ")} }{where_clause}")
  if not draft.notes.is_empty() {
    @declarations.push("{record} is pinouts.Signals \{ {draft.notes.join(", ")} }")
  }

  record
}

// The program's first lines. It prints a refusal's complaints sorted, one on each line.
const preamble = """
  import pinouts

  fn holds<T>(_value: T, number: Int) -> Bool \{ number >= 0 }

  fn complaints<T: pinouts.Signals>(pin_count: Size) -> Text \{
    _ = pinouts.derive<T>(pin_count) catch refusal \{
      return "\{refusal}".split_text("; ").map(each => Text(each)).sorted().join("\\n")
    }

    "accepted"
  }
  """

fn main() -> u8 {
  var writer = Writer { rng: random.new(1) }, prints = "", expected = List<Text>()
  for count in 0..connector_count {
    writer.paths.clear()
    writer.complaints.clear()
    writer.marks.clear()
    third = count * 3 / connector_count
    writer.has_strays = third == 1
    writer.has_marks = third == 2
    connector = writer.record("", max_depth)
    writer.complain_of_marks()
    prints.add("  Console.print(\"{connector}\")\n")
    expected.push(connector)
    if not writer.complaints.is_empty() {
      prints.add("  Console.print(complaints<{connector}>({writer.paths.size}))\n")
      expected += writer.complaints.sorted()
      continue
    }

    writer.declarations.push(
      "{connector} is pinouts.Connector \{ pin_count = {writer.paths.size} }"
    )
    prints.add("  Console.print(\"\{pinouts.pin_map<{connector}>()}\")\n")
    for at, path in writer.paths {
      mark_suffix = match writer.marks[at].first() {
        none => ""
        some("spare") => " (spare)"
        some(net) => " (net {net})"
      }

      expected.push("{at + 1}: {path}{mark_suffix}")
    }
  }

  io.make_folders("tmp/generated_types")
  io.save(
    "tmp/generated_types/main.stet",
    "{preamble}\n\n{writer.declarations.join("\n")}\n\nfn main() \{\n{prints}}\n",
  )

  printed = exec.output("stet run tmp/generated_types/main.stet")
  lines = printed.lines()
  for at in 0..max(lines.size, expected.size) {
    got = lines.get(at) else "nothing"
    wanted = expected.get(at) else "nothing"
    if got != wanted {
      Console.print("line {at + 1} of what tmp/generated_types prints is {got}, and not {wanted}")
      return 1
    }
  }

  0
}
