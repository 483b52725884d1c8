// Puts maps, refusals and reports into words.

part of pinouts

// A line for each pin, such as "3: data[0]" or "5: nc (spare)".
pub PinMap is Shown {
  fn text(self) -> Text {
    List.filled_by(@signals.size, at => "{at + 1}: {@describe(@signals[at])}").join("\n")
  }
}

fn PinMap.describe(self, signal: Str) -> Text {
  match @marks.get(signal) {
    none => signal
    some(:spare) => "{signal} (spare)"
    some(:net(name)) => "{signal} (net {name})"
  }
}

pub Refusal is Shown {
  fn text(self) -> Text { @messages().join("; ") }
}

// Returns a sentence for each mistake. The unassigned pins share one.
fn Refusal.messages(self) -> List<Text> {
  var messages = @bad_rules.map(rule => rule.message()) + @bad_fields.map(field => field.message())
  messages += @conflicts.map(conflict => conflict.message()) + @bad_nets.map(net => net.message())
  for each in @shared {
    messages.push("pin {each.pin} is claimed by {listed(each.signals)}")
  }

  for each in @out_of_range {
    messages.push("the connector has no pin {each.pin} for {listed(each.signals)}")
  }

  if not @unassigned.is_empty() {
    messages.push("no signal is assigned to {listed_pins(@unassigned)}")
  }

  messages
}

fn BadRule.message(self) -> Text {
  fault = match @problem {
    :not_a_range => "isn't a range"
    :wrong_size(size) => "doesn't allow a bus of {size.with_noun("item", "items")}"
  }

  "{@path} has the rule `{@source}`, which {fault}"
}

fn BadField.message(self) -> Text {
  match @problem {
    :no_single_pin =>
      "{@path} needs a range rule that allows one pin number, such as `where it == 1`"
    :no_run_of_pins(size) => "the items of {@path} need a range rule that gives its first pin, or exactly its {size.with_noun("pin", "pins")}"
    :compound_items => "the items of {@path} have to be integers, since each takes one pin"
    :not_a_record => "a connector is a record, and not a bare integer"
  }
}

fn MarkConflict.message(self) -> Text {
  marks = @marks.map(mark => match mark {
    :spare => "as spare"
    :net(name) => "as on {quoted_net(name)}"
  })

  "{@signal} is marked {listed(marks)}"
}

fn BadNet.message(self) -> Text {
  fault = match @problem {
    :one_signal(path) => "has just one signal, {path}"
    :blank_name => "has a blank name"
    :name_is_a_path => "has the same name as a signal"
    :name_is_a_label => "has the same name as a signal's label"
    :name_is_like_another => "differs from another only by case or spaces"
  }

  "{quoted_net(@name)} {fault}"
}

// A refusal quotes a net's name, since the mistake may be a stray space in it.
fn quoted_net(name: Str) -> Text { "net {quoted(name)}" }

// A line for each fault, or "no faults".
pub Report is Shown {
  fn text(self) -> Text {
    if @is_empty() { return "no faults" }
    opens = @open.map(pin => "pin {pin} is open")
    shorts = @shorts.map(pins => "{listed_pins(pins)} are shorted")
    miswires = @miswired.map(miswire => miswire.message())
    breaks = @broken_nets.map(net => net.message())
    (opens + shorts + miswires + breaks + @shared_labels.map(each => each.message())).join("\n")
  }
}

fn Miswire.message(self) -> Text {
  // These names come from the tester, so they may have stray spaces or line breaks.
  found = listed(@found.map(signal => quoted(signal)))
  purpose = if @is_spare { "is spare" } else { "should carry {@expected}" }
  "pin {@pin} {purpose}, but is wired to {found}"
}

fn BrokenNet.message(self) -> Text {
  verb = if @pins.size == 1 { "doesn't" } else { "don't" }
  "net {@net} is broken: {listed_pins(@pins)} {verb} reach {listed(@missing)}"
}

fn SharedLabel.message(self) -> Text {
  "the label {quoted(@label)} is shared by {listed(@signals)}, so their rows need paths"
}

pub UnknownPin is Shown {
  fn text(self) -> Text { "the table has pin {@pin}, which the connector doesn't" }
}

// Writes the name as a JSON string that has only the characters from the space to `~`. Any other
// might be invisible, or look like one of those.
fn quoted(name: Str) -> Text {
  as_json = json.quote(name)
  if as_json.bytes.all(byte => byte <= '~') { return as_json }
  var text = ""
  for unit in as_json.to_utf16() {
    if unit <= '~' { text.push(u8(unit)) } else { text.add("\\u{unit.hex(4)}") }
  }

  text
}

// Writes "pin 1", or "pins 1, 2 and 3".
fn listed_pins(pins: [Int]) -> Text {
  "{if pins.size == 1 { "pin" } else { "pins" }} {listed(pins.map(pin => "{pin}"))}"
}

// Writes "a", "a and b", or "a, b and c".
fn listed(words: [Text]) -> Text {
  if words.size <= 2 { return words.join(" and ") }
  "{words[..words.size - 1].join(", ")} and {words[words.size - 1]}"
}
