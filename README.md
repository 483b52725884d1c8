# pinouts

This is a Stet package for harness builders and board designers. You describe a connector as a record type, and the package derives its pin map, which says what signal each pin should carry. A mistake in the description, such as two signals on one pin, stops the build. You can then check the table that a continuity tester recorded against the map, to find the pins that are open, shorted or wired to the wrong signal.

## Deriving a map and checking a table

Add the package to your project with `stet add PATH/TO/THIS/FOLDER harness/pinouts`. Then save this program as sensor.stet, and run it with `stet run sensor.stet`.

```stet
import harness/pinouts { Reading }

type DataPin = Int where 3 <= it <= 4

// Each field is a signal, and its rule gives its pin. An array is a bus, with a pin for each item.
data Sensor { power: Int where it == 1, ground: Int where it == 2, data: [DataPin; 2] }

Sensor is pinouts.Connector { pin_count = 4 }

fn main() {
  map = pinouts.pin_map<Sensor>()
  Console.print("{map}\n")

  // Each row says that the tester found continuity between a pin and a signal's wire.
  report = map.check([
    Reading { pin: 1, signal: "ground" },
    Reading { pin: 2, signal: none },
    Reading { pin: 3, signal: "data[0]" },
    Reading { pin: 3, signal: "data[1]" },
    Reading { pin: 4, signal: "data[0]" },
    Reading { pin: 4, signal: "data[1]" },
  ])

  Console.print("{report}")
}
```

It prints the map, and then a line for each fault:

```text
1: power
2: ground
3: data[0]
4: data[1]

pin 2 is open
pins 3 and 4 are shorted
pin 1 should carry power, but is wired to "ground"
```

A good harness gets a report that `is_empty()`, and prints as "no faults". If `ground` said `it == 1`, the build would stop at the `Connector` line with this message:

    pin 1 is claimed by power and ground; no signal is assigned to pin 2

There's a longer example in demo/main.stet.

## Describing a connector

Each signal has a *path*, which is its name in maps, tables and reports. A field can be any of these:

| Field | Its pins | Its signals' paths |
|-|-|-|
| `power: Int where it == 1` | The one number that its range rules allow. Any integer type will do | `power` |
| `data: [DataPin; 2]` | One for each item, in order. The items' rule gives either exactly those pins, or just the first, as in `it == 3` | `data[0]`, `data[1]` |
| `serial: Serial`, a record or a tuple | Its own fields' pins, numbered on the whole connector | `serial.transmit`, or `serial.0` |

A rule can be on the field, on a named type, or on the record that has the field. It has to be a *range*, which uses `==`, `<`, `<=`, `>` or `>=` with numbers or simple constants. Any other rule is refused, as [Limits on rules](#limits-on-rules) explains. A field is refused if its ranges would leave its pins a guess, and so is a pin outside 1 to `pin_count`.

If the record has private fields, or one that isn't a signal, add a line for `Signals`:

```stet
Sensor is pinouts.Signals {
  may read
  skip part_number
}
```

## Checking a table

A table is a list that has a `Reading` for each pin and signal that have continuity, in any order. Reading the tester's own file is left to you. A row names a signal by its path, its [label](#labels) or its [net](#spare-pins-and-nets). Names are compared exactly, with no trimming, and any other name is a wrong signal. A pin that reaches nothing has no row, or a row whose signal is `none`. A signal that's empty, or has only spaces, tabs and line breaks, means the same as `none`.

**Turn your tester's word for an open pin into `none`.** The package takes "OPEN" or "NC" for the name of a wire, so two pins that both have that word are called shorted and miswired, and not open.

**Check each run by itself.** A table that joins several runs shows a loose contact only if a run recorded a row with no signal. Otherwise a good run's rows hide it.

A `Report` has a list for each kind of fault:
- `open` has the pins that have no row, or any row whose signal is `none`. Such a pin's other rows still count toward shorts and miswires. A spare pin is never open.
- `shorts` has each group of pins that reach the same signal, unless they're all on one net. A shared label makes no short.
- `miswired` has the pins that reach other signals and none of their own, or reach an extra one that no other pin off their net does. That includes a spare pin that reaches anything, and any pin that has a shared label.
- `broken_nets` has the pins that reach some of their net's signals but not all. Those that lack the same signals share an entry.
- `shared_labels` has each label in the table that several signals share, with all those signals.

## Spare pins and nets

A record's line for `Signals` can *mark* a field as spare, or as on a *net*, which is a group of pins that are joined on purpose.

```stet
import harness/pinouts { Reading }

type GroundPin = Int where 1 <= it <= 2

data Aux { shield: Int where it == 4 }
data Power { ground: [GroundPin; 2], sda: Int where it == 3, aux: Aux, nc: Int where it == 5 }

Aux is pinouts.Signals { shield as :net("GND") }
Power is pinouts.Signals { ground as :net("GND"), nc as :spare }
Power is pinouts.Connector { pin_count = 5 }

fn main() {
  map = pinouts.pin_map<Power>()
  report = map.check([
    Reading { pin: 1, signal: "GND" },
    Reading { pin: 2, signal: "GND" },
    Reading { pin: 3, signal: "sda" },
    Reading { pin: 4, signal: "aux.shield" },
  ])

  Console.print("{map}\n{report}")
}
```

This prints:

```text
1: ground[0] (net GND)
2: ground[1] (net GND)
3: sda
4: aux.shield (net GND)
5: nc (spare)
net GND is broken: pin 4 doesn't reach ground[0] and ground[1]
```

A spare pin has no signal of its own, and should reach nothing. A net's pin should reach every signal of its net, and all of those are its own. A row with a net's name counts, on any pin, as one row for each of the net's signals.

A mark on a bus, a tuple or an inner record covers every signal in it, and each of those still needs a pin of its own. A line can mark a field once, and a tuple's items can't be marked one by one.

**A record that's used twice shares its nets between both uses,** since a net's name means the same net throughout the connector. Say that a channel's record puts its bus `ret` on the net "RET", and a connector has that record as both `left` and `right`. Then `left.ret` and `right.ret` are one net, so a harness that keeps them apart gets "net RET is broken", and one that bridges them passes. To keep them apart, give each channel a record of its own, with a different name for its net.

A description is refused if it has any of these mistakes:
- A net has just one signal.
- A net's name is blank, or is also the path or label of any signal, on that net or not. So a signal `gnd` rules out a net "GND", but a bus `gnd` doesn't, since its labels are `GND0` and so on.
- Two nets' names differ only by the case of the letters a to z, or by spaces, tabs and line breaks anywhere in them, as "GND", "Gnd" and "G ND" do.
- A signal is covered by two different marks. The same mark twice is fine.

**Other misspellings aren't caught,** unless they leave a net with one signal. A net's name may have any characters, as in "µC_GND". So "GDN" on a bus makes a net of its own, and so does "GND" with a no-break space after it. A harness with no join between that bus and GND then passes.

## Labels

A row can give a signal's *label* in place of its path. A label is the path with the letters a to z made capitals, each dot changed to an underscore, and the square brackets dropped:

| Path | Label |
|-|-|
| `sda` | `SDA` |
| `data[0]` | `DATA0` |
| `aux.shield` | `AUX_SHIELD` |
| `serial.0` | `SERIAL_0` |

A row with a label counts as one with that path, on any pin, and one table can mix labels, paths and nets' names. Reports name signals by their paths. Spare signals and a net's signals have labels, but a net's name has none. A label is compared exactly, so `Data0` and `DATA00` are wrong signals.

In two cases, a signal's rows have to give its path:
- **Another signal has the same label,** as `data[0]` and `data0` do. A table couldn't show that their wires were swapped, so the label counts as neither. It makes no short, but each pin that has it is miswired, even if the pin also reaches its own signal. The report ends with a line for each such label, as in `the label "DATA0" is shared by data[0] and data0, so their rows need paths`.
- **Its label is also another signal's path,** as `10` is for `1[0]` in a long tuple. That name still means the other signal.

## Calls

| Call | What it does |
|-|-|
| `pin_map<C>()` | It returns the `PinMap` of a type that has a `Connector` line. |
| `derive<T>(pin_count)` | It returns the map of a type that needs no such line. A mistake doesn't stop the build, but makes the call fail with a `Refusal`, which lists `bad_rules`, `bad_fields`, `conflicts` between marks, `bad_nets`, and `shared`, `out_of_range` and `unassigned` pins. |
| `map.signal(pin)`, `map.pin_count()` | They return the path on a pin, if there's such a pin, and the number of pins. |
| `map.is_spare(pin)`, `map.net(pin)` | They return whether a pin is spare, and the name of its net, if it has one. |
| `map.check(table)` | It returns a `Report`. If a row's pin isn't on the connector, it fails with `UnknownPin`, which names the first such pin. |

Maps, refusals and reports can all be printed. Where the text quotes a name, it's a JSON string with an escape for each character outside the space to `~`, so sda with a no-break space after it shows as `"sda\u00a0"`. The data keeps each name as it was given.

## What's proved

Stet's compiler proves these rules for every input. They're about the data in maps, refusals and reports. Their printed text is only tested.

### Descriptions

The package first walks your type, to collect its fields, rules and marks. **That walk is only tested,** so these rules are proved for whatever it collected.

These hold of rules and fields:
- A rule is refused exactly when the walk found no range in it, or it's a range on a bus's size that the bus doesn't meet. It's quoted as it was written. The ranges beside a bad rule still count.
- Each signal or bus either gets its pins, or is refused as a bad field.
- No pin is guessed. A signal's ranges have to allow just its pin, and a bus's have to allow just its pins, or just its first.
- A field whose ranges do that is never a bad field, so long as the lowest number that they allow is from 0 to 2^56.

These hold of maps:
- A description is accepted exactly when no rule, field or net is bad, no signal has two different marks, each pin from 1 to the count is claimed once, and no other pin is claimed.
- An accepted map has that many pins, with each signal on the pin that it claimed.
- A bus of n items has n consecutive pins, in item order. Item i's path is the bus's with `[i]` after it.
- A pin is spare, or on a net, exactly when its signal has that mark.
- No path is blank, and no net's name is blank, a path or a label.
- No two nets' names differ only by case or spaces.

These hold of refusals:
- A refusal lists exactly the bad rules and bad fields.
- It lists exactly the signals that have different marks, each with all of its marks.
- It lists exactly the nets that have one signal, a blank name, a signal's path or label for a name, or a name that differs from another net's only by case or spaces.
- It lists exactly the shared, out-of-range and unassigned pins, each in rising order with no repeats. A shared or out-of-range pin comes with just the signals that claim it, in the order of their fields.

### Tables

These say how a row is read:
- A blank signal counts as none, and a net's name counts as each of that net's signals.
- A label counts as its signal's path, unless it's also another signal's label, or a path. Every other name stays as it was recorded.
- A table is rejected exactly when it has a pin that the connector doesn't, and `UnknownPin` names the first such pin.

In the rules below, a pin "reaches" the signals that its rows count as. **For two kinds of label, that isn't what the tester measured:**
- One that's also another signal's path is read as that path.
- Any other that two signals share is read as a wrong signal, so its pin is miswired even in a good harness.

These hold of the report as a whole:
- It's empty exactly when each spare pin reaches nothing, and each other pin reaches all its own signals and no others, and was never found open. A pin was found open if it has a row with no signal.
- It lists every pin that reaches a wrong signal, or lacks one of its net's.
- It never lists a good pin. That's one that reaches all its own signals and no others, shares them with no pin off its net, and was never found open.
- It never calls a pin shorted or miswired if all that pin's rows are blank.

These define each kind of fault:
- A pin is open exactly when it isn't spare, and it has no row or was found open.
- The pins that reach one signal are a short exactly when there are at least two, they aren't all on one net, and at least one of them shouldn't carry it. A shared label never makes a short.
- A pin is miswired exactly when it has a shared label, or reaches a wrong signal and none of its own, or reaches a wrong one that no other pin off its net does. Its entry has the pin's net or else its path, whether it's spare, and just the signals that it reaches.
- A pin is listed under a broken net exactly when it reaches some of its net's signals but not all. Its entry has that net, just the signals that it lacks, and every pin that lacks the same ones.
- A report lists just the shared labels that the table has, sorted, each with all its signals in pin order.

These hold of names and their order:
- A report names the connector's signals by their paths. A name that counts as none of them is given as it was recorded.
- No list has repeats. Pins are in rising order, and a miswire's signals are sorted as text. Broken nets go by their lowest pins, and their missing signals are in pin order.

No index, lookup or sum in the package's own code can go out of range.

## What's only tested

- The walk of a type is only tested. It visits every field in order, collects its rules, reads a range from a rule's text, reads an array's size, gives each signal a path of its own, and passes marks down. Besides fixed types, test/generated_types.stet writes 180 connectors, with nested records, tuples, buses and marks. It compares each one's map with the map that it was written from, or its refusal with the bad rules and marks that were put in it.
- Tests show that a type is a compile error if it contains itself, or has a field that can't be a signal.
- Tests show which `problem` a bad field is given, and that a net is refused for having a bad field's path or label as its name.
- The order of a refusal's conflicts and bad nets is only tested, and so is that of a conflict's marks.
- Tests show that `derive` and `pin_map` pass on what the walk found, and that a mistake stops the build.
- The printed text of maps, refusals and reports is only tested. The tests check that it leaves out no pin or signal, and that two different names never look the same when quoted.

## Limits on rules

Few descriptions run into these. Start here if a rule is refused as not being a range.

**Every rule has to be a range, at any depth.** Any other is refused, even a harmless one such as `where a < b`, since the package can't tell whether the map would contradict it. So `it == 1 or it == 2`, `it != 2` and `it is 3..=6` are refused, and so is `it == n` for a type's parameter `n`. The refusal has the rule, with the path of the field or inner record that it's on, or the name of the connector's type. Fields still take the pins that their ranges give. A range on a bus's size, such as `data.size == 4`, is refused in the same way if the bus doesn't meet it. Write rules with `where`, since the package can't usually see a type's `claim`.

### Rules on a record

On a record, each rule has to be about just one of that record's own fields, so put commas between them:

| The record's rules | What happens |
|-|-|
| `where a == 1, b == 2` | Both fields get their pins. |
| `where a == 1 and b == 2` | It's one rule about two fields, so it's refused, and neither gets a pin. |
| `where serial.transmit == 7`, or `where data[0] == 3` | It's refused. Put the rule on the inner record, or on the items' type. |

A skipped field's own rules don't count, and nor does a range that its record puts on it, such as `part_number.size <= 10`.

### Constants in a rule

Stet only tells the package a constant's number if it's made from numbers, Bools and other such constants, with `if`, `min`, `max`, conversions, an array's size and operators that don't wrap. So to choose a pin by a board's revision, make the revision a number:

```stet
const revision = 1
const power_pin = if revision == 1 { 1 } else { 2 }

data Plug { power: Int where it == power_pin }
```

A rule with any other constant is refused as not being a range. That rules out a constant that:
- Is read from an array, a tuple, a record or a table, as `pins[0]` and `pins.power` are.
- Uses a `match`, or is chosen by a variant or a text, as in `if revision == :a` or `if revision == "A"`.
- Calls any other function, or uses `~` or an operator such as `+%`.

### Huge bounds

If a rule has two bounds on one side, and one doesn't fit in an Int, the package reads the rule's text. So write it with just numbers, comparisons and `and`, with spaces between them and no parentheses, as in `it == 1 and it <= 0xffff_ffff_ffff_ffff`. To use a constant there, make it two rules on a named type, as in `type PowerPin = u64 where it == power_pin, it <= limit`.
