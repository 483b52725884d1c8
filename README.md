# pinouts

A Stet package for harness builders and board designers. You describe a connector as a record type, and it derives the map from each pin to its signal, and checks a continuity tester's table against that. A mistake in the description stops the build.

Add it to a project with `stet add PATH/TO/THIS/FOLDER harness/pinouts`, and then:

```stet
import harness/pinouts { Reading }

type DataPin = Int where 3 <= it <= 4

data Sensor { power: Int where it == 1, ground: Int where it == 2, data: [DataPin; 2] }

Sensor is pinouts.Connector { pin_count = 4 }

fn main() {
  map = pinouts.pin_map<Sensor>()
  report = map.check([
    Reading { pin: 1, signal: "ground" },
    Reading { pin: 3, signal: "data[0]" },
    Reading { pin: 3, signal: "data[1]" },
    Reading { pin: 4, signal: "data[0]" },
    Reading { pin: 4, signal: "data[1]" },
  ])

  Console.print("{report}")
}
```

This prints:

    pin 2 is open
    pins 3 and 4 are shorted
    pin 1 should carry power, but is wired to "ground"

If `ground` said `it == 1`, the build would stop at the `Connector` line with:

    pin 1 is claimed by power and ground; no signal is assigned to pin 2

demo/main.stet is a longer example.

## Describing a connector

| Field | Its pins | Its signals' paths |
|-|-|-|
| `power: Int where it == 1` | The one number that its range rules allow. Any integer type will do | `power` |
| `data: [DataPin; 2]` | One for each item, in order. The items' rule gives either exactly those pins, or just the first, as in `it == 3` | `data[0]`, `data[1]` |
| `serial: Serial`, a record or a tuple | Its own fields' pins, numbered on the whole connector | `serial.transmit`, or `serial.0` |

A rule can be on the field, on a named type, or on the record that has the field. It has to compare with numbers or constants, so `it == 1 or it == 2` isn't a range. A field is refused if its pins would be a guess, and so is a pin outside 1 to `pin_count`.

On a record, each rule has to be about just one of that record's own fields, so put commas between them:

| The record's rules | What they give |
|-|-|
| `where a == 1, b == 2` | Both pins |
| `where a == 1 and b == 2` | Neither. It's one rule about two fields, which is ignored, so `a` and `b` are refused unless they have other rules |
| `where serial.transmit == 7`, or `where data[0] == 3` | Nothing. Put the rule on the inner record, or on the items' type |

If the record has private fields, or one that isn't a signal, add a line for `Signals`:

```stet
Sensor is pinouts.Signals {
  may read
  skip part_number
}
```

## Calls

| Call | What it does |
|-|-|
| `pin_map<C>()` | Returns the `PinMap` of a type that has a `Connector` line. |
| `derive<T>(pin_count)` | Returns the map of a type that needs no such line, or fails with a `Refusal`, which lists `bad_fields`, and `shared`, `out_of_range` and `unassigned` pins. |
| `map.signal(pin)`, `map.pin_count()` | Return the path on a pin, if there's such a pin, and the number of pins. |
| `map.check(table)` | Returns a `Report`, which `is_empty()` for a good harness. It fails with `UnknownPin` if a row's pin isn't on the connector, and names the first such pin. |

A table has a `Reading` for each pin and signal that have continuity, in any order. A report has:
- `open`: the pins that have no row, or only rows whose signal is `none`.
- `shorts`: each group of pins that reach the same signal.
- `miswired`: the pins that reach other signals and not their own, or reach an extra one that no other pin does.

Maps, refusals and reports can all be printed.

## What's proved

Given the first pin and the size that were read for each field:
- A description is accepted exactly when no field is bad, each pin from 1 to the count is claimed once, and no other pin is claimed.
- An accepted map has that many pins, with each signal on the pin that it claimed. A bus of n items has n consecutive pins, in item order.
- A refusal lists exactly the shared, out-of-range and unassigned pins, and names every signal that claims a shared or out-of-range one.

For any map and table:
- The table is rejected exactly when it has a pin that the connector doesn't.
- The report is empty exactly when every pin reaches its own signal and no other.
- A pin is reported as open exactly when it reaches no signal.

No index, lookup or sum in the package's own code can go out of range.

## What's only tested

- Walking a type to read its fields' rules and sizes, spelling their paths, and stopping the build.
- Which pins are listed as shorted or miswired. That's compared with a plain version on all 4,096 tables of three pins and four signals.
- The order of each list, and the wording of messages.
