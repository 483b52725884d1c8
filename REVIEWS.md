# Reviews

## 2027-01-07, after labels were added

One minor bug, which stops a build and gives no wrong answer. No map or report broke the rules in README.md and NOTES.md, but the first gap below lets a bad harness pass.

In these cases, `One` is `Int where it == 1`, and `Two` is `Int where it == 2`.

### Bug
**A pin number is refused if its constant is read from an array, a tuple, a record or a table.**

```stet
const pins = [1, 2]
const power_pin = pins[0]

data Plug { power: Int where it == power_pin }

Plug is pinouts.Connector { pin_count = 1 }
```

- Right answer: the map `1: power`, as it is with `const power_pin = 1`. README.md says that a range is written "with numbers or with constants that call no function", and this one calls none. By rule 2 of NOTES.md, a description with no mistake is accepted.
- What it did: the build stopped with ``power has the rule `it == power_pin`, which isn't a range; power needs a range rule that allows one pin number, such as `where it == 1`; no signal is assigned to pin 1``. `derive` refuses it too, and does the same for constants such as `pins.0`, `pins.x` and `Pin.a.n`.

### Gaps for the owner to decide
README.md or NOTES.md names each of these. The worst is first.

1. **A missing join passes if a signal's label is its net's name** (open question 2). Take `data Plug { gnd: One, shield: Two }`, with both on net "GND". If the shield wire doesn't reach pin 1, a tester that uses labels records (1, "GND"), (2, "GND"), (2, "SHIELD"). That gives "no faults". The same rows with paths report the broken net. Nothing warns of this, and `gnd` is a likely name for a signal on GND. The reverse happens too: if `gnd` is on no net, and a bus `shield` on pins 2 and 3 is on "GND", a good harness gets "pins 1, 2 and 3 are shorted" and a miswire.
2. **A good harness is called shorted if two signals share a label** (open question 1). The notes only mention the wrong signal. With `d` on pins 1 to 11 and `d1` on pins 12 and 13, a good table of labels gives "pins 11 and 12 are shorted", as well as two miswires that quote "D10". Adding rows with the paths doesn't help. With `data[0]` and `data0`, and both the label and the path on each pin, the whole report is "pins 1 and 2 are shorted", so nothing points to the label.
3. **A type's `claim` that contradicts the map is passed over.** Take `type Plug { a: [Lane; 2] }`, where `Lane` is 1 to 2, with `claim @a[0] == 2` and a `Signals` line. It's accepted with `a[0]` on pin 1, so a bus that was meant to run backward is mapped forward. Written with `where`, it's refused.
4. **A tester's word for an open pin makes a false short.** If pins 1 and 3 both have "OPEN", or both have a no-break space, the report says that they're shorted and miswired, and not that they're open. The harness still fails.

### What was tried
- About 140 hand-written descriptions, from a project that adds the package. They had odd spellings of ranges and constants, rules on wrappers and records, generic and distinct types, skipped fields, misplaced marks, and pins at the limits. Also a connector inside another, from another module, and a bad one that nothing uses.
- 12,000 random tables on 120 generated connectors, whose paths, labels and nets' names were chosen to collide. Every report's text matched a separate model that follows README.md.
- Empty tables, unknown pins, and names with control characters.
- Size. A connector of 2,000 fields builds in 6 s, and a bus of 100,000 pins in 2 s.
- Speed. If one pin lists a net's signals one by one, and the net's other pins give its name, `check` takes time in the square of the net's size. That's 0.4 s for a net of 4,000 pins and 7 s for 16,000, against 6 ms by the name alone, and that run peaked at 2 GB. No real connector should have a net so large, so it isn't listed as a bug.
