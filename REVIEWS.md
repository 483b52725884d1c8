# Reviews

## 2027-01-07, after labels were added

One minor bug, which stops a build and gives no wrong answer. No map or report broke the rules in README.md and NOTES.md, but the first gap below lets a bad harness pass.

In these cases, `One` is `Int where it == 1`, and `Two` is `Int where it == 2`.

### Bug
**A pin number is refused if its constant is read from an array, a tuple, a record or a table.**

```stet
const pins = [1, 2]
const power_pin = pins[0]

data Plug { power: Int where it == power_pin }

Plug is pinouts.Connector { pin_count = 1 }
```

- Right answer: the map `1: power`, as it is with `const power_pin = 1`. README.md says that a range is written "with numbers or with constants that call no function", and this one calls none. By rule 2 of NOTES.md, a description with no mistake is accepted.
- What it did: the build stopped with ``power has the rule `it == power_pin`, which isn't a range; power needs a range rule that allows one pin number, such as `where it == 1`; no signal is assigned to pin 1``. `derive` refuses it too, and does the same for constants such as `pins.0`, `pins.x` and `Pin.a.n`.

### Gaps for the owner to decide
README.md or NOTES.md names each of these. The worst is first.

1. **A missing join passes if a signal's label is its net's name** (open question 2). Take `data Plug { gnd: One, shield: Two }`, with both on net "GND". If the shield wire doesn't reach pin 1, a tester that uses labels records (1, "GND"), (2, "GND"), (2, "SHIELD"). That gives "no faults". The same rows with paths report the broken net. Nothing warns of this, and `gnd` is a likely name for a signal on GND. The reverse happens too: if `gnd` is on no net, and a bus `shield` on pins 2 and 3 is on "GND", a good harness gets "pins 1, 2 and 3 are shorted" and a miswire.
2. **A good harness is called shorted if two signals share a label** (open question 1). The notes only mention the wrong signal. With `d` on pins 1 to 11 and `d1` on pins 12 and 13, a good table of labels gives "pins 11 and 12 are shorted", as well as two miswires that quote "D10". Adding rows with the paths doesn't help. With `data[0]` and `data0`, and both the label and the path on each pin, the whole report is "pins 1 and 2 are shorted", so nothing points to the label.
3. **A type's `claim` that contradicts the map is passed over.** Take `type Plug { a: [Lane; 2] }`, where `Lane` is 1 to 2, with `claim @a[0] == 2` and a `Signals` line. It's accepted with `a[0]` on pin 1, so a bus that was meant to run backward is mapped forward. Written with `where`, it's refused.
4. **A tester's word for an open pin makes a false short.** If pins 1 and 3 both have "OPEN", or both have a no-break space, the report says that they're shorted and miswired, and not that they're open. The harness still fails.

### What was tried
- About 140 hand-written descriptions, from a project that adds the package. They had odd spellings of ranges and constants, rules on wrappers and records, generic and distinct types, skipped fields, misplaced marks, and pins at the limits. Also a connector inside another, from another module, and a bad one that nothing uses.
- 12,000 random tables on 120 generated connectors, whose paths, labels and nets' names were chosen to collide. Every report's text matched a separate model that follows README.md.
- Empty tables, unknown pins, and names with control characters.
- Size. A connector of 2,000 fields builds in 6 s, and a bus of 100,000 pins in 2 s.
- Speed. If one pin lists a net's signals one by one, and the net's other pins give its name, `check` takes time in the square of the net's size. That's 0.4 s for a net of 4,000 pins and 7 s for 16,000, against 6 ms by the name alone, and that run peaked at 2 GB. No real connector should have a net so large, so it isn't listed as a bug.

## 2027-01-07, a second look at the same code

Two minor bugs, which stop a build and give no wrong answer. The first gap below matters more than either, since it lets a bad harness pass. The code hasn't changed since the review above, so its findings still stand.

### Bugs
**1. A pin number is refused if its constant is chosen by a variant, a text or a `match`,** as for a board's revision. This is akin to the bug above, but nothing here is read from an array or a record.

```stet
type Revision = a | b

const revision = Revision.a
const power_pin = if revision == :a { 1 } else { 2 }

data Plug { power: Int where it == power_pin }

Plug is pinouts.Connector { pin_count = 1 }
```

- Right answer: the map `1: power`, as it is with `const revision = 1` and `if revision == 1`. README.md allows "constants that call no function", and this one calls none.
- What it did: the build stopped with ``power has the rule `it == power_pin`, which isn't a range``, and the two messages that follow from that. It's also refused with `if revision == "A"`, with a `match` even on an integer, and with a constant that uses `~` or `+%` on a u8.

**2. A range is refused if it has two bounds on one side, and one doesn't fit in an Int.** Few users would write this.

```stet
data Plug { power: u64 where it == 1 and it <= 0xffff_ffff_ffff_ffff }

Plug is pinouts.Connector { pin_count = 1 }
```

- Right answer: the map `1: power`. The rule uses just `==`, `<=` and numbers, as README.md asks. It's accepted with `0x7fff_ffff_ffff_ffff`, or on a named type with a comma in place of `and`.
- What it did: the build stopped, and said that the rule "isn't a range".

### Gaps for the owner to decide
Each follows from a rule in README.md or NOTES.md. The worst is first. `Power` is the connector in README.md.

1. **Joining a good run to a bad one can hide a loose contact.** README.md says that "a loose contact shows in a table that joins several runs", but that's only so if the bad run has a row with no signal. On `Power`, take the good run (1, "GND"), (2, "GND"), (3, "sda"), (4, "GND"), and then flex the harness:
   - The shield's join opens. Pins 1 and 2 each have "ground[0]" and "ground[1]", pin 3 has "sda", and pin 4 has just "aux.shield". Alone, that run gives two lines of "net GND is broken". Joined to the good one, it gives **"no faults"**. Every pin still reaches something, so no tester would write a row with no signal, and a loose join like this never shows.
   - Pin 3 opens, and the tester writes no row for it, which README.md allows. Alone, that run gives "pin 3 is open". Joined, it gives **"no faults"**.

   Both meet rule 5 of NOTES.md, and a table doesn't say where a run ends, so they aren't listed as bugs. But nothing warns a shop that it has to check each run by itself.
2. **A misspelled net's name is accepted if it's on a bus,** since that net has more than one signal. With a bus `ground` on "GND", and a bus `shield` on "Gnd" or "GND ", a harness with no join between them gives "no faults". A good one is called shorted, which sends someone to cut the join.
3. **A record that's used twice joins its nets.** Take `data Channel<A: Signals> { ret: [A; 2] }`, with `ret as :net("RET")`, as the fields `left` and `right`. All four pins are on one net, so a bridge between the channels' returns gives "no faults", and a harness that keeps them apart gets "net RET is broken".
4. **An invisible character makes a miswire that can't be read.** With a zero-width or no-break space after the name, the report seems to say `pin 3 should carry sda, but is wired to "sda"`. A byte order mark before it does the same. Control characters are escaped, but these aren't. The harness fails, and nothing shows why.

### What was tried
Apart from the findings above, all of these gave the right answer.
- Every way to join `Power`'s five pins and five wires, which is 115,975 harnesses, through a release for Python. Just the good wiring passed, the shorts were just the real bridges, and every wrongly wired pin was named. The text was the same by paths, labels and nets' names, shuffled or repeated.
- 3,600 generated fields and buses, whose rules had several bounds, chains in both directions and arithmetic. Each one's pins or refusal matched the numbers that its rules really allow.
- About 130 hand-written descriptions. They had fields named `size`, `it` or `skip`, methods that look like an array's, refinements of a connector, generic lines and marks, and other modules' private types and rules.
- A connector from a second package inside a user's own, a user's release, 4,000 tasks that check at once, and the package's tests as JavaScript.
- Rebuilding after a pin, a field or a net's name changed. No map was stale. Build errors kept their whole lists, for up to 5,000 unassigned pins and 200 shared ones.
- Size. A connector of 150,000 pins with a net and spares builds in 4 s. On 7,000 pins, `check` took at most 0.3 s for each of twelve kinds of table, of up to 3 million rows.
