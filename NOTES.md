# Notes

## Open questions
- **Should a rule that isn't a range be refused?** Stet gives no range for it, so it's ignored, and an accepted map can contradict its own type. A bus of `Int where 1 <= it <= 3, it != 2` gets pin 2. A bus that's meant to run backward, by `where data[0] == 4, data[3] == 1`, gets pins 1 to 4 in item order. Fields on pins 1 and 2 keep them under `where a == 2 and b == 1`. Refusing such rules would stop all three, but would also refuse harmless ones, such as `where a < b`.
- **Should a pin pass if one row says that it's open and another has its signal?** It does, since a row with no signal changes nothing for a pin that has others. So if a table joins several runs of the tester, a loose contact passes. It could be reported as open, or the table could be rejected.
- **Is a blank signal an open pin?** Only `none` is. If a caller passes a tester's empty cells as `""`, or passes "NC", two open pins are reported as miswired, and as shorted to each other. The harness still fails, but for the wrong faults.
- **What is a neighbor?** A type doesn't say where its pins sit, and in a two-row connector pin 1 touches pin 6. So a short is reported between any pins, whatever their numbers.
- **What does a tester's table look like?** The spec gives no format. Here it's a list of rows, each with a pin and the path of a signal that the pin has continuity with. Reading a tester's own file is left to the caller.
- **What about pins that are spare, or joined on purpose?** The spec gives every pin exactly one signal. So a spare pin needs a field, and is reported as open if it has no wire. Grounds that are joined on purpose are reported as a short.
- **May a bus's items be records or arrays?** They're refused, since n such items wouldn't take n pins.

## Rules that must always hold
1. An accepted map gives every pin from 1 to the connector's count exactly one signal, and leaves no signal out.
2. A description with no mistake in it is accepted.
3. A refusal names every field on each shared pin, and lists every unassigned pin.
4. A bus of n items takes n consecutive pins, in item order.
5. A tester's table that matches the map gives an empty report.
6. A bad harness never passes: any other table gives a fault, or is rejected.

## Other rules
- A field's range rules all apply together.
- A field that's refused for its rule takes no pins, so the ones that it was meant to have are listed as unassigned too.
- A rule for pin 0 is refused as out of range. One for a negative number, or one above 2^56, is refused as giving no pin number.
- A field that isn't an integer, an array, a record or a tuple is a compile error, and not a `Refusal`, even if its type has a line for `Signals`. So is a type that contains itself. A Box or a Frozen stands for what it holds.
- A generic type's `Connector` line is only checked for the arguments that the program calls `pin_map` with.
- An integer type's own limits aren't rules, so `u8 where it >= 255` gives no pin.
- An array of no items takes no pins, though its items still need a rule. A connector may have no pins.
- A table's signal has to be spelled exactly as its path is. Any other name, even a blank one, is a wrong signal.
- A row that repeats changes nothing.
- A pin can be both shorted and miswired.
