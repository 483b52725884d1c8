# Notes

## Open questions
1. **Should a net's name be limited to the characters from the space to `~`?** "GND" with a no-break space after it is a net of its own, so on a bus it isn't refused, and a missing join can pass. A report doesn't quote a net's name either, so it can say `pin 4 should carry GND, but is wired to "GND"`. Refusing such names would stop both, but would rule out one such as "µC_GND", so they're accepted.

## Rules that must always hold
1. An accepted map gives every pin from 1 to the connector's count exactly one signal, and leaves no signal out. Marks never excuse a shared or unassigned pin.
2. A description with no mistake in it is accepted, if its rules are written as README.md allows.
3. A refusal names every field on each shared pin, and lists every unassigned pin.
4. A bus of n items takes n consecutive pins, in item order.
5. A report is empty exactly when each spare pin reaches nothing, and each other pin reaches all its own signals and no others, and was never found open. Every signal of a pin's net is its own.
6. A bad harness never passes: any other table gives a fault, or is rejected.
7. An accepted description has no rule on a signal that the package passed over.
8. A pin that the tester ever found open is reported as open, unless it's spare.
9. No map has a blank path.
10. A missing join never passes, and pins of one net alone are never called a short.
11. Labels never change what a path or a net's name means. A table that has only those, and rows with no signal, gets the report that it would if there were no labels.
12. A report names the connector's signals by their paths.
13. In an accepted description, a table's name never counts as a net when it could be a signal's label.
14. A shared label never makes a short, and a table that has one never passes. A name that's a path isn't a shared label.
15. Two different names never look the same when quoted.

## Other rules
- A short is reported between any pins, whatever their numbers, since a type doesn't say where its pins sit.
- A table is a list of rows, each with a pin and the path or label of a signal that it has continuity with. Reading a tester's own file is left to the caller.
- A bus's items can't be records or arrays, since n such items wouldn't take n pins.
- A field's range rules all apply together.
- A bus that doesn't meet a range on its size is refused. A range that it meets changes nothing.
- A type's `claim` isn't read as a rule, so one that contradicts the map is passed over. Stet does show the package the claims of a type that has a line such as `Json`, and those are refused as not being ranges.
- A field whose ranges don't give its pins takes none, so the ones that it was meant to have are listed as unassigned too.
- A rule on the whole connector is listed under the name of the type that it's written on. One inside a bus's records is listed with no index, as in `ports.pair`.
- A rule for pin 0 is refused as out of range. One for a negative number, or one above 2^56, is refused as giving no pin number.
- A field that isn't an integer, an array, a record or a tuple is a compile error, and not a `Refusal`, even if its type has a line for `Signals`. So is a type that contains itself. A Box or a Frozen stands for what it holds.
- A generic type's `Connector` line is only checked for the arguments that the program calls `pin_map` with.
- A bare integer type gets a `Refusal`, and not a compile error, from `derive`. A bare array or tuple gets a map, with paths such as `[0]` or `0`.
- An integer type's own limits aren't rules, so `u8 where it >= 255` gives no pin.
- An array of no items takes no pins, though its items still need a rule. A connector may have no pins.
- A mark that covers no signal, as on an array of no items, changes nothing and makes no net.
- A net with several mistakes is listed once for each, and being like another net comes last. Two blank names are alike too.
- A net may have the name of a bus or an inner record, even in capitals, since those aren't signals' paths or labels.
- A net's name that's both a path and a label is only refused as a path.
- A signal counts toward its net even if it has another mistake, such as a second mark or no pin. A field inside a bus's records counts as a bus, as in `ports.shield[0]`.
- A table's signal has to be spelled exactly as its path, its label or its net's name is. Any other name that isn't blank is a wrong signal.
- A label that two signals share counts as neither, even if they're on one net, or one is spare.
- Only the space, tab, line feed and carriage return make a signal blank. One that has a no-break space or another invisible character is a name.
- A row that repeats changes nothing.
- A pin can be open, shorted, miswired and on a broken net at once.
