# Notes

## Open questions
There are none.

## Rules that must always hold
Descriptions:

1. An accepted map gives every pin from 1 to the connector's count exactly one signal, leaves no signal out, and has no blank path.
2. A bus of n items takes n consecutive pins, in item order.
3. A description with no mistake in it is accepted, if its rules are written as README.md allows.
4. An accepted description has no rule on a signal that the package passed over.
5. A refusal names every field on each shared pin, and lists every unassigned pin.

Tables:

6. A report is empty exactly when each spare pin reaches nothing, and each other pin reaches all its own signals and no others, and was never found open. Every signal of a pin's net is its own. So a table that shows a wrong signal or a missing join, or has a shared label, never passes.
7. A pin that the tester ever found open is reported as open, unless it's spare.
8. Pins of one net alone are never called a short, and a shared label never makes one.

Names:

9. A path always means its own signal, even if it's also a label. In an accepted description, a net's name is never a path or a label.
10. A report names the connector's signals by their paths.
11. Two different names never look the same when quoted.

## Other rules
Fields and their rules:
- A bus's items can't be records or arrays, since n such items wouldn't take n pins.
- A field's range rules all apply together. An integer type's own limits aren't rules, so `u8 where it >= 255` gives no pin.
- A type's `claim` that contradicts the map is passed over. Stet does show the package the claims of a type that has a line such as `Json`, and those are refused as not being ranges.
- A field whose ranges don't give its pins takes none, so the ones that it was meant to have are listed as unassigned too.
- A bad rule inside a bus's records is listed with no index, as in `ports.pair`.
- A rule for pin 0 is refused as out of range. One for a negative number, or one above 2^56, is refused as giving no pin number.
- A field that isn't an integer, an array, a record or a tuple is a compile error, and not a `Refusal`, even if its type has a line for `Signals`. So is a type that contains itself. A Box or a Frozen stands for what it holds.
- A generic type's `Connector` line is only checked for the arguments that the program calls `pin_map` with.
- A bare integer type gets a `Refusal`, and not a compile error, from `derive`. A bare array or tuple gets a map, with paths such as `[0]` or `0`.
- An array of no items takes no pins, though its items still need a rule. A connector may have no pins.

Marks and nets:
- A mark that covers no signal, as on an array of no items, makes no net.
- A signal counts toward its net even if it has another mistake, such as a second mark or no pin. A field inside a bus's records counts as a bus, as in `ports.shield[0]`.
- A net may have the name of a bus or an inner record, since those aren't signals' paths.
- A net with several mistakes is listed once for each, and being like another net comes last. Two blank names are alike too. A name that's both a path and a label is only refused as a path.

Tables:
- A short is reported between any pins, whatever their numbers, since a type doesn't say where its pins sit.
- A label that two signals share counts as neither, even if they're on one net, or one is spare.
- A row that repeats counts once.
- A pin can be open, shorted, miswired and on a broken net at once.
