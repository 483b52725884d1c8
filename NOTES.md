# Notes

## Open questions
- **Should a bus be refused if it doesn't meet a range on its size?** The ticket says that a record with only range rules keeps its map, and also that no rule on a signal is passed over. Those clash for `where data.size == 3` on a bus of four. It's refused, since the map would contradict it. A range that the bus meets changes nothing.
- **Is a type's `claim` a rule?** The package can't usually see one, since Stet only shows a type's claims if it has a line such as `Json`. So a claim that contradicts the map is normally passed over, and one that's shown is refused as not being a range.
- **What about pins that are spare, or joined on purpose?** The spec gives every pin exactly one signal. So a spare pin needs a field, and is reported as open if it has no wire. Grounds that are joined on purpose are reported as a short.

## Rules that must always hold
1. An accepted map gives every pin from 1 to the connector's count exactly one signal, and leaves no signal out.
2. A description with no mistake in it is accepted.
3. A refusal names every field on each shared pin, and lists every unassigned pin.
4. A bus of n items takes n consecutive pins, in item order.
5. A tester's table that matches the map gives an empty report.
6. A bad harness never passes: any other table gives a fault, or is rejected.
7. An accepted description has no rule on a signal that the package passed over.
8. A pin that the tester ever found open is reported as open.
9. No map has a blank path.

## Other rules
- A short is reported between any pins, whatever their numbers, since a type doesn't say where its pins sit.
- A table is a list of rows, each with a pin and the path of a signal that it has continuity with. Reading a tester's own file is left to the caller.
- A bus's items can't be records or arrays, since n such items wouldn't take n pins.
- A field's range rules all apply together.
- A field whose ranges don't give its pins takes none, so the ones that it was meant to have are listed as unassigned too.
- A rule on the whole connector is listed under the name of the type that it's written on. One inside a bus's records is listed with no index, as in `ports.pair`.
- A rule for pin 0 is refused as out of range. One for a negative number, or one above 2^56, is refused as giving no pin number.
- A field that isn't an integer, an array, a record or a tuple is a compile error, and not a `Refusal`, even if its type has a line for `Signals`. So is a type that contains itself. A Box or a Frozen stands for what it holds.
- A generic type's `Connector` line is only checked for the arguments that the program calls `pin_map` with.
- A bare integer type gets a `Refusal`, and not a compile error, from `derive`. A bare array or tuple gets a map, with paths such as `[0]` or `0`.
- An integer type's own limits aren't rules, so `u8 where it >= 255` gives no pin.
- An array of no items takes no pins, though its items still need a rule. A connector may have no pins.
- A table's signal has to be spelled exactly as its path is. Any other name that isn't blank is a wrong signal.
- Only the space, tab, line feed and carriage return make a signal blank. One that has a no-break space or another invisible character is a name.
- A row that repeats changes nothing.
- A pin can be open, shorted and miswired at once.
