// Which ways of writing a bound give a pin.

import pinouts { RuleProblem, Signals }
import ./helpers { outcome, refusal_of }

data Capped { power: u64 where it == 1 and it <= 0xffff_ffff_ffff_ffff }

test "a rule can have two bounds on one side, even if one doesn't fit in an Int" {
  expect outcome<Capped>(1) == "1: power"
}

data Strict { power: u64 where 2 > it and it > 0 and it <= 0xffff_ffff_ffff_ffff }

test "in such a rule, `>` leaves out its own number, on either side" {
  expect outcome<Strict>(1) == "1: power"
}

data Written {
  a: u64
    where it == 0b1
      // A rule can have line breaks and comments.
      and it <= 0xFFFF_FFFF_FFFF_FFFF,
  b: i128 where -1 < it and 1 < it < 3 and -18_446_744_073_709_551_615 <= it,
  bus: [Lane; 2],
  c: u64,
  serial: u64,
} where c == 5 and c < 0xffff_ffff_ffff_ffff, serial > 9 and serial > 0x8000_0000_0000_0000

type Lane = u64 where 0xffff_ffff_ffff_ffff >= it and 0o4 >= it >= 3

Written is Signals { skip serial }

test "such a rule can be on a field, a bus's items or a record, with numbers in any base" {
  expect outcome<Written>(5) == "1: a\n2: b\n3: bus[0]\n4: bus[1]\n5: c"
}

data Unmet {
  above: u64 where it == 1 and it >= 0xffff_ffff_ffff_ffff,
  below: i128 where it == 2 and it < -0xffff_ffff_ffff_ffff,
  wide: u64 where 3 <= it <= 4 and it <= 0xffff_ffff_ffff_ffff,
}

test "every bound of such a rule counts, and no pin is guessed" {
  refusal = refusal_of<Unmet>(0)
  expect refusal.bad_fields.map(field => field.path) == ["above", "below", "wide"]
  expect refusal.bad_rules == []
}

const limit = 0xffff_ffff_ffff_ffff

data Unread {
  gap: u64 where it == 1 and it != 0xffff_ffff_ffff_ffff,
  either: u64 where it == 1 or it >= 0xffff_ffff_ffff_ffff,
  negated: u64 where it == 1 and not it < 0xffff_ffff_ffff_ffff,
  sum: u64 where it + 1 == 2 and it <= 0xffff_ffff_ffff_ffff,
  named: u64 where it == 1 and it <= limit,
  a: u64,
  b: u64,
} where a == 1 and b <= 0xffff_ffff_ffff_ffff, revision == 1

test "a rule that does more than compare one field with plain numbers isn't read from its source" {
  expect refusal_of<Unread>(0).bad_rules.map(rule => rule.path)
    == ["Unread", "Unread", "gap", "either", "negated", "sum", "named"]
}

type Split = u64 where it == 1, it <= limit

test "a constant that doesn't fit in an Int can be a rule of its own" {
  expect outcome<(Split, ())>(1) == "1: 0"
}

const revision = 1
const by_revision = if revision == 1 { 1 } else { 2 }

data Revised { power: Int where it == by_revision }

test "a pin can be chosen by a board's revision, if that's a number" {
  expect outcome<Revised>(1) == "1: power"
}

const pins = [1, 2]
const has_shield = true
const worked_out = min(pins.size, 3) * 2 - Int(u8(2))
const by_flag = if has_shield and revision >= 1 { 1 } else { 2 }

data Known { a: Int where it == by_flag, b: Int where it == worked_out }

test "a constant can use a Bool, arithmetic, min, a conversion and an array's size" {
  expect outcome<Known>(2) == "1: a\n2: b"
}

type Board = a | b
data Pins { power: Int }

const board = Board.a
const board_name = "A"
const record = Pins { power: 1 }

const from_array = pins[0]
const from_record = record.power

const by_match = match revision {
  1 => 1
  else => 2
}

const by_variant = if board == :a { 1 } else { 2 }
const by_text = if board_name == "A" { 1 } else { 2 }
const wrapped = u8(255) +% 2

data Unknown {
  a: Int where it == from_array,
  b: Int where it == from_record,
  c: Int where it == by_match,
  d: Int where it == by_variant,
  e: Int where it == by_text,
  f: u8 where it == wrapped,
}

// README.md gives this limit. If a later Stet lifts it, change that too.
test "a constant whose number Stet doesn't tell the package is refused" {
  expect refusal_of<Unknown>(0).bad_rules.map(rule => (rule.path, rule.problem))
    == ["a", "b", "c", "d", "e", "f"].map(path => (Text(path), RuleProblem.not_a_range))
}
