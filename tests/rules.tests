// What a user is told about a rule that the map can't follow.

import pinouts { Signals }
import ./helpers { outcome }

type NotTwo = Int where 1 <= it <= 3, it != 2
data Gapped { d: [NotTwo; 3] }

test "a rule on a bus's items that isn't a range is refused, and leaves no pin unassigned" {
  expect outcome<Gapped>(3) == "d has the rule `it != 2`, which isn't a range"
}

type Lane = Int where 1 <= it <= 4
data Plug { data: [Lane; 4] } where data[0] == 4, data[3] == 1
data Socket { data: [Lane; 4] where it[0] == 4 }

test "a bus that's meant to run backward is refused" {
  expect outcome<Plug>(4).split_text("; ").list() == [
    "Plug has the rule `data[0] == 4`, which isn't a range",
    "Plug has the rule `data[3] == 1`, which isn't a range",
  ]
  expect outcome<Socket>(4) == "data has the rule `it[0] == 4`, which isn't a range"
}

data Pair { p: Int where it == 1, n: Int where it == 2 } where p < n
data Cable { pair: Pair }

test "a harmless rule is refused too, beside the other mistakes" {
  expect outcome<Cable>(3)
    == "pair has the rule `p < n`, which isn't a range; no signal is assigned to pin 3"
}

data Labeled { a: Int where it == 1, b: Int where it == 2, part: Text where it.starts_with("J") }
  where part.size <= 10

Labeled is Signals { skip part }

test "a skipped field's own rules don't count, and nor does its record's range on it" {
  expect outcome<Labeled>(2) == "1: a\n2: b"
}

data Stamped { a: Int where it == 1, part: Text } where part.starts_with("J")

Stamped is Signals { skip part }

test "a record's rule that isn't a range is refused, even if it's about a skipped field" {
  expect outcome<Stamped>(1)
    == "Stamped has the rule `part.starts_with(\"J\")`, which isn't a range"
}

data Miscounted { data: [Lane; 4] } where data.size == 3

test "a range on a bus's size is refused if the bus doesn't meet it" {
  expect outcome<Miscounted>(4)
    == "Miscounted has the rule `data.size == 3`, which doesn't allow a bus of 4 items"
}
