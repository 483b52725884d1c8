// Which ways of writing a bound give a pin.

import ./helpers { outcome }

data Capped { power: u64 where it == 1 and it <= 0xffff_ffff_ffff_ffff }

test "a rule can have two bounds on one side, even if one doesn't fit in an Int" {
  expect outcome<Capped>(1) == "1: power"
}

const revision = 1
const by_revision = if revision == 1 { 1 } else { 2 }

data Revised { power: Int where it == by_revision }

test "a pin can be chosen by a board's revision, if that's a number" {
  expect outcome<Revised>(1) == "1: power"
}
