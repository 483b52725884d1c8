// How spare pins and nets are described, and what a user is told about a mistake in that.

import pinouts { BadNet, Connector, MarkConflict, Refusal, Signals, derive, pin_map }
import ./helpers { Five, Four, One, Three, Two, no_mistakes, outcome, refusal_of }

data Shielded<Pin> { shield: Pin }

Shielded<Pin: Signals> is Signals { shield as :net("GND") }

data PowerWith<Shield> { ground: [One; 2], sda: Three, aux: Shield, nc: Five }

PowerWith<Shield: Signals> is Signals { ground as :net("GND"), nc as :spare }

const power_map = """
  1: ground[0] (net GND)
  2: ground[1] (net GND)
  3: sda
  4: aux.shield (net GND)
  5: nc (spare)
  """

test "a map prints each pin's mark" { expect outcome<PowerWith<Shielded<Four>>>(5) == power_map }

test "a caller can ask whether a pin is spare, and for its net" {
  map = derive<PowerWith<Shielded<Four>>>(5)
  pin = each(Int.min_value(), 0, 1, 2, 3, 4, 5, 6, Int.max_value())
  expect map.is_spare(pin) == (pin == 5)
  expect map.net(pin) == if pin is 1 | 2 | 4 { "GND" } else { none }
}

data Inner { boxed: Box<Two>, bus: [Three; 2] }
data Outer { pair: (One, Frozen<Inner>), after: Five }

Outer is Signals, Connector {
  pin_count = 5
  pair as :spare
}

test "a mark covers every signal in its field, at any depth, and no other" {
  expect "{pin_map<Outer>()}".lines() == [
    "1: pair.0 (spare)",
    "2: pair.1.boxed (spare)",
    "3: pair.1.bus[0] (spare)",
    "4: pair.1.bus[1] (spare)",
    "5: after",
  ]
}

data Twice { ground: [One; 2], sda: Three, aux: Shielded<Four>, nc: Five }

Twice is Signals { ground as :net("GND"), aux as :net("GND"), nc as :spare }

test "the same mark twice is fine" { expect outcome<Twice>(5) == power_map }

data SpareAux { ground: [One; 2], sda: Three, aux: Shielded<Four>, nc: Five }

SpareAux is Signals { ground as :net("GND"), aux as :spare, nc as :spare }

test "a signal with two different marks is refused" {
  expect refusal_of<SpareAux>(5) == Refusal {
    ..no_mistakes,
    conflicts: [MarkConflict { signal: "aux.shield", marks: [:spare, :net("GND")] }],
  }

  expect outcome<SpareAux>(5) == `aux.shield is marked as spare and as on net "GND"`
}

data OnNetSpare<Held> { a: Held }

OnNetSpare<Held: Signals> is Signals { a as :net("spare") }

data Unused<Held> { b: Held }

Unused<Held: Signals> is Signals { b as :spare }

test "each signal of a bus is named with all its different marks" {
  expect outcome<Unused<OnNetSpare<Unused<Shielded<[One; 2]>>>>>(2).split_text("; ").list() == [
    `b.a.b.shield[0] is marked as spare, as on net "spare" and as on net "GND"`,
    `b.a.b.shield[1] is marked as spare, as on net "spare" and as on net "GND"`,
  ]
}

test "marks don't excuse a shared or unassigned pin" {
  expect outcome<PowerWith<Shielded<One>>>(5)
    == "pin 1 is claimed by ground[0] and aux.shield; no signal is assigned to pin 4"
  expect outcome<Unused<(One, One)>>(2)
    == "pin 1 is claimed by b.0 and b.1; no signal is assigned to pin 2"
}

data Misspelled { shield: Four }

Misspelled is Signals { shield as :net("GDN") }

test "a net with just one signal is refused, beside the other mistakes" {
  expect refusal_of<PowerWith<Misspelled>>(6) == Refusal {
    ..no_mistakes,
    bad_nets: [BadNet { name: "GDN", problem: :one_signal("aux.shield") }],
    unassigned: [6],
  }

  expect outcome<PowerWith<Misspelled>>(6)
    == `net "GDN" has just one signal, aux.shield; no signal is assigned to pin 6`
}

test "one signal isn't enough for a net, even if it's a bus or is marked twice" {
  expect outcome<Shielded<[One; 1]>>(1) == `net "GND" has just one signal, shield[0]`
  expect outcome<Shielded<Shielded<One>>>(1) == `net "GND" has just one signal, shield.shield`
}

data Grounded<Other> { ground: One, other: Other }

Grounded<Other: Signals> is Signals { ground as :net("GND") }

test "a signal counts toward its net, even if it has another mistake" {
  expect refusal_of<Grounded<Shielded<Int>>>(2).bad_nets == []
  expect refusal_of<Grounded<Unused<Shielded<Two>>>>(2).bad_nets == []
  expect refusal_of<[Shielded<One>; 2]>(2).bad_nets == []
}

test "a mark that covers no signal makes no net" {
  expect outcome<(One, Shielded<[Two; 0]>, Shielded<()>)>(1) == "1: 0"
}
