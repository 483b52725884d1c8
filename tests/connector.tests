// These see only what a user of the package does.

import pinouts { pin_map }
import ./helpers { One, outcome }

data Fan { ground: Int where it == 1, power: Int where it == 2, speed: Int where it == 3 }

Fan is pinouts.Connector { pin_count = 3 }

test "a connector's line gives it a map" {
  expect "{pin_map<Fan>()}" == "1: ground\n2: power\n3: speed"
}

type Buzzer { drive: Int where it == 2, ground: Int where it == 1, part_number: Text = "" }

Buzzer is pinouts.Signals {
  may read
  skip part_number
}

Buzzer is pinouts.Connector { pin_count = 2 }

test "a type can lend its private fields, and skip one that isn't a signal" {
  expect "{pin_map<Buzzer>()}" == "1: ground\n2: drive"
}

type OwnType = distinct u8 where it == 1

test "a bare integer type isn't a connector" {
  bare = "a connector is a record, and not a bare integer; no signal is assigned to pin 1"
  expect outcome<One>(1) == bare
  expect outcome<OwnType>(1) == bare
  expect outcome<Box<One>>(1) == bare
  expect outcome<Int>(1) == bare
}

test "a bare array or tuple still has a map, since its signals have paths" {
  expect outcome<[One; 2]>(2) == "1: [0]\n2: [1]"
  expect outcome<(One, ())>(1) == "1: 0"
}
