// Which names a net may have, and what a user is told about one that it can't.

import pinouts { BadNet, Signals, derive }
import ./helpers { Five, Four, One, Seven, Three, Two, outcome, refusal_of }

data NamedSda<Sda> { ground: [One; 2], sda: Sda, shield: Four }

NamedSda<Sda: Signals> is Signals { ground as :net("sda"), shield as :net("sda") }

data NamedItem<Pin> { ground: [Pin; 2] }

NamedItem<Pin: Signals> is Signals { ground as :net("ground[1]") }

test "a net can't have a signal's path for its name, even if that signal has no pin" {
  sda = [BadNet { name: "sda", problem: :name_is_a_path }]
  expect outcome<NamedSda<Three>>(4) == `net "sda" has the same name as a signal`
  expect refusal_of<NamedSda<One>>(4).bad_nets == sda
  expect refusal_of<NamedSda<Five>>(4).bad_nets == sda
  expect refusal_of<NamedSda<Int>>(4).bad_nets == sda

  item = [BadNet { name: "ground[1]", problem: :name_is_a_path }]
  expect refusal_of<NamedItem<One>>(2).bad_nets == item
  expect refusal_of<NamedItem<Int>>(2).bad_nets == item
}

data Inner { b: Three }

Inner is Signals { b as :spare }

test "a net can have the name of a bus or an inner record" {
  expect derive<NamedSda<[Three; 1]>>(4).net(1) == "sda"
  expect derive<NamedSda<Inner>>(4).net(1) == "sda"
}

data OnOwnLabel { gnd: One, shield: Two }
data Beside { gnd: One, shield: [Two; 2] }

OnOwnLabel is Signals { gnd as :net("GND"), shield as :net("GND") }
Beside is Signals { shield as :net("GND") }

test "a net can't have a signal's label for its name, whether or not that signal is on it" {
  expect outcome<OnOwnLabel>(2) == `net "GND" has the same name as a signal's label`
  expect outcome<Beside>(3) == `net "GND" has the same name as a signal's label`
}

data Holder<Held> { held: Held, ground: [Two; 2] }

Holder<Held: Signals> is Signals { ground as :net("HELD0") }

data HeldSpare { held: [One; 1], held0: Four, ground: [Two; 2] }

HeldSpare is Signals { held as :spare, held0 as :spare, ground as :net("HELD0") }

data Numbered { ground: [Two; 2] }

Numbered is Signals { ground as :net("0") }

test "any signal's label counts, even if the signal is spare or has no pin, or shares the label" {
  named = [BadNet { name: "HELD0", problem: :name_is_a_label }]
  expect refusal_of<Holder<[One; 1]>>(3).bad_nets == named
  expect refusal_of<Holder<[Int; 1]>>(3).bad_nets == named
  expect refusal_of<Holder<[Five; 1]>>(3).bad_nets == named
  expect refusal_of<HeldSpare>(4).bad_nets == named
}

test "a net's name that's both a path and a label is only refused as a path" {
  expect outcome<(One, Numbered)>(3) == `net "0" has the same name as a signal`
}

data GroundBus { gnd: [One; 2] }

GroundBus is Signals { gnd as :net("GND") }

test "a net can have a bus's name in capitals, since that's no signal's label" {
  expect outcome<GroundBus>(2) == "1: gnd[0] (net GND)\n2: gnd[1] (net GND)"
}

const differs = "differs from another only by case or spaces"

data Unnamed { ground: [One; 2], shield: Three }

Unnamed is Signals { ground as :net(" "), shield as :net("") }

test "a net's name can't be blank, and each of a net's problems is listed" {
  expect outcome<Unnamed>(3).split_text("; ").list() == [
    `net " " has a blank name`,
    "net \" \" {differs}",
    `net "" has just one signal, shield`,
    `net "" has a blank name`,
    "net \"\" {differs}",
  ]
}

data Buses<Shield> { ground: [One; 2], aux: Shield }

Buses<Shield: Signals> is Signals { ground as :net("GND") }

data MixedCase { shield: [Three; 2] }
data SpaceAfter { shield: [Three; 2] }
data SpaceInside { shield: [Three; 2] }
data Analog { shield: [Three; 2] }

MixedCase is Signals { shield as :net("Gnd") }
SpaceAfter is Signals { shield as :net("GND ") }
SpaceInside is Signals { shield as :net("G ND") }
Analog is Signals { shield as :net("AGND") }

test "nets whose names differ only by case or spaces are refused, even on buses" {
  expect outcome<Buses<MixedCase>>(4) == "net \"GND\" {differs}; net \"Gnd\" {differs}"
  expect outcome<Buses<SpaceAfter>>(4) == "net \"GND\" {differs}; net \"GND \" {differs}"
  expect outcome<Buses<SpaceInside>>(4) == "net \"GND\" {differs}; net \"G ND\" {differs}"
  expect derive<Buses<Analog>>(4).net(3) == "AGND"
}

data Spellings { a: [One; 2], gnd: Three, b: [Four; 2] }

Spellings is Signals {
  a as :net("GND"), gnd as :net("g\tn\r\nd"), b as :net(" Gnd")
}

test "a net that's like several others is listed once for that, after its other mistakes" {
  expect refusal_of<Spellings>(5).bad_nets == [
    BadNet { name: "GND", problem: :name_is_a_label },
    BadNet { name: "GND", problem: :name_is_like_another },
    BadNet { name: "g\tn\r\nd", problem: :one_signal("gnd") },
    BadNet { name: "g\tn\r\nd", problem: :name_is_like_another },
    BadNet { name: " Gnd", problem: :name_is_like_another },
  ]
}

data Distinct { a: [One; 2], b: [Three; 2], c: [Five; 2], d: [Seven; 2] }

Distinct is Signals {
  a as :net("É.1"), b as :net("é.1"), c as :net("É_1"), d as :net("É.1\u{a0}")
}

test "any other difference between nets' names is enough" {
  expect derive<Distinct>(8).net(3) == "é.1"
}
