// Which pins and paths the walk finds in each shape of type, and what it refuses.

import pinouts { BadField, BadRule, ClaimedPin, Refusal, Signals, derive }
import ./helpers { Eight, Nine, One, Two, no_mistakes, refusal_of }

// Returns the path on each pin of T's map.
fn paths_of<T: Signals>(pin_count: Size) -> List<Text> {
  map = derive<T>(pin_count)
  List.filled_by(map.pin_count(), at => Text(map.signal(at + 1) else panic("a pin has no signal")))
}

fn no_single_pin(path: Str) -> BadField { BadField { path, problem: :no_single_pin } }

fn bad_rule(path: Str, source: Str) -> BadRule { BadRule { path, source, problem: :not_a_range } }

type LanePin = Int where 3 <= it <= 6
type FromNine = u8 where it == 9
data Usb { minus: Int where it == 7, plus: Int where it == 8 }

data Dock {
  ground: Int where it == 2,
  power: Int where it == 1,
  lanes: [LanePin; 4],
  usb: Usb,
  select: [FromNine; 2],
}

test "signals, buses and nested records get their pins" {
  expect paths_of<Dock>(10) == [
    "power", "ground", "lanes[0]", "lanes[1]", "lanes[2]", "lanes[3]", "usb.minus", "usb.plus",
    "select[0]", "select[1]",
  ]
}

test "the count has to be the connector's own" {
  expect refusal_of<Dock>(12).unassigned == [11, 12]
  expect refusal_of<Dock>(9).out_of_range == [ClaimedPin { pin: 10, signals: ["select[1]"] }]
}

data Crowded { reset: Int where it == 4, lanes: [LanePin; 4], usb: Usb, spare: Usb }

test "a refusal names the fields on each shared pin, and lists each unassigned pin" {
  expect refusal_of<Crowded>(9) == Refusal {
    bad_fields: [],
    shared: [
      ClaimedPin { pin: 4, signals: ["reset", "lanes[1]"] },
      ClaimedPin { pin: 7, signals: ["usb.minus", "spare.minus"] },
      ClaimedPin { pin: 8, signals: ["usb.plus", "spare.plus"] },
    ],
    out_of_range: [],
    unassigned: [1, 2, 9],
  }
}

data Channel { clock: One, data: [LanePin; 4], pair: (Two, Usb) }
data Card { channel: Channel }
data Rack { card: Card }

test "a path has every name from the connector down, at any depth" {
  expect paths_of<Rack>(8) == [
    "card.channel.clock", "card.channel.pair.0", "card.channel.data[0]", "card.channel.data[1]",
    "card.channel.data[2]", "card.channel.data[3]", "card.channel.pair.1.minus",
    "card.channel.pair.1.plus",
  ]
}

data Faulty { bare: Int, short: [LanePin; 3], ports: [Usb; 2], data: [One; 2], usb: Usb }
data Slot { faulty: Faulty }
data FaultyRack { left: Slot, right: (One, Card) }

test "a refusal gives whole paths too" {
  expect refusal_of<FaultyRack>(7) == Refusal {
    bad_fields: [
      BadField { path: "left.faulty.bare", problem: :no_single_pin },
      BadField { path: "left.faulty.short", problem: :no_run_of_pins(3) },
      BadField { path: "left.faulty.ports", problem: :compound_items },
    ],
    shared: [
      ClaimedPin { pin: 1, signals: ["left.faulty.data[0]", "right.0", "right.1.channel.clock"] },
      ClaimedPin { pin: 2, signals: ["left.faulty.data[1]", "right.1.channel.pair.0"] },
      ClaimedPin { pin: 7, signals: ["left.faulty.usb.minus", "right.1.channel.pair.1.minus"] },
      ClaimedPin { pin: 8, signals: ["left.faulty.usb.plus", "right.1.channel.pair.1.plus"] },
    ],
    out_of_range: [
      ClaimedPin { pin: 8, signals: ["left.faulty.usb.plus", "right.1.channel.pair.1.plus"] },
    ],
    unassigned: [],
  }
}

data Integers {
  a: i8 where it == 1,
  b: i16 where it == 2,
  c: i32 where it == 3,
  d: Int where it == 4,
  e: i128 where it == 5,
  f: u8 where it == 6,
  g: u16 where it == 7,
  h: u32 where it == 8,
  i: u64 where it == 9,
}

test "every integer type can be a signal" {
  expect paths_of<Integers>(9) == ["a", "b", "c", "d", "e", "f", "g", "h", "i"]
}

data Held { boxed: Box<One>, frozen: Frozen<Two> }

test "a Box or a Frozen stands for what it holds" {
  expect paths_of<Held>(2) == ["boxed", "frozen"]
}

const clock_pin = 3
type AtLeastFour = Int where it >= 4
type DistinctFive = distinct Int where 4 < it < 6
type Odd = Int where it % 2 == 1

data Spellings {
  closed: u16 where 1 <= it <= 1,
  open: i8 where it > 1 and it < 3,
  named: u64 where it == clock_pin,
  narrowed: AtLeastFour where it <= 4,
  own_type: DistinctFive,
  by_record: i32,
  hex: Int where it == 0x7,
  pair: (Eight, Nine),
  size: Size where it == 10,
} where by_record == 6

test "a rule can be written in any way that makes a range" {
  expect paths_of<Spellings>(10) == [
    "closed", "open", "named", "narrowed", "own_type", "by_record", "hex", "pair.0", "pair.1",
    "size",
  ]
}

data Listed { a: Int, b: Int, c: AtLeastFour } where a == 1, b >= 2 and b <= 2, c <= 4
data Joined { a: Int, b: Int } where a == 1 and b == 2

test "a record's rules give pins if each is about one field" {
  expect refusal_of<Listed>(4) == Refusal { ..no_mistakes, unassigned: [3] }
  expect refusal_of<Listed>(0).out_of_range == [
    ClaimedPin { pin: 1, signals: ["a"] },
    ClaimedPin { pin: 2, signals: ["b"] },
    ClaimedPin { pin: 4, signals: ["c"] },
  ]
}

test "a record's rule that joins two fields with `and` gives neither a pin" {
  expect refusal_of<Joined>(2) == Refusal {
    ..no_mistakes,
    bad_rules: [bad_rule("Joined", "a == 1 and b == 2")],
    bad_fields: [no_single_pin("a"), no_single_pin("b")],
    unassigned: [1, 2],
  }
}

data Inner { a: Int }
data Outer { a: Int, inner: Inner } where a == 1
data Reaching { inner: Inner, pair: (Int, Two) } where inner.a == 1, pair.0 == 3

test "a record's rule doesn't reach the fields of one inside it" {
  expect refusal_of<Outer>(1) == Refusal { ..no_mistakes, bad_fields: [no_single_pin("inner.a")] }
  expect refusal_of<Reaching>(3).bad_fields == [no_single_pin("inner.a"), no_single_pin("pair.0")]
}

data Contradicted { a: One } where a == 2

test "a record's rule applies together with its field's" {
  expect refusal_of<Contradicted>(0).bad_fields == [no_single_pin("a")]
}

data Unread { a: One, even: Odd where it == 2, data: [LanePin; 4] }
  where a == 5 and even == 5, data.size == 4

test "each rule that isn't a range is refused, and rules no pin out" {
  expect refusal_of<Unread>(6) == Refusal {
    ..no_mistakes,
    bad_rules: [bad_rule("Unread", "a == 5 and even == 5"), bad_rule("even", "it % 2 == 1")],
  }
}

data Counted { bytes: [FromNine; 2] where it.size > 2, lanes: [LanePin; 4], empty: [One; 0] }
  where bytes.size == 2, not empty.is_empty()

test "a bus that doesn't meet a range on its size still takes its pins" {
  expect refusal_of<Counted>(10) == Refusal {
    ..no_mistakes,
    bad_rules: [
      BadRule { path: "bytes", source: "it.size > 2", problem: :wrong_size(2) },
      BadRule { path: "Counted", source: "not empty.is_empty()", problem: :wrong_size(0) },
    ],
    unassigned: [1, 2, 7, 8],
  }
}

type Exactly<n> = Int where it == n
type Worded = Int where it == 3, it != 4, "can't be the shield"

data Unranged {
  either: One where it == 1 or it == 2,
  pattern: Two where it is 2..=3,
  worded: Box<Worded>,
  generic: Exactly<4>,
  empty: [Odd; 0],
}

test "a bad rule is given as it was written, and its field keeps any other mistake" {
  expect refusal_of<Unranged>(4) == Refusal {
    ..no_mistakes,
    bad_rules: [
      bad_rule("either", "it == 1 or it == 2"),
      bad_rule("pattern", "it is 2..=3"),
      bad_rule("worded", "it != 4"),
      bad_rule("generic", "it == n"),
      bad_rule("empty", "it % 2 == 1"),
    ],
    bad_fields: [no_single_pin("generic"), BadField { path: "empty", problem: :no_run_of_pins(0) }],
    unassigned: [4],
  }
}

data Twisted { p: One, n: Two } where p < n
type Straight = (One, Two) where it.0 < it.1

test "a rule on the whole connector is given with the name of the type that has it" {
  expect refusal_of<Straight>(2).bad_rules == [bad_rule("Straight", "it.0 < it.1")]
  expect refusal_of<Box<Twisted>>(2).bad_rules == [bad_rule("Twisted", "p < n")]
}

data Port { pair: Twisted, odd: Odd, bare: Int, ports: [Usb; 2] }
data Hub { ports: [Port; 2], grid: [[Odd; 2]; 2] }

test "the rules inside a bus's records or arrays are listed, and nothing else in them is" {
  expect refusal_of<Hub>(0) == Refusal {
    ..no_mistakes,
    bad_rules: [
      bad_rule("ports.pair", "p < n"),
      bad_rule("ports.odd", "it % 2 == 1"),
      bad_rule("grid", "it % 2 == 1"),
    ],
    bad_fields: [
      BadField { path: "ports", problem: :compound_items },
      BadField { path: "grid", problem: :compound_items },
    ],
  }
}

data Vague {
  fine: Int where it == 1,
  bare: Int,
  wide: LanePin,
  endless: AtLeastFour,
  either: Int where it == 2 or it == 3,
  impossible: AtLeastFour where it == 2,
  negative: Int where it == -2,
  huge: u64 where it == 0xffff_ffff_ffff_ffff,
  short: [LanePin; 3],
  long: [LanePin; 5],
  ports: [Usb; 2],
  grid: [[LanePin; 2]; 2],
}

test "a field whose pins would be a guess is refused, even if the rest fill the connector" {
  expect refusal_of<Vague>(1).bad_fields.map(field => (field.path, field.problem)) == [
    ("bare", :no_single_pin),
    ("wide", :no_single_pin),
    ("endless", :no_single_pin),
    ("either", :no_single_pin),
    ("impossible", :no_single_pin),
    ("negative", :no_single_pin),
    ("huge", :no_single_pin),
    ("short", :no_run_of_pins(3)),
    ("long", :no_run_of_pins(5)),
    ("ports", :compound_items),
    ("grid", :compound_items),
  ]
}

type AboveInt = u64 where it >= 0xffff_ffff_ffff_fff0
type BelowInt = i128 where it < -0xffff_ffff_ffff_fff0
type AroundInt = i128 where -0xffff_ffff_ffff_fff0 < it < 0xffff_ffff_ffff_fff0

data Huge {
  above: AboveInt where it == 1,
  below: BelowInt where it == 2,
  around: AroundInt where it == 3,
  endless: AroundInt where it >= 4,
}

test "a bound that doesn't fit in an Int applies like any other" {
  expect refusal_of<Huge>(4) == Refusal {
    ..no_mistakes,
    bad_fields: [no_single_pin("above"), no_single_pin("below"), no_single_pin("endless")],
    unassigned: [1, 2, 4],
  }
}

data Edges {
  below: Int where it == -1,
  zero: Int where it == 0,
  last: Int where it == 0x100_0000_0000_0000,
  above: Int where it == 0x100_0000_0000_0001,
  top: u8 where it >= 255,
}

test "only the numbers from 0 to 2^56 are read as pins, and only rules limit them" {
  expect refusal_of<Edges>(0) == Refusal {
    ..no_mistakes,
    bad_fields: [no_single_pin("below"), no_single_pin("above"), no_single_pin("top")],
    out_of_range: [
      ClaimedPin { pin: 0, signals: ["zero"] },
      ClaimedPin { pin: 1 << 56, signals: ["last"] },
    ],
  }
}

data Narrow { empty: [One; 0], single: [One; 1] }
data Unplaced { empty: [Int; 0] }

test "an array of no items takes no pins, but still needs a rule" {
  expect paths_of<Narrow>(1) == ["single[0]"]
  expect refusal_of<Unplaced>(0).bad_fields
    == [BadField { path: "empty", problem: :no_run_of_pins(0) }]
}

data Blank {}

test "a record with no fields assigns nothing" {
  expect refusal_of<Blank>(2).unassigned == [1, 2]
  expect derive<Blank>(0).pin_count() == 0
}
