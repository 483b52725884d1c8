fn signal(path: Str, pin: Size) -> Field { Field { path, first_pin: pin } }

fn bus(path: Str, first_pin: Size, size: Size) -> Field {
  Field { path, first_pin, bus_size: size }
}

fn map_from(fields: [Field], pin_count: Size) -> PinMap { lay_out(Findings { fields }, pin_count) }

fn refusal_from(fields: [Field], pin_count: Size) -> Refusal {
  _ = map_from(fields, pin_count) catch refusal { return refusal }
  panic("the fields were accepted")
}

test "each signal gets its pin, and a bus gets consecutive ones" {
  map = map_from([signal("ground", 5), bus("data", 2, 3), signal("power", 1)], 5)
  expect map.signals == ["power", "data[0]", "data[1]", "data[2]", "ground"]
  expect map.pin_count() == 5 and map.signal(1) == "power" and map.signal(5) == "ground"
  expect map.signal(each(Int.min_value(), 0, 6, Int.max_value())) is none
}

test "a bus of one is still indexed, and an empty one takes no pins" {
  expect map_from([bus("one", 1, 1), bus("empty", 1, 0)], 1).signals == ["one[0]"]
}

test "a refusal has every mistake, in pin order" {
  fields = [
    signal("c", 5),
    bus("data", 4, 4),
    signal("a", 2),
    signal("b", 2),
    signal("d", 2),
    signal("zero", 0),
  ]
  refusal = refusal_from(fields, 6)
  expect refusal.shared == [
    ClaimedPin { pin: 2, signals: ["a", "b", "d"] },
    ClaimedPin { pin: 5, signals: ["c", "data[1]"] },
  ]
  expect refusal.out_of_range
    == [ClaimedPin { pin: 0, signals: ["zero"] }, ClaimedPin { pin: 7, signals: ["data[3]"] }]
  expect refusal.unassigned == [1, 3]
}

test "pins after the last field are unassigned" {
  expect refusal_from([signal("a", 1)], 3).unassigned == [2, 3]
}
