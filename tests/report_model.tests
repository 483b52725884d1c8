// Compares reports with a slow model, which writes out a row for each signal that a net's name or a
// label stands for, and then searches those rows for each question.

import pinouts { BrokenNet, Connector, Miswire, Reading, Report, SharedLabel, Signals, pin_map }
import random
import ./helpers { no_faults, subset }

data Aux { v: Int where it == 10 }

// The nets' pins alternate, and neither the fields nor their names are in pin order. Pins 10
// and 11 share a label.
data Mixed {
  g_a: Int where it == 6,
  g_b: Int where it == 1,
  g_c: Int where it == 3,
  v_a: Int where it == 5,
  v_b: Int where it == 2,
  sda: Int where it == 4,
  scl: Int where it == 8,
  nc_a: Int where it == 7,
  nc_b: Int where it == 9,
  aux_v: Int where it == 11,
  aux: Aux,
}

Mixed is Signals, Connector {
  pin_count = 11
  g_a as :net("GND"), g_b as :net("GND"), g_c as :net("GND")
  v_a as :net("VCC"), v_b as :net("VCC")
  nc_a as :spare, nc_b as :spare
}

const pins: List<Int> = [1, 2, 3, 4, 5, 6, 7, 8, 9, 10, 11]

const paths: List<Text> = [
  "g_b", "v_b", "g_c", "sda", "v_a", "g_a", "nc_a", "scl", "nc_b", "aux.v", "aux_v",
]

// These are the labels that just one signal has.
const labels: List<Text> = ["G_B", "V_B", "G_C", "SDA", "V_A", "G_A", "NC_A", "SCL", "NC_B"]
const shared = SharedLabel { label: "AUX_V", signals: ["aux.v", "aux_v"] }
const names: List<Text> = paths + ["GND", "VCC", "chassis", "CHASSIS", shared.label]

fn is_spare(pin: Int) -> Bool { pin is 7 | 9 }

table net_on(pin: Int) -> Str? {
  1 or 3 or 6 => "GND"
  2 or 5      => "VCC"
  else        => none
}

fn signals_named(name: Str) -> List<Text> {
  if labels.find(name) is some(at) { return [paths[at]] }
  on_net = pins.filter(pin => net_on(pin) == name).map(pin => paths[pin - 1])
  if on_net.is_empty() { [name] } else { on_net }
}

fn own_signals(pin: Int) -> List<Text> {
  if is_spare(pin) { [] } else { signals_named(net_on(pin) else paths[pin - 1]) }
}

fn share_a_net(pin: Int, other: Int) -> Bool { net_on(pin) is some(net) and net_on(other) == net }

fn plain_report(table: [Reading]) -> Report {
  var rows = List<(Int, Text)>()
  for row in table {
    if row.signal is some(name) {
      for signal in signals_named(name) { rows.push_unique((row.pin, signal)) }
    }
  }

  var report = no_faults
  if table.any(row => row.signal == shared.label) { report.shared_labels.push(shared) }
  for signal in names.filter(name => name != shared.label) {
    group = pins.filter(pin => rows.has((pin, signal)))
    if group.size > 1 and not group.all(pin => share_a_net(pin, group[0])) {
      report.shorts.push_unique(group)
    }
  }

  report.shorts.sort()
  for pin in pins {
    own = own_signals(pin)
    found = names.filter(signal => rows.has((pin, signal))).sorted()
    if not is_spare(pin) and (found.is_empty() or table.has(Reading { pin, signal: none })) {
      report.open.push(pin)
    }

    has_own = own.any(signal => found.has(signal))
    outsiders = pins.filter(other => other != pin and not share_a_net(pin, other))
    wrong = found.filter(signal => not own.has(signal))
    if found.has(shared.label)
        or wrong.any(
          signal => not has_own or not outsiders.any(other => rows.has((other, signal)))
        ) {
      expected = net_on(pin) else paths[pin - 1]
      report.miswired.push(Miswire { pin, expected, found, is_spare: is_spare(pin) })
    }

    missing = own.filter(signal => not found.has(signal))
    if net_on(pin) is some(net) and has_own and not missing.is_empty() {
      match report.broken_nets.find_where(each => each.missing == missing) {
        some(at) => report.broken_nets[at].pins.push(pin)
        none => report.broken_nets.push(BrokenNet { net, pins: [pin], missing })
      }
    }
  }

  report
}

// Returns a good table, in which each pin of a net has the net's name, its paths, or both.
fn good_table(edit rng: random.Rng) -> List<Reading> {
  var table = List<Reading>()
  for pin in pins {
    is_named = net_on(pin) is not none and rng.chance(0.5)
    if is_named { table.push(Reading { pin, signal: net_on(pin) }) }
    for signal in own_signals(pin) {
      if not is_named or rng.chance(0.3) { table.push(Reading { pin, signal }) }
    }
  }

  table
}

// Returns the table with a label in place of each path, by this chance.
fn with_labels(table: [Reading], chance: F64, edit rng: random.Rng) -> List<Reading> {
  var rows = copy table
  for edit row in rows {
    if row.signal is some(name)
        and paths[..labels.size].find(name) is some(at)
        and rng.chance(chance) {
      row.signal = labels[at]
    }
  }

  rows
}

test "a good table with rows lost and added gets the plain report, in any order" {
  map = pin_map<Mixed>()
  var rng = random.new(1)
  for _ in 0..10_000 {
    var table = good_table(edit rng)
    expect map.check(table).is_empty()

    loss = [0.0, 0.1, 0.5, 0.9][rng.below(4)]
    table.retain(_ => not rng.chance(loss))
    for _ in 0..rng.below(10) {
      // The index that's past the names gives a row with no signal.
      signal = names.get(rng.below(names.size + 1))
      table.push(Reading { pin: 1 + rng.below(pins.size), signal })
    }

    rng.shuffle(edit table)
    report = map.check(table)
    expect report == plain_report(table)

    labeled = with_labels(table, [0.1, 0.5, 1.0][rng.below(3)], edit rng)
    expect map.check(labeled) == plain_report(labeled)
    expect map.check(labeled) == report and map.check(table + labeled) == report
  }
}

test "every table for one net's pins and a neighbor gets the plain report" {
  var rows = List<Reading>()
  for pin in [2, 4, 5] {
    for signal in ["v_a", "v_b", "VCC", "sda"] { rows.push(Reading { pin, signal }) }
  }

  for chosen in 0..1 << rows.size {
    table = subset(rows, chosen)
    expect pin_map<Mixed>().check(table) == plain_report(table)
  }
}
