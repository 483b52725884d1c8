// Works out which signals are spare, and which are on each net, or says why the marks don't fit.

part of pinouts

// What a record's line for `Signals` can say of a field. It covers every signal in that field.
//
//     Power is pinouts.Signals { ground as :net("GND"), nc as :spare }
pub type Mark =
  // The pin should reach nothing.
  | spare
  // The pin is joined on purpose to every other pin whose net has this name.
  | net(name: Text)

// A signal that's covered by different marks. `marks` has each of them once, outermost first.
pub data MarkConflict { signal: Text, marks: List<Mark> }

// A net with several problems has an entry for each.
pub data BadNet { name: Text, problem: NetProblem }

pub type NetProblem =
  // The net has just this signal, so its name is probably misspelled.
  | one_signal(path: Text)
  // A table couldn't tell a row for the net from an open pin.
  | blank_name
  // A table couldn't tell a row for the net from one for that signal.
  | name_is_a_path

// One mark that covers one signal.
data Marking { signal: Text, mark: Mark }

// The different marks on each signal that has any.
type MarksBySignal = Map<Text, List<Mark>>

fn marks_by_signal(markings: [Marking]) -> MarksBySignal {
  var marks_on = MarksBySignal()
  for each in markings {
    marks_on.get_or_insert(each.signal, []).push_unique(each.mark)
  }

  marks_on
}

fn find_conflicts(marks_on: MarksBySignal) -> List<MarkConflict> {
  marks_on.filter_map((signal, marks) => {
    if marks.size > 1 { MarkConflict { signal, marks } } else { none }
  })
}

// The paths of each net's signals.
type SignalsByNet = Map<Text, Set<Text>>

fn signals_by_net(markings: [Marking]) -> SignalsByNet {
  var nets = SignalsByNet()
  for each in markings {
    if each.mark is :net(name) { nets.get_or_insert(name, Set()).add(each.signal) }
  }

  nets
}

fn find_bad_nets(
  markings: [Marking],
  claimed: SignalsByPin,
  bad_fields: [BadField],
) -> List<BadNet> {
  nets = signals_by_net(markings)
  if nets.is_empty() { return [] }

  paths = all_paths(claimed, bad_fields)
  var bad_nets = List<BadNet>()
  for name, signals in nets {
    if signals.size == 1 {
      bad_nets.push(BadNet { name, problem: :one_signal(signals.key_at(0)) })
    }

    if names_nothing(name) { bad_nets.push(BadNet { name, problem: :blank_name }) }
    if paths.has(name) { bad_nets.push(BadNet { name, problem: :name_is_a_path }) }
  }

  bad_nets
}

// Returns the path of every signal, whether or not it has a pin.
fn all_paths(claimed: SignalsByPin, bad_fields: [BadField]) -> Set<Text> {
  var paths = Set.of(bad_fields.flat_map(field => field.signal_paths()))
  for _, signals in claimed { paths.extend(signals) }
  paths
}

fn BadField.signal_paths(self) -> List<Text> {
  match @problem {
    :no_single_pin => [@path]
    :no_run_of_pins(size) => List.filled_by(size, item => item_path(@path, size, item))
    :compound_items | :not_a_record => []
  }
}
