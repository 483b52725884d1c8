// Works out which signals are spare, and which are on each net, or says why the marks don't fit.

part of pinouts

// What a record's line for `Signals` can say of a field. It covers every signal in that field.
//
//     Power is pinouts.Signals { ground as :net("GND"), nc as :spare }
pub type Mark =
  // The pin should reach nothing.
  | spare
  // The pin is joined on purpose to every other pin whose net has this name.
  | net(name: Text)

// A signal that's covered by different marks. `marks` has each of them once, outermost first.
pub data MarkConflict { signal: Text, marks: List<Mark> }

// One mark that covers one signal.
data Marking { signal: Text, mark: Mark }

// The different marks on each signal that has any.
type MarksBySignal = Map<Text, List<Mark>>

fn marks_by_signal(markings: [Marking]) -> MarksBySignal {
  var marks_on = MarksBySignal()
  for each in markings {
    marks_on.get_or_insert(each.signal, []).push_unique(each.mark)
  }

  marks_on
}

fn find_conflicts(marks_on: MarksBySignal) -> List<MarkConflict> {
  marks_on.filter_map((signal, marks) => {
    if marks.size > 1 { MarkConflict { signal, marks } } else { none }
  })
}
