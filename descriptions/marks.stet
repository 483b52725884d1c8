// Works out each signal's mark, and finds the signals that have different ones.

part of pinouts

spec fn covers(markings: [Marking], mark: Mark, signal: Str) -> Bool {
  any each in markings { each.signal == signal and each.mark == mark }
}

spec fn has_conflict(markings: [Marking], signal: Str) -> Bool {
  any first in markings {
    first.signal == signal
      and any second in markings { second.signal == signal and second.mark != first.mark }
  }
}

// Says that `marks` has each mark that covers the signal just once, and no other.
spec fn are_marks_on(markings: [Marking], signal: Str, marks: [Mark]) -> Bool {
  (every mark: Mark { marks.has(mark) == covers(markings, mark, signal) })
    and every later in 0..marks.size {
      every earlier in 0..later { marks[earlier] != marks[later] }
    }
}

// Says that just the signals with different marks are listed, each with all its marks.
spec fn lists_conflicts(markings: [Marking], conflicts: [MarkConflict]) -> Bool {
  (every signal: Text {
    conflicts.any(each => each.signal == signal) == has_conflict(markings, signal)
  }) and every each in conflicts { are_marks_on(markings, each.signal, each.marks) }
}

spec fn marks_fit(found: Findings) -> Bool {
  opaque
  (every signal: Text { not has_conflict(found.markings, signal) })
    and every bad: BadNet { not is_bad_net(found, bad) }
}

fn find_conflicts(markings: [Marking]) -> List<MarkConflict> {
  claim lists_conflicts(markings, result)

  marks_on = marks_by_signal(markings)
  prove every signal, marks in marks_on { (marks.size > 1) == has_conflict(markings, signal) }

  marks_on
    .map((signal, marks) => MarkConflict { signal, marks })
    .filter(each => each.marks.size > 1)
}

fn marks_by_signal(markings: [Marking]) -> Map<Text, List<Mark>> {
  claim every each in markings { result.has(each.signal) }
  claim every signal, marks in result { are_marks_on(markings, signal, marks) }

  var marks_on = Map<Text, List<Mark>>()
  for at, each in markings {
    invariant every done in markings[..at] { marks_on.has(done.signal) }
    invariant every signal, marks in marks_on { are_marks_on(markings[..at], signal, marks) }

    marks_on.get_or_insert(each.signal, []).push_unique(each.mark)
  }

  marks_on
}

// Returns a mark for each of these signals that has one.
fn marks_of(signals: [Text], markings: [Marking]) -> Map<Text, Mark> {
  claim every signal, mark in result { signals.has(signal) and covers(markings, mark, signal) }
  claim every each in markings {
    if signals.has(each.signal) { result.has(each.signal) }
  }

  marks = Map.of(markings, each => (each.signal, each.mark))
  Map.of_pairs(signals.filter_map(signal => (signal, try marks.get(signal))))
}
