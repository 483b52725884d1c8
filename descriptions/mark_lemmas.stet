// These lemmas show that the lists of mistakes in a description's marks are complete, and what
// follows if they're empty.

part of pinouts

proof fn lone_signal_in_set(markings: [Marking], net: Text, signals: Set<Text>) {
  require not signals.is_empty()
  require every signal: Text { signals.has(signal) == covers(markings, :net(net), signal) }

  claim every signal: Text {
    is_alone_on(markings, net, signal) == (signals.size == 1 and signals.key_at(0) == signal)
  }

  prove every each in markings {
    if each.mark == :net(net) { signals.has(each.signal) }
  }
}

proof fn like_a_net_in_list(markings: [Marking], nets: [Text], name: Str) {
  require every net: Text {
    nets.has(net) == any each in markings { each.mark == :net(net) }
  }

  claim is_like_a_net(markings, name) == any other in nets { are_alike(name, other) }

  prove every each in markings {
    if each.mark is :net(other) { nets.has(other) }
  }

  // The prover manages without these, but only after a long search.
  unfold is_like_a_net(markings, name)
  prove every net in nets {
    any each in markings { each.mark is :net(other) and other == net }
  }
}

proof fn fit_by_lists(found: Findings, conflicts: [MarkConflict], bad_nets: [BadNet]) {
  require lists_conflicts(found.markings, conflicts)
  require every bad: BadNet { bad_nets.has(bad) == is_bad_net(found, bad) }

  claim marks_fit(found) == (conflicts.is_empty() and bad_nets.is_empty())

  if conflicts.first() is some(each) { prove has_conflict(found.markings, each.signal) }
}

proof fn net_names_fit(
  found: Findings,
  signals: [Text],
  marks: Map<Text, Mark>,
  nets: Map<Text, List<Text>>,
) {
  require marks_fit(found), lists_nets(signals, marks, nets)
  require every signal in signals { is_path(found, signal) }
  require every signal, mark in marks { covers(found.markings, mark, signal) }

  claim are_unmistakable(signals, nets)

  // The prover has to be told which problems the claim rests on.
  problems: [NetProblem] = [:blank_name, :name_is_a_path, :name_is_a_label, :name_is_like_another]
  prove every name, _ in nets {
    every problem in problems { not is_bad_net(found, BadNet { name, problem }) }
  }
}
