// These lemmas show that the lists of mistakes in a description's marks are complete, and what
// follows if they're empty.

part of pinouts

proof fn bad_net_in_set(found: Findings, bad: BadNet, signals: Set<Text>, clashes: Clashes) {
  require any each in found.markings { each.mark == :net(bad.name) }
  require every signal: Text {
    signals.has(signal) == covers(found.markings, :net(bad.name), signal)
  }

  require clashes.with_path == is_path(found, bad.name)
  require clashes.with_label == is_label(found, bad.name)
  require clashes.with_net == is_like_a_net(found.markings, bad.name)

  claim is_bad_net(found, bad) == has_problem(signals, bad, clashes)

  prove every each in found.markings {
    if each.mark == :net(bad.name) { signals.has(each.signal) }
  }
}

proof fn like_a_net_in_list(markings: [Marking], nets: [Text], name: Str) {
  require every net: Text {
    nets.has(net) == any each in markings { each.mark == :net(net) }
  }

  claim is_like_a_net(markings, name) == any other in nets { are_alike(name, other) }

  prove every each in markings {
    if each.mark is :net(other) { nets.has(other) }
  }
}

proof fn fit_by_lists(found: Findings, conflicts: [MarkConflict], bad_nets: [BadNet]) {
  require lists_conflicts(found.markings, conflicts)
  require every bad: BadNet { bad_nets.has(bad) == is_bad_net(found, bad) }

  claim marks_fit(found) == (conflicts.is_empty() and bad_nets.is_empty())

  if conflicts.first() is some(each) { prove has_conflict(found.markings, each.signal) }
  if bad_nets.first() is some(bad) { prove is_bad_net(found, bad) }
}

proof fn net_name_fits(found: Findings, net: Text, signal: Str) {
  require marks_fit(found), covers(found.markings, :net(net), signal)

  claim not is_blank_spec(net) and not is_path(found, net)
  claim not is_label(found, net) and not is_like_a_net(found.markings, net)

  prove not is_bad_net(found, BadNet { name: net, problem: :blank_name })
  prove not is_bad_net(found, BadNet { name: net, problem: :name_is_a_path })
  prove not is_bad_net(found, BadNet { name: net, problem: :name_is_a_label })

  prove not is_bad_net(found, BadNet { name: net, problem: :name_is_like_another })
}

proof fn claimant_is_path(found: Findings, pin: Int) {
  claim every signal in claimants(found.fields, pin) { is_path(found, signal) }
}
