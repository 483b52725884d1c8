// Finds the nets that have just one signal, or a name that they can't have.

part of pinouts

// Says that there's such a net, and that it has this problem.
spec fn is_bad_net(found: Findings, bad: BadNet) -> Bool {
  (any each in found.markings { each.mark == :net(bad.name) }) and match bad.problem {
    :one_signal(path) => is_alone_on(found.markings, bad.name, path)
    :blank_name => is_blank_spec(bad.name)
    :name_is_a_path => is_path(found, bad.name)
    :name_is_a_label => is_label(found, bad.name) and not is_path(found, bad.name)
    :name_is_like_another => is_like_a_net(found.markings, bad.name)
  }
}

// Says that the net has no signal but this one.
spec fn is_alone_on(markings: [Marking], net: Str, signal: Str) -> Bool {
  opaque
  every each in markings {
    if each.mark == :net(net) { each.signal == signal }
  }
}

spec fn is_path(found: Findings, name: Str) -> Bool {
  opaque
  (any field in found.fields { has_path(field, name) })
    or any field in found.bad_fields { field.signal_paths().has(name) }
}

spec fn has_path(field: Field, name: Str) -> Bool {
  any item in 0..(field.bus_size else 1) { field.signal_path(item) == name }
}

spec fn is_label(found: Findings, name: Str) -> Bool {
  opaque
  any path: Text { is_path(found, path) and label_of_spec(path) == name.bytes }
}

spec fn is_like_a_net(markings: [Marking], name: Str) -> Bool {
  opaque
  any each in markings { each.mark is :net(other) and are_alike(name, other) }
}

fn find_bad_nets(found: Findings) -> List<BadNet> {
  claim every bad: BadNet { result.has(bad) == is_bad_net(found, bad) }

  nets = signals_by_net(found.markings)
  prove every bad: BadNet {
    if is_bad_net(found, bad) { nets.has(bad.name) }
  }

  if nets.is_empty() { return [] }

  paths = all_paths(found)
  labels = Set.of(paths.map(label_of))
  prove every name: Text { labels.has(name.bytes) == is_label(found, name) }

  alike = alike_names(nets.keys())
  prove every name, _ in nets { alike.has(name) == is_like_a_net(found.markings, name) } by {
    like_a_net_in_list(found.markings, nets.keys(), name)
  }

  var bad_nets = List<BadNet>()
  for name, signals in nets {
    invariant every bad: BadNet {
      bad_nets.has(bad) == (not _rest.has(bad.name) and is_bad_net(found, bad))
    }

    var problems = List<NetProblem>()
    if signals.size == 1 { problems.push(:one_signal(signals.key_at(0))) }
    if is_blank(name) { problems.push(:blank_name) }
    if paths.has(name) { problems.push(:name_is_a_path) }
    if labels.has(name.bytes) and not paths.has(name) { problems.push(:name_is_a_label) }
    if alike.has(name) { problems.push(:name_is_like_another) }

    proof lone_signal_in_set(found.markings, name, signals)
    prove every bad: BadNet {
      if bad.name == name { problems.has(bad.problem) == is_bad_net(found, bad) }
    }

    bad_nets += problems.map(problem => BadNet { name, problem })
  }

  bad_nets
}

fn signals_by_net(markings: [Marking]) -> Map<Text, Set<Text>> {
  claim every name: Text {
    result.has(name) == any each in markings { each.mark == :net(name) }
  }

  claim every _, signals in result { not signals.is_empty() }
  claim every name, signals in result {
    every signal: Text { signals.has(signal) == covers(markings, :net(name), signal) }
  }

  var nets = Map<Text, Set<Text>>()
  for at, each in markings {
    invariant every name: Text {
      nets.has(name) == any done in markings[..at] { done.mark == :net(name) }
    }

    invariant every name, signals in nets {
      every signal: Text {
        signals.has(signal) == covers(markings[..at], :net(name), signal)
      }
    }

    if each.mark is :net(name) { nets.get_or_insert(name, Set()).add(each.signal) }
  }

  nets
}

// Returns the path of every signal, whether or not it has a pin.
fn all_paths(found: Findings) -> Set<Text> {
  claim every name: Text { result.has(name) == is_path(found, name) }

  var paths = Set.of(found.bad_fields.flat_map(field => field.signal_paths()))
  for at, field in found.fields {
    invariant every name: Text {
      paths.has(name)
        == (found.bad_fields.any(bad => bad.signal_paths().has(name))
          or found.fields[..at].any(done => has_path(done, name)))
    }

    paths.extend(List.filled_by(field.bus_size else 1, item => field.signal_path(item)))
  }

  paths
}

fn BadField.signal_paths(self) -> List<Text> {
  match @problem {
    :no_single_pin => [@path]
    :no_run_of_pins(size) => List.filled_by(size, item => item_path(@path, size, item))
    :compound_items | :not_a_record => []
  }
}

// Returns the names that differ from another only by case or spaces.
fn alike_names(names: [Text]) -> Set<Text> {
  claim every name in names {
    result.has(name) == any other in names { are_alike(name, other) }
  }

  spellings = names.group_by(name => folded(name))

  // The prover finds this by itself, but only after a long search.
  prove every key, group in spellings {
    every name: Text {
      group.has(name) == (names.has(name) and folded_spec(name) == key)
    }
  }

  Set.of(names.filter(name => spellings[folded(name)].any(other => other != name)))
}
