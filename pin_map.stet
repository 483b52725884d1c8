// A connector's pin map, and what always holds of one.

part of pinouts

// The signal that each pin of a connector should carry, and the mark of each signal that has one.
pub type PinMap {
  signals: List<Text>,
  marks: Map<Text, Mark> = Map(),
  // The paths of each net's signals, in pin order.
  nets: Map<Text, List<Text>> = Map(),
}
  // A table couldn't tell a signal with a blank path from an open pin.
  claim every signal in @signals { not is_blank_spec(signal) }

  claim are_unmistakable(@signals, @nets)
  claim lists_nets(@signals, @marks, @nets)

// What a record's line for `Signals` can say of a field. It covers every signal in that field.
//
//     Power is pinouts.Signals { ground as :net("GND"), nc as :spare }
pub type Mark =
  // The pin should reach nothing.
  | spare
  // The pin is joined on purpose to every other pin whose net has this name.
  | net(name: Text)

pub fn PinMap.pin_count(self) -> Size { @signals.size }

// Returns the path of the signal on a pin, or none if the connector has no such pin.
pub fn PinMap.signal(self, pin: Int) -> Str? {
  claim (result is not none) == (1 <= pin <= @pin_count())
  claim every at, signal in @signals {
    if pin == at + 1 { result == signal }
  }

  if 1 <= pin <= @signals.size { @signals[pin - 1] } else { none }
}

pub fn PinMap.is_spare(self, pin: Int) -> Bool {
  claim if result { 1 <= pin <= @pin_count() and @net(pin) is none }

  @signal(pin) is some(signal) and @marks.get(signal) is some(:spare)
}

// Returns the name of a pin's net, or none if it's on no net, or the connector has no such pin.
pub fn PinMap.net(self, pin: Int) -> Str? {
  claim result is none or 1 <= pin <= @pin_count()

  @net_of(try @signal(pin))
}

fn PinMap.net_of(self, signal: Str) -> Str? {
  if @marks.get(signal) is some(:net(name)) { name } else { none }
}

// Says that no net's name can be mistaken for anything else.
spec fn are_unmistakable(signals: [Text], nets: Map<Text, List<Text>>) -> Bool {
  every net, _ in nets {
    // A table couldn't tell the net from an open pin or a signal.
    not is_blank_spec(net)
      and not signals.has(net)
      // A row for one wire must never count for a whole net, or a missing join could pass.
      and (every signal in signals { label_of_spec(signal) != net.bytes })
      // A slip of the shift key or the space bar must never split a net in two.
      and every other, _ in nets { not are_alike(net, other) }
  }
}

// Says that only these signals have marks, and that `nets` has just their nets, each with its
// signals in order.
spec fn lists_nets(signals: [Text], marks: Map<Text, Mark>, nets: Map<Text, List<Text>>) -> Bool {
  (every signal, mark in marks {
    signals.has(signal) and if mark is :net(net) { nets.has(net) }
  })
    and every net, on_net in nets {
      not on_net.is_empty() and on_net == signals.filter(signal => is_on(marks, signal, net))
    }
}

spec fn is_on(marks: Map<Text, Mark>, signal: Str, net: Str) -> Bool {
  marks.get(signal) is some(:net(name)) and name == net
}

// Returns the paths of each net's signals, in the order given.
fn nets_of(signals: [Text], marks: Map<Text, Mark>) -> Map<Text, List<Text>> {
  proved require every signal, _ in marks { signals.has(signal) }

  claim lists_nets(signals, marks, result)

  var nets = Map<Text, List<Text>>()
  for at, signal in signals {
    invariant every done in signals[..at] {
      if marks.get(done) is some(:net(net)) { nets.has(net) }
    }

    invariant every net, on_net in nets {
      not on_net.is_empty() and on_net == signals[..at].filter(done => is_on(marks, done, net))
    }

    if marks.get(signal) is some(:net(name)) { nets.get_or_insert(name, []).push(signal) }
  }

  nets
}
