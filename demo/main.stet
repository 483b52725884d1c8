// Describes a sensor's connector, prints its pin map, and checks a badly built harness against it.

import pinouts { Reading }

type DataPin = Int where 3 <= it <= 6

data Serial { transmit: Int where it == 7, receive: Int where it == 8 }

data Sensor {
  power: Int where it == 1,
  ground: Int where it == 2,
  data: [DataPin; 4],
  serial: Serial,
}

// Give two fields one pin, or raise this count, and the program no longer builds.
Sensor is pinouts.Connector { pin_count = 8 }

fn main() {
  map = pinouts.pin_map<Sensor>()
  Console.print("{map}\n")

  table = [
    Reading { pin: 1, signal: "power" },
    Reading { pin: 2, signal: none },
    Reading { pin: 3, signal: "data[0]" },
    Reading { pin: 4, signal: "data[1]" },
    Reading { pin: 4, signal: "data[2]" },
    Reading { pin: 5, signal: "data[1]" },
    Reading { pin: 5, signal: "data[2]" },
    Reading { pin: 6, signal: "data[3]" },
    Reading { pin: 7, signal: "serial.receive" },
    Reading { pin: 8, signal: "serial.transmit" },
  ]

  Console.print("{map.check(table)}")
}
