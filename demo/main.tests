import system { FakeLog, FakeStdout }

test "the demo prints the map, and then each fault" {
  var stdout = FakeStdout.new()
  code = with Console = edit stdout, Log = FakeLog.new() { main() }
  expect code == 0
  expect stdout.out.utf8_lossy() == """
    1: power
    2: ground
    3: data[0]
    4: data[1]
    5: data[2]
    6: data[3]
    7: serial.transmit
    8: serial.receive

    pin 2 is open
    pins 4 and 5 are shorted
    pin 7 should carry serial.transmit, but is wired to "serial.receive"
    pin 8 should carry serial.receive, but is wired to "serial.transmit"

    """
}
