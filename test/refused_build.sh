#!/bin/sh
# A mistake in a connector's type has to stop the build, even if nothing asks for its map.
set -e

mkdir -p tmp/refused_build
cd tmp/refused_build

# Builds a program whose three-pin connector has these fields, and perhaps these marks.
build_with() {
  marks=
  if [ -n "$2" ]; then marks="Fan is pinouts.Signals { $2 }"; fi
  cat > fan.stet <<END
import pinouts

type NotTwo = Int where 1 <= it <= 3, it != 2

data Aux { shield: Int where it == 2 }

Aux is pinouts.Signals { shield as :net("GND") }

data Fan { $1 }

$marks

Fan is pinouts.Connector { pin_count = 3 }

fn main() { Console.print("built") }
END
  stet build fan.stet --dev -o fan > build.log 2>&1
}

# Takes the fields, the message and any marks.
expect_refusal() {
  if build_with "$1" "$3"; then
    echo "this was built: $1 $3"
    exit 1
  fi
  grep -F "$2" build.log || { cat build.log; exit 1; }
}

build_with 'ground: Int where it == 1, power: Int where it == 2, speed: Int where it == 3'
test "$(./fan)" = built

expect_refusal 'ground: Int where it == 1, power: Int where it == 1' \
  'pin 1 is claimed by ground and power; no signal is assigned to pins 2 and 3'

# Each kind of mistake stops the build by itself.
good='a: Int where it == 1, b: Int where it == 2, c: Int where it == 3'
expect_refusal 'a: Int where it == 1, b: Int where it == 2' 'no signal is assigned to pin 3'
expect_refusal "$good, d: Int where it == 3" 'pin 3 is claimed by c and d'
expect_refusal "$good, d: Int where it == 4" 'the connector has no pin 4 for d'
expect_refusal "$good, d: Int" 'd needs a range rule that allows one pin number'
expect_refusal 'd: [NotTwo; 3]' "d has the rule \`it != 2\`, which isn't a range"

# So does each mistake in the marks.
shielded='a: Int where it == 1, aux: Aux, c: Int where it == 3'
build_with "$shielded" 'a as :net("GND"), c as :spare'
expect_refusal "$shielded" 'net "GND" has just one signal, aux.shield'
expect_refusal "$shielded" 'aux.shield is marked as spare and as on net "GND"' \
  'a as :net("GND"), aux as :spare'
expect_refusal "$good" 'net "GND\u00a0" has just one signal, a' 'a as :net("GND\u{a0}")'
expect_refusal "$good" 'net " " has a blank name' 'a as :net(" "), b as :net(" ")'
expect_refusal "$good" 'net "c" has the same name as a signal' 'a as :net("c"), b as :net("c")'
expect_refusal "$good" "net \"C\" has the same name as a signal's label" \
  'a as :net("C"), b as :net("C")'
expect_refusal "$shielded" 'net "Gnd" differs from another only by case or spaces' \
  'a as :net("Gnd"), c as :net("Gnd")'
expect_refusal 'a: Int where it == 1, aux: Aux' \
  'net "GND" has just one signal, aux.shield; no signal is assigned to pin 3'

for other in Text Bool F64 'Int?' 'List<Int>' '[Text; 2]'; do
  expect_refusal "$good, d: $other" 'A signal is an integer whose rule gives its pin'
done
