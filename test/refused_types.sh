#!/bin/sh
# A type that can't describe signals has to stop the build. These programs call `derive`, so a
# refusal can't be what stops them.
set -e

# They're a project of their own, as a user's is, since a line inside this package lends private
# fields without `may read`.
rm -rf tmp/refused_types
mkdir -p tmp/refused_types
cd tmp/refused_types
head -n 1 ../../package.stet > package.stet
stet add ../.. harness/pinouts > add.log 2>&1 || { cat add.log; exit 1; }

# Builds a program that prints the map of a one-pin Plug. Each argument is a line that it declares.
build_with() {
  {
    echo 'import harness/pinouts'
    echo 'type One = Int where it == 1'
    printf '%s\n' "$@"
    echo 'fn main() { Console.print("{pinouts.derive<Plug>(1)}") }'
  } > plug.stet
  stet build plug.stet --dev -o plug > build.log 2>&1
}

expect_map() {
  map=$1
  shift
  build_with "$@" || { cat build.log; exit 1; }
  test "$(./plug)" = "$map" || { echo "this doesn't give $map: $*"; exit 1; }
}

expect_error() {
  message=$1
  shift
  if build_with "$@"; then
    echo "this was built: $*"
    exit 1
  fi
  grep -qF "$message" build.log || { cat build.log; exit 1; }
}

not_integer='A signal is an integer whose rule gives its pin'

expect_map '1: power' 'data Plug { power: One }'

# A rating of 1 volt isn't pin 1.
expect_error "$not_integer" \
  'type Volts = Decimal(2)' 'Volts is pinouts.Signals' 'data Plug { rating: Volts where it == 1 }'

# A record whose line doesn't lend its private fields isn't a signal that lacks a rule.
expect_error 'may read' 'type Plug { power: One }' 'Plug is pinouts.Signals'

# Only an integer is a signal, whatever line its type has, and wherever it's held.
while IFS='|' read -r holder path; do
  set -- 'Held is pinouts.Signals' 'data Inner { held: Held }' 'type Wrapped = distinct Box<Held>' \
    "data Plug { a: $holder }"

  expect_map "1: $path" 'type Held = u8 where it == 1' "$@"
  expect_map "1: $path" 'type Held = distinct Int where it == 1' "$@"
  expect_error "$not_integer" 'type Held = low | high' "$@"
  expect_error "$not_integer" 'type Held = spare | wired(One)' "$@"
  expect_error "$not_integer" 'type Held = Decimal(0)' "$@"
  expect_error "$not_integer" 'type Held = distinct F64 where it == 1' "$@"
  expect_error "$not_integer" 'type Held = distinct Text' "$@"
  expect_error "$not_integer" 'data Pcb { nets: List<Int> }' 'type Held = index of Pcb.nets' "$@"
  expect_error 'may read' 'type Held { power: One }' "$@"
done <<END
Held|a
[Held; 1]|a[0]
Box<Held>|a
Frozen<Held>|a
Wrapped|a
(Held, ())|a.0
Inner|a.held
END

endless='contains itself'

expect_error "$endless" 'data Plug { power: One, next: Box<Plug> }'

# The walk has to end, whatever leads back to a type, and wherever that type is. One that's only
# repeated has an end, and so does one that skips the field that leads back.
for holder in 'Box<T>' 'Frozen<T>' '(Box<T>, ())' '[Box<T>; 1]' 'Inner<Box<T>>' 'Wrapped<T>'; do
  set -- 'data Inner<T> { held: T }' 'type Wrapped<T> = distinct Box<T>' "type Holder<T> = $holder"

  expect_error "$endless" 'data Plug { next: Holder<Plug> }' "$@"
  expect_error "$endless" 'data Plug { a: Socket }' 'data Socket { b: Holder<Plug> }' "$@"
  expect_error "$endless" 'data Plug { a: Chain }' 'data Chain { next: Holder<Chain> }' "$@"
  expect_error "$endless" 'type Plug = distinct Holder<Plug>' "$@"
  expect_map '1: a' 'data Plug { a: One, b: Holder<Plug> }' \
    'Plug is pinouts.Signals { skip b }' "$@"
done

expect_map '1: held.held' 'data Inner<T> { held: T }' 'type Plug = Inner<Box<Inner<Box<One>>>>'
