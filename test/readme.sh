#!/bin/sh
# Each program in README.md has to print just the block of text that follows it.
set -e

rm -rf tmp/readme
mkdir -p tmp/readme
cd tmp/readme

# Inside the package's own folder, it's imported with no scope.
sed 's|^import harness/pinouts|import pinouts|' ../../README.md | awk '
  /^```stet$/ { file = "example_" ++count ".stet"; next }
  /^```text$/ { file = "example_" count ".expected"; next }
  /^```$/ { file = "" }
  file { print > file }
'

programs=$(grep -l '^fn main' example_*.stet)
for program in $programs; do
  stet run "$program" > printed
  diff "${program%.stet}.expected" printed
done
