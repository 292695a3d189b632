#!/bin/sh
# Runs each example in README.md, and compares what it prints with the text block that follows it.
# Pass it a program that has added the package.
set -e
program=$1
examples=tmp/readme_examples
rm -rf "$examples"
mkdir -p "$examples"

awk -v folder="$examples" '
  /^```stet/ { file = folder "/example_" ++count ".stet"; next }
  /^```text/ { file = folder "/example_" count ".txt"; next }
  /^```/ { file = ""; next }
  file { print > file }
' README.md

for example in "$examples"/*.stet; do
  cp "$example" "$program/src/main.stet"
  (cd "$program" && stet run) >"$examples/printed"
  diff -u "${example%.stet}.txt" "$examples/printed"
done
