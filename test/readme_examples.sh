#!/bin/sh
# Runs each example in README.md, and compares what it prints with the text block that follows it.
#
# Given a program that has added the package, it runs them there, just as they're shown. Adding it
# takes too long for the gate, so otherwise they run in this folder, where the package is `saveup`.
set -e
program=$1
examples=tmp/readme_examples
rm -rf "$examples"
mkdir -p "$examples"

awk -v folder="$examples" '
  /^```stet/ { file = folder "/example_" ++count ".stet"; next }
  /^```text/ { file = folder "/example_" count ".txt"; next }
  /^```/ { file = ""; next }
  file { print > file }
' README.md

for example in "$examples"/*.stet; do
  if [ -n "$program" ]; then
    cp "$example" "$program/src/main.stet"
    (cd "$program" && stet run) >"$examples/printed"
  elif grep -HE '^import (saveup|[./])' "$example"; then
    echo "A caller can only import the package as social/saveup."
    exit 1
  else
    sed 's|^import social/saveup|import saveup|' "$example" >"$examples/main.stet"
    stet run "$examples/main.stet" >"$examples/printed"
  fi

  diff -u "${example%.stet}.txt" "$examples/printed"
done
