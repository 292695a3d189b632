#!/bin/sh
# Plays the benchmark's week, whose answers and largest saved state mustn't change.
set -e
mkdir -p tmp
stet build bench/week.stet -o tmp/week_to_check
tmp/week_to_check >tmp/week_printed 2>&1
cat tmp/week_printed
grep -q 'decisions: 180931173, digests: 2824045, checksum: 18068493173745060719 ' tmp/week_printed
grep -q 'The largest save has 12982 kB' tmp/week_printed
