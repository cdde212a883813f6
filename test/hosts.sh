#!/bin/sh
# Builds the library for C, and runs the programs that call it. It runs in the package's folder.
set -eu

stet build --lib c eye.stet -o dist/c

compile() {
  cc -O2 -Wall -Wextra -Werror -iquote dist/c "hosts/c/$1.c" dist/c/eye_rt.c dist/c/libeye.a \
    -pthread -lm -o "dist/$1"
}

compile checks
dist/checks

compile experiment
dist/experiment 1 > dist/score.txt
grep -Eq '^With  0 ms .*: ([0-9]+) of \1 jumps found, [1-9][0-9]* false samples in blinks' dist/score.txt
grep -q '^With 40 ms .*, 0 false samples in blinks, 0 elsewhere' dist/score.txt

# There's a row for each tick, with every kind of movement, and the tracker is blank only in blinks.
dist/experiment 1 --csv > dist/samples.csv
[ "$(wc -l < dist/samples.csv)" -eq 80001 ]
[ "$(sed 1d dist/samples.csv | cut -d, -f8 | sort -u | tr '\n' ' ')" = 'blink drift jump pursuit ' ]
[ "$(awk -F, '$2 == "" { print $8 }' dist/samples.csv | sort -u)" = blink ]
dist/experiment 1 --csv | cmp - dist/samples.csv

# Results that can't be written are a failure, whether they fill a buffer or not.
for option in '' --csv; do
  status=0
  dist/experiment 1 $option >&- 2> dist/error.txt || status=$?
  [ "$status" -eq 1 ] || { echo "FAILED: lost output gave the status $status"; exit 1; }
  grep -q "couldn't be written" dist/error.txt
done

compile load
dist/load
