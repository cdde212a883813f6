#!/bin/sh
# Runs README.md's examples, and compares what they print with what it shows.
set -eu

dir=dist/readme
stet build --lib c eye.stet -o $dir

# block LANGUAGE N prints the Nth block of code in that language.
block() {
  awk -v fence="\`\`\`$1" -v wanted="$2" '
    /^```/ { is_inside = $0 == fence && ++count == wanted; next }
    is_inside
  ' README.md
}

# check N compares the output of example.c with the Nth that README.md shows.
check() {
  cc -O2 -Wall -Wextra -Werror -iquote $dir $dir/example.c $dir/eye_rt.c $dir/libeye.a \
    -pthread -lm -o $dir/example
  $dir/example > $dir/printed.txt
  block text "$1" | diff - $dir/printed.txt
}

# check_trial N TICKS puts the Nth block of C in place of the first one's display.
check_trial() {
  block c "$1" > $dir/display.c
  block c 1 | sed -e "s/tick < 3000;/tick < $2;/" \
    -e '/The display/,/^$/c\
#include "display.c"' > $dir/example.c
  check "$1"
}

block c 1 > $dir/example.c
check 1
check_trial 2 3000
check_trial 3 3000
check_trial 4 15000
