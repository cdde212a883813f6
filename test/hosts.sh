#!/bin/sh
# Builds the library for C, and runs the programs that call it. It runs in the package's folder.
set -eu

stet build --lib c eye.stet -o dist/c

compile() {
  cc -O2 -Wall -Wextra -Werror -iquote dist/c "hosts/c/$1.c" dist/c/eye_rt.c dist/c/libeye.a \
    -pthread -lm -o "dist/$1"
}

compile checks
dist/checks
