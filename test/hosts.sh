#!/bin/sh
# Builds the library for C, and runs the programs that call it.
set -eu

stet build --lib c fingerpaint.stet -o dist/c

compile() {
  cc -O2 -Wall -Wextra -Werror -iquote dist/c "hosts/c/$1.c" \
    dist/c/fingerpaint_rt.c dist/c/libfingerpaint.a -pthread -lm -o "dist/$1"
}

compile demo
dist/demo > dist/demo.ppm
test "$(wc -c < dist/demo.ppm)" -eq $((15 + 800 * 860 * 3))

compile test
dist/test
