#!/bin/sh
# Builds the library for C, and runs the programs that call it.
set -eu

stet build --lib c fingerpaint.stet -o dist/c

compile() {
  cc -O2 -Wall -Wextra -Werror -iquote dist/c "$1" \
    dist/c/fingerpaint_rt.c dist/c/libfingerpaint.a -pthread -lm -o "dist/$(basename "$1" .c)"
}

compile hosts/c/demo.c
dist/demo > dist/demo.ppm
test "$(wc -c < dist/demo.ppm)" -eq $((15 + 800 * 860 * 3))

compile hosts/c/test.c
dist/test

# Each program in README.md runs as it's shown. The first prints what it's said to, and one makes a
# guarded call.
rm -f dist/readme*
awk '/^```/ { is_c = $0 == "```c"; n += is_c; next } is_c { print > ("dist/readme" n ".c") }' README.md
for example in dist/readme*.c; do
  compile "$example"
  "${example%.c}"
done

grep -qF "It prints \`$(dist/readme1)\`" README.md
grep -q fingerpaint_TRY dist/readme*.c
