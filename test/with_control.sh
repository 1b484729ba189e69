#!/bin/sh
# Repeats the checks of long lists with control, on the vector instructions that a user gets. The
# answers have to be the plain version's on all cores with AVX-512, and on one core without it.
set -eu
built=$(mktemp -d)
trap 'rm -rf "$built"' EXIT

for script in rules same_as_plain; do
  stet build "test/$script.stet" -o "$built/$script"
  "$built/$script" control
done

stet build test/same_as_plain.stet --no-avx512 -o "$built/narrow"
STET_CORES=1 "$built/narrow" control
