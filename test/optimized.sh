#!/bin/sh
# `stet test` builds the other scripts for development, which runs vector code a lane at a time.
# This runs the comparisons on the vector instructions that a user gets, with and without AVX-512.
set -eu
built=$(mktemp -d)
trap 'rm -rf "$built"' EXIT

for flag in "" --no-avx512; do
  for script in accuracy same_as_plain; do
    stet build "test/$script.stet" $flag -o "$built/$script"
    "$built/$script"
  done
done

# Only an optimized build is fast enough to try every estimate.
stet build test/estimates.stet -o "$built/estimates"
"$built/estimates" all
