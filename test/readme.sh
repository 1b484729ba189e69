#!/bin/sh
# Runs each whole program in README.md as a user would, and expects the output that's shown after
# it.
set -eu
. tests/importer.sh

for heading in 'tails' 'If you have only the top hits'; do
  readme_block "$heading" stet > src/main.stet
  test -s src/main.stet || { echo "README.md has no program under \"$heading\"."; exit 1; }
  stet run src/main.stet > "$work/printed"
  readme_block "$heading" text | diff - "$work/printed"
done
