#!/bin/sh
# Runs each whole program in README.md by the commands that it gives, and expects the output that's
# shown after it.
set -eu
. tests/importer.sh

for heading in "$first_steps" 'If you have only the top hits'; do
  readme_block "$heading" stet > src/main.stet
  test -s src/main.stet || { echo "README.md has no program under \"$heading\"."; exit 1; }
  eval "$(readme_block "$first_steps" sh 2)" > "$work/printed"
  readme_block "$heading" text | diff - "$work/printed"
done
