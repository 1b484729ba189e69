#!/bin/sh
# Runs each whole program in README.md as a user would, and expects the output that's shown after
# it.
set -eu
package=$PWD
work=$(mktemp -d)
trap 'rm -rf "$work"' EXIT

stet new "$work/study" tool empty
cd "$work/study"
stet add "$package" stats/tails

# The lines of the first block of the kind $2, in the section with the heading $1.
readme_block() {
  sed -n "/^#* $1\$/,/^#/p" "$package/README.md" | sed -n "/^\`\`\`$2\$/,\$p" | sed '1d; /^```$/,$d'
}

for heading in 'tails' 'If you have only the top hits'; do
  readme_block "$heading" stet > src/main.stet
  test -s src/main.stet || { echo "README.md has no program under \"$heading\"."; exit 1; }
  stet run src/main.stet > "$work/printed"
  readme_block "$heading" text | diff - "$work/printed"
done
