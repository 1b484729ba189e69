#!/bin/sh
# Adds the package to a new program, as README.md says to, and releases that. Run it from the
# package's folder. It takes a minute or two, since a release proves part of the package again.
set -eu
package=$PWD
work=$(mktemp -d)
trap 'rm -rf "$work"' EXIT

stet new "$work/study" tool empty
cd "$work/study"
stet add "$package" stats/tails

# The lines of README.md's block of this kind.
readme_block() { sed -n "/^\`\`\`$1\$/,/^\`\`\`\$/p" "$package/README.md" | grep -v '^```'; }

readme_block stet > src/main.stet
stet release
test "$(out/main)" = "$(readme_block text)"
