# For a script to read with `.`, from the package's folder. It makes a new program that has added
# the package, and moves to that program's folder, which is removed when the script ends.
package=$PWD
work=$(mktemp -d)
trap 'rm -rf "$work"' EXIT

# The lines of README.md's first block of the kind $2, in the section with the heading $1.
readme_block() {
  sed -n "/^#* $1\$/,/^#/p" "$package/README.md" | sed -n "/^\`\`\`$2\$/,\$p" | sed '1d; /^```$/,$d'
}

stet new "$work/study" tool empty
cd "$work/study"
stet add "$package" stats/tails
