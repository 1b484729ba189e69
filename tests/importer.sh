# For a script to read with `.`, from the package's folder. It makes a new program in an empty
# folder by README.md's own commands, and moves there. The folder is removed when the script ends.
package=$PWD
work=$(mktemp -d)
trap 'rm -rf "$work"' EXIT

first_steps="Find a study's discoveries"

# The lines of a block of the kind $2, in README.md's section with the heading $1. It's the first
# such block, unless $3 gives its number.
readme_block() {
  awk -v heading="$1" -v opening="\`\`\`$2" -v number="${3:-1}" '
    /^```$/ { is_wanted = 0 }
    is_wanted { print }
    /^#+ / { is_in_section = substr($0, length($1) + 2) == heading }
    is_in_section && $0 == opening { is_wanted = ++seen == number }
  ' "$package/README.md"
}

mkdir "$work/study"
cd "$work/study"
eval "$(readme_block "$first_steps" sh | sed 's|PATH/TO/tails|"$package"|')"
