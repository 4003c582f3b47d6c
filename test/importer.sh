#!/bin/sh
# Follows README.md as a new user would: adds the package to an empty program, and proves, builds
# and runs each example. An importer proves the package's `proved require`s again for itself, so one
# that only just passes here could fail there.
set -eu

package=$PWD
work=$(mktemp -d)
trap 'rm -rf "$work"' EXIT

# Prints the given one of README.md's code blocks in this language.
block() {
  awk -v start="\`\`\`$1" -v wanted="$2" '
    $0 == "```" { inside = 0 }
    inside { print }
    $0 == start && ++seen == wanted { inside = 1 }
  ' "$package/README.md"
}

cd "$work"
stet new . tool empty
stet add "$package" local/boosters
for example in 1 2 3; do
  block stet $example > src/main.stet
  stet prove
  stet build
  tmp/main > printed
  block text $example | diff - printed
done
