#!/bin/sh
# Follows README.md as a new user would: adds the package to an empty program, and proves, builds
# and runs the example. An importer proves the package's `proved require`s again for itself, so one
# that only just passes here could fail there.
set -eu

package=$PWD
work=$(mktemp -d)
trap 'rm -rf "$work"' EXIT

# Prints README.md's code block in this language.
block() { sed -n "/^\`\`\`$1\$/,/^\`\`\`\$/p" "$package/README.md" | sed '1d;$d'; }

cd "$work"
stet new . tool empty
stet add "$package" local/boosters
block stet > src/main.stet
stet prove
stet build
tmp/main > printed
block text | diff - printed
