#!/bin/sh
# Runs README.md's program in a new project, and checks that it prints what README.md shows.
set -e
package=$(pwd)
project=$(mktemp -d)
trap 'rm -rf "$project"' EXIT

# Prints the lines of README.md's block in this language.
block() { sed -n "/^\`\`\`$1\$/,/^\`\`\`\$/p" "$package/README.md" | sed '1d;$d'; }

# This is quicker than `stet run`, which would analyze the whole package again.
run() { stet build src/main.stet --dev -o tmp/main >&2 && tmp/main; }

cd "$project"
mkdir src
head -n 1 "$package/package.stet" > package.stet
stet add "$package" local/msdf
block stet > src/main.stet
run > printed.txt
block text | diff - printed.txt

# README.md also says that the blue ties with the red if it's moved.
block stet | sed 's/"299.9"/"300"/' > src/main.stet
run > printed.txt
grep -qxF "These are too close to call: red, blue." printed.txt
