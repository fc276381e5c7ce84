#!/bin/sh
# Runs README.md's example as it's shown, in a copy of the sources, and compares what it prints.
set -eu

copy=$(mktemp -d)
trap 'rm -rf "$copy"' EXIT
cp -R ./*.stet job src example "$copy"

# Prints README.md's block of code in this language.
block() { sed -n "/^\`\`\`$1\$/,/^\`\`\`\$/p" README.md | sed '1d;$d'; }

block c >"$copy/transfer.c"
block sh >"$copy/commands.sh"
block text >"$copy/expected.txt"

cd "$copy"
test -s expected.txt
sh -e commands.sh >printed.txt
diff expected.txt printed.txt
