#!/bin/sh
# Runs the README's example, and compares what it prints with what's shown.
set -eu

# Prints the README's first block in this language.
block() { awk -v start="\`\`\`$1" '$0 == start { on = 1; next } on && /^```/ { exit } on' README.md; }

# Inside its own folder, the package is imported without a scope.
mkdir -p tmp/readme
trap 'rm -r tmp/readme' EXIT
block stet | sed 's|^import clinic/|import |' > tmp/readme/main.stet
stet run tmp/readme/main.stet > tmp/readme/printed.txt
block text | diff - tmp/readme/printed.txt
