#!/bin/sh
# Runs README.md's example, and checks that it prints what's shown there.
set -e
block() { awk -v start="\`\`\`$1" '/^```/ { on = $0 == start; next } on' README.md; }

# Inside the package, its name has no scope.
mkdir -p tmp
block stet | sed 's|^import city/traffic|import traffic|' > tmp/readme.stet
stet run tmp/readme.stet > tmp/readme.txt
block text | diff - tmp/readme.txt
