#!/bin/sh
# Releases the README's example as a program that imports this package. Run it from the project's
# top after changing a proof.
#
# An importer proves the package's claims again, without the searches that are saved in proofs/found.
# So a proof that only just passes here can stop their releases, and the gate wouldn't notice.
set -e
work=$(mktemp -d)
trap 'rm -rf "$work"' EXIT
package=$PWD
stet new "$work/game" tool empty
cd "$work/game"
stet add "$package" city/traffic
awk '/^```stet/ { on = 1; next } /^```/ { on = 0 } on' "$package/README.md" > src/main.stet
rm -f src/main.tests
stet prove --fresh
stet release
