#!/bin/sh
# Adds the package to a new project, and runs and proves the README's example there. An importer
# proves some of this package's claims again, without proofs/found, so that can fail when the gate
# passes. Run this after changing a proof.
set -e
package=$(cd "$(dirname "$0")/.." && pwd)
project=$(mktemp -d)
trap 'rm -rf "$project"' EXIT

cd "$project"
stet new . tool empty
stet add "$package" net/weakcut
rm -f src/main.tests
sed -n '/^```stet$/,/^```$/p' "$package/README.md" | grep -v '^```' > src/main.stet

[ "$(stet run src/main.stet)" = "$(sed -n 's|.*)  // ||p' src/main.stet)" ]
stet prove --fresh
stet prove deps
