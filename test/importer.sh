#!/bin/sh
# Adds the package to a new project, and releases and runs README.md's example there.
set -eu

package=$PWD
work=$(mktemp -d)
trap 'rm -rf "$work"' EXIT

stet new "$work/importer" tool empty
cd "$work/importer"
stet add "$package" acme/tuplemap
sed -n '/^```stet$/,/^```$/p' "$package/README.md" | grep -v '^```' > src/main.stet

report=$(stet release 2>&1) || { echo "$report"; exit 1; }

# The example has no claims, so any that were proved are the package's. That costs every importer
# half a minute, and tree/tree.stet says how to avoid it.
if echo "$report" | grep '^Proved'; then
  echo "an importer's release had to prove the package's claims"
  exit 1
fi

out/main > printed
printf 'Cy\nBo 30\nAnn -5\nCy\nBo\n2 removed\nAnn\nde Vries\nZoe\n' | diff - printed
