#!/bin/sh
# Adds the package to a new project, and releases and runs README.md's examples there.
set -eu

package=$PWD
work=$(mktemp -d)
trap 'rm -rf "$work"' EXIT

stet new "$work/importer" tool empty
cd "$work/importer"
stet add "$package" acme/tuplemap

# Takes an example's number, counting from 1, and what it should print.
run_example() {
  awk -v wanted="$1" '/^```$/ { on = 0 } on; /^```stet$/ { on = ++seen == wanted }' \
    "$package/README.md" > src/main.stet

  report=$(stet release 2>&1) || { echo "$report"; exit 1; }

  # The examples have no claims, so any that were proved are the package's. That costs every
  # importer half a minute, and tree/tree.stet says how to avoid it.
  if echo "$report" | grep '^Proved'; then
    echo "an importer's release had to prove the package's claims"
    exit 1
  fi

  out/main > printed
  printf "$2" | diff - printed
}

run_example 1 'Cy\nBo\nAnn\n'
run_example 2 'Cy\nBo\n2 removed\n'
run_example 3 '[1, 3]\n[4, 5]\n'
run_example 4 'Ann\nde Vries\nZoe\n'
