#!/bin/sh
# Publishes the package itself. That passes even if a claim can't be proved for every importer, so
# this also looks for what it says when they all are. Run this from the package's folder.
set -eu

scratch=$(mktemp -d)
trap 'rm -rf "$scratch"' EXIT

# Publishing writes package.proved beside the source, so this works on a copy.
cp -R . "$scratch/allot"
cd "$scratch/allot"

status=0
stet publish "$scratch/site" allot 1.0.0 > "$scratch/log" 2>&1 || status=$?
cat "$scratch/log"
[ "$status" = 0 ]
[ "$(grep -c 'error:\|warning:' "$scratch/log")" = 0 ]
grep -q 'Programs that trust allot will assume its claims' "$scratch/log"
