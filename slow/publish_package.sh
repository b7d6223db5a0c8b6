#!/bin/sh
# Publishes the package itself. That passes even if a claim can't be proved for every importer, so
# this also looks for what it says when they all are. Run this from the package's folder.
. test/support/importer.sh

# Publishing writes package.proved beside the source, so this works on a copy.
cp -R . "$scratch/allot"
cd "$scratch/allot"

cleanly publish "$scratch/site" allot 1.0.0
cat "$scratch/log"
[ "$(grep -c 'warning:' "$scratch/log")" = 0 ]
grep -q 'Programs that trust allot will assume its claims' "$scratch/log"
