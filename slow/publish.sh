#!/bin/sh
# Publishes the package to a scratch folder, and checks that its importers can assume its claims.
# That proves them all again, which takes minutes. Run it from the project's top.
set -eu
scratch=$(mktemp -d)
trap 'rm -rf "$scratch"' EXIT

# Publishing writes package.proved beside the source, so this uses a clone of the last commit.
git clone --quiet . "$scratch/source"
cd "$scratch/source"

status=0
stet publish "$scratch/release" zonemask 1.0.0 >"$scratch/report" 2>&1 || status=$?
cat "$scratch/report"
test "$status" -eq 0

# Publishing passes even with these warnings.
if grep -q 'not-assumed' "$scratch/report" || ! grep -q 'will assume' "$scratch/report"; then
  echo "FAILED: programs that trust the package won't assume its claims" >&2
  exit 1
fi
