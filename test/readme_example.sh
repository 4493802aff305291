#!/bin/sh
# Follows README.md as a user would: adds the package to a new project, and runs the example there.
set -eu

package=$PWD
work=$(mktemp -d)
trap 'rm -rf "$work"' EXIT

stet new "$work/caller" tool empty
cd "$work/caller"
stet add "$package" air/layover
rm -f src/*.tests
sed -n '/^```stet$/,/^```$/p' "$package/README.md" | grep -v '^```' > src/main.stet

# A `proved require` on a pub function would make every caller prove the whole package again, which
# takes minutes.
stet prove > proved.txt
if grep '^Proved' proved.txt; then exit 1; fi

stet build -o tmp/caller

printed=$(tmp/caller 2>&1)
if [ "$printed" != "allowed by rule 0" ]; then
  echo "README.md's example printed: $printed"
  exit 1
fi
