#!/bin/sh
# Builds README.md's program that saves to disk, and runs it as a user would.
set -eu

package=$(pwd)
project=$(mktemp -d)
trap 'rm -rf "$project"' EXIT
cd "$project"

# `stet add` would spend a minute on proofs, and test/release_as_a_user.sh already tries it.
mkdir tree example
cp "$package/package.stet" "$package/undotree.stet" .
cp "$package"/tree/*.stet tree
sed -n '/^import io$/,/^```$/p' "$package/README.md" | sed '$d; s|you/undotree|undotree|' > example/main.stet
stet build example/main.stet -o main

./main > /dev/null
./main > printed
diff - printed <<'END'
○ #0 blank
○ #1 edit 1
● #2 edit 2
END

# A damaged file is reported, and left as it is.
printf x >> sketch.history
cp sketch.history damaged
status=0
./main 2> complaint || status=$?
test "$status" = 1
grep 'this saved history is damaged' complaint
cmp damaged sketch.history
