#!/bin/sh
# Builds README.md's program that saves to disk, and runs it as a user would.
set -eu

package=$(pwd)
project=$(mktemp -d)
trap 'rm -rf "$project"' EXIT
cd "$project"

stet new . tool empty
rm -f src/*.tests
stet add "$package" you/undotree
sed -n '/^import io$/,/^```$/p' "$package/README.md" | sed '$d' > src/main.stet
stet needs --fix
stet build

tmp/main > /dev/null
tmp/main > printed
diff - printed <<'END'
○ #0 blank
○ #1 edit 1
● #2 edit 2
END

# A damaged file is reported, and left as it is.
printf x >> sketch.history
cp sketch.history damaged
status=0
tmp/main 2> complaint || status=$?
test "$status" = 1
grep 'this saved history is damaged' complaint
cmp damaged sketch.history
