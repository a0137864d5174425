#!/bin/sh
# Builds README.md's two programs, and runs them as a user would.
set -eu

package=$(pwd)
project=$(mktemp -d)
trap 'rm -rf "$project"' EXIT
cd "$project"

# `stet add` would spend a minute on proofs, and test/release_as_a_user.sh already tries it.
mkdir tree example
cp "$package/package.stet" "$package/undotree.stet" .
cp "$package"/tree/*.stet tree

# Prints README.md's first block of code in this language.
first_block() { sed -n "/^\`\`\`$1\$/,\$p" "$package/README.md" | sed '1d; /^```$/,$d'; }

# The first program prints just what's shown below it.
first_block stet | sed 's|you/undotree|undotree|' > example/main.stet
stet build example/main.stet -o main
./main > printed
first_block text | diff - printed

# The rest is about the program that saves to disk.
sed -n '/^import io$/,/^```$/p' "$package/README.md" | sed '$d; s|you/undotree|undotree|' > example/main.stet
stet build example/main.stet -o main

./main > /dev/null
./main > printed
diff - printed <<'END'
○ #0 blank
○ #1 edit 1
● #2 edit 2
END

# A damaged file is reported, and left as it is.
printf x >> sketch.history
cp sketch.history damaged
status=0
./main 2> complaint || status=$?
test "$status" = 1
grep 'this saved history is damaged' complaint
cmp damaged sketch.history

# Runs that overlap all succeed, and each one's edit is kept.
rm sketch.history
runs=
for _ in $(seq 20); do
  timeout 60 ./main > /dev/null &
  runs="$runs $!"
done
for run in $runs; do wait "$run"; done

./main > printed
{
  echo '○ #0 blank'
  for n in $(seq 20); do echo "○ #$n edit $n"; done
  echo '● #21 edit 21'
} | diff - printed

# A run that's killed in its turn doesn't hold up the next. With a pipe in place of the save, a run
# stops as it reads, and opening the other end waits until it has got that far.
mv sketch.history kept
mkfifo sketch.history
./main > /dev/null &
stuck=$!
timeout 60 sh -c "exec 3> sketch.history; kill -KILL $stuck"
status=0
wait "$stuck" || status=$?
test "$status" = 137

mv kept sketch.history
timeout 60 ./main > printed
test "$(tail -n 1 printed)" = '● #22 edit 22'
