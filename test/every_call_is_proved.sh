#!/bin/sh
# The proof that no call panics or hangs only covers the calls that proved.stet makes, from
# `make_call` on. This fails if a public one is missing there.
set -eu

calls=$(sed -n 's/^pub fn UndoTree\.\([a-z_0-9]*\).*/\1/p' undotree.stet tree/*.stet)
made=$(sed -n '/^fn make_call(/,$p' proved.stet)
test -n "$calls"

for call in $calls; do
  case $made in
    *".$call("*) ;;
    *) echo "Add \`$call\` to make_call or make_queries in proved.stet."; exit 1 ;;
  esac
done
