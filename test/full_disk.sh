#!/bin/sh
# Runs the commands of the built program, $PROGRAM, with their output on a full disk.
set -eu
if ! test -c /dev/full; then
  echo "there's no /dev/full" > "$SKIP_FILE"
  exit
fi

cp "$(dirname "$0")"/../example/* .

expect_full() {
  code=0
  "$PROGRAM" "$@" > /dev/full 2> error || code=$?
  if test "$code $(cat error)" != "1 excerpt: standard output: the disk is full"; then
    echo "$* exited with $code: $(cat error)"
    exit 1
  fi
}

"$PROGRAM" create shop shop.schema > /dev/full
expect_full load shop customers.csv orders.csv lines.csv products.csv
expect_full preview shop ana.plan
expect_full extract small --from shop --plan ana.plan --stop-after 2
expect_full extract small --from shop --plan ana.plan
expect_full check small
expect_full explain small products cup
expect_full summary small
expect_full dump small orders
expect_full schema small
expect_full extract --help

# This is more than a buffer holds, so output is lost before the command ends.
seq 20000 | sed 's/^/start orders where id = /' > long.plan
expect_full preview shop long.plan

# What was committed stays.
"$PROGRAM" dump shop orders | diff orders.csv -
"$PROGRAM" check small | grep -x 'orders: 4 rows'
