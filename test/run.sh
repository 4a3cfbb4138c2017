#!/bin/sh
# Runs the built program, $PROGRAM, on the example's shop, and pauses its extraction once.
set -eu
cp "$(dirname "$0")"/../example/* .

"$PROGRAM" create shop shop.schema
"$PROGRAM" schema shop | diff shop.schema -
"$PROGRAM" load shop customers.csv orders.csv lines.csv products.csv
"$PROGRAM" preview shop ana.plan
source_before=$(cksum shop/*)

code=0
"$PROGRAM" extract small --from shop --plan ana.plan --stop-after 2 || code=$?
test "$code" = 3
"$PROGRAM" extract small --from shop --plan ana.plan
"$PROGRAM" check small
test "$(cksum shop/*)" = "$source_before"

"$PROGRAM" dump small orders > orders.out
diff - orders.out <<'END'
id,customer,placed
10,1,2026-01-05
11,1,2026-02-11
12,1,2026-03-20
15,3,2026-04-17
END

"$PROGRAM" explain small products cup > cup.out
diff - cup.out <<'END'
products ('cup') is required by lines (10, 2), which refers to it in (product)
lines (10, 2) is a child of orders (10), by: children of orders in lines (order_id)
orders (10) is a child of customers (1), by: children of customers in orders (customer) limit 2
customers (1) matches: start customers where country = 'PT'
END
