#!/usr/bin/env python3
"""Runs the built program, $PROGRAM, on a large shop, and kills it as it works.

The copies are compared with what this script works out for itself. For a larger shop, pass the
number of customers. Each has five orders on average, and each order has two lines.
"""
import os
import random
import re
import subprocess
import sys
import time

from program import PROGRAM, run

SCHEMA = os.path.join(os.path.dirname(os.path.abspath(__file__)), "..", "example", "shop.schema")
CUSTOMERS = int(sys.argv[1]) if len(sys.argv) > 1 else 50_000
ORDERS = 5 * CUSTOMERS
PRODUCTS = 1000
HEADERS = {
    "customers": "id,name,country,referrer,last_order",
    "orders": "id,customer,placed",
    "lines": "order_id,line,product",
    "products": "code,title",
}

rng = random.Random(1)
customer_of = [rng.randrange(CUSTOMERS) for _ in range(ORDERS)]
orders_of = [[] for _ in range(CUSTOMERS)]
for order, customer in enumerate(customer_of):
    orders_of[customer].append(order)

# Half of the customers refer to each other in one great circle, in a random order.
circle = rng.sample(range(CUSTOMERS), CUSTOMERS // 2)
referrer_of = dict(zip(circle, circle[1:] + circle[:1]))


def product_of(order, line):
    return f"p{(order * 7 + line) % PRODUCTS:04}"


def csv_line(table, key):
    if table == "customers":
        last_order = orders_of[key][-1] if orders_of[key] else ""
        return f"{key},Customer {key},c{key % 200},{referrer_of.get(key, '')},{last_order}\n"
    if table == "orders":
        return f"{key},{customer_of[key]},2026-01-{1 + key % 28:02}\n"
    if table == "lines":
        return f"{key[0]},{key[1]},{product_of(*key)}\n"
    return f"{key},Product {key}\n"


def expected_keys(starts, limit):
    orders = {order for customer in starts for order in orders_of[customer][:limit]}
    lines = {(order, line) for order in orders for line in (1, 2)}
    customers, pending = set(), list(starts)
    while pending:
        customer = pending.pop()
        if customer not in customers:
            customers.add(customer)
            orders.update(orders_of[customer][-1:])
            if customer in referrer_of:
                pending.append(referrer_of[customer])
    products = {product_of(*line) for line in lines}
    return {"customers": customers, "orders": orders, "lines": lines, "products": products}


def write_plan(store, start, limit):
    with open(f"{store}.plan", "w") as plan:
        plan.write(f"start customers {start}\n")
        plan.write(f"children of customers in orders (customer) limit {limit}\n")
        plan.write("children of orders in lines (order_id)\n")
    return ["extract", store, "--from", "shop", "--plan", f"{store}.plan"]


def expect_copy(store, keys):
    run("check", store)
    for table, header in HEADERS.items():
        expected = header + "\n" + "".join(csv_line(table, key) for key in sorted(keys[table]))
        assert run("dump", store, table) == expected, f"{table} is wrong in {store}"


def catalog_of(store):
    try:
        with open(f"{store}/catalog", "rb") as catalog:
            return catalog.read()
    except FileNotFoundError:
        return None


def kill_after_a_commit(arguments):
    before = catalog_of(arguments[1])
    process = subprocess.Popen([PROGRAM, *arguments], stdout=subprocess.DEVNULL)
    while process.poll() is None and catalog_of(arguments[1]) == before:
        time.sleep(0.001)
    time.sleep(rng.random() / 100)
    process.kill()
    return process.wait()


def rows_after_one_batch(arguments):
    process = subprocess.run([PROGRAM, *arguments, "--stop-after", "1"], stdout=subprocess.PIPE)
    assert process.returncode in (0, 3)
    return int(re.search(rb"[\d,]+", process.stdout).group().replace(b",", b""))


everything = expected_keys(range(CUSTOMERS), ORDERS)
for table, header in HEADERS.items():
    keys = sorted(everything[table])
    rng.shuffle(keys)
    with open(f"{table}.csv", "w") as file:
        file.write(header + "\n")
        file.writelines(csv_line(table, key) for key in keys)

run("create", "shop", SCHEMA)
run("load", "shop", *(f"{table}.csv" for table in HEADERS))

# One customer pulls in the whole circle, a row at a time.
run(*write_plan("circle", f"where id = {circle[0]}", 2))
expect_copy("circle", expected_keys([circle[0]], 2))
assert run("explain", "circle", "customers", str(circle[-1])).count("\n") == len(circle)

run(*write_plan("whole", "", ORDERS))
expect_copy("whole", everything)

# A plan may have very many starts.
listed = range(0, CUSTOMERS, 2)
run(*write_plan("listed", "\nstart customers ".join(f"where id = {key}" for key in listed), 0))
expect_copy("listed", expected_keys(listed, 0))

command = write_plan("killed", "where country = 'c7'", 3) + ["--checkpoint", "1000"]
exit_codes = [kill_after_a_commit(command) for _ in range(12)]
assert -9 in exit_codes and set(exit_codes) <= {-9, 0}, exit_codes

# The killed runs kept their work, so one more batch is far ahead of a new extraction's first.
resumed = rows_after_one_batch(command)
assert resumed > rows_after_one_batch(write_plan("new", "where country = 'c7'", 3)) + 1000, resumed
run(*command)
expect_copy("killed", expected_keys(range(7, CUSTOMERS, 200), 3))
