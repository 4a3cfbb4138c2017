#!/usr/bin/env python3
"""Runs the built program, $PROGRAM, with lists of up to 200,000 values on 2 million rows."""
import functools
import random

import program

ROWS = 2_000_000
HEADER = "id,login,email\n"

# Each command takes seconds. One that did a scan or a pass over its list for each value, or for
# each row, would take many minutes.
run = functools.partial(program.run, seconds=90)


def row(key):
    number = key * 7919 % ROWS
    return {"id": key, "login": f"u{number}", "email": f"{number}@example.com"}


def csv_text(keys):
    return HEADER + "".join("{id},{login},{email}\n".format(**row(key)) for key in keys)


def write_plan(column, keys):
    with open("plan", "w") as plan:
        listed = ",\n".join(repr(row(key)[column]) for key in keys)
        plan.write(f"start users where {column} in ({listed})\n")


with open("schema", "w") as file:
    file.write("table users { id: int login: text email: text key (id) index (login) }")
with open("users.csv", "w") as file:
    file.write(csv_text(range(ROWS)))

run("create", "all", "schema")
run("load", "all", "users.csv")

for keys in ([ROWS - 1, 0, ROWS // 2], random.Random(1).sample(range(ROWS), 200_000)):
    methods = {
        "id": f"scan {len(keys)} of 2,000,000 rows",
        "login": f"look up {len(keys)} of 2,000,000 rows by the index on (login)",
        "email": "scan 2000000 of 2,000,000 rows",
    }
    for column, method in methods.items():
        copy = f"{column}-{len(keys)}"
        command = ["extract", copy, "--from", "all", "--plan", "plan"]
        write_plan(column, keys)
        assert run("preview", "all", "plan").endswith(f"): {method}\n")
        run(*command, "--stop-after", "1", exit_code=3)

        write_plan(column, keys[1:] + [1])
        assert "another plan" in run(*command, exit_code=1)

        write_plan(column, sorted(keys) + keys[:2])
        run(*command)
        assert run("dump", copy, "users") == csv_text(sorted(keys)), f"{copy} is wrong"
