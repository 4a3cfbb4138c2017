#!/usr/bin/env python3
"""Times the built program, $PROGRAM, beside rows of 10 MB in a table that its plan doesn't reach."""
import time

from program import run

DOCS = "table docs { id: int  body: text  key (id) }"


def write(path, *lines):
    with open(path, "w") as file:
        file.writelines(f"{line}\n" for line in lines)


def extract_beside_docs(source, doc_bytes, loads, seconds=None):
    write("docs.csv", "id,body", *(f"{n},{'x' * doc_bytes}" for n in range(2)))
    run("create", source, "schema")
    for tables in loads:
        run("load", source, *(f"{table}.csv" for table in tables))
    began = time.monotonic()
    report = run("extract", f"{source}-copy", "--from", source, "--plan", "plan", seconds=seconds)
    return report, time.monotonic() - began


def compare(name, loads, copied):
    report, taken = extract_beside_docs(f"{name}-tiny", 10, loads)
    assert report.startswith(f"copied {copied:,} rows\n"), report

    # This allows for a busy machine. To read a doc again for each batch takes 25 times as long.
    assert extract_beside_docs(f"{name}-large", 10_000_000, loads, 4 * taken + 10)[0] == report


write(
    "schema",
    "table orders { id: int  prev: int?  key (id)  reference (prev) to invoices }",
    DOCS,
    "table invoices { id: int  o: int  key (id)  reference (o) to orders }",
)
write("orders.csv", "id,prev", "0,", *(f"{n},{n - 1}" for n in range(1, 1_000_000)))
write("invoices.csv", "id,o", *(f"{n},{n}" for n in range(1_000_000)))
write("plan", "start invoices where id = 99999")
compare("chain", [["orders", "invoices"], ["docs"]], 200_000)

write(
    "schema",
    "table users { id: int  key (id) }",
    DOCS,
    "table events { id: int  user: int  key (id)  reference (user) to users }",
)
write("users.csv", "id", *range(100_000))
write("events.csv", "id,user", *(f"{n},{n // 2}" for n in range(200_000)))
write("plan", *(f"start events where user = {n}" for n in range(100_000)))
compare("starts", [["users", "docs", "events"]], 300_000)
