#!/usr/bin/env python3
"""Runs the built program, $PROGRAM, with cuts that clear over 2 million references, and kills it as
it clears them. For more, pass the number of rows.
"""
import sys

from program import kill_as_it_writes, run

ROWS = int(sys.argv[1]) if len(sys.argv) > 1 else 800_000
CHOSEN = 3 * ROWS // 4
COLUMNS = ["next", "scattered", "a", "b", "c", "d"]
CUTS = [f"cut t ({column}) to t" for column in COLUMNS]
EXTRACT = ["extract", "copy", "--from", "all", "--plan", "plan"]


def parents_of(key):
    """`next` makes one great circle, `scattered` leads anywhere, and the rest leave the copy."""
    outside = [CHOSEN + key * step % (ROWS - CHOSEN) for step in (0, 1, 7, 101)]
    return [(key + 1) % ROWS, key * 7919 % ROWS, *outside]


def csv_lines(count):
    yield ",".join(["id", *COLUMNS])
    for key in range(count):
        yield ",".join(str(each) if each < count else "" for each in [key, *parents_of(key)])


with open("schema", "w") as file:
    members = " ".join(f"{column}: int? reference ({column}) to t" for column in COLUMNS)
    file.write(f"table t {{ id: int key (id) {members} }}")
with open("t.csv", "w") as file:
    file.writelines(f"{line}\n" for line in csv_lines(ROWS))
with open("plan", "w") as file:
    file.write("\n".join([f"start t where id < {CHOSEN}", *CUTS]))

run("create", "all", "schema")
run("load", "all", "t.csv")
for _ in range(4):
    kill_as_it_writes("copy/cleared-*", EXTRACT)

counts = [0] * len(COLUMNS)
for key in range(CHOSEN):
    for at, parent in enumerate(parents_of(key)):
        counts[at] += parent >= CHOSEN

assert run(*EXTRACT).splitlines() == [
    f"copied {CHOSEN:,} rows",
    f"batches of keys: 0 by lookups, {-(-CHOSEN // 10_000)} by scans",
    f"cleared {sum(counts):,} references",
]
assert run("check", "copy").splitlines() == [f"t: {CHOSEN:,} rows"]
assert run("dump", "copy", "t").splitlines() == list(csv_lines(CHOSEN)), "the copy is wrong"
assert run("summary", "copy").splitlines() == [
    f"start t where id < {CHOSEN}: {CHOSEN:,} rows",
    *(f"{cut}: {count:,} cleared" for cut, count in zip(CUTS, counts)),
]

last = CHOSEN - 1
assert run("explain", "copy", "t", str(last)).splitlines()[1:] == [
    f"t ({last}) referred to t ({parent}), cleared by: {cut}"
    for cut, parent in zip(CUTS, parents_of(last))
    if parent >= CHOSEN
]
