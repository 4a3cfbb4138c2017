#!/usr/bin/env python3
"""Runs the built program, $PROGRAM, with masks on indexed columns of a large table, with a cut and
without, and kills it as it writes. For more, pass the number of rows.
"""
import os
import sys

from program import kill_as_it_writes, run

ROWS = int(sys.argv[1]) if len(sys.argv) > 1 else 400_000
CHOSEN = 3 * ROWS // 4
HEADER = "id,name,email,born,friend,agent"
MASKS = [
    "mask t (email) with 'x@test.example'",
    "mask t (name) with 'Someone'",
    "mask t (born) with null",
    "mask t (agent) with 0",
]


def friend_of(key):
    """Every row that isn't chosen is the friend of one that is."""
    return ROWS - 1 - key


def real_line(key):
    email = f"{key}-secret@mail.example" if key % 5 else ""
    return f"{key},{key} secret,{email},{1900 + key % 100},{friend_of(key)},{key // 2}"


def masked_line(key, count):
    friend = friend_of(key) if friend_of(key) < count else ""
    return f"{key},Someone,{'x@test.example' if key % 5 else ''},,{friend},0"


def has_secret(folder):
    """A store adds one to each byte of a text."""
    secret = bytes(byte + 1 for byte in b"secret")
    for name in os.listdir(folder):
        with open(f"{folder}/{name}", "rb") as file:
            if secret in file.read():
                return True
    return False


with open("schema", "w") as file:
    file.write("""table t {
      id: int  name: text  email: text?  born: int?  friend: int?  agent: int
      key (id)  index (email)  index (born, name)  reference (friend) to t  reference (agent) to t
    }""")
with open("t.csv", "w") as file:
    file.write(f"{HEADER}\n")
    file.writelines(f"{real_line(key)}\n" for key in range(ROWS))

run("create", "all", "schema")
run("load", "all", "t.csv")
assert has_secret("all")

for folder, cuts, count in [("whole", [], ROWS), ("cut", ["cut t (friend) to t"], CHOSEN)]:
    with open("plan", "w") as file:
        file.write("\n".join([*MASKS, f"start t where id < {CHOSEN}", *cuts]))

    extract = ["extract", folder, "--from", "all", "--plan", "plan"]
    for _ in range(2):
        kill_as_it_writes(f"{folder}/rows-*", extract)

    assert run(*extract).splitlines()[0] == f"copied {count:,} rows"
    assert run("check", folder).splitlines() == [f"t: {count:,} rows"]
    expected = [HEADER, *(masked_line(key, count) for key in range(count))]
    assert run("dump", folder, "t").splitlines() == expected, "the copy is wrong"
    assert run("summary", folder).splitlines()[-len(MASKS):] == MASKS
    assert not has_secret(folder)
