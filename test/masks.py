#!/usr/bin/env python3
"""Runs the built program, $PROGRAM, with masks on indexed columns of a large table, with a cut and
without, and kills it as it writes. For more, pass the number of rows.
"""
import glob
import os
import subprocess
import sys
import time

PROGRAM = os.environ["PROGRAM"]
ROWS = int(sys.argv[1]) if len(sys.argv) > 1 else 400_000
CHOSEN = 3 * ROWS // 4
HEADER = "id,name,email,born,friend,agent"
MASKS = [
    "mask t (email) with 'x@test.example'",
    "mask t (name) with 'Someone'",
    "mask t (born) with null",
    "mask t (agent) with 0",
]


def run(*arguments):
    began = time.monotonic()
    output = subprocess.run([PROGRAM, *arguments], check=True, stdout=subprocess.PIPE, text=True)
    print(f"{time.monotonic() - began:6.2f} s  {' '.join(arguments)}", flush=True)
    return output.stdout.splitlines()


def friend_of(key):
    """Every row that isn't chosen is the friend of one that is."""
    return ROWS - 1 - key


def real_line(key):
    email = f"{key}-secret@mail.example" if key % 5 else ""
    return f"{key},{key} secret,{email},{1900 + key % 100},{friend_of(key)},{key // 2}"


def masked_line(key, count):
    friend = friend_of(key) if friend_of(key) < count else ""
    return f"{key},Someone,{'x@test.example' if key % 5 else ''},,{friend},0"


def has_secret(folder):
    """A store adds one to each byte of a text."""
    secret = bytes(byte + 1 for byte in b"secret")
    for name in os.listdir(folder):
        with open(f"{folder}/{name}", "rb") as file:
            if secret in file.read():
                return True
    return False


def kill_as_it_writes(folder, extract):
    before = set(glob.glob(f"{folder}/rows-*"))
    process = subprocess.Popen([PROGRAM, *extract, "--checkpoint", "20000"])
    written = set()
    while process.poll() is None and len(written) < 3:
        written |= set(glob.glob(f"{folder}/rows-*")) - before
        time.sleep(0.001)
    process.kill()
    assert process.wait() == -9


with open("schema", "w") as file:
    file.write("""table t {
      id: int  name: text  email: text?  born: int?  friend: int?  agent: int
      key (id)  index (email)  index (born, name)  reference (friend) to t  reference (agent) to t
    }""")
with open("t.csv", "w") as file:
    file.write(f"{HEADER}\n")
    file.writelines(f"{real_line(key)}\n" for key in range(ROWS))

run("create", "all", "schema")
run("load", "all", "t.csv")
assert has_secret("all")

for folder, cuts, count in [("whole", [], ROWS), ("cut", ["cut t (friend) to t"], CHOSEN)]:
    with open("plan", "w") as file:
        file.write("\n".join([*MASKS, f"start t where id < {CHOSEN}", *cuts]))

    extract = ["extract", folder, "--from", "all", "--plan", "plan"]
    for _ in range(2):
        kill_as_it_writes(folder, extract)

    assert run(*extract)[0] == f"copied {count:,} rows"
    assert run("check", folder) == [f"t: {count:,} rows"]
    expected = [HEADER, *(masked_line(key, count) for key in range(count))]
    assert run("dump", folder, "t") == expected, "the copy is wrong"
    assert run("summary", folder)[-len(MASKS):] == MASKS
    assert not has_secret(folder)
