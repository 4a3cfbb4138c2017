"""Runs the built program, $PROGRAM, for the scripts in this folder."""
import glob
import os
import subprocess
import time

PROGRAM = os.environ["PROGRAM"]


def run(*arguments, exit_code=0, seconds=None):
    """Runs a command, and prints how long it took. It has to end with this code, within any
    `seconds`. Returns its output, or its message if that code is 1, for a failure.
    """
    began = time.monotonic()
    process = subprocess.run([PROGRAM, *arguments], capture_output=True, text=True, timeout=seconds)
    print(f"{time.monotonic() - began:6.2f} s  {' '.join(arguments)}", flush=True)
    assert process.returncode == exit_code, (arguments, process.stderr)
    if exit_code == 1:
        return process.stderr
    assert not process.stderr, (arguments, process.stderr)
    return process.stdout


def kill_as_it_writes(pattern, extract):
    """Starts an extraction, and kills it once it has made three new files that fit the pattern."""
    before = set(glob.glob(pattern))
    process = subprocess.Popen([PROGRAM, *extract, "--checkpoint", "20000"])
    written = set()
    while process.poll() is None and len(written) < 3:
        written |= set(glob.glob(pattern)) - before
        time.sleep(0.001)
    process.kill()
    assert process.wait() == -9
