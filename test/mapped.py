#!/usr/bin/env python3
"""Changes a listing through a memory mapping while the built program reads it. That changes neither
the file's size nor its times."""
import mmap
import os
import signal
import subprocess
import time

OBJECTS, RUNS = 400_000, 12
PROTECTED, UNPROTECTED = b"protected", b"1        "
COMMAND = [os.environ["PROGRAM"], "--target", "3000", "listing"]


def start():
    return subprocess.Popen(COMMAND, stdout=subprocess.PIPE, stderr=subprocess.STDOUT, text=True)


def outcome(process):
    return process.communicate(timeout=40)[0], process.returncode


def check(naming):
    """One of `a` and `b` is protected at every moment, and the target needs both."""
    with open("listing", "w") as out:
        out.write(f"release a protected {naming % 0}\n")
        out.writelines(f"object {naming % i} {1000 * (i + 1) * (i < 2)}\n" for i in range(OBJECTS))
        out.write(f"release b protected {naming % 1}\n")

    with open("listing", "r+b") as file, mmap.mmap(file.fileno(), 0) as text:
        a, b = text.find(PROTECTED), text.rfind(PROTECTED)

        def write(first, last):
            text[a : a + 9] = first
            text[b : b + 9] = last

        write(PROTECTED, UNPROTECTED)
        new = outcome(start())
        write(UNPROTECTED, PROTECTED)
        began = time.monotonic()
        old = outcome(start())
        seconds = time.monotonic() - began
        assert old != new and old[1] == new[1] == 1

        for run in range(RUNS):
            write(UNPROTECTED, PROTECTED)
            process = start()
            time.sleep(seconds * (run / RUNS) ** 2)

            # The program is held still, or it could take the two writes for a file that's still changing.
            process.send_signal(signal.SIGSTOP)
            write(PROTECTED, UNPROTECTED)
            process.send_signal(signal.SIGCONT)
            found = outcome(process)
            assert found in (old, new), found
    os.remove("listing")


check("%064x")
check("o%d")
