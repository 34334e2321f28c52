#!/usr/bin/env python3
# Checks that a show ends 15 seconds after its studio's link dies. This is in Python because it
# takes a socket filter to drop packets as a dead link does.
import ctypes
import os
import socket
import struct
import subprocess
import time
from concurrent.futures import ThreadPoolExecutor

TOKEN = "0123456789abcdef0123"
SO_ATTACH_FILTER = 26
DROP_ALL = ctypes.create_string_buffer(struct.pack("HBBI", 6, 0, 0, 0))  # BPF for `return 0`.

# What the studio sends while its link works, and what it sends once nothing gets back to it.
ON_AIR = b"START 3\n..\nENTRY 0\ns0\n"
CASES = [
    (ON_AIR, b"FRAME 1\ns1\n"),
    (ON_AIR, b"BREAK 500\n"),
    (ON_AIR + b"BREAK 500\n", b"EXTEND 5\n"),
    (ON_AIR + b"BREAK 500\n", b"RESUME\n"),
    (ON_AIR, b"BREAK 5\nFRA"),
    (ON_AIR, b"RESUME\nFRAME 1\ns"),
    (ON_AIR, b"EXTEND 5\nFRAME 1\ns1\n"),
    (b"", b"START 3\n..\n"),
]


def connect(port, greeting):
    client = socket.create_connection(("127.0.0.1", port), timeout=60)
    client.sendall(greeting.encode() + b"\n")
    lines = client.makefile("rb")
    assert lines.readline() == b"OK\n"
    return client, lines


def seconds_until_end(port, before, after):
    _ann, heard = connect(port, "LISTEN ann uk")
    studio, _ = connect(port, f"STUDIO {TOKEN}")
    studio.sendall(before)
    time.sleep(1)
    program = struct.pack("HP", 1, ctypes.addressof(DROP_ALL))
    studio.setsockopt(socket.SOL_SOCKET, SO_ATTACH_FILTER, program)
    studio.sendall(after)

    start = time.monotonic()
    assert b"END\n" in heard
    waited = time.monotonic() - start

    other, replies = connect(port, f"STUDIO {TOKEN}")
    other.sendall(b"START 3\n..\n")
    assert replies.readline() == b"OK\n"
    return waited


def run(index):
    broker = subprocess.Popen(
        [os.environ["PROGRAM"], "--listen", "127.0.0.1:0"],
        env={"STUDIO_TOKENS": f"host:{TOKEN}", "DATA": f"data-{index}"},
        stdout=subprocess.PIPE,
        stderr=subprocess.DEVNULL,
    )
    try:
        port = int(broker.stdout.readline().split(b":")[-1])
        return seconds_until_end(port, *CASES[index])
    finally:
        broker.kill()
        broker.wait()


with ThreadPoolExecutor(len(CASES)) as pool:
    waits = list(pool.map(run, range(len(CASES))))

for (_, after), waited in zip(CASES, waits):
    print(f"{waited:.1f} s after {after}")

# The extra time allows for a busy machine.
assert all(14.9 <= waited <= 18 for waited in waits)
