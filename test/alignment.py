#!/usr/bin/env python3
# Checks that buckets start on a cache line. Stet can't ask for an alignment or see an address, so
# this looks for them in the memory of a program that it starts, checks/alignment.stet.
import os
import re
import subprocess
import sys

LINE = 64

# A bucket of each kind that holds just that program's entry. The group is the table's number.
TAG = re.escape((0xE280_1160_0001_86A0).to_bytes(8, "little"))
RUNNER_MARK = b"\x1c\xa1"
WIDE = TAG + rb"\0{32}(..)" + RUNNER_MARK + rb"\0{16}\x01\0{3}"
COMPACT = rb".{4}\0{20}(..)" + RUNNER_MARK + rb"\0{20}..\0{10}\x01\0{3}"
BUCKET = re.compile(WIDE + b"|" + COMPACT, re.DOTALL)


def writable_regions(pid):
    with open(f"/proc/{pid}/maps") as maps, open(f"/proc/{pid}/mem", "rb") as memory:
        for line in maps:
            span, access = line.split()[:2]
            if access.startswith("rw"):
                start, end = (int(address, 16) for address in span.split("-"))
                memory.seek(start)
                yield start, memory.read(end - start)


def find_buckets(pid):
    for start, data in writable_regions(pid):
        for mark in re.finditer(RUNNER_MARK, data):
            if bucket := BUCKET.search(data, max(mark.start() - LINE, 0), mark.start() + LINE):
                yield int.from_bytes(bucket[1] or bucket[2], "little"), start + bucket.start()


if sys.platform != "linux":
    with open(os.environ["SKIP_FILE"], "w") as reason:
        reason.write("It reads a program's memory as only Linux can.")
    sys.exit()

subprocess.run(["stet", "build", "checks/alignment.stet", "-o", "tmp/alignment"], check=True)
with subprocess.Popen("tmp/alignment", stdin=subprocess.PIPE, stdout=subprocess.PIPE) as program:
    table_count = int(program.stdout.readline())
    buckets = list(find_buckets(program.pid))
    program.communicate()

if program.returncode != 0:
    sys.exit(f"the program exited with {program.returncode}")
if missing := set(range(table_count)) - {table for table, _ in buckets}:
    sys.exit(f"no bucket was found for tables {sorted(missing)}: has the layout changed?")
if misaligned := {table: address % LINE for table, address in buckets if address % LINE != 0}:
    sys.exit(f"these tables' buckets start this far into a cache line: {misaligned}")
print(f"The buckets of all {table_count} tables start on a cache line.")
