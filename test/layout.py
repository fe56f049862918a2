#!/usr/bin/env python3
# Reads saved tables as another program would, from README.md's description alone.
import struct
import subprocess
import zlib


def read(saved):
    signature, version, slots, seed, size = struct.unpack_from("<8sIQQQ", saved)
    assert (signature, version) == (b"TAGTABLE", 1)
    assert zlib.crc32(saved[:-4]) == int.from_bytes(saved[-4:], "little")

    buckets = slots // 5 if slots < 786_432 else 2 * ((slots + 11) // 12)
    assert len(saved) == 41 + 12 * size + buckets

    masks_at = 36 + 12 * size
    assert sum(bin(mask).count("1") for mask in saved[masks_at:-4]) == size
    return slots, seed, sorted(struct.iter_unpack("<QI", saved[36:masks_at]))


subprocess.run(["stet", "build", "checks/saved.stet", "-o", "tmp/saved"], check=True)
lines = subprocess.check_output("tmp/saved", text=True).splitlines()
assert len(lines) == 5
for line in lines:
    slots, seed, saved, *rows = line.split()
    listing = [tuple(map(int, row.split(":"))) for row in rows]
    assert read(bytes.fromhex(saved)) == (int(slots), int(seed), listing), f"with {slots} slots"
