#!/usr/bin/env python3
"""Recalls sheets that were cut one at a time, which takes a few minutes. Run it as full_slab.py is."""
import os
import sys
import tempfile

sys.path.insert(0, os.path.join(os.path.dirname(__file__), "..", "test"))
from mill import (
    check_recalls, deliver_a_cracked_coil, deliver_a_hundred_coils, in_parallel, open_mill, running_server, shear,
    upload,
)


def empty_server():
    return running_server(DATA=tempfile.mkdtemp(dir=os.environ["DATA"]))


with empty_server():
    mill = open_mill()
    sheets, _ = deliver_a_cracked_coil(mill, 100_000)
    check_recalls(mill, "100,000 failures on one coil", sheets, 2)

with empty_server():
    mill = open_mill()
    sheets = deliver_a_hundred_coils(mill, lambda coil, ids: shear(mill, coil, ids))
    failures = [(end, b"crack %d" % number) for end in range(1000, 100_001, 1000) for number in range(100)]
    in_parallel(lambda it: upload(mill, "slab", it[0] - 1, it[0], it[1], "fail"), failures)
    check_recalls(mill, "the last sheet of each of a hundred coils failed", sheets[999::1000], 0.5)
