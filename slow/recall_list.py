#!/usr/bin/env python3
"""Delivers 100,000 pieces and recalls some, which takes a few minutes. Run it as full_slab.py is."""
import os
import sys

sys.path.insert(0, os.path.join(os.path.dirname(__file__), "..", "test"))
from mill import (
    call, check_recalls, cut, deliver_a_hundred_coils, in_parallel, open_mill, release, running_server, upload,
)

with running_server():
    mill = open_mill()
    sheets = deliver_a_hundred_coils(mill, lambda coil, ids: cut(mill, coil, ids, 1))

    cracked = sheets[377::1000]
    for at in range(377, 100_000, 1000):
        upload(mill, "slab", at, at + 1, b"crack", "fail")
    check_recalls(mill, "a hundred held", cracked, 0.05, limit=200)

    file = upload(mill, "slab", 0, 100_000, b"brittle", "fail")["id"]
    check_recalls(mill, "all held", sheets, 1, limit=200)

    in_parallel(lambda sheet: release(mill, sheet, file), sheets)
    check_recalls(mill, "each released", cracked, 0.5, limit=200)

    call(mill.lab, "DELETE", f"/pieces/slab/files/{file}")
    check_recalls(mill, "that file withdrawn", cracked, 0.05, limit=200)
