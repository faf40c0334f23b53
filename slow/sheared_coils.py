#!/usr/bin/env python3
"""Recalls sheets that were cut one at a time, which takes a few minutes. Run it as full_slab.py is."""
import os
import sys
import tempfile
from concurrent.futures import ThreadPoolExecutor

sys.path.insert(0, os.path.join(os.path.dirname(__file__), "..", "test"))
from run import call, deliver_sheared_sheets, fail_spots, open_mill, seconds_for, shear, start, upload


def fill_one_coil_with_failures(operator, lab):
    sheets = deliver_sheared_sheets(operator)
    fail_spots(lab, 100_000)
    return sheets


def fail_the_last_sheet_of_a_hundred_coils(operator, lab):
    sheets = [f"sheet-{number:06}" for number in range(100_000)]
    call(operator, "POST", "/slabs", id="slab", length=100_000)
    coils = [{"id": f"coil-{number}", "length": 1000} for number in range(100)]
    call(operator, "POST", "/pieces/slab/cut", process="cold", into=coils)
    failures = [(end, b"crack %d" % number) for end in range(1000, 100_001, 1000) for number in range(100)]
    with ThreadPoolExecutor(32) as pool:
        list(pool.map(lambda at: shear(operator, f"coil-{at}", sheets[1000 * at : 1000 * (at + 1)]), range(100)))
        list(pool.map(lambda id: call(operator, "POST", f"/pieces/{id}/deliver", customer="customer"), sheets))
        list(pool.map(lambda it: upload(lab, "slab", it[0] - 1, it[0], it[1], "fail"), failures))
    return sheets[999::1000]


def check_recalls(set_up, max_seconds):
    os.environ["DATA"] = tempfile.mkdtemp(dir=DATA)
    server = start()
    try:
        operator, lab, _ = open_mill()
        held = set_up(operator, lab)
        for path, ids in [("/holds?status=delivered", held[:50]), ("/holds", [])]:
            assert [piece["id"] for piece in call(lab, "GET", path)["pieces"]] == ids
            seconds = seconds_for(lab, path)
            print(f"After {set_up.__name__}, {path} took {seconds:.3f} s.")
            assert seconds < max_seconds
    finally:
        server.kill()
        server.wait()


DATA = os.environ["DATA"]
check_recalls(fill_one_coil_with_failures, 2)
check_recalls(fail_the_last_sheet_of_a_hundred_coils, 0.5)
