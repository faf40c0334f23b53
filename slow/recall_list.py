#!/usr/bin/env python3
"""Delivers 100,000 pieces and recalls some, which takes a few minutes. Run it as full_slab.py is."""
import os
import sys
import timeit
from concurrent.futures import ThreadPoolExecutor

sys.path.insert(0, os.path.join(os.path.dirname(__file__), "..", "test"))
from run import call, log_in, open_mill, start, upload

SHEETS = [f"sheet-{number:06}" for number in range(100_000)]


def cut(operator, piece, ids, length):
    call(operator, "POST", f"/pieces/{piece}/cut", process="cold", into=[{"id": id, "length": length} for id in ids])


def for_each_sheet(action):
    with ThreadPoolExecutor(32) as pool:
        list(pool.map(action, SHEETS))


def check_recalls(staff, situation, ids, max_seconds):
    def page():
        return call(staff, "GET", "/holds?status=delivered&limit=200")

    assert page()["pieces"] == [{"id": id, "customer": "customer"} for id in ids[:200]]
    assert ("next" in page()) == (len(ids) > 200)
    seconds = min(timeit.repeat(page, number=1, repeat=5))
    print(f"With {situation}, a page took {seconds:.3f} s.")
    assert seconds < max_seconds


def main():
    server = start()
    try:
        operator, lab, _ = open_mill()
        metallurgist = log_in("metallurgist")
        call(operator, "POST", "/slabs", id="slab", length=100_000)
        cut(operator, "slab", [f"coil-{number}" for number in range(100)], 1000)
        for number in range(100):
            cut(operator, f"coil-{number}", SHEETS[1000 * number : 1000 * (number + 1)], 1)
        for_each_sheet(lambda id: call(operator, "POST", f"/pieces/{id}/deliver", customer="customer"))

        for at in range(377, 100_000, 1000):
            upload(lab, "slab", at, at + 1, b"crack", "fail")
        check_recalls(lab, "a hundred held", SHEETS[377::1000], 0.05)

        file = upload(lab, "slab", 0, 100_000, b"brittle", "fail")["id"]
        check_recalls(lab, "all held", SHEETS, 1)

        for_each_sheet(lambda id: call(metallurgist, "PUT", f"/pieces/{id}/releases/{file}", reason="retested"))
        check_recalls(lab, "each released", SHEETS[377::1000], 0.5)

        call(lab, "DELETE", f"/pieces/slab/files/{file}")
        check_recalls(lab, "that file withdrawn", SHEETS[377::1000], 0.05)
    finally:
        server.kill()


main()
