#!/usr/bin/env python3
"""Fills a slab with 100,000 files, which takes a few minutes. After `stet build`, run it as:

    PROGRAM=tmp/main PORT=8090 URL=http://127.0.0.1:8090 DATA=$(mktemp -d) slow/full_slab.py
"""
import json
import os
import statistics
import sys
import urllib.error

sys.path.insert(0, os.path.join(os.path.dirname(__file__), "..", "test"))
from mill import add_slab, call, in_parallel, open_mill, running_server, seconds_to, upload


def scan(mill, slab, at):
    return upload(mill, slab, at, at + 1, b"scan")


def refusal_of_scan(mill, slab, at):
    try:
        scan(mill, slab, at)
    except urllib.error.HTTPError as reply:
        return reply.code, json.load(reply)["error"]


with running_server():
    mill = open_mill()
    slabs = ["bare", "full"]
    for slab in slabs:
        add_slab(mill, slab, 200_000)
    in_parallel(lambda at: scan(mill, "full", at), range(99_800))
    assert refusal_of_scan(mill, "full", 0) == (409, "duplicate_file")

    pairs = [[seconds_to(lambda: scan(mill, slab, at)) for slab in slabs] for at in range(99_800, 100_000)]
    bare, full = map(statistics.median, zip(*pairs))
    print(f"An upload took {bare:.4f} s on a bare slab, and {full:.4f} s on a full one.")
    assert full < 1.5 * bare

    assert refusal_of_scan(mill, "full", 100_000) == (507, "too_many_files")
    assert refusal_of_scan(mill, "full", 0) == (507, "too_many_files")

    [file] = call(mill.lab, "GET", "/pieces/full/files?limit=1")["files"]
    seconds = seconds_to(lambda: call(mill.lab, "PUT", f"/pieces/full/files/{file['id']}/name", name="x" * 255))
    print(f"A rename on the full slab took {seconds:.4f} s.")
