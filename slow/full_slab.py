#!/usr/bin/env python3
"""Fills a slab with 100,000 files, which takes a few minutes. After `stet build`, run it as:

    PROGRAM=tmp/main PORT=8090 URL=http://127.0.0.1:8090 DATA=$(mktemp -d) slow/full_slab.py
"""
import json
import os
import statistics
import sys
import time
import urllib.error
from concurrent.futures import ThreadPoolExecutor

sys.path.insert(0, os.path.join(os.path.dirname(__file__), "..", "test"))
from run import call, open_mill, start, upload


def scan(lab, slab, at):
    return upload(lab, slab, at, at + 1, b"scan")


def seconds_to_scan(lab, slab, at):
    began = time.monotonic()
    scan(lab, slab, at)
    return time.monotonic() - began


def refusal_of_scan(lab, slab, at):
    try:
        scan(lab, slab, at)
    except urllib.error.HTTPError as reply:
        return reply.code, json.load(reply)["error"]


def main():
    server = start()
    try:
        operator, lab, _ = open_mill()
        for slab in ["bare", "full"]:
            call(operator, "POST", "/slabs", id=slab, length=200_000)
        with ThreadPoolExecutor(32) as pool:
            list(pool.map(lambda at: scan(lab, "full", at), range(99_800)))
        assert refusal_of_scan(lab, "full", 0) == (409, "duplicate_file")

        pairs = [(seconds_to_scan(lab, "bare", at), seconds_to_scan(lab, "full", at)) for at in range(99_800, 100_000)]
        bare, full = map(statistics.median, zip(*pairs))
        print(f"An upload took {bare:.4f} s on a bare slab, and {full:.4f} s on a full one.")
        assert full < 1.5 * bare

        assert refusal_of_scan(lab, "full", 100_000) == (507, "too_many_files")
        assert refusal_of_scan(lab, "full", 0) == (507, "too_many_files")

        [file] = call(lab, "GET", "/pieces/full/files?limit=1")["files"]
        began = time.monotonic()
        call(lab, "PUT", f"/pieces/full/files/{file['id']}/name", name="x" * 255)
        print(f"A rename on the full slab took {time.monotonic() - began:.4f} s.")
    finally:
        server.kill()


main()
