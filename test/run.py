#!/usr/bin/env python3
"""Runs the built server on real sockets and files, with the largest requests that it allows."""
import hashlib
import os
from fractions import Fraction

from mill import (
    add_slab, call, check_recalls, cut, deliver, deliver_a_cracked_coil, ids_in, in_parallel, open_mill, release,
    running_server, seconds_to_get, send, upload,
)


def check_longest_fractions(mill):
    """The ends of a gap can be sent back to close it, however long they are."""
    length = Fraction(3**415, 7**234)
    add_slab(mill, "fine", 1)
    upload(mill, "fine", Fraction(5**283, 11**191), Fraction(13**178, 2**660), b"middle")
    call(mill.operator, "POST", "/pieces/fine/roll", process="cold", into="finer", length=str(length))
    gaps = call(mill.lab, "GET", "/pieces/finer/untested")["untested"]
    assert Fraction(gaps[0]["to"]) == Fraction(5**283, 11**191) * length
    for gap in gaps:
        upload(mill, "finer", gap["from"], gap["to"], b"rest")
    assert call(mill.lab, "GET", "/pieces/finer/untested")["untested"] == []
    longest = "9" * 1100
    assert upload(mill, "finer", f"{'3' * 1100}/{longest}", f"{longest}/{longest}", b"long")["from"] == "1/3"


def check_worklist_of_a_much_tested_coil(mill):
    """A page of a coil's sheets takes about as long as the coil does, and not that long for each."""
    add_slab(mill, "scanned", 10_000)
    in_parallel(lambda at: upload(mill, "scanned", at, at + 1, b"scan"), range(1, 10_000))
    cut(mill, "scanned", [f"scanned-{number:03}" for number in range(200)], 50)
    assert call(mill.lab, "GET", "/untested?limit=200")["pieces"] == [
        {"id": "scanned-000", "untested": [{"kind": "tensile", "from": "0", "to": "1"}]}
    ]

    coil = seconds_to_get(mill.lab, "/pieces/scanned/untested")
    page = seconds_to_get(mill.lab, "/untested?limit=200")
    assert page < 10 * coil, f"the coil took {coil:.3f} s, and its sheets {page:.3f} s"


def recall_a_sheared_coil(mill):
    sheets, files = deliver_a_cracked_coil(mill, 10_000)
    check_recalls(mill, "10,000 failures on a sheared coil", sheets, 0.5)
    for file in files[:10]:
        release(mill, sheets[0], file)
    assert ids_in(call(mill.lab, "GET", "/holds?status=delivered")) == sheets[1:51]


def hold_and_release_a_thousand_sheets(mill):
    """The longest ids and reasons fill each page, and the releases don't stop an undo."""
    add_slab(mill, "brittle", 1000)
    ids = [f"brittle-{number:056}" for number in range(1000)]
    cut(mill, "brittle", ids, 1)
    files = [upload(mill, "brittle", 0, 1000, b"%d MPa" % number, "fail")["id"] for number in range(200)]
    pages = [call(mill.lab, "GET", "/holds?limit=200")]
    while "next" in pages[-1]:
        pages.append(call(mill.lab, "GET", f"/holds?limit=200&cursor={pages[-1]['next']}"))
    assert len(pages) == 5 and [id for page in pages for id in ids_in(page)] == ids

    for file in files:
        release(mill, ids[0], file, reason="\x01" * 1000)
    page = call(mill.lab, "GET", f"/pieces/{ids[0]}/failures?limit=200")
    assert not page["held"] and [failure["file"] for failure in page["failures"]] == files
    assert call(mill.lab, "GET", "/holds?limit=1")["pieces"] == [{"id": ids[1]}]
    call(mill.operator, "POST", "/pieces/brittle/undo")


def deliver_one_of_a_thousand_sheets(mill, picture):
    add_slab(mill, "slab", 9)
    upload(mill, "slab", 0, 3, picture)
    call(mill.operator, "POST", "/pieces/slab/roll", process="cold", into="strip", length=1000)
    call(mill.operator, "POST", "/pieces/strip/rewind", process="cold", into="coil")
    sheets = [f"{number:064}" for number in range(1000)]
    cut(mill, "coil", sheets, 1)
    call(mill.operator, "POST", "/pieces/coil/undo")
    cut(mill, "coil", sheets, 1)
    deliver(mill, [sheets[666]])
    return sheets[666]


def rename_while_a_customer_reads(mill, sheet):
    """Each request has a connection of its own, so it may be served by any core."""
    [file] = call(mill.lab, "GET", f"/pieces/{sheet}/files")["files"]
    for number in range(100):
        name = "\x01" * 252 + f"{number:03}"
        call(mill.lab, "PUT", f"/pieces/slab/files/{file['id']}/name", name=name)
        assert call(mill.customer, "GET", f"/pieces/{sheet}/files")["files"] == [dict(file, name=name)]
    return name


def main():
    picture = os.urandom(64 << 20)
    with running_server():
        mill = open_mill()
        check_longest_fractions(mill)
        check_worklist_of_a_much_tested_coil(mill)
        recall_a_sheared_coil(mill)
        hold_and_release_a_thousand_sheets(mill)
        sheet = deliver_one_of_a_thousand_sheets(mill, picture)
        name = rename_while_a_customer_reads(mill, sheet)

    # That server was killed, and the next has to have all that it accepted.
    with running_server() as server:
        [file] = call(mill.customer, "GET", f"/pieces/{sheet}/files")["files"]
        assert (file["name"], file["from"], file["to"]) == (name, "2/3", "1")
        assert file["sha256"] == hashlib.sha256(picture).hexdigest()
        assert send(mill.customer, "GET", f"/pieces/{sheet}/files/{file['id']}") == picture
        assert call(mill.lab, "GET", "/pieces/finer/untested")["untested"] == []
        assert call(mill.lab, "GET", "/holds")["pieces"] == [{"id": "brittle"}]

        server.terminate()
        assert server.wait(30) == 0


main()
