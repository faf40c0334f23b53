#!/usr/bin/env python3
"""Runs the built server on real sockets and files, with the largest requests that it allows."""
import hashlib
import json
import os
import subprocess
import timeit
import urllib.request
from concurrent.futures import ThreadPoolExecutor
from fractions import Fraction

PASSWORD = "a long pass phrase"
OPENER = urllib.request.build_opener(urllib.request.ProxyHandler({}))


def start():
    settings = dict(os.environ, ADMIN_NAME="admin", ADMIN_PASSWORD=PASSWORD)
    server = subprocess.Popen([os.environ["PROGRAM"]], env=settings, stdout=subprocess.PIPE)
    assert server.stdout.readline(), "the server didn't start"
    return server


def send(token, method, path, body=None, media_type="application/json"):
    headers = {"Content-Type": media_type}
    if token:
        headers["Authorization"] = f"Bearer {token}"
    request = urllib.request.Request(os.environ["URL"] + path, body, headers, method=method)
    with OPENER.open(request, timeout=60) as reply:
        return reply.read()


def call(token, method, path, **fields):
    return json.loads(send(token, method, path, json.dumps(fields).encode() if fields else None) or "null")


def log_in(name):
    return call(None, "POST", "/login", name=name, password=PASSWORD)["token"]


def upload(lab, piece, start_at, end_at, contents, verdict=None):
    path = f"/pieces/{piece}/files?name=pull.pdf&kind=tensile&from={start_at}&to={end_at}"
    if verdict:
        path += f"&verdict={verdict}"
    return json.loads(send(lab, "POST", path, contents, "application/pdf"))


def seconds_for(staff, path):
    return min(timeit.repeat(lambda: call(staff, "GET", path), number=1, repeat=5))


def open_mill():
    admin = log_in("admin")
    roles = ["operator", "lab", "metallurgist", "customer"]
    for role in roles:
        call(admin, "POST", "/accounts", name=role, password=PASSWORD, role=role)
    operator, lab, metallurgist, customer = map(log_in, roles)
    call(metallurgist, "PUT", "/kinds/tensile", required=True)
    call(metallurgist, "PUT", "/processes/cold", invalidates=[])
    return operator, lab, customer


def check_longest_fractions(operator, lab):
    """The ends of a gap can be sent back to close it, however long they are."""
    length = Fraction(3**415, 7**234)
    call(operator, "POST", "/slabs", id="fine", length=1)
    upload(lab, "fine", Fraction(5**283, 11**191), Fraction(13**178, 2**660), b"middle")
    call(operator, "POST", "/pieces/fine/roll", process="cold", into="finer", length=str(length))
    gaps = call(lab, "GET", "/pieces/finer/untested")["untested"]
    assert Fraction(gaps[0]["to"]) == Fraction(5**283, 11**191) * length
    for gap in gaps:
        upload(lab, "finer", gap["from"], gap["to"], b"rest")
    assert call(lab, "GET", "/pieces/finer/untested")["untested"] == []
    longest = "9" * 1100
    assert upload(lab, "finer", f"{'3' * 1100}/{longest}", f"{longest}/{longest}", b"long")["from"] == "1/3"


def deliver_one_of_a_thousand_sheets(operator, lab, picture):
    call(operator, "POST", "/slabs", id="slab", length=9)
    upload(lab, "slab", 0, 3, picture)
    call(operator, "POST", "/pieces/slab/roll", process="cold", into="strip", length=1000)
    call(operator, "POST", "/pieces/strip/rewind", process="cold", into="coil")
    sheets = [{"id": f"{number:064}", "length": 1} for number in range(1000)]
    call(operator, "POST", "/pieces/coil/cut", process="cold", into=sheets)
    call(operator, "POST", "/pieces/coil/undo")
    call(operator, "POST", "/pieces/coil/cut", process="cold", into=sheets)
    sheet = sheets[666]["id"]
    call(operator, "POST", f"/pieces/{sheet}/deliver", customer="customer")
    return sheet


def check_worklist_of_a_much_tested_coil(operator, lab):
    """A page of a coil's sheets takes about as long as the coil does, and not that long for each."""
    call(operator, "POST", "/slabs", id="scanned", length=10_000)
    with ThreadPoolExecutor(16) as pool:
        list(pool.map(lambda at: upload(lab, "scanned", at, at + 1, b"scan"), range(1, 10_000)))
    sheets = [{"id": f"scanned-{number:03}", "length": 50} for number in range(200)]
    call(operator, "POST", "/pieces/scanned/cut", process="cold", into=sheets)
    assert call(lab, "GET", "/untested?limit=200")["pieces"] == [
        {"id": "scanned-000", "untested": [{"kind": "tensile", "from": "0", "to": "1"}]}
    ]

    coil, page = seconds_for(lab, "/pieces/scanned/untested"), seconds_for(lab, "/untested?limit=200")
    assert page < 10 * coil, f"the coil took {coil:.3f} s, and its sheets {page:.3f} s"


def hold_and_release_a_thousand_sheets(operator, lab, metallurgist):
    """The longest ids and reasons fill each page, and the releases don't stop an undo."""
    call(operator, "POST", "/slabs", id="brittle", length=1000)
    ids = [f"brittle-{number:056}" for number in range(1000)]
    call(operator, "POST", "/pieces/brittle/cut", process="cold", into=[{"id": id, "length": 1} for id in ids])
    files = [upload(lab, "brittle", 0, 1000, b"%d MPa" % number, "fail")["id"] for number in range(200)]
    pages = [call(lab, "GET", "/holds?limit=200")]
    while "next" in pages[-1]:
        pages.append(call(lab, "GET", f"/holds?limit=200&cursor={pages[-1]['next']}"))
    assert len(pages) == 5 and [piece["id"] for page in pages for piece in page["pieces"]] == ids

    for file in files:
        call(metallurgist, "PUT", f"/pieces/{ids[0]}/releases/{file}", reason="\x01" * 1000)
    page = call(lab, "GET", f"/pieces/{ids[0]}/failures?limit=200")
    assert not page["held"] and [failure["file"] for failure in page["failures"]] == files
    assert call(lab, "GET", "/holds?limit=1")["pieces"] == [{"id": ids[1]}]
    call(operator, "POST", "/pieces/brittle/undo")


def shear(operator, piece, sheets):
    """Cuts sheets of length 1 off a piece, one at a time."""
    for done, sheet in enumerate(sheets[:-1], 1):
        rest = sheets[-1] if done == len(sheets) - 1 else f"after-{sheet}"
        into = [{"id": sheet, "length": 1}, {"id": rest, "length": len(sheets) - done}]
        call(operator, "POST", f"/pieces/{piece}/cut", process="cold", into=into)
        piece = rest


def deliver_sheared_sheets(operator):
    call(operator, "POST", "/slabs", id="sheared", length=1000)
    sheets = [f"P{number:03}" for number in range(1000)]
    shear(operator, "sheared", sheets)
    with ThreadPoolExecutor(16) as pool:
        list(pool.map(lambda id: call(operator, "POST", f"/pieces/{id}/deliver", customer="customer"), sheets))
    return sheets


def fail_spots(lab, count):
    """Spreads failed spots evenly along the sheared slab, and returns their ids in order."""
    spots = [Fraction(500 * (2 * number + 1), count) for number in range(count)]
    with ThreadPoolExecutor(16) as pool:
        return list(pool.map(lambda at: upload(lab, "sheared", at, at, b"crack", "fail")["id"], spots))


def recall_a_sheared_coil(operator, lab, metallurgist):
    sheets = deliver_sheared_sheets(operator)
    files = fail_spots(lab, 10_000)
    page = call(lab, "GET", "/holds?status=delivered")
    assert [piece["id"] for piece in page["pieces"]] == sheets[:50] and "next" in page
    assert call(lab, "GET", "/holds") == {"pieces": []}
    for path in ["/holds?status=delivered", "/holds"]:
        seconds = seconds_for(lab, path)
        assert seconds < 0.5, f"{path} took {seconds:.3f} s"

    for file in files[:10]:
        call(metallurgist, "PUT", f"/pieces/P000/releases/{file}", reason="retested")
    assert [piece["id"] for piece in call(lab, "GET", "/holds?status=delivered")["pieces"]] == sheets[1:51]


def rename_while_a_customer_reads(lab, customer, sheet):
    """Each request has a connection of its own, so it may be served by any core."""
    [file] = call(lab, "GET", f"/pieces/{sheet}/files")["files"]
    for number in range(100):
        name = "\x01" * 252 + f"{number:03}"
        call(lab, "PUT", f"/pieces/slab/files/{file['id']}/name", name=name)
        assert call(customer, "GET", f"/pieces/{sheet}/files")["files"] == [dict(file, name=name)]
    return name


def main():
    server = start()
    try:
        operator, lab, customer = open_mill()
        check_longest_fractions(operator, lab)
        check_worklist_of_a_much_tested_coil(operator, lab)
        metallurgist = log_in("metallurgist")
        recall_a_sheared_coil(operator, lab, metallurgist)
        hold_and_release_a_thousand_sheets(operator, lab, metallurgist)
        picture = os.urandom(64 << 20)
        sheet = deliver_one_of_a_thousand_sheets(operator, lab, picture)
        name = rename_while_a_customer_reads(lab, customer, sheet)

        server.kill()
        server.wait()
        server = start()
        [file] = call(customer, "GET", f"/pieces/{sheet}/files")["files"]
        assert (file["name"], file["from"], file["to"]) == (name, "2/3", "1")
        assert file["sha256"] == hashlib.sha256(picture).hexdigest()
        assert send(customer, "GET", f"/pieces/{sheet}/files/{file['id']}") == picture
        assert call(lab, "GET", "/pieces/finer/untested")["untested"] == []
        assert call(lab, "GET", "/holds")["pieces"] == [{"id": "brittle"}]

        server.terminate()
        assert server.wait(30) == 0
    finally:
        server.kill()


if __name__ == "__main__":
    main()
