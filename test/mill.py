"""Starts the built server and works a mill on it, for run.py and the scripts in slow/."""
import collections
import contextlib
import json
import os
import subprocess
import timeit
import urllib.request
from concurrent.futures import ThreadPoolExecutor
from fractions import Fraction

PASSWORD = "a long pass phrase"
OPENER = urllib.request.build_opener(urllib.request.ProxyHandler({}))

# Each field is the token of the account that has that name and that role.
Mill = collections.namedtuple("Mill", ["operator", "lab", "metallurgist", "customer"])


@contextlib.contextmanager
def running_server(**settings):
    """Kills the server at the end of the block, with no chance to tidy up."""
    environment = dict(os.environ, ADMIN_NAME="admin", ADMIN_PASSWORD=PASSWORD, **settings)
    server = subprocess.Popen([os.environ["PROGRAM"]], env=environment, stdout=subprocess.PIPE)
    try:
        assert server.stdout.readline(), "the server didn't start"
        yield server
    finally:
        server.kill()
        server.wait()


def send(token, method, path, body=None, media_type="application/json"):
    headers = {"Content-Type": media_type}
    if token:
        headers["Authorization"] = f"Bearer {token}"
    request = urllib.request.Request(os.environ["URL"] + path, body, headers, method=method)
    with OPENER.open(request, timeout=60) as reply:
        return reply.read()


def call(token, method, path, **fields):
    return json.loads(send(token, method, path, json.dumps(fields).encode() if fields else None) or "null")


def in_parallel(action, items):
    with ThreadPoolExecutor(32) as pool:
        return list(pool.map(action, items))


def seconds_to(action):
    return timeit.timeit(action, number=1)


def seconds_to_get(token, path):
    """Returns the quickest of five tries."""
    return min(seconds_to(lambda: call(token, "GET", path)) for _ in range(5))


def log_in(name):
    return call(None, "POST", "/login", name=name, password=PASSWORD)["token"]


def open_mill():
    admin = log_in("admin")
    for role in Mill._fields:
        call(admin, "POST", "/accounts", name=role, password=PASSWORD, role=role)
    mill = Mill(*map(log_in, Mill._fields))
    call(mill.metallurgist, "PUT", "/kinds/tensile", required=True)
    call(mill.metallurgist, "PUT", "/processes/cold", invalidates=[])
    return mill


def add_slab(mill, slab, length):
    call(mill.operator, "POST", "/slabs", id=slab, length=length)


def cut(mill, piece, ids, length):
    """The new pieces all have the same length."""
    into = [{"id": id, "length": length} for id in ids]
    call(mill.operator, "POST", f"/pieces/{piece}/cut", process="cold", into=into)


def shear(mill, piece, sheets):
    """Cuts sheets of length 1 off a piece, one at a time."""
    for done, sheet in enumerate(sheets[:-1], 1):
        rest = sheets[-1] if done == len(sheets) - 1 else f"after-{sheet}"
        into = [{"id": sheet, "length": 1}, {"id": rest, "length": len(sheets) - done}]
        call(mill.operator, "POST", f"/pieces/{piece}/cut", process="cold", into=into)
        piece = rest


def deliver(mill, pieces):
    in_parallel(lambda id: call(mill.operator, "POST", f"/pieces/{id}/deliver", customer="customer"), pieces)


def upload(mill, piece, start_at, end_at, contents, verdict=None):
    path = f"/pieces/{piece}/files?name=pull.pdf&kind=tensile&from={start_at}&to={end_at}"
    if verdict:
        path += f"&verdict={verdict}"
    return json.loads(send(mill.lab, "POST", path, contents, "application/pdf"))


def release(mill, piece, file, reason="retested"):
    call(mill.metallurgist, "PUT", f"/pieces/{piece}/releases/{file}", reason=reason)


def ids_in(page):
    return [piece["id"] for piece in page["pieces"]]


def deliver_a_hundred_coils(mill, make_sheets):
    """Cuts "slab" into 100 coils, has `make_sheets(coil, ids)` cut each into 1,000, and returns the sheets."""
    coils = [f"coil-{number}" for number in range(100)]
    sheets = [f"sheet-{number:06}" for number in range(100_000)]
    add_slab(mill, "slab", 100_000)
    cut(mill, "slab", coils, 1000)
    in_parallel(lambda at: make_sheets(coils[at], sheets[1000 * at : 1000 * (at + 1)]), range(100))
    deliver(mill, sheets)
    return sheets


def deliver_a_cracked_coil(mill, failures):
    """Shears 1,000 sheets and spreads failed spots evenly over them. Returns the sheets and the files, in order."""
    sheets = [f"P{number:03}" for number in range(1000)]
    add_slab(mill, "sheared", 1000)
    shear(mill, "sheared", sheets)
    deliver(mill, sheets)
    spots = [Fraction(500 * (2 * number + 1), failures) for number in range(failures)]
    return sheets, in_parallel(lambda at: upload(mill, "sheared", at, at, b"crack", "fail")["id"], spots)


def check_recalls(mill, situation, held, max_seconds, limit=50):
    """Checks and times the first page of both lists of holds, in a mill whose held pieces were all delivered."""
    for status, ids in [("delivered", held), ("in_stock", [])]:
        path = f"/holds?status={status}&limit={limit}"
        page = call(mill.lab, "GET", path)
        assert page["pieces"] == [{"id": id, "customer": "customer"} for id in ids[:limit]]
        assert ("next" in page) == (len(ids) > limit)
        seconds = seconds_to_get(mill.lab, path)
        print(f"With {situation}, {path} took {seconds:.3f} s.")
        assert seconds < max_seconds
