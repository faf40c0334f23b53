# Lab files that follow steel

This HTTP service stores a steel mill's lab files, and carries them along as the steel is rolled,
rewound and cut. Each customer downloads the evidence for their own pieces, and metallurgists see
which lengths still need a test. Steel that failed a test is held until a metallurgist releases it.

- A **piece** is a length of steel with an id, such as a slab, a coil or a sheet.
- A **step** rolls, rewinds, treats or cuts a piece. It uses that piece up, and makes new ones with
  new ids.
- A **kind of test**, such as `tensile`, says what a file is evidence of. If a kind is required,
  every length of steel needs a test of that kind.
- A **process**, such as `anneal`, is what the steel goes through in a step. A metallurgist declares
  which kinds of test it invalidates.

The lab uploads a file against a place on a piece. The file then **applies** to that piece, and to
each piece that comes from it and has some of the tested steel, until a process invalidates its
kind.

A position is a distance from a piece's head, in whatever unit the mill uses throughout. Send one as
`12`, `12.5` or `"25/2"`. It comes back as an exact fraction in a string.

## Running it

    stet build
    ADMIN_NAME=admin ADMIN_PASSWORD='a long pass phrase' tmp/main

It listens on `HOST` (127.0.0.1) and `PORT` (8080), and keeps its data in the folder `DATA` (data).
This example follows two reports from a slab to a customer. Run it in a second terminal, on a server
that has no data yet. It needs Python, and curl 7.82 or later.

```sh
url=http://127.0.0.1:8080
field() { python3 -c "import json, sys; print(json.load(sys.stdin)['$1'])"; }
log_in() { curl -s $url/login --json '{"name":"'$1'","password":"a long pass phrase"}' | field token; }
by() { token=$1 route=$2; shift 2; curl -s -w '\n' -H "Authorization: Bearer $token" "$url$route" "$@"; }

admin=$(log_in admin)
for role in operator lab metallurgist customer; do
  by $admin /accounts --json '{"name":"'$role'","password":"a long pass phrase","role":"'$role'"}'
done
operator=$(log_in operator) lab=$(log_in lab)
metallurgist=$(log_in metallurgist) customer=$(log_in customer)

by $metallurgist /kinds/chemistry -X PUT --json '{"required":true}'
by $metallurgist /kinds/tensile -X PUT --json '{"required":true}'
by $metallurgist /processes/hot-roll -X PUT --json '{"invalidates":["tensile"]}'
by $metallurgist /processes/finishing -X PUT --json '{"invalidates":[]}'

by $operator /slabs --json '{"id":"S1","length":9}'
file=$(by $lab '/pieces/S1/files?name=heat.txt&kind=chemistry&from=0&to=3' \
  -H 'Content-Type: text/plain' --data-binary 'C 0.08%' | field id)
by $lab '/pieces/S1/files?name=pull.txt&kind=tensile&from=0&to=9' \
  -H 'Content-Type: text/plain' --data-binary '410 MPa'

by $operator /pieces/S1/roll --json '{"process":"hot-roll","into":"H1","length":1000}'
by $operator /pieces/H1/rewind --json '{"process":"finishing","into":"C1"}'
by $operator /pieces/C1/cut \
  --json '{"process":"finishing","into":[{"id":"A","length":400},{"id":"B","length":600}]}'
by $operator /pieces/B/deliver --json '{"customer":"customer"}'

by $customer /pieces/B/files         # only heat.txt, from 800/3 to 600
by $customer /pieces/B/files/$file   # C 0.08%
by $metallurgist /pieces/B/untested  # chemistry from 0 to 800/3, and tensile from 0 to 600
```

## Routes

"Staff" are operators, the lab and metallurgists.

| Who | Route | Takes | Does |
|-|-|-|-|
| anyone | `POST /login` | `name`, `password` | Returns a bearer `token` |
| anyone | `GET /healthz` | | Says that the server is up |
| signed in | `POST /logout` | | Ends the session |
| signed in | `PUT /me/password` | `old_password`, `password` | Returns a new `token` |
| admin | `POST /accounts` | `name`, `password`, `role` | Adds an `operator`, `lab`, `metallurgist` or `customer` |
| admin | `PUT /accounts/:name/password` | `password` | Resets a password |
| admin | `POST /accounts/:name/disable`, `…/enable` | | Shuts someone out, or lets them back in |
| metallurgist | `PUT /kinds/:name` | `required` | Declares a kind of test |
| metallurgist | `PUT /processes/:name` | `invalidates` | Declares a process, and the kinds that it invalidates |
| metallurgist | `PUT /pieces/:id/releases/:file_id` | `reason` | Releases a failed file for a piece, and for every piece that comes from it |
| metallurgist | `DELETE /pieces/:id/releases/:file_id` | | Takes back a release that was made on that very piece |
| operator | `POST /slabs` | `id`, `length` | Adds a slab |
| operator | `POST /pieces/:id/roll` | `process`, `into`, `length` | Stretches a piece |
| operator | `POST /pieces/:id/rewind` | `process`, `into` | Swaps its ends |
| operator | `POST /pieces/:id/treat` | `process`, `into` | Records a process that moves nothing, such as annealing |
| operator | `POST /pieces/:id/cut` | `process`, `into: [{id, length}]` | Cuts it from the head. The lengths must add up exactly, so list offcuts too |
| operator | `POST /pieces/:id/deliver` | `customer` | Gives it to a customer, unless it's held |
| operator | `POST /pieces/:id/scrap` | | Takes it out of stock |
| operator | `POST /pieces/:id/undo` | | Puts it back in stock, if the pieces that it became have no files or later steps |
| operator | `DELETE /slabs/:id` | | Removes a slab that has no files or steps |
| lab | `POST /pieces/:id/files` | `?name&kind&from&to`, an optional `&verdict` of `pass` or `fail`, and the file as the body | Uploads a file, even if the piece is used up. If `from` is `to`, it's of a spot, and covers no length |
| lab | `PUT /pieces/:id/files/:file_id/name` | `name` | Renames a file, through any piece that it applies to, and returns its entry in that piece's list |
| lab | `DELETE /pieces/:id/files/:file_id` | | Withdraws a file, which deletes it from every piece |
| staff | `GET /catalog` | | Lists the kinds and processes |
| staff | `GET /pieces`, `GET /pieces/:id` | | Shows where pieces came from and went |
| staff | `GET /pieces/:id/untested` | `?kind` | Lists the lengths that lack a required test, or that kind |
| staff | `GET /untested` | `?kind`, `?status=delivered` | The same for all pieces in stock, or delivered |
| staff | `GET /pieces/:id/failures` | | Says whether it's `held`, and lists the failed files that apply, each with its nearest `release` |
| staff | `GET /holds` | `?status=delivered` | Lists the held pieces in stock, or the delivered ones with their customers, to recall |
| customer | `GET /me/pieces` | | Lists their pieces |
| its customer, staff | `GET /pieces/:id/files` | | Lists the files that apply, and where on this piece |
| its customer, staff | `GET /pieces/:id/files/:file_id` | | Downloads one |

A refusal has an `error` code and a `message`. An upload or a list gets 400 if its query has a name
that the route doesn't take, such as `Verdict` for `verdict`. To retry a write safely, send an
`Idempotency-Key` header. NOTES.md has the finer rules, such as which refusal comes first.

### Pages
Lists of pieces, files and failures take `?limit` (50, up to 200). If a reply has `next`, pass it as
`?cursor`. A page may be short, or for `GET /untested` empty, and still have a `next`.

### Holds and releases
A piece is held while a failed file applies to it, and isn't released on it or on a piece that it
came from. A later pass doesn't lift the hold, but withdrawing the file does, and so does a process
that invalidates its kind. A held piece can be processed or scrapped, but delivering it gets 409
`on_hold`. One that becomes held after delivery stays delivered, and goes on the recall list.

### Uploads, copies and renames
If an upload's piece is taken away meanwhile, by an undo or by removing the slab, nothing is stored.
The reply is 409 `piece_changed` if the id is in use again, and otherwise 404. Check the piece
before you send the file again, since it would go to the new one.

An upload is a copy if a stored file has the same piece, kind, name, `from`, `to` and bytes. It
stores nothing, and gets 409 `duplicate_file`, or `verdict_differs` if its verdict isn't the stored
one's. The message has that file's id. To change a verdict, withdraw the file and upload it again.

A rename reaches every list and download at once. In finding copies, a file counts under the name
that it was uploaded with and the one that it has now, but none in between.

## Take care

- **A new kind of test survives every process,** even annealing, and its reports reach customers. So
  when you add a kind, declare again each process that invalidates it, with that process's whole
  list.
- **A failure on a cut-off coupon doesn't hold its coil,** since the coil doesn't come from it.
  Upload the failure against the coil as it was before the cut, over the length that it speaks for.
- **Undoing a delivery takes a piece off the recall list,** and forgets its customer. It then shows
  as held in stock, even if the customer still has the steel, and can't be delivered until it's
  released.
- **An admin has to be trusted with everything.** They only manage accounts, but can reset
  passwords.

## Limits

A file may be 1 GiB, a slab may have 100,000 files, and one cut may make 2 to 1,000 pieces. An id
has up to 64 letters, digits, `-`, `_` and `.`, and can't begin with a dot. A file's name has 1 to
255 bytes, and a release's reason 1 to 1,000. A request that would store a fraction of about 200
digits or more is refused.

On four cores, a page of `GET /holds` takes 0.1 to 0.3 s with 10,000 failed files and up to 100,000
sheets, whether those came from wide cuts or were cut one at a time. Times vary by half from run to
run.

A list is slow at these sizes, and gets 504 after 30 s:
- `GET /holds` takes about a second for each 100,000 failed files that the mill has stored.
- It's slow if many long failures each have a release further down. With 100,000 sheets under
  failures that are each released on one sheet, it takes 2.5 s for 50 failures, 7 s for 200 and 21 s
  for 500, and gets 504 for 2,500.
- It goes over a sheared coil's failures again wherever what was left of the coil has a release.
  With 1,000 sheets and 10,000 failures, that takes 0.3 s for 100 such releases, and 3 s for 1,000.
  It takes 1 s if a failure was uploaded against what was left after each of those 1,000 cuts.
- `GET /untested` is slow if a page alternates between slabs that have over 300,000 separate tested
  lengths in all. With 80,000 on each, it takes 0.4 s for three slabs, and 4.5 s for four.

## Replacing an admin

1. Restart the server with a new `ADMIN_NAME` and `ADMIN_PASSWORD`. The name has to be one that no
   account has. Otherwise nothing changes, not even that account's password.
2. Sign in as the new admin, and send `POST /accounts/OLD_NAME/disable`. That ends the old admin's
   sessions, and no restart lets them back in.
3. Reset any passwords that the old admin chose or knew, and disable any accounts of their own.

An admin may disable, enable or reset any admin who was added before them. Their own account, or a
later admin's, gets 403 `outranked`. Admins that were stored before the service kept their order
refuse each other too, so add a new one to remove any of them.

## What's proved, and what's only tested

The numbers are those of the rules in NOTES.md. The proofs take the libraries on trust, including
the store. They say that an answer is right, and not that one comes in time.

### Proved for every route
These are proved of each change, so they don't vouch for data that an older version stored.

- Each length of each slab is in exactly one piece that's in stock, delivered or scrapped (2).
- Nothing about a piece changes but its status, and nothing about a file but its name. A file lies
  on the piece that it was uploaded against, and that piece can't be removed while the file is
  stored (1, 9).
- No upload or rename makes a file a copy of another (7).
- A piece goes to a customer only from stock, and only if it isn't held (8).
- A release is of a stored failure, and ends when its file or its piece goes. Otherwise only a
  metallurgist changes one.
- Only an admin gives roles, only a metallurgist declares kinds and processes, only an operator
  changes pieces, and only the lab changes files.

### Proved of the functions that the routes call
- Arithmetic on fractions is exact. A step that's accepted moves each position with its steel, and
  shares out all of the piece's steel, each length once (1, 2).
- An upload that's accepted is saved with its kind and verdict, on just the steel that it names (1).
  It's called a duplicate only if a file with the same kind, SHA-256 and verdict is stored on that
  piece (7).
- Staff and a piece's customer can list and look up just the files that apply to it, and nobody else
  can. The list has each file once, at the positions of the tested steel (3, 4).
- When a customer lists or looks up files, other steel and releases make no difference to the answer
  or the refusal (4). That says nothing of how long it takes, or how a file's id is chosen.
- For a kind that's required or asked for, a position is shown as needing a test exactly when no
  report of that kind applies and covers it (5).
- A piece is found to be held exactly when rule 8 says so, and each list has every held piece of its
  status, once. It has no other, provided that no file was released on an earlier piece than it was
  uploaded against, which today's route refuses.
- A metallurgist's release is accepted exactly when the file applies and failed, and changes nothing
  else. A rename that's accepted changes only the name, and lists show the new one (9).

### Checked as it runs
The proofs of positions and untested lengths rest on two checks that are made on every call: that
reducing a fraction leaves no remainder, and that reports are in order before gaps are sought.
Before a change is saved, it's also checked that a processed piece lists just the pieces that came
from it.

### Only tested
Tests run the whole server against slow models, as every kind of caller, and with races, crashes and
disk faults. The top of src/main.tests says where each subject's tests are. These have no proof:

- Each route gives those functions the right caller and inputs, and sends what they return. That
  includes signing in, reading and printing numbers, and refusing unknown names in a query.
- Customers are refused the routes for staff, and a list of files hides where their piece came from.
- An upload notes which piece it's for before its file is read (1).
- A copy gets the right refusal, `0.5` and `1/2` are the same place, and no other upload or rename
  is refused as a copy (7).
- A download has the right bytes and headers, and never an old name (9).
- Every valid step or delivery is accepted, and a delivery goes to the customer who was named.
  Undoing, withdrawing, declaring and taking back a release do what they were asked to.
- The other lists have the right pieces and failures, and the recall list names the right customers.
- A step, a file, a rename or a release survives a crash, and a retry doesn't record it twice (6).
- An admin can manage just the earlier admins (10).
- Uploads and lists stay quick, up to the sizes above. The scripts in slow/ time the largest.
