# Lab files that follow steel

An HTTP service that stores a steel mill's lab files, and carries them along as the steel is rolled,
rewound and cut. Each customer downloads the evidence for their own pieces, and metallurgists see
which lengths still need a test. Steel that failed a test is held until a metallurgist releases it.
NOTES.md has its rules, and the choices that SPEC.md left open.

Each step uses up one piece and makes new ones, with new ids. A position is a distance from a
piece's head, in whatever unit the mill uses throughout. Send one as `12`, `12.5` or `"25/2"`. It
comes back as an exact fraction in a string.

## Running it

    stet build
    ADMIN_NAME=admin ADMIN_PASSWORD='a long pass phrase' tmp/main

It listens on `HOST` (127.0.0.1) and `PORT` (8080), and keeps its data in the folder `DATA` (data).
With curl and Python, this follows two reports from a slab to a customer:

```sh
url=http://127.0.0.1:8080
field() { python3 -c "import json, sys; print(json.load(sys.stdin)['$1'])"; }
log_in() { curl -s $url/login --json '{"name":"'$1'","password":"a long pass phrase"}' | field token; }
by() { token=$1 route=$2; shift 2; curl -s -w '\n' -H "Authorization: Bearer $token" "$url$route" "$@"; }

admin=$(log_in admin)
for role in operator lab metallurgist customer; do
  by $admin /accounts --json '{"name":"'$role'","password":"a long pass phrase","role":"'$role'"}'
done
operator=$(log_in operator) lab=$(log_in lab)
metallurgist=$(log_in metallurgist) customer=$(log_in customer)

by $metallurgist /kinds/chemistry -X PUT --json '{"required":true}'
by $metallurgist /kinds/tensile -X PUT --json '{"required":true}'
by $metallurgist /processes/hot-roll -X PUT --json '{"invalidates":["tensile"]}'
by $metallurgist /processes/finishing -X PUT --json '{"invalidates":[]}'

by $operator /slabs --json '{"id":"S1","length":9}'
file=$(by $lab '/pieces/S1/files?name=heat.txt&kind=chemistry&from=0&to=3' \
  -H 'Content-Type: text/plain' --data-binary 'C 0.08%' | field id)
by $lab '/pieces/S1/files?name=pull.txt&kind=tensile&from=0&to=9' \
  -H 'Content-Type: text/plain' --data-binary '410 MPa'

by $operator /pieces/S1/roll --json '{"process":"hot-roll","into":"H1","length":1000}'
by $operator /pieces/H1/rewind --json '{"process":"finishing","into":"C1"}'
by $operator /pieces/C1/cut \
  --json '{"process":"finishing","into":[{"id":"A","length":400},{"id":"B","length":600}]}'
by $operator /pieces/B/deliver --json '{"customer":"customer"}'

by $customer /pieces/B/files         # only heat.txt, from 800/3 to 600
by $customer /pieces/B/files/$file   # C 0.08%
by $metallurgist /pieces/B/untested  # chemistry from 0 to 800/3, and tensile from 0 to 600
```

### Replacing an admin
1. Restart the server with a new `ADMIN_NAME` and `ADMIN_PASSWORD`. The name has to be one that no
   account has. Otherwise nothing changes, not even that account's password.
2. Sign in as the new admin, and send `POST /accounts/OLD_NAME/disable`. That ends the old admin's
   sessions, and no restart lets them back in.
3. Reset any passwords that the old admin chose or knew, and disable any accounts of their own.

An admin may disable, enable or reset any admin who was added before them. Their own account, or a
later admin's, gets 403 `outranked`. Admins that were stored before the service kept their order
refuse each other too, so add a new one to remove any of them.

## Routes

"Staff" are operators, the lab and metallurgists. An admin only manages accounts, but can reset any
of their passwords, so has to be trusted with everything.

| Who | Route | Takes | Does |
|-|-|-|-|
| anyone | `POST /login` | `name`, `password` | Returns a bearer `token` |
| anyone | `GET /healthz` | | Says that the server is up |
| signed in | `POST /logout` | | Ends the session |
| signed in | `PUT /me/password` | `old_password`, `password` | Returns a new `token` |
| admin | `POST /accounts` | `name`, `password`, `role` | Adds an `operator`, `lab`, `metallurgist` or `customer` |
| admin | `PUT /accounts/:name/password` | `password` | Resets a password |
| admin | `POST /accounts/:name/disable`, `…/enable` | | Shuts someone out, or lets them back in |
| metallurgist | `PUT /kinds/:name` | `required` | Declares a kind of test. For a new one, go over the processes too |
| metallurgist | `PUT /processes/:name` | `invalidates` | Declares a process, and the kinds that it invalidates |
| metallurgist | `PUT /pieces/:id/releases/:file_id` | `reason` | Releases a failed file for a piece, and for every piece that comes from it |
| metallurgist | `DELETE /pieces/:id/releases/:file_id` | | Takes back a release that was made on that very piece |
| operator | `POST /slabs` | `id`, `length` | Adds a slab |
| operator | `POST /pieces/:id/roll` | `process`, `into`, `length` | Stretches a piece |
| operator | `POST /pieces/:id/rewind` | `process`, `into` | Swaps its ends |
| operator | `POST /pieces/:id/treat` | `process`, `into` | Records a process that moves nothing, such as annealing |
| operator | `POST /pieces/:id/cut` | `process`, `into: [{id, length}]` | Cuts it from the head. The lengths must add up exactly, so list offcuts too |
| operator | `POST /pieces/:id/deliver` | `customer` | Gives it to a customer, unless it's held |
| operator | `POST /pieces/:id/scrap` | | Takes it out of stock |
| operator | `POST /pieces/:id/undo` | | Puts it back in stock, if the pieces that it became have no files or later steps |
| operator | `DELETE /slabs/:id` | | Removes a slab that has no files or steps |
| lab | `POST /pieces/:id/files` | `?name&kind&from&to`, an optional `&verdict` of `pass` or `fail`, and the file as the body | Uploads a file, even if the piece is used up. If `from` is `to`, it's of a spot, and covers no length |
| lab | `PUT /pieces/:id/files/:file_id/name` | `name` | Renames a file, through any piece that it applies to, and returns its entry in that piece's list |
| lab | `DELETE /pieces/:id/files/:file_id` | | Withdraws a file |
| staff | `GET /catalog` | | Lists the kinds and processes |
| staff | `GET /pieces`, `GET /pieces/:id` | | Shows where pieces came from and went |
| staff | `GET /pieces/:id/untested` | `?kind` | Lists the lengths that lack a required test, or that kind |
| staff | `GET /untested` | `?kind`, `?status=delivered` | The same for all pieces in stock, or delivered |
| staff | `GET /pieces/:id/failures` | | Says whether it's `held`, and lists the failed files that apply, each with its nearest `release` |
| staff | `GET /holds` | `?status=delivered` | Lists the held pieces in stock, or the delivered ones with their customers, to recall |
| customer | `GET /me/pieces` | | Lists their pieces |
| its customer, staff | `GET /pieces/:id/files` | | Lists the files that apply, and where on this piece |
| its customer, staff | `GET /pieces/:id/files/:file_id` | | Downloads one |

When you add a kind of test, go over the processes, and declare again each one that invalidates it.
Until then its reports survive every process, even annealing, and reach customers.

Lists of pieces, files and failures take `?limit` (50, up to 200). If a reply has `next`, pass it as
`?cursor`. A page may be short, or for `GET /untested` empty, and still have a `next`, but one of
`GET /holds` has it only if it's full and another held piece follows. To retry a write safely, send
an `Idempotency-Key` header. A refusal has an `error` code and a `message`.

An upload or a list whose query has a name that the route doesn't take, such as `Verdict` for
`verdict`, gets 400 with that name in its message. A 401 or a 403 comes first.

A piece is held while a failed file of any kind applies to it, even one of a spot, and isn't released
on it or on a piece that it came from. A later pass doesn't lift the hold, but withdrawing the file
does, and so does a process that invalidates its kind. Delivering a held piece gets 409 `on_hold`,
after every other refusal. It can still be processed or scrapped. One that becomes held after
delivery stays delivered, with all of its files.

A piece can be released whatever its status, with a reason of 1 to 1,000 bytes. That gets 404 if the
file doesn't apply to it, and 409 `not_failed` if the file didn't fail. Putting a release again
replaces it. Customers never see one.

Take care in two cases:
- **A failure on a cut-off coupon doesn't hold its coil.** A file applies only to the piece that it
  was uploaded against, and those that come from it. So upload the failure against the coil as it
  was before the cut, over the length that it speaks for.
- **Undoing a delivery takes a piece off the recall list,** and forgets its customer. It then shows
  as held in stock, even if the customer still has the steel, and can't be delivered until it's
  released.

An upload belongs to the piece that had the id when it began, and never holds up an operator. It
succeeds even if that piece is meanwhile processed, delivered, scrapped or put back in stock. If the
piece is taken away, by an undo or by removing the slab, nothing is stored. The reply is then 409
`piece_changed` if the id is in use again, and otherwise 404. Check the piece before you send the
file again, since an upload that begins later goes to the new one.

If a stored file was uploaded against the same piece, with the same kind, name, `from`, `to` and
bytes, an upload stores nothing and gets 409 `duplicate_file`, whose message has that file's id.
Positions are compared as numbers. Who sent it, when and its `Content-Type` don't matter. If the
verdicts differ (`pass`, `fail` or none), it gets 409 `verdict_differs` instead, with the stored
file's id and verdict, and nothing is stored or held. To change a verdict, withdraw the file and
upload it again.

A file's name has 1 to 255 bytes. A rename reaches every list and download at once, even for pieces
that were delivered, and changes nothing else. The file is still known by the name that it was
uploaded with, though that's never shown, so an upload under either name is a duplicate. A rename
gets 409 `duplicate_file` if it would make the file a copy of another, whatever their verdicts.

A download has the media type and any `charset` that the file was uploaded with, and no other
parameter, since one might hold an old name.

A file may be 1 GiB, a slab may have 100,000 files, and one cut may make 1,000 pieces. An id has up
to 64 letters, digits, `-`, `_` and `.`. A request that would store a fraction of about 200 digits
or more is refused, and never rounded.

## How long a list takes

Each page of `GET /holds`, for either status, reads every failed file in the mill and follows it down
to the pieces that it reaches. These times are from a machine with four cores, and vary by half from
run to run. It makes little difference which end of a coil the sheets come off.

| Steel and failures | From one cut | One at a time |
|-|-|-|
| 1,000 sheets, 10,000 failed spots | 0.1 s | 0.1 s |
| 1,000 sheets, 100,000 failed spots | 1.1 s | 0.8 s |
| 100 coils of 1,000 sheets, 100 failures under each coil's last sheet | 0.1 s | 0.25 s |
| The same coils, all held by one failure | 0.1 s | 0.3 s |

A list is still slow at these sizes, and gets 504 after 30 s:
- `GET /holds` takes about a second for each 100,000 failed files that the mill has stored.
- It's slow if many long failures each have a release further down. With 100,000 sheets under
  failures that are each released on one sheet, it takes 2.5 s for 50 failures, 7 s for 200 and 21 s
  for 500, and gets 504 for 2,500.
- It goes over a sheared coil's failures again wherever what was left of the coil has a release. With
  1,000 sheets and 10,000 failures, that takes 0.3 s for 100 such releases, and 3 s for 1,000. It
  takes 1 s if a failure was uploaded against what was left after each of those 1,000 cuts.
- `GET /untested` is slow if a page alternates between slabs that have over 300,000 separate tested
  lengths in all. With 80,000 on each, it takes 0.4 s for three slabs, and 4.5 s for four.

## What's proved, and what's only tested

The numbers are those of the rules in NOTES.md. The proofs take the libraries on trust, including
the store. They say that an answer is right, and not that one comes: a request may still time out.

### Proved for every route, including any that's added later
- Each length of each slab is in exactly one piece that's in stock, delivered or scrapped. A
  processed piece's steel is shared among the pieces that it became (2).
- Nothing about a stored piece changes but its status, and nothing about a stored file but its
  name (1, 12).
- A file lies on the piece that it was uploaded against, and is filed under that piece's slab. That
  piece can't be removed while the file is stored (1).
- No upload or rename makes a file a duplicate (8). A duplicate has the same piece, kind, place and
  SHA-256 as another file, and the name that the other has or was uploaded with. It's only tested
  that `0.5` and `1/2` count as the same place.
- A new piece gets a higher serial number than any earlier one. That's how an upload tells it from
  an earlier piece with the same id (7).
- A piece goes to a customer only from stock, and only if it isn't held at that moment (9).
- A release is of a stored file that failed, is on a piece that exists, and ends when either goes.
  Apart from that, only a metallurgist makes, changes or ends one.
- Only an admin gives roles, only a metallurgist declares kinds and processes, only an operator
  changes pieces, and only the lab changes files. A kind or a process is never removed.

These are proved of each change. Data that an older version stored isn't checked against them, and
may have duplicates.

### Proved of the functions that the routes call
It's only tested that each route gives these functions the right caller and inputs, and sends what
they return. That includes signing in, reading and printing numbers, and a download's bytes and
headers.

- **Positions (1).** Arithmetic on fractions is exact. A position or a span on a piece is the same
  steel as the one that it's mapped to on the slab, in both directions.
- **Steps (1, 2).** A step that's accepted uses up a piece in stock, changes no other, and saves
  pieces that have its steel, each length once. Rolling scales each position, and rewinding measures
  it from the other end. A cut's lengths add up, and each part keeps its positions, less what was
  cut off in front of it.
- **Uploads (1, 7).** A file is saved with its kind and verdict, on just the steel between `from`
  and `to`. That place is accepted exactly when it's on the piece, the piece has the serial number
  that the upload began with, the kind is declared, and the fractions aren't too long. The limit on
  fractions is only tested, as are the file's name and media type, and that the serial number is
  noted before the file is read.
- **Copies (15).** An upload is called a duplicate only if the file that it's told of is stored on
  that piece, with the same kind, SHA-256 and verdict. It's only tested that the place and the name
  are the same too, and that a copy with another verdict gets `verdict_differs`.
- **What applies (3).** A file applies exactly when it was uploaded against the piece or one that it
  came from, is on at least some of its steel, and no process since then invalidates its kind.
- **Downloads (4).** The lookup finds a file exactly when it applies to the piece, and the caller is
  staff or the customer that the piece was delivered to.
- **Lists of files (4).** The same callers get a piece's list. Its pages have each file that applies,
  once, and no other, at just the positions that have the tested steel. There's a `next` only if
  another such file follows.
- **Privacy (4, 11).** When a customer lists or looks up files, the answer or refusal depends only
  on their own pieces and the files that apply to those. Other steel and releases make no difference
  to it. That says nothing of how long a reply takes, or how a file's id is chosen. It's only tested
  that a list hides where their piece lay on the slab, and which piece a file was uploaded against.
- **Untested lengths (5).** For a kind that's required or asked for, a position is shown as needing
  a test exactly when no report of that kind both applies and covers it. A failed report counts.
- **Holds (10).** A piece is found to be held exactly when a failed file applies to it, and that
  file is released neither on it nor on a piece that it came from. The release that's found for a
  failure is the nearest one.
- **Lists of held pieces (10).** The pages have every held piece of that status, once and in order,
  with a `next` only if the page is full and another follows. They have no other piece, provided
  that no file was released on an earlier piece than it was uploaded against. Today's route refuses
  such a release, but nothing would stop a new route from making one.
- **Releases.** A metallurgist's release is accepted exactly when the file applies to the piece and
  failed. It changes nothing else.
- **Renames (12, and 13 for lists).** A rename that's accepted gives the file that name, and changes
  nothing else. The same people get it, on the same steel, and the same pieces are held and
  untested. The reply and the lists have the name that's stored. Giving a file the name that it has
  changes nothing. If the file applies and the name is valid, the lab can be refused only with
  `duplicate_file`.

### Checked as it runs
- On every call: that reducing a fraction leaves no remainder, and that reports are in order before
  gaps are sought. The proofs of positions and untested lengths rest on those checks.
- Before a change is saved: that a processed piece lists just the pieces that came from it. The
  rules for every route are checked again then, apart from those on lengths, duplicates and
  deliveries.

### Only tested
- That customers are refused the routes for staff, such as `GET /pieces` and `GET /holds`, which
  name other customers. That other steel and releases make no difference to `GET /me/pieces`.
- That a download has a file's new name, and that no request after a rename sees the old one (13).
  That it has no parameter in its `Content-Type` but the charset.
- That every valid step is accepted, that a piece is delivered to the customer who was named, and
  that undoing, withdrawing, declaring and taking back a release do what they were asked to.
- That only a held piece is refused as one, after every other refusal, and that a release doesn't
  stop an undo. Which files a piece's list of failures has, and where. Which customer the recall
  list names.
- The lists of pieces, including `GET /me/pieces` and which pieces `GET /untested` picks, and that
  untested lengths are joined up and in order.
- Crashes and retries (6).
- That an admin can manage just the earlier admins (14).
- That each upload and list refuses a name that it doesn't take, after a 401 or a 403.
- That an upload or a rename gets `duplicate_file` only for a duplicate, with the right id and after
  every other refusal.
- That an upload is as quick on a slab with 100,000 files, and that `GET /holds` stays quick with
  100,000 delivered pieces, from wide cuts or a shear. The scripts in slow/ time those.
- That a page of `GET /untested` reads a coil's reports once, and not once for each of its sheets,
  up to the size that's given above.

The tests work random shifts on the running service and on a model that paints files on the steel,
and compare what staff and customers see. Uploads are sent again, and pieces come and go during
them. Files are renamed, and failures are uploaded and released. They run the service with and
without a release, or a secret on other steel, and compare all of a customer's replies. They try the
routes as other customers and roles, and race requests, such as a delivery with each way of holding
its piece. They crash the server and its disk during each kind of step, an upload, a rename, a
withdrawal, a release, its taking back and a process's declaration, and retry each of those at once,
at the same time and hours later.
