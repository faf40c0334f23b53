# Notes

## Open questions for the owner
None.

## Rules that must always hold
1. A file stays on the steel that was tested, however that's rolled, rewound or cut. No position is
   ever rounded.
2. Cutting neither loses nor duplicates any length, and no piece is used twice.
3. A report stops applying after a process that's declared to invalidate its kind of test.
4. A customer gets every file that applies to their own pieces, and no other.
5. A length is shown as needing a test exactly when no report that still applies covers it.
6. A step, a file, a rename or a release that the service has accepted survives a crash, and a retry
   doesn't record it twice. A retry is a request from the same account, with the same
   `Idempotency-Key`, method, path, query and body, within a day of the one that was accepted.
7. A file is stored on the very piece that the lab began to upload it against, or not at all.
8. However often the same upload is sent, even at the same time, it adds at most one stored file, so
   one withdrawal takes it from every customer.
9. No piece is delivered while it's held, however requests overlap.
10. A piece is held, and listed as held, exactly when a failed file applies to it that's released
    neither on it nor on a piece that it came from.
11. A release changes nothing that a customer is sent.
12. A rename changes only that file's name. The same customers get it, on the same steel, and the
    same pieces are held and untested.
13. Once a rename is accepted, no list or download that then begins shows a name that the file no
    longer has, in an entry or in any header.
14. A new admin can shut out every earlier admin, and none of those can shut them out or reset their
    password.
15. An upload that says that the steel failed either leaves a stored failure, or gets a refusal other
    than `duplicate_file`. A retry of one that has since been withdrawn stores nothing (rule 6).

## Other rules
- A changed declaration reaches back. Every step is judged by what its process is declared to
  invalidate now, so a correction also reaches delivered pieces, in both directions. If the process
  itself changes, declare it under a new name.
- A new kind of test survives a process until that process is declared to invalidate it.
- A spot on a cut goes to both pieces. A report on a length that only touches a piece's end doesn't
  apply to that piece.
- A customer gets the whole of a report that also covers other steel, with its name. So the lab
  shouldn't name customers in either.
- Every length needs each required kind of test. A failed test counts as a test. An untested length
  doesn't stop a delivery.
- Files aren't read, so one has failed only if it was uploaded with `verdict=fail`. An empty
  `verdict=` gets 400. A failure holds steel once it's stored, and not while it's being uploaded.
- `GET /catalog` and both routes for untested lengths are lists, and refuse an unknown name in their
  query. A download, `GET /pieces/:id` and the writes other than an upload ignore their query.
- An unknown name's 400 comes before a 404, but after a retry's first reply or 409 `key_reused`. A
  query that lacks a name or has a bad value gets 400 even before a 403.
- A release ends when its file is withdrawn or its piece is taken away. It never stops an undo, and
  never passes to a new piece with the same id.
- A release outlasts a declaration that stops its file from applying. It can be taken back meanwhile,
  and otherwise counts again if the declaration is changed back.
- `GET /holds` has to stay quick with 100,000 delivered pieces, of which a hundred are held, even if
  they were cut off one at a time. A page should take under half a second with 10,000 failed files,
  and under two seconds with 100,000.
- There's no welding, slitting or uneven stretching. A piece comes from one piece, a cut goes across
  it, and rolling stretches all of it by the same factor.
- The time that a list takes needn't be hidden, though it tells a customer roughly how many files
  their slab has.
- A file applies only from the piece that it was uploaded against onward, never to an earlier piece.
- A process only says what a step invalidates, so any process can be named for any step.
- Ids and the names of kinds and processes are case-sensitive. Names of accounts aren't.
- A piece's id may be used again, once its step is undone or its slab is removed.
- Withdrawing a file deletes it, from every piece that it applied to.
- An empty file is refused.
- A media type and a charset are taken to be what they say, and a rename doesn't change them. If an
  upload gave several charsets, a download has the first. The library leaves out one that has a `:`,
  and sends HTML and scripts as `text/plain`.
- Every other refusal of an upload comes before `duplicate_file` or `verdict_differs`, even a full
  slab's 507.
- Duplicates that an earlier version stored stay, and each has to be withdrawn. `duplicate_file`
  gives the id of the oldest.
- To find duplicates, a renamed file counts under the name that it was uploaded with and the one
  that it has now, but none in between. So its upload, sent again, gets `duplicate_file` (rule 8).
- A rename is refused with 403, then 400, then 404, and then `duplicate_file`. Its body may have no
  field but `name`. Giving a file the name that it has gets 200, even if it's an old duplicate.
- A retry gets the first reply and changes nothing, even if the write has since been undone. If it
  has a password, it gets 409 instead. A request that was refused isn't remembered, and runs afresh.
- A customer is one account. Accounts are disabled and never removed, and keep their role.
- A customer gets the same 404 for someone else's piece or file as for one that doesn't exist.
