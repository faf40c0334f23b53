# Notes

## Rules that must always hold
1. A file is stored on the very piece that the lab began to upload it against, or not at all. It
   stays on the steel that was tested, however that's rolled, rewound or cut. No position is ever
   rounded.
2. Cutting neither loses nor duplicates any length, and no piece is used twice.
3. A report stops applying after a process that's declared to invalidate its kind of test.
4. A customer gets every file that applies to their own pieces, and no other. A release changes
   nothing that they're sent.
5. A length is shown as needing a test exactly when no report that still applies covers it.
6. A step, a file, a rename or a release that the service has accepted survives a crash, and a retry
   doesn't record it twice. A retry is a request from the same account, with the same
   `Idempotency-Key`, method, path, query and body, within a day of the one that was accepted.
7. However often the same upload is sent, even at the same time, it adds at most one stored file, so
   one withdrawal takes it from every customer. An upload that says that the steel failed either
   leaves a stored failure, or gets a refusal other than `duplicate_file`, unless it's a retry of
   one that has since been withdrawn (rule 6).
8. A piece is held, and listed as held, exactly when a failed file applies to it that's released
   neither on it nor on a piece that it came from. No piece is delivered while it's held, however
   requests overlap.
9. A rename changes only that file's name. The same customers get it, on the same steel, and the
   same pieces are held and untested. Once it's accepted, no list or download that then begins shows
   a name that the file no longer has, in an entry or in any header.
10. A new admin can shut out every earlier admin, and none of those can shut them out or reset their
    password.

## Other rules

### Steel and processes
- There's no welding, slitting or uneven stretching. A piece comes from one piece, a cut goes across
  it, and rolling stretches all of it by the same factor.
- A process only says what a step invalidates, so any process can be named for any step.
- A changed declaration reaches back. Every step is judged by what its process is declared to
  invalidate now, so a correction also reaches delivered pieces, in both directions. If the process
  itself changes, declare it under a new name. A kind or a process is never removed.
- A piece's id may be used again, once its step is undone or its slab is removed.
- Ids and the names of kinds and processes are case-sensitive. Names of accounts aren't.

### Files
- A spot on a cut goes to both pieces. A report on a length that only touches a piece's end doesn't
  apply to that piece.
- A customer gets the whole of a report that also covers other steel, with its name. So the lab
  shouldn't name customers in either.
- An upload never holds up an operator, and succeeds even if its piece is meanwhile processed,
  delivered, scrapped or put back in stock.
- An empty file is refused, and so is an empty `verdict=`.
- In finding copies, positions are compared as numbers. Who sent a file, when and its `Content-Type`
  don't matter. Having no verdict differs from `pass`, and `verdict_differs` gives the stored
  verdict.
- A rename gets `duplicate_file` if it would make the file a copy of another, whatever their
  verdicts. Giving a file the name that it has gets 200. The body may have no field but `name`.
- Copies that an earlier version stored each have to be withdrawn. `duplicate_file` gives the id of
  the oldest.
- A download has the media type and the first `charset` that the file was uploaded with, taken as
  they are, and no other parameter. With no media type it's `application/octet-stream`. The library
  leaves out a charset that has a `:`, and sends HTML and scripts as `text/plain`.

### Holds
- Files aren't read, so one has failed only if it was uploaded with `verdict=fail`. A failure of any
  kind holds steel, even on a spot, once it's stored and not while it's being uploaded.
- A failed test counts as a test, and an untested length doesn't stop a delivery.
- A customer keeps all of a recalled piece's files.
- A piece can be released whatever its status, and putting a release again replaces it. That gets
  404 if the file doesn't apply to the piece, and 409 `not_failed` if it didn't fail.
- A release never stops an undo, and never passes to a new piece with the same id.
- A release outlasts a declaration that stops its file from applying. It can be taken back
  meanwhile, and otherwise counts again if the declaration is changed back.
- A page of `GET /holds` has a `next` only if it's full and another held piece follows.
- `GET /holds` has to stay quick with 100,000 delivered pieces, of which a hundred are held, even if
  they were cut off one at a time. A page should take under half a second with 10,000 failed files,
  and under two seconds with 100,000.

### Refusals and retries
- `GET /catalog` and both routes for untested lengths count as lists, and so refuse an unknown name
  in their query. A download, `GET /pieces/:id` and the writes other than an upload ignore their
  query.
- An unknown name's 400 has that name in its message. It comes after a 401, a 403, a retry's first
  reply or 409 `key_reused`, and before a 404. A query that lacks a name or has a bad value gets 400
  even before a 403.
- `on_hold`, `duplicate_file` and `verdict_differs` come after every other refusal, even a full
  slab's 507. A rename is refused with 403, then 400, then 404, and then `duplicate_file`.
- A retry gets the first reply and changes nothing, even if the write has since been undone. If it
  has a password, it gets 409 instead. A request that was refused isn't remembered, and runs afresh.

### Accounts
- A customer is one account. Accounts are disabled and never removed, and keep their role.
- A customer gets the same 404 for someone else's piece or file as for one that doesn't exist. The
  time that a list takes may tell them roughly how many files their slab has.
