# Reviews

## 2027-01-09, at f844bf8

Two bugs, both on unusual input. I saw no wrong position, lost file or delivery of a held piece, and
no customer got a file that wasn't theirs.

### What I tried, on the built server
- 8,400 random steps, uploads, renames, releases, undos and declarations, with restarts. Every list,
  gap, hold and refusal matched a separate model in exact fractions.
- Odd names, numbers, ids, queries and media types. A key used again with other bytes. Renames by
  other roles, and by a stranger.
- Five kills while eight callers uploaded and renamed 10,000 files, each then retried under its key.
- A 1 GiB upload, a slow one, ones cut short, and one whose account was disabled halfway. A download
  across a rename and a withdrawal. Stored files cut short, altered or deleted, which each get 503.
- Data from 7a6c1de with duplicates in it, opened and renamed by this version.
- A slab with 100,000 failed files, and one cut into 100,000 delivered sheets.

### Bugs, worst first
1. **A download shows a file's old name, if the upload's media type had it.**
   - Input: upload `acme-pull.txt` on S with `Content-Type: text/plain; name="acme-pull.txt"`, as a
     mailed attachment is labelled. Deliver S to bob, rename the file to `pull.txt` (200), and
     download it as bob.
   - Right answer: the old name is nowhere in the reply. Rule 13 and the ticket's second "must hold"
     say so, and taking a customer's name off a report is what renaming is for. The ticket also has
     the file keep its media type, which is `text/plain` with or without the name.
   - Seen: `filename="pull.txt"`, beside `content-type: text/plain; name="acme-pull.txt"`. The lab
     isn't warned, since neither the rename's reply nor a list shows the media type.
2. **Releasing one sheet can slow `GET /holds` until it times out.**
   - Input: cut a slab of length 100,000 into 100 coils, and each into 1,000 sheets, and deliver
     them all. Upload N different failed files on the slab, from 0 to 100,000. Release each on the
     first sheet only. Ask for `GET /holds?status=delivered`, or `GET /holds`.
   - Right answer: a page in well under a second. README.md says up to 0.4 s with all of 100,000
     pieces held, and before the releases it takes 0.06 s for each N here.
   - Seen: 0.8 s for N = 50, 3 s for 200 and 8 s for 500. For 2,500, both lists get 504 after 30 s,
     so the mill has no recall list, even though the one for stock would be empty. Other requests
     stay quick. This is beyond the case in NOTES.md, where only a hundred pieces are held.

### For the owner to decide
I saw each of these. All but the first and last are as NOTES.md or README.md describes them.
- **A misspelled verdict is dropped without a word.** An upload with `&Verdict=fail` or
  `&verdit=fail` gets 201 and has no verdict, so the steel counts as tested and can be delivered.
  Should an unknown name in a query be refused, as an empty `verdict=` is? Likewise,
  `GET /holds?stat=delivered` gives the list for stock, which can look like nothing to recall.
- **Sending a file again with `verdict=fail` holds nothing.** It gets 409 `duplicate_file`, which
  reads as "already done", and the piece is then delivered. Should it say that the verdicts differ?
- **Failed steel can be delivered with no release and no new test.** After a process that
  invalidates the failure's kind, the hold is gone, and an untested length doesn't stop a delivery.
  So an operator who names the wrong process lifts a hold.
- **A new kind of test survives annealing**, and its old reports reach customers, until someone
  declares the process again.
- **A rename can be refused over a name that no file shows.** Upload the same bytes at the same
  place as `a` and as `b`, and rename `a` to `c`. Renaming `b` to `a` gets 409. The ticket lists no
  such refusal. This goes with the open question in NOTES.md.
- **A name in between is forgotten.** Rename a file from `a` to `b` to `c`, and an upload of it as
  `b` is stored as a second copy. If `b` named a customer, that name is back.
- **`GET /untested` slows down when several very full slabs share a page.** With 80,000 separate
  tested lengths on each slab, and sheets whose ids alternate between slabs, a page took 0.2 s with
  three slabs and 2.5 s with four. README.md says without a limit that it reads a coil's reports once.
