# Reviews

## 2027-01-09, at f844bf8

Two bugs, both on unusual input. I saw no wrong position, lost file or delivery of a held piece, and
no customer got a file that wasn't theirs.

### What I tried, on the built server
- 8,400 random steps, uploads, renames, releases, undos and declarations, with restarts. Every list,
  gap, hold and refusal matched a separate model in exact fractions.
- Odd names, numbers, ids, queries and media types. A key used again with other bytes. Renames by
  other roles, and by a stranger.
- Five kills while eight callers uploaded and renamed 10,000 files, each then retried under its key.
- A 1 GiB upload, a slow one, ones cut short, and one whose account was disabled halfway. A download
  across a rename and a withdrawal. Stored files cut short, altered or deleted, which each get 503.
- Data from 7a6c1de with duplicates in it, opened and renamed by this version.
- A slab with 100,000 failed files, and one cut into 100,000 delivered sheets.

### Bugs, worst first
1. **A download shows a file's old name, if the upload's media type had it.**
   - Input: upload `acme-pull.txt` on S with `Content-Type: text/plain; name="acme-pull.txt"`, as a
     mailed attachment is labelled. Deliver S to bob, rename the file to `pull.txt` (200), and
     download it as bob.
   - Right answer: the old name is nowhere in the reply. Rule 13 and the ticket's second "must hold"
     say so, and taking a customer's name off a report is what renaming is for. The ticket also has
     the file keep its media type, which is `text/plain` with or without the name.
   - Seen: `filename="pull.txt"`, beside `content-type: text/plain; name="acme-pull.txt"`. The lab
     isn't warned, since neither the rename's reply nor a list shows the media type.
2. **Releasing one sheet can slow `GET /holds` until it times out.**
   - Input: cut a slab of length 100,000 into 100 coils, and each into 1,000 sheets, and deliver
     them all. Upload N different failed files on the slab, from 0 to 100,000. Release each on the
     first sheet only. Ask for `GET /holds?status=delivered`, or `GET /holds`.
   - Right answer: a page in well under a second. README.md says up to 0.4 s with all of 100,000
     pieces held, and before the releases it takes 0.06 s for each N here.
   - Seen: 0.8 s for N = 50, 3 s for 200 and 8 s for 500. For 2,500, both lists get 504 after 30 s,
     so the mill has no recall list, even though the one for stock would be empty. Other requests
     stay quick. This is beyond the case in NOTES.md, where only a hundred pieces are held.

### For the owner to decide
I saw each of these. All but the first and last are as NOTES.md or README.md describes them.
- **A misspelled verdict is dropped without a word.** An upload with `&Verdict=fail` or
  `&verdit=fail` gets 201 and has no verdict, so the steel counts as tested and can be delivered.
  Should an unknown name in a query be refused, as an empty `verdict=` is? Likewise,
  `GET /holds?stat=delivered` gives the list for stock, which can look like nothing to recall.
- **Sending a file again with `verdict=fail` holds nothing.** It gets 409 `duplicate_file`, which
  reads as "already done", and the piece is then delivered. Should it say that the verdicts differ?
- **Failed steel can be delivered with no release and no new test.** After a process that
  invalidates the failure's kind, the hold is gone, and an untested length doesn't stop a delivery.
  So an operator who names the wrong process lifts a hold.
- **A new kind of test survives annealing**, and its old reports reach customers, until someone
  declares the process again.
- **A rename can be refused over a name that no file shows.** Upload the same bytes at the same
  place as `a` and as `b`, and rename `a` to `c`. Renaming `b` to `a` gets 409. The ticket lists no
  such refusal. This goes with the open question in NOTES.md.
- **A name in between is forgotten.** Rename a file from `a` to `b` to `c`, and an upload of it as
  `b` is stored as a second copy. If `b` named a customer, that name is back.
- **`GET /untested` slows down when several very full slabs share a page.** With 80,000 separate
  tested lengths on each slab, and sheets whose ids alternate between slabs, a page took 0.2 s with
  three slabs and 2.5 s with four. README.md says without a limit that it reads a coil's reports once.

## 2027-01-09, a second review, at 882212a

Two more bugs. The code hasn't changed since the review above, so its bugs are still open. I saw no
panic, wrong position or delivery of a held piece.

### What I tried, on the built server
- Accounts: 34 odd names, each accepted one through signing in, delivery, disabling and a reset.
  Retries with passwords, and replacing the admin.
- Encoded, partial, chunked and multipart uploads, and a verdict sent twice. Resumed, conditional
  and `HEAD` downloads after a rename, as the piece's customer and as another.
- Coils cut one sheet at a time, up to 3,000 steps deep. Rolling and cropping until a fraction is too
  long, with cuts into 1,000 on the way. A piece with 100,000 untested lengths, and a worklist of 30
  slabs with 5,000 each. Withdrawing and uploading again on a full slab.
- 500 races of two deliveries, a cut, scrapping, removal and a failed upload. 5,000 rounds of upload,
  duplicate and withdrawal by 32 callers.
- Data from 74473c2, a8495b9 and 763c926, with a retry across each upgrade. Going back is refused.
- The store's own files deleted, cut short or altered, reached by a link, or opened by two servers,
  and writes that the disk refuses. Only cutting off the journal's end after a kill lost a change,
  and the log said so.

### Bugs, worst first
1. **An admin can never be shut out, or have their password reset.**
   - Input: start with `ADMIN_NAME=admin`. That person leaves, so restart with `ADMIN_NAME=admin2`,
     and sign in as `admin2`. Send `POST /accounts/admin/disable`, or `PUT /accounts/admin/password`.
   - Right answer: 204, and the old password stops working. README.md says that these routes shut
     someone out and reset a password, with no exception. An admin can get into every other account,
     so the mill has to be able to take that away.
   - Seen: both get 403 `outranked`, as they do when `admin` sends them. Restarting with a new
     `ADMIN_PASSWORD` is ignored, and the old one still works. The old admin then signed in, reset
     ann's password, and downloaded her report. Only someone who can sign in as that admin can change
     the password, by `PUT /me/password`.
2. **`GET /holds` is slow, and then fails, if a coil's sheets are cut off one at a time.** This needs
   no releases, unlike bug 2 above.
   - Input: cut a slab of length 1,000 into a sheet of length 1 and the rest, and cut the rest
     likewise until there are 1,000 sheets, as a shear does. Deliver them all. Upload N failed spots
     on the slab, spread along it, and ask for `GET /holds?status=delivered`, or `GET /holds`.
   - Right answer: a page in about the time that it takes for the same sheets from one cut, which is
     0.01 s for N = 1,000 and 0.09 s for 10,000. README.md says up to 0.4 s for 100,000.
   - Seen: 0.35 s for N = 1,000, 2 to 4.6 s for 10,000, and 25 s for 50,000. For 100,000, both lists
     get 504, so the mill has no recall list. With 3,000 sheets and N = 30,000, `GET /holds` gets 507
     `over_memory` after 14 s. Other requests stay quick. (Even from one cut, N = 100,000 takes 0.8
     to 1.5 s.)
   - It also reaches the case that NOTES.md says has to stay quick. Deliver 100 such coils, and fail
     the last sheet of each by uploads on its slab, so that a hundred of 100,000 pieces are held. A
     page takes 0.37 s with one failed file for each, where README.md says 7 ms. It takes 1 s with
     ten each, and 6.5 s with a hundred. From single cuts, those take 8, 13 and 66 ms.

### For the owner to decide
I saw each of these, and none breaks a rule in NOTES.md.
- **Undoing a delivery takes a failed piece off the recall list, and forgets its customer.** It gets
  204, and the piece then shows as held in stock, with no sign that it ever left. It can't be
  delivered again to put that right. If the operator undid the wrong piece, the customer still has
  the steel. Should the undo be refused for a held piece, or the last customer be shown?
- **The lab alone can lift a hold, or end a recall, by withdrawing the failed file.** No metallurgist
  is asked, no reason is given, and no list shows that there was a failure. That's also the only way
  to correct a failure's position, unless the right copy is uploaded first.
- **Declaring a process again can revive old reports without a warning.** README.md says to do that
  for each new kind. Declaring `anneal` with only `["hardness"]` drops `tensile`, and a customer gets
  a tensile report from before the annealing. Putting the full list as `Anneal` gets 200 too, but
  makes a second process and mends nothing. Should a reply say what was dropped, or that it's new?
- **A failed coupon holds only itself.** Cut a test piece off a coil, and upload its failure against
  that piece: the coil can still be delivered. The lab has to upload against the coil, and neither
  README.md nor NOTES.md warns of that.
- **Steel can be delivered while its failure is being uploaded,** which may take minutes for a large
  file. It then goes on the recall list. Should an upload with `verdict=fail` hold it from the start?
