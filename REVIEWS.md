# Reviews

## 2027-01-08, at 683cf0a

I found no wrong answer, lost data or panic. There are two bugs, and both are refusals in a large
factory. Times are from `stet build`, on four idle cores.

### Bugs, worst first

**1. A recall of the promised size is slow or refused when the line builds several mechanisms in turn.**
- Input: 40 mechanisms of 600 pieces, each listing one `link`, one `left` and one `right`. Each side lists
  298 plain parts and has 500 revisions, each of which changes one line. The sides change in turn, every
  1,000 chairs. Chairs 0 to 999,999 are in runs of 25 that cycle through the mechanisms, and 5,000 of
  them have a repair. Then `GET /parts/link/units/as-repaired?revisions=A`.
- Right answer: all million chairs. The recall's ticket (55967ef) says that this "must be answered within
  10 seconds": a million chairs of 600 pieces, with 1,000 design changes and 5,000 chairs repaired.
  README.md gives 2 to 4 s for that size, though its limit on pieces walked permits the refusal.
- What it did: 409 `too_large` after 21 to 23 s, and the same as built. Half of the range was answered.
  With 20 mechanisms in runs of 50 it took 14 to 16 s, with 10 in runs of 100 it took 10.3 s, and with
  one it took 4 s.

**2. In a very large catalog, a cancelled revision of a common part can't be withdrawn.**
- Input: rivet A from 0, B from 2,000,000 replacing A, and C from 3,000,000 replacing B. 100 subassemblies
  list four rivets each. 300 mechanisms have 100 revisions each, 10,000 serial numbers apart, and each
  revision lists those subassemblies. There are no repairs. Then `DELETE /parts/rivet/revisions/B`.
- Right answer: 204, with C replacing A. No repair fitted B, and the design is within NOTES.md's limits.
- What it did: 422 `over_cpu` after 1 s, saying "ask for less at once", though there's no less to ask for.
  Nothing changed. It was the same on each retry, after a restart, and with B moved to the last serial
  number. With 50 subassemblies it failed once and then passed, and with 200 mechanisms as well it took
  0.9 s. I also saw the 422 with 1,200 assemblies in six levels, each with 40 revisions of up to five
  random lines.

### For the owner to decide

These are all documented or look deliberate, but could hurt someone. I tried each. The design is link A
from 100, B from 300, C from 600 and D from 800, each replacing the last, in rockers 100 to 999.

1. **A recall says nothing of chairs whose list isn't on file.** Add a run of 1000 to 1099 with the
   mechanism mistyped as `Rocker`. It's accepted, and a recall of link D doesn't list those chairs, even
   as uncertain. The same goes for a `motor` with no revisions, and for a repaired chair whose run was
   removed. Should the reply count the chairs that it couldn't look inside?
2. **A revision that was built can be withdrawn in one call.** Withdraw link B: chair 350 is complete
   with link A, and a recall of B gets 404. The service doesn't know how far the line has got, and no
   route shows that B existed. Should it keep a list of withdrawals?
3. **A withdrawal departs from its ticket** (NOTES.md's open question). Clear B's `replaces`, and withdraw
   B. The ticket has C replace A, but C is left with no `replaces`, and chair 150's spare is A. I'd keep
   that, since SPEC.md wants an unbroken chain.
4. **A recall doesn't stop a spare being offered.** A recall of A and D gives no spare for A, though C
   fits. Meanwhile `/units/150/spares` goes on offering D. It also offers a link E filed from 2000, which
   is in no run yet.
5. **A correction that leaves out `replaces` clears it.** Move C with just `{"from_serial":610}`, and chair
   150's spare drops from D to B. Filing an X from 450 with no `replaces` also ends the chain at B.
6. **A part filed after a repair can change inside the swapped assembly, with no gap.** Fit a rocker with
   `contents_serial` 900, whose `bush` has no revisions. File bush A from 100, and the chair shows A. File
   Z from 850, which doesn't replace A. The chair is complete with Z and is offered Z, and A can be withdrawn.
7. **A mistyped repair blocks a withdrawal for good.** Record link B and void the repair. Withdrawing B
   still gets 409 `revision_was_fitted`, so a cancelled revision could stay on file, and be offered.
8. **Starting with another `OWNER_NAME` adds a second owner.** The first still signs in, and neither can be
   removed. An operator might do that to replace a keeper who has left.

### What I tried, and found sound

- About 42,000 random filings, corrections, withdrawals, repairs and voidings through the built server,
  with 28 kills, against a separate model of NOTES.md's rules. Each refusal, history, file set and recall
  agreed, and all six kinds of gap came up.
- Strangers and each role, a removed designer's session and drawings, and 1,100 accounts.
- Repeats with an `Idempotency-Key`, with another body and across a restart. 198 withdrawals, each racing a
  repair that fits the same revision.
- Drawings that were cut short, altered or deleted on disk (503, and never wrong bytes), a broken upload,
  the same bytes twice, and a removal during a download.
- Odd file names, positions, numbers and queries, and a recall of 500 labels of 40 characters.
- A chair of 10,000 different parts with ten drawings each, swapped whole 1,000 times. Repairs and file sets
  during 16 large recalls at once.

## 2027-01-08, at 056b9ed

A second review of the same code, of what the first didn't try. I found no wrong answer or panic. There are
three more bugs, all refusals on large input that the limits allow. Times are from `stet build`, on four cores.

### Bugs, worst first

**1. A recall within README.md's limits runs for two minutes and gets 504, if the parts have long histories.**
- Input: one mechanism of 600 pieces, whose 20 subassemblies list 579 different plain parts. Each plain part
  has revisions R0 to R99, from serial numbers 0 to 99. Runs cover 0 to 1,999,999. Fit `p0` R1 to every 200th
  chair from 100 to 999,900, and to the 20,000 chairs from 1,000,000. Then
  `GET /parts/p0/units/as-repaired?revisions=R1&first_serial=100&last_serial=1019999`.
- Right answer: those 25,000 chairs. That's under 16 million of the 20 million pieces that README.md allows,
  and the design doesn't change among the chairs searched. If a search is too large, the recall's ticket
  (55967ef) wants 409 `too_large`, which tells the caller to narrow it.
- What it did: 504 `unavailable` after 120 s, on an idle server just restarted. Up to chair 999,999, which is
  the ticket's million chairs with 5,000 repaired, it took 38 s. That search took 16 s with 50 revisions of
  each part, 8 s with 25, and 2.4 s with two, though all of them start before the first chair searched.

**2. Once a mechanism is too large, changes to parts that it doesn't have can get a recall refused.**
- Input: link A from 100 and B from 300, in rockers 100 to 999. `strip` lists 1,000 springs, and `big` lists
  11 strips, as after a mistyped quantity. One run has `big` from 10,000 to 19,999. File 2,001 new plain parts
  that nothing lists, from 10,001, 10,002 and so on. Then `GET /parts/link/units/as-built?revisions=B`.
- Right answer: what it gave before those parts were filed, which is the rockers with link B, and 10,000 to
  19,999 as uncertain. The ticket says that the search goes on past a chair that's too large. By README.md a
  batch ends where "one of the chair's parts" changes, so that run is one batch, and counts as 10,000 pieces.
- What it did: 409 `too_large` after 2 s. Nothing in the reply points to the mechanism that's too large.

**3. A chair of many parts with the longest histories has no file set, and takes no repair.** This needs 1.75
million revisions, so few factories would meet it.
- Input: a mechanism of seven subassemblies, each listing 500 different plain parts. Each of those has 500
  revisions, with labels of 40 characters, and each revision names the last in `replaces`. Ask for a chair's
  three file sets, and record a repair of one plain part.
- Right answer: 200 with 3,508 pieces, and 201. NOTES.md allows 10,000 pieces, and 500 revisions of each part.
- What it did: 507 `over_memory` for each file set and 413 `over_memory` for the repair, saying to ask for
  less. It was the same after a restart. With 3,000 parts they all worked, in about 0.2 s or less.

### For the owner to decide

These follow NOTES.md, but could hurt someone. I tried each. The design is link A from 100, B from 300 and C
from 600, each replacing the last. Rockers 100 to 999 each have a `side`, which lists two links.

1. **Putting an assembly's repair right drops later repairs inside it, and a recall then misses the chair.**
   Fit a side with `contents_serial` 650, and then link B inside it. Void the first repair, and record it again
   with 660. The chair is complete with two of link C, and a recall of B doesn't list it, though B's repair is
   still listed and isn't voided. Late paperwork does the same, since a repair can't be given the date of the
   work. Should the reply to an assembly's repair name the repairs that it takes out?
2. **The order of two withdrawals decides which spare is offered.** File X from 200, replacing A, and then
   cancel both X and B. Withdraw X first, and chair 150's spare is C. Withdraw B first, and it's A, with C left
   replacing nothing. Every reply is 204, so nobody learns that workshops are offered an old spare, which is
   what the ticket on withdrawals set out to stop. This belongs with NOTES.md's open question.
3. **A mistyped `contents_serial` blocks the withdrawal of revisions filed later, even once it's voided.** Fit
   a side with 6500 for 650. That's accepted, though it's in no run. Void it, and file link E from 2000.
   Withdrawing E gets 409 `revision_was_fitted`, which doesn't say which chair or repair. Moving such a revision
   to 6501 frees it. Should a `contents_serial` have to be in a run?
4. **README.md says nothing of backups, and the folder `DATA` is the only record of repairs.** After a kill, I
   cut its journal in half, as an unfinished copy might. The server started with 69 of 200 repairs, and its log
   spoke only of 112 bytes removed. After a clean stop, the same cut was refused. Also, `/healthz` still says
   `ok` while every repair gets 503 because the folder has been replaced.

### What I tried, and found sound

- Data from the builds at 7f3c214, d032bc1 and 6bd917a opens with the same answers and sessions. The two builds
  that would drop newer data refuse to start on it.
- A journal that's altered, emptied or deleted, a second server on the same folder, and a folder reached through
  a link. With files limited in size, writes got 507, and all 703 repairs that were acknowledged were kept.
  With the folder replaced in use, writes got 503 within about 10 ms. Repairs before that were acknowledged,
  but weren't in the new folder.
- Uploads repeated under one key with other bytes, sent as a form or compressed, chunked at 256 MiB and one
  byte over, and by a designer who's removed partway. Resumed downloads. Admins removing each other, or the owner.
- The ticket's large recall with 600 different parts, long names, ten drawings each and 20 levels (2 to 7 s),
  and one during steady reads or repairs. A recall of exactly 1,000,000 batches and of one more, and paging
  through those runs.
- 1,000 repairs at the deepest positions of a chair of nearly 10,000 pieces, and 1,000 voided ones with the
  longest notes and reasons. Parts and labels named like routes, and README.md's example as it's written.
