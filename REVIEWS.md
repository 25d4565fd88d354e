# Reviews

## 2027-01-08, at 683cf0a

I found no wrong answer, lost data or panic. There are two bugs, and both are refusals in a large
factory. Times are from `stet build`, on four idle cores.

### Bugs, worst first

**1. A recall of the promised size is slow or refused when the line builds several mechanisms in turn.**
- Input: 40 mechanisms of 600 pieces, each listing one `link`, one `left` and one `right`. Each side lists
  298 plain parts and has 500 revisions, each of which changes one line. The sides change in turn, every
  1,000 chairs. Chairs 0 to 999,999 are in runs of 25 that cycle through the mechanisms, and 5,000 of
  them have a repair. Then `GET /parts/link/units/as-repaired?revisions=A`.
- Right answer: all million chairs. The recall's ticket (55967ef) says that this "must be answered within
  10 seconds": a million chairs of 600 pieces, with 1,000 design changes and 5,000 chairs repaired.
  README.md gives 2 to 4 s for that size, though its limit on pieces walked permits the refusal.
- What it did: 409 `too_large` after 21 to 23 s, and the same as built. Half of the range was answered.
  With 20 mechanisms in runs of 50 it took 14 to 16 s, with 10 in runs of 100 it took 10.3 s, and with
  one it took 4 s.

**2. In a very large catalog, a cancelled revision of a common part can't be withdrawn.**
- Input: rivet A from 0, B from 2,000,000 replacing A, and C from 3,000,000 replacing B. 100 subassemblies
  list four rivets each. 300 mechanisms have 100 revisions each, 10,000 serial numbers apart, and each
  revision lists those subassemblies. There are no repairs. Then `DELETE /parts/rivet/revisions/B`.
- Right answer: 204, with C replacing A. No repair fitted B, and the design is within NOTES.md's limits.
- What it did: 422 `over_cpu` after 1 s, saying "ask for less at once", though there's no less to ask for.
  Nothing changed. It was the same on each retry, after a restart, and with B moved to the last serial
  number. With 50 subassemblies it failed once and then passed, and with 200 mechanisms as well it took
  0.9 s. I also saw the 422 with 1,200 assemblies in six levels, each with 40 revisions of up to five
  random lines.

### For the owner to decide

These are all documented or look deliberate, but could hurt someone. I tried each. The design is link A
from 100, B from 300, C from 600 and D from 800, each replacing the last, in rockers 100 to 999.

1. **A recall says nothing of chairs whose list isn't on file.** Add a run of 1000 to 1099 with the
   mechanism mistyped as `Rocker`. It's accepted, and a recall of link D doesn't list those chairs, even
   as uncertain. The same goes for a `motor` with no revisions, and for a repaired chair whose run was
   removed. Should the reply count the chairs that it couldn't look inside?
2. **A revision that was built can be withdrawn in one call.** Withdraw link B: chair 350 is complete
   with link A, and a recall of B gets 404. The service doesn't know how far the line has got, and no
   route shows that B existed. Should it keep a list of withdrawals?
3. **A withdrawal departs from its ticket** (NOTES.md's open question). Clear B's `replaces`, and withdraw
   B. The ticket has C replace A, but C is left with no `replaces`, and chair 150's spare is A. I'd keep
   that, since SPEC.md wants an unbroken chain.
4. **A recall doesn't stop a spare being offered.** A recall of A and D gives no spare for A, though C
   fits. Meanwhile `/units/150/spares` goes on offering D. It also offers a link E filed from 2000, which
   is in no run yet.
5. **A correction that leaves out `replaces` clears it.** Move C with just `{"from_serial":610}`, and chair
   150's spare drops from D to B. Filing an X from 450 with no `replaces` also ends the chain at B.
6. **A part filed after a repair can change inside the swapped assembly, with no gap.** Fit a rocker with
   `contents_serial` 900, whose `bush` has no revisions. File bush A from 100, and the chair shows A. File
   Z from 850, which doesn't replace A. The chair is complete with Z and is offered Z, and A can be withdrawn.
7. **A mistyped repair blocks a withdrawal for good.** Record link B and void the repair. Withdrawing B
   still gets 409 `revision_was_fitted`, so a cancelled revision could stay on file, and be offered.
8. **Starting with another `OWNER_NAME` adds a second owner.** The first still signs in, and neither can be
   removed. An operator might do that to replace a keeper who has left.

### What I tried, and found sound

- About 42,000 random filings, corrections, withdrawals, repairs and voidings through the built server,
  with 28 kills, against a separate model of NOTES.md's rules. Each refusal, history, file set and recall
  agreed, and all six kinds of gap came up.
- Strangers and each role, a removed designer's session and drawings, and 1,100 accounts.
- Repeats with an `Idempotency-Key`, with another body and across a restart. 198 withdrawals, each racing a
  repair that fits the same revision.
- Drawings that were cut short, altered or deleted on disk (503, and never wrong bytes), a broken upload,
  the same bytes twice, and a removal during a download.
- Odd file names, positions, numbers and queries, and a recall of 500 labels of 40 characters.
- A chair of 10,000 different parts with ten drawings each, swapped whole 1,000 times. Repairs and file sets
  during 16 large recalls at once.
