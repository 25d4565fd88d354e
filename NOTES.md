# Notes

## Rules that must always hold
1. Every part in my chair has exactly one revision, or I'm told that there's a gap. None is guessed,
   and none is left out.
2. I'm offered a spare only if each revision from the one in my chair up to that spare can replace
   the one before it, and it's the newest such revision. A recall never offers one that it seeks.
3. Neither a repair nor its voiding changes what any chair was built with, and a voided repair has no
   effect on any file set.
4. A recorded repair is never lost or rewritten, voided or not, and nor is its voiding. The drawings of
   the revision that it fitted stay. So do those of every revision that came inside it.
5. The drawing that I download is the one that was published with that revision, byte for byte.
6. A serial number belongs to one mechanism at most.
7. Only designers change the design, and only service staff record or void repairs. Admins count as both.
8. A change to the design never makes a part that a repair brought in show as another revision. I'm
   told of a gap instead.
9. A recall lists a chair, exactly once, if its file set shows a revision sought or has a gap that could
   hide the part, or if it's too large or its mechanism isn't on file. It lists no other, and its
   quantities and totals agree with the chairs' own file sets.
10. When I record a repair, I'm told of every earlier repair that it takes out, and of no other.
11. A withdrawal happens whole, and then no revision of that part says that it replaces the withdrawn
    one. One that's refused changes nothing.
12. A withdrawal that the rules allow isn't refused for the size of the catalog alone. It may get 422
    `over_cpu` when the catalog and the swapped assemblies are both as large as README.md says.

## Other rules
- Serial numbers are whole numbers, in one sequence for all mechanisms. One that's in no run has no file
  sets, and gets 404, and no recall lists it. Its repairs can still be listed.
- A revision can be backdated, moved or withdrawn, and as-built follows. Earlier answers aren't kept.
- "Newest" goes by serial number, even one that isn't built yet.
- A part's earliest revision may say that it replaces one that isn't on file yet. A correction that leaves
  out `replaces` clears it.
- Filing a revision between two others breaks the later one's link, until a designer corrects that.
- A list or a run may name a part that has no revisions yet.
- A drawing can't be removed while a revision has it.
- A withdrawal frees the label. Only the next revision can inherit the withdrawn one's `replaces`, and only
  if that named the revision just before. Every other `replaces` that named the withdrawn one is cleared.
- A revision counts as fitted for good if a repair named it, or if it was inside the swapped assembly when
  the repair was recorded, even once that's voided or taken out. One that the design puts there later
  counts until it's moved out again, even if it shows as a gap.
- Positions are listed level by level. Only a line whose quantity is over 1 has numbered positions, which
  are swapped one at a time.
- Spares list one for each position that the chair has now, so a spare assembly isn't opened up.
- A repair may fit a revision that isn't interchangeable, or an older one, since it records what was
  done. Spares then follow from that revision. It can't fit another part number, or an assembly whose
  revision isn't in effect at its `contents_serial`.
- A swap that would make a chair too large is refused. A chair that's too large already, as after a
  change to the design, still takes repairs, so that it can be put right.
- A repair can be voided whatever the design says, even if the chair is in no run, or is or becomes too
  large. That's final: a second voiding gets 409 `already_voided`, and an unknown repair gets 404. The
  repair keeps its number and counts toward the chair's 1,000, but the checks on a new repair's position
  go as if it had never been recorded. Earlier repairs that it took out come back, and later ones stay,
  with the usual gaps if they no longer agree.
- `repair_contents_changed` is at each position of that part inside the swapped assembly, at any depth, even
  if the two revisions are interchangeable. It goes when the design agrees again, or a later repair is
  recorded at that position or around it. `no_revision_in_effect` and `contains_itself` come before it.
- Inside a swapped assembly, a part of which the repair brought in no revision follows the design. So do all
  the parts if the repair was saved by a version before 2027-01-08, and their revisions count as fitted only
  while the design puts them there.
- A gap could hide a recalled part if its own part is that one, or lists it at any depth through any
  revisions on file, whatever their serial numbers. For `repair_fitted_another_part`, the part that the
  repair fitted is tried too.
- In a recall, a chair that's too large or whose mechanism isn't on file has quantity 0, whatever is sought.
- A recall gets 400 for no labels, an empty or repeated label, an empty or bad serial number, or a
  backward pair. Otherwise a part or label that isn't on file gets 404, even if it couldn't be a name.
- Part numbers, labels and lines' names are case-sensitive: 1 to 40 letters, digits, `-`, `_` or `.`,
  with no leading dot. A file's name has up to 200 bytes, with no slash or leading dot.
- Adding an owner gets 403, whoever asks. To change someone's role or replace a forgotten password, remove
  the account and add it again.
- Limits: 15 digits in a serial number; 256 MiB in a drawing; 1 TiB and a million drawings for each
  designer; 10 drawings and 500 lines in a revision; a quantity of 1,000; 500 revisions of a part;
  10,000 pieces in a list or a chair, inside at most 20 assemblies; 1,000 repairs to a chair; 2,000 bytes
  in a note; 1 to 1,000 runs or parts in a page. A chair with too many pieces or levels gets 409
  `too_large`, and never part of a set.
