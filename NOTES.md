# Notes

## Open questions
- **Which mechanism does a serial number have?** The spec doesn't say. Here designers register
  production runs, each a range of serial numbers with its top assembly. Serial numbers are whole
  numbers, in one sequence for all mechanisms.
- **Who may do what?** Everyone signs in and may read everything. Only designers change the design,
  only service staff record repairs, and an admin does both and manages the accounts.

## Rules that must always hold
1. Every part in my chair has exactly one revision, or I'm told that there's a gap. None is guessed,
   and none is left out.
2. I'm offered a spare only if each revision from the one in my chair up to that spare can replace
   the one before it, and it's the newest such revision.
3. A repair never changes what any chair was built with.
4. A recorded repair is never lost or rewritten, and the drawings of the revision that it fitted stay.
5. The drawing that I download is the one that was published with that revision, byte for byte.
6. A serial number belongs to one mechanism at most.
7. Only designers change the design, and only service staff record repairs. Admins count as both.
