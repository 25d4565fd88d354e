# Drawings by Serial Number

An HTTP store of recliner mechanism drawings. Designers publish revisions of parts and assemblies,
each from a serial number on, and service staff record swaps. For any chair, it lists the drawings as
built, as repaired, and for the newest spares that would fit. For a recall, it finds every chair that
has a revision. NOTES.md has the finer rules.

## Running it

    stet build
    OWNER_NAME=olive OWNER_PASSWORD='a long password' tmp/main

Those two settings make the first account. It listens on `HOST` (127.0.0.1) and `PORT` (8080), and
saves to the folder `DATA` (data). If callers reach it by a domain name, put that in `HOSTS`.

The first account is the firm's, and has the role `owner`, which can remove admins and can't be removed.
People should be admins, with accounts of their own. When the first account's keeper leaves, change its
password with `PUT /me/password`, which also ends its sessions. Changing `OWNER_PASSWORD` doesn't do that.

In another shell, design a rocker whose link changes at chair 200, and repair chair 150:

```sh
field() { sed -E "s/.*\"$1\":\"([^\"]*)\".*/\1/"; }
token=$(curl -s 127.0.0.1:8080/login --json '{"name":"olive","password":"a long password"}' | field token)
api() { curl -s -H "Authorization: Bearer $token" 127.0.0.1:8080"$@"; echo; }

a=$(api '/drawings?name=link-A.txt' --data-binary 'a steel link' | field id)
b=$(api '/drawings?name=link-B.txt' --data-binary 'a thicker link' | field id)
api /parts/link/revisions --json '{"label":"A","from_serial":100,"drawings":["'$a'"]}'
api /parts/link/revisions --json '{"label":"B","from_serial":200,"replaces":"A","drawings":["'$b'"]}'
api /parts/rocker/revisions --json '{"label":"A","from_serial":100,"components":[
  {"name":"link","part":"link","quantity":2}, {"name":"spring","part":"spring"}]}'
api /runs --json '{"first_serial":100,"last_serial":999,"mechanism":"rocker"}'
api /units/150/repairs --json '{"position":"mechanism/link:2","part":"link","revision":"B"}'

api /units/150/as-built      # link-A.txt, and a gap for the spring
api /units/150/as-repaired   # link-A.txt and link-B.txt
api /units/150/spares        # link-B.txt
api /drawings/$b
api '/parts/link/units/as-repaired?revisions=A'   # chairs 100 to 199, 199 pieces, and the spare B
```

A file set has `parts` (the revision at each position), `gaps` (each position without one, and why),
`complete`, and `files` (each of those revisions' drawings, with its `url`, `size` and `sha256`).

| Route | Who | What it takes |
|-|-|-|
| `GET /units/:serial/as-built`, `/as-repaired`, `/spares`, `/repairs` | any member | |
| `GET /parts/:part/units/as-built`, `/as-repaired` | any member | `?revisions=A,B`, and optionally `first_serial` and `last_serial`, both included |
| `GET /parts`, `GET /runs` | any member | `?limit=`, and the last page's `next` as `?from=` |
| `GET /parts/:part`, `/parts/:part/revisions/:label`, `/drawings/:id` | any member | |
| `POST /drawings?name=` | designer | the file |
| `POST /parts/:part/revisions` | designer | `label`, `from_serial`, `drawings` or `components` or both, and `replaces` if it's interchangeable |
| `PUT /parts/:part/revisions/:label/effectivity` | designer | `from_serial`, and `replaces` if it's interchangeable |
| `POST /runs` | designer | `first_serial`, `last_serial`, `mechanism` |
| `DELETE /drawings/:id`, `/parts/:part/revisions/:label`, `/runs/:first_serial` | designer | |
| `POST /units/:serial/repairs` | service | `position`, `part`, `revision`, an optional `note`, and `contents_serial` for an assembly |
| `POST /units/:serial/repairs/:number/void` | service | `reason`, of 1 to 2,000 bytes |
| `POST /members` | admin | `name`, `password`, `role` (reader, service, designer or admin) |
| `GET /members`, `DELETE /members/:id` | admin | |
| `POST /login` | anyone | `name`, `password` |
| `PUT /me/password` | any member | `password`, `new_password` |
| `POST /logout` | any member | |

A swapped assembly holds what the design had at its `contents_serial` when the repair was recorded. If
the design later gives another revision there, that part is the gap `repair_contents_changed`. Correct
the design, or see what the chair has and record that as a repair. Each repair keeps its own list of
revisions, which takes 120 to 200 bytes of memory for each different part in the assembly.

Repairs count in the order that they're recorded, and not the order of the work. A new one takes out the
chair's earlier repairs at its position or inside it, even if it's only a correction or late paperwork.
Its reply has their numbers in `takes_out`, ascending, without those that are voided or already taken
out. **Record again any of them that are still in the chair,** or its file sets and recalls will miss them.

To take back a mistaken or stranded repair, void it. It then has no effect on any file set. It stays in
the chair's list of repairs, where its `voided` has the `reason`, `by` and `at`.

Withdraw a revision only if it was never built. Its chairs then show the one before it, and are offered
that one's spares. If B replaces A and C replaces B, withdrawing B has C replace A. If B didn't replace
A, C is left with no `replaces`, since nobody has said that it fits in A's place. If it does, correct C's
effectivity to say so.

A withdrawal has to check that no swapped assembly holds the revision. It looks at the lists above the part
or at those inside the swapped assemblies, whichever are fewer, and at none if no repair has a
`contents_serial` at which the revision is in effect. If both come to over a million lines, it may get 422
`over_cpu`, and change nothing. With 9,000 different revisions of 100 lines swapped in, it took 0.4 s, and
with 30,000 it was refused.

An error is `{"error": code, "message": text}`. To retry a write safely, send it with an
`Idempotency-Key` header.

## Recalls

A recall judges each chair by its own file set, as built or as repaired. The reply is whole, and shows
the store at one moment. It has:
- `part`.
- `ranges`: the chairs that have a `quantity` or are `uncertain`, in order, each range with its
  `first_serial`, `last_serial` and `mechanism`. The quantity is how many of one chair's positions show
  a revision sought. A chair is uncertain if one of its gaps could hide the part, if it's too large, or
  if its mechanism has no revisions on file, as when a run's was mistyped.
- `chairs`, which have a quantity, and `uncertain_chairs`. A chair may count in both.
- `revisions`: each `revision` sought, oldest first, with its `pieces` in all those chairs and its
  `spare`. There's no `spare` if that would itself be a revision sought.

**Inside a mechanism, a part with no revisions is taken to hold nothing.** If a motor has links in it, but
no list of the motor's is on file, a recall of links doesn't list its chairs for that, even as uncertain.

A search works in batches of consecutive chairs. A batch ends with its run, or where one of the chair's
parts gets its first revision, changes its list, or starts or stops being a revision sought. As
repaired, each chair that has had a repair is a batch by itself. The search walks each such chair. For
the others, it reads an assembly's list once, and again after each change to it or to a part inside it,
however many mechanisms share it. It gets 409 `too_large`, and has to be narrowed, if:
- it has more than 1,000,000 batches;
- it has read 100,000,000 lines of lists and still has chairs left. That's 200 mechanisms of 500 lines
  each, through 1,000 changes. A list is read for each depth that it's at, and each time that it's met if
  it leads to an assembly that contains itself or to too many pieces. No chair counts as over 10,000 lines;
- it has walked 20,000,000 pieces of repaired chairs and still has chairs left. That's about 33,000 chairs
  of 600 pieces. One that's too large counts as 10,000 pieces, and each repair, voided or not, as 10 more; or
- a revision's `pieces` would be over 2^63 - 1. Totals are exact up to there, though some JSON readers
  round a number of more than 15 digits.

A search of one serial number is never too large. A million chairs of 600 pieces, with 1,000 design
changes and 5,000 chairs repaired, took 1 to 2 s, with one mechanism or 40, and with 100 old revisions of
each part. With 25,000 chairs repaired it took 5 s. Repairs go on meanwhile.

## What's proved

The proofs trust the store library. They say what's true of an answer or a saved change, and not that a
request will succeed or finish in time. Most are about one step of a request. That a route hands each step
the right values is only tested.

**Of each step in making a file set:**
- As built, each position has the one revision that's in effect at the serial number. It's a gap only
  if there's no such revision, or the assembly contains itself.
- As repaired, each position shows the last swap that no later one took out, or else what the line
  fitted. Inside a swapped assembly, that goes by its `contents_serial`.
- Whatever the design says now, a part that a repair saved as being inside its assembly shows that
  revision or a gap, unless it or an assembly around it has been swapped since. It's
  `repair_contents_changed` only if the design gives another revision.
- A swap that's still in the chair is never dropped. It shows its revision if the design agrees with
  it, and otherwise a gap with a reason that's true.
- The swaps come from all of that chair's stored repairs that aren't voided, and no others, in the order
  of their numbers.
- As built and as repaired, an assembly that isn't a gap has every part that it lists, in its quantity.
  Nothing else is added, apart from the gaps for repairs whose positions are unlisted.
- A spare is the newest revision that an unbroken chain reaches from the one that's fitted, and a gap
  gets no spare.
- Each position that was found is in the reply's `parts` or its `gaps`. Its `files` are all of those
  revisions' drawings and no others, each with its link and its stored name, size and hash. It's called
  complete exactly when it has no gap.
- A serial number in a run gets that run's mechanism, and one that's in no run gets none.

**Of a recall,** which is held to the walk that makes a chair's file set. That the proof gives this walk the
chair's repairs, just as `/units/:serial/as-repaired` does, is only tested.
- Each chair searched is in exactly one range if its file set shows a revision sought, has a gap that
  could hide the part, or is too large, or if its mechanism isn't on file. No other serial number is in any.
- A range's mechanism, quantity and `uncertain` are true of each of its chairs. One whose mechanism isn't
  on file is uncertain, with quantity 0. Ranges are in order, and no two could be joined.
- The list of parts whose gaps could hide the one sought has that part and all that list it, at any depth
  and through any revisions. That it has no others, and that a recall uses that list, are only tested.
- A revision's `pieces` is the number of positions that show it, in all the chairs searched.
- A recall never offers a revision that it seeks as a spare. A chair's own `/spares` still may.
- The limits on batches, lines and pieces never refuse a search of one serial number.

**Of each change:**
- A revision is filed with just the serial number, `replaces`, drawings and list that it was given.
- Filing or correcting a revision alters no other.
- Withdrawing one alters only each `replaces` that named it. In a history of A, B and C, if C replaces B
  and B replaces A, withdrawing B has C replace A. Every other `replaces` that named B is cleared. So no
  revision comes to replace one that it didn't already, directly or through B.
- No `replaces` stands in the way of a withdrawal, and one that's refused changes nothing. That it's
  refused as fitted only when a repair fitted the revision is only tested.
- A part's history takes a filing or a correction with no `replaces` whenever no other revision has its
  label or serial number, and the part stays within 500 revisions. Which `replaces` it takes is only tested.
- A run is refused as overlapping only if it shares a serial number with another. Adding or removing
  one alters no other.
- A repair is saved as it was given, with every revision that its assembly holds then, at any depth.
  An assembly is accepted only with a `contents_serial` at which its revision is in effect.
- The repairs that a new one is said to take out are just that chair's at its position or inside it that
  aren't voided or taken out already, in ascending order.
- A recorded repair can be voided just if it hasn't been already. That saves the voiding as it was
  given, and changes nothing else.

**Of the stored data, whichever route is called:**
- No two runs overlap, and no two of a part's revisions share a label or a serial number.
- Each revision in a part's history has its list and its drawings on file. No list is kept for any other.
- A revision stays on file if a repair named it, or saved it as being inside its assembly.
- Recording or voiding a repair changes no drawing, revision or run, which are all that as-built is
  made from.
- No repair or voiding is edited or removed, and only a recorded repair is voided.
- A change that withdraws a revision leaves none of that part's saying that it replaces it.
- No stored drawing is edited, nor a revision's drawings or list. But a withdrawn label may be filed
  again with other drawings.

The first three of those are proved for a store that starts empty, and rows from an earlier version
are taken to obey them. Stored rules also check them on each change, except that a history's labels and
serial numbers are checked when it's read from disk.

**Of accounts:** no route sets an account's role to `owner`. Starting the server with a new `OWNER_NAME`
does add another owner, and neither can be removed.

**Checked at run time, and not proved:** the writer's role; that a revision isn't withdrawn while the
design puts it inside a swapped assembly; and that a swap doesn't make a chair too large. Finding
those assemblies and counting the chair's pieces are only tested.

**Only tested:**
- Against a model chair whose design changes between repairs: the steps above working together, that
  positions have the right names and no two share one, that a file is listed once, that a new repair
  gets the next number, and which repairs and withdrawals are refused, with voidings among them.
- Against a slow recall that reads each chair's file set, in generated factories: a recall's steps working
  together, and its `chairs` and `uncertain_chairs`.
- By generated cases: that the parts which a repair first showed never show as other revisions, whatever
  designers do; that a chair with voided repairs has the file sets of one that never had them; that a
  repair's `takes_out` has just the repairs that vanish from the chair's file set; that a revision is found
  in a swapped assembly just if the design puts it there; and that no withdrawal leads to a spare that
  doesn't fit, or to an older one while the newer is still on file.
- By examples: that a chair within the limits gets its file sets, that one over them can be put right by
  repairs and have its repairs voided, and that voided repairs count toward the 1,000. Also which spare
  a recall offers, and when one is too large.
- Through the server: that each handler passes on the right values, and its JSON; the other refusals;
  sign-in, and shutting out someone who leaves; that a download is the uploaded bytes; races, crashes
  and disk faults; the largest sizes; that other chairs' repairs don't slow down any request but a
  recall, in a design of 200 parts; that long histories, and mechanisms that take turns, don't slow down a
  recall; that assemblies which were never swapped don't slow down a withdrawal; and that large recalls are
  answered in time, while repairs are recorded.

The full-sized factories take minutes to set up, so the gate has only small ones, in test/speed.py. After
`stet build`:

    for script in slow/*.py; do
      PROGRAM=tmp/main PORT=8081 URL=http://127.0.0.1:8081 $script
    done
