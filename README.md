# Drawings by Serial Number

Recliner mechanisms change while the production line keeps running, and chairs get repaired, so two
chairs of one model may need different drawings. This HTTP service keeps the drawings. Given a chair's
serial number, it lists them as the chair was built, as it's been repaired, and for the newest spares that
would fit. For a recall, it finds every chair that has a certain revision of a part.

## How it describes a chair

- A **part** has **revisions**, each with a label, such as A, and its drawings. A revision is in effect
  from a serial number until the next revision's. It may say that it `replaces` the one just before,
  which means that it fits in that one's place.
- An **assembly** is a part whose revision lists other parts. The list names no revisions, since each
  part's depends on the serial number. A chair's outermost assembly is its **mechanism**.
- A **run** is a range of serial numbers that the line built with one mechanism.
- A **position** is one place in a chair, written as a path. `mechanism/side/link:2` is the second of
  the links in the side. What's at a position is a **piece**.
- A **repair** records that a revision was fitted at a position. If that's an assembly, the repair also
  gives a **`contents_serial`**, which is a serial number at which the line was building that assembly.
  It tells the service which revisions came inside it.
- A **spare** is the newest revision that an unbroken chain of `replaces` leads to from the one that's
  fitted.
- A **file set** is the list of one chair's drawings. Where the service can't tell which revision is at a
  position, it doesn't guess, and reports a **gap**.

## Trying it

Build the server and start it. The two settings make the first account.

```sh
stet build
OWNER_NAME=olive OWNER_PASSWORD='a long password' tmp/main
```

In another shell, design a rocker whose link changes at chair 200, and repair chair 150:

```sh
field() { sed -E "s/.*\"$1\":\"([^\"]*)\".*/\1/"; }
token=$(curl -s 127.0.0.1:8080/login --json '{"name":"olive","password":"a long password"}' | field token)
api() { curl -s -H "Authorization: Bearer $token" 127.0.0.1:8080"$@"; echo; }

a=$(api '/drawings?name=link-A.txt' --data-binary 'a steel link' | field id)
b=$(api '/drawings?name=link-B.txt' --data-binary 'a thicker link' | field id)
api /parts/link/revisions --json '{"label":"A","from_serial":100,"drawings":["'$a'"]}'
api /parts/link/revisions --json '{"label":"B","from_serial":200,"replaces":"A","drawings":["'$b'"]}'
api /parts/rocker/revisions --json '{"label":"A","from_serial":100,"components":[
  {"name":"link","part":"link","quantity":2}, {"name":"spring","part":"spring"}]}'
api /runs --json '{"first_serial":100,"last_serial":999,"mechanism":"rocker"}'
api /units/150/repairs --json '{"position":"mechanism/link:2","part":"link","revision":"B"}'

api /units/150/as-built      # link-A.txt, and a gap for the spring, which has no revisions
api /units/150/as-repaired   # link-A.txt and link-B.txt
api /units/150/spares        # link-B.txt
api /drawings/$b             # a thicker link
api '/parts/link/units/as-repaired?revisions=A'   # chairs 100 to 199, 199 pieces, and the spare B
```

## Reading a file set

A file set's `parts` has the revision at each position, and its `files` has each of those revisions'
drawings, with its `url`, `size` and `sha256`. Its `gaps` has each position that has no revision, with the
`reason`, and it's `complete` if there are none. An assembly that's a gap isn't opened up.

There are six reasons. The last four arise when the design no longer agrees with a repair, so they never
appear as built.

| Reason | What it means | What to do |
|-|-|-|
| `no_revision_in_effect` | The part has no revision that starts early enough. | File one, or move one to an earlier serial number. If the part's name was mistyped, put its list or its run right. |
| `contains_itself` | The assembly is listed inside itself, perhaps through others. | Withdraw the revision whose list is wrong, and file it again. |
| `repair_fitted_another_part` | A repair fitted one part, and the design now has another at that position. | Correct the design, void the repair, or record a repair with the right part. |
| `repair_contents_are_unknown` | The swapped assembly's revision is no longer in effect at the repair's `contents_serial`. | Correct the design, or record the repair again with a `contents_serial` at which it is. |
| `repair_contents_changed` | This part came inside a swapped assembly, and the design now gives another revision of it at that `contents_serial`. | Correct the design, or see what the chair has and record that as a repair. |
| `repaired_position_is_unlisted` | A repair's position is no longer in the chair, or is inside a gap. | Close that gap or correct the design. Otherwise void the repair, and record it at the position's new name if it has one. |

## Routes

| Route | Who | What it takes |
|-|-|-|
| `GET /units/:serial/as-built`, `/as-repaired`, `/spares`, `/repairs` | any member | |
| `GET /parts/:part/units/as-built`, `/as-repaired` | any member | `?revisions=A,B`, and optionally `first_serial` and `last_serial`, both included |
| `GET /parts`, `GET /runs` | any member | `?limit=`, and the last page's `next` as `?from=` |
| `GET /parts/:part`, `/parts/:part/revisions/:label`, `/drawings/:id` | any member | |
| `POST /drawings?name=` | designer | the file |
| `POST /parts/:part/revisions` | designer | `label`, `from_serial`, `drawings` or `components` or both, and `replaces` if it's interchangeable |
| `PUT /parts/:part/revisions/:label/effectivity` | designer | `from_serial`, and `replaces` if it's interchangeable |
| `POST /runs` | designer | `first_serial`, `last_serial`, `mechanism` |
| `DELETE /drawings/:id`, `/parts/:part/revisions/:label`, `/runs/:first_serial` | designer | |
| `POST /units/:serial/repairs` | service | `position`, `part`, `revision`, an optional `note`, and `contents_serial` for an assembly |
| `POST /units/:serial/repairs/:number/void` | service | `reason`, of 1 to 2,000 bytes |
| `POST /members` | admin | `name`, `password`, `role` (reader, service, designer or admin) |
| `GET /members`, `DELETE /members/:id` | admin | |
| `POST /login` | anyone | `name`, `password` |
| `PUT /me/password` | any member | `password`, `new_password` |
| `POST /logout` | any member | |
| `GET /healthz` | anyone | |

An admin may also do what designers and service staff do. An error is `{"error": code, "message": text}`.
To retry a write safely, send it with an `Idempotency-Key` header. NOTES.md has the finer rules, and the
limits on names and sizes.

## Recording repairs

Repairs count in the order that they're recorded, and not the order of the work. A new one takes out the
chair's earlier repairs at its position or inside it, even if it's only a correction or late paperwork.
Its reply has their numbers in `takes_out`, ascending, without those that are voided or already taken
out. **Record again any of them that are still in the chair,** or its file sets and recalls will miss them.

A swapped assembly holds what the design had at its `contents_serial` when the repair was recorded. Each
such repair keeps its own list of revisions, which takes 120 to 200 bytes of memory for each different part
in the assembly.

To take back a mistaken repair, or one that has become a gap, void it. It then has no effect on any file
set. It stays in the chair's list of repairs, where its `voided` has the `reason`, `by` and `at`.

## Withdrawing a revision

**Withdraw a revision only if it was never built.** Its chairs then show the one before it, and are offered
that one's spares. If B replaces A and C replaces B, withdrawing B has C replace A. If B didn't replace
A, C is left with no `replaces`, since nobody has said that it fits in A's place. If it does, correct C's
effectivity to say so.

**The order of two withdrawals can decide the spare.** In that history, say that X is filed between A and
B, replacing A, and then both X and B are cancelled. If you withdraw X first, a chair with A is offered C.
If you withdraw B first, C is left with no `replaces`, and the chair is offered A. Both orders succeed, so
look at the part's history afterward. Correcting C to replace A puts it right.

A revision that a repair fitted, by itself or inside an assembly, gets 409 `revision_was_fitted`, even if
the repair is voided. **So a mistyped `contents_serial` can block a withdrawal.** If a side was recorded
with 6500 for 650 and then voided, a link that's filed later from 2000 counts as being inside it. Move that
revision to 6501, and it can be withdrawn. That doesn't free one that was in effect at 6500 when the repair
was recorded.

To check that no swapped assembly holds the revision, a withdrawal looks at the lists above the part
or at those inside the swapped assemblies, whichever are fewer, and at none if no repair has a
`contents_serial` at which the revision is in effect. If both come to over a million lines, it may get 422
`over_cpu`, and change nothing. With 9,000 different revisions of 100 lines swapped in, it took 0.4 s, and
with 30,000 it was refused.

## Recalls

A recall judges each chair by its own file set, as built or as repaired. The reply is whole, and shows
the store at one moment. Besides the `part`, it has these fields:
- `ranges` lists, in order, the chairs that have a `quantity` or are `uncertain`. Each range has its
  `first_serial`, `last_serial` and `mechanism`. The quantity is how many of one chair's positions show
  a revision sought. A chair is uncertain if one of its gaps could hide the part, if it's too large to have
  a file set, or if its mechanism has no revisions on file, as when a run's was mistyped.
- `chairs` counts those that have a quantity, and `uncertain_chairs` those that are uncertain. A chair may
  count in both.
- `revisions` lists each `revision` sought, oldest first, with its `pieces` in all those chairs and its
  `spare`. There's no `spare` if that would itself be a revision sought. A chair's own `/spares` may still
  offer one that's being recalled.

**Inside a mechanism, a part with no revisions is taken to hold nothing.** If a motor has links in it, but
no list of the motor's is on file, a recall of links doesn't list its chairs for that, even as uncertain.

A search works in batches of consecutive chairs. A batch ends with its run, or where one of the chair's
parts gets its first revision, changes its list, or starts or stops being a revision sought. As
repaired, each chair that has had a repair is a batch by itself. The search walks each such chair. For
the others, it reads an assembly's list once, and again after each change to it or to a part inside it,
however many mechanisms share it. It gets 409 `too_large`, and has to be narrowed, if:
- it has more than 1,000,000 batches;
- it has read 100,000,000 lines of lists and still has chairs left. That's 200 mechanisms of 500 lines
  each, through 1,000 changes. A list is read for each depth that it's at, and each time that it's met if
  it leads to an assembly that contains itself or to too many pieces. No chair counts as over 10,000 lines;
- it has walked 20,000,000 pieces of repaired chairs and still has chairs left. That's about 33,000 chairs
  of 600 pieces. One that's too large counts as 10,000 pieces, and each repair, voided or not, as 10 more; or
- a revision's `pieces` would be over 2^63 - 1. Totals are exact up to there, though some JSON readers
  round a number of more than 15 digits.

A search of one serial number is never too large. A million chairs of 600 pieces, with 1,000 design
changes and 5,000 chairs repaired, took 1 to 2 s, with one mechanism or 40, and with 100 old revisions of
each part. With 25,000 chairs repaired it took 5 s. Repairs go on meanwhile.

## Running it for a firm

The server listens on `HOST` (127.0.0.1) and `PORT` (8080), and saves to the folder `DATA` (data). If
callers reach it by a domain name, put that in `HOSTS`.

**The folder `DATA` is the only record.** To back it up, stop the server with SIGTERM, wait for it to exit,
and copy the whole folder. Don't copy it while the server is running, since an unfinished copy may open
with repairs missing. To restore it, start the server with `DATA` set to the copy.

**`/healthz` doesn't show whether writes are being saved.** It only shows that the server is answering, so
watch for writes that get 503 or 507 as well.

The first account is the firm's, and has the role `owner`, which can remove admins and can't be removed.
People should be admins, with accounts of their own. When the first account's keeper leaves, change its
password with `PUT /me/password`, which also ends its sessions. Changing `OWNER_PASSWORD` doesn't do that,
and starting with a new `OWNER_NAME` adds a second owner, who can't be removed either.

## What's proved, and what's only tested

`stet prove` checks the proofs, which cover every input. They trust the store library, and say what's true
of an answer or a saved change, not that a request will succeed or finish in time. Most are about one step
of a request, and it's only tested that each route hands those steps the right values.
`stet prove --list-claims` gives their exact wording.

These things are proved:
- **As built,** a chair gets its run's mechanism, and each assembly has just the parts that it lists. Each
  position has the one revision that's in effect at the serial number, and is a gap only if there's none
  or the assembly contains itself.
- **As repaired,** each position shows the last repair that's neither voided nor taken out, or else what
  the line fitted, going by `contents_serial` inside a swapped assembly. Whatever the design says later, what a
  repair fitted, or saved as being inside its assembly, never shows as another revision. A repair that the
  design disagrees with becomes a gap with a true reason, and is never dropped.
- **A spare** is the newest revision that an unbroken chain reaches, and a gap gets none.
- **A file set** has every position that was found, and just those revisions' drawings, each with its
  stored name, size and hash. It's complete exactly when it has no gap.
- **A recall** lists a chair, exactly once, just if its file set shows a revision sought or has a gap that
  could hide the part, or if it's too large or its mechanism isn't on file. Its ranges and `pieces` agree
  with the file sets, it never offers a revision sought, and its limits on batches, lines and pieces
  never refuse a single chair. The list of parts that could hide the one sought leaves none out. It's only
  tested that the list has no others, that a recall uses it, and that the proof's file set is the one that
  the chair's own route gives.
- **A change to the design** saves what it was given, and alters no other revision or run, except that a
  withdrawal closes up `replaces` as described above. A refused withdrawal changes nothing.
- **A repair** is saved as it was given, with every revision that its assembly holds then. Its `takes_out`
  has just the repairs that it takes out, and it can be voided just once.
- **No route** edits a drawing or a revision's list, edits or removes a repair or a voiding, changes the
  design while it records or voids a repair, or makes anyone an owner. A withdrawn label may be filed again
  with other drawings.
- **In the stored data,** runs never overlap, a part's revisions never share a label or a serial number,
  and each revision has its list and drawings on file. A revision stays on file if a repair named it or
  saved it as being inside its assembly. These are proved for a store that starts empty, and rows from an
  earlier version are taken to obey them.

These rules are checked on every change, and aren't proved:
- The writer has the right role.
- A swap doesn't make a chair too large. Counting its pieces is only tested.
- A revision isn't withdrawn while the design puts it inside a swapped assembly. It's proved that no route
  skips that check, but finding those assemblies is only tested.

The rest is only tested, by `stet test --scripts`:
- Generated designs and repairs are compared with a model chair and a slow recall. That covers the steps
  working together, the names of positions, that a file is listed once, a recall's counts of chairs, and
  which repairs and withdrawals are refused.
- Generated cases also check that a chair with voided repairs has the file sets of one that never had them,
  and that no withdrawal leads to a spare that doesn't fit.
- Examples check the limits, which `replaces` a revision may have, and which spare a recall offers.
- Tests of the whole server check the JSON, the other refusals, signing in, that a download is the uploaded
  bytes, and what survives races, crashes and disk faults.
- The scripts in test/ check a backup, the largest sizes, and that requests don't slow down with long
  histories, many mechanisms or other chairs' repairs.

The full-sized factories take minutes to set up, so they're in slow/. Run them after `stet build`:

```sh
for script in slow/*.py; do
  PROGRAM=tmp/main PORT=8081 URL=http://127.0.0.1:8081 $script
done
```
