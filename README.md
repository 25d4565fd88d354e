# Drawings by Serial Number

An HTTP store of recliner mechanism drawings. Designers publish revisions of parts and assemblies,
each from a serial number on, and service staff record swaps. For any chair, it lists the drawings as
built, as repaired, and for the newest spares that would fit. NOTES.md has the finer rules.

## Running it

    stet build
    OWNER_NAME=olive OWNER_PASSWORD='a long password' tmp/main

Those two settings make the first account. It listens on `HOST` (127.0.0.1) and `PORT` (8080), and
saves to the folder `DATA` (data). If callers reach it by a domain name, put that in `HOSTS`.

In another shell, design a rocker whose link changes at chair 200, and repair chair 150:

```sh
field() { sed -E "s/.*\"$1\":\"([^\"]*)\".*/\1/"; }
token=$(curl -s 127.0.0.1:8080/login --json '{"name":"olive","password":"a long password"}' | field token)
api() { curl -s -H "Authorization: Bearer $token" 127.0.0.1:8080"$@"; echo; }

a=$(api '/drawings?name=link-A.txt' --data-binary 'a steel link' | field id)
b=$(api '/drawings?name=link-B.txt' --data-binary 'a thicker link' | field id)
api /parts/link/revisions --json '{"label":"A","from_serial":100,"drawings":["'$a'"]}'
api /parts/link/revisions --json '{"label":"B","from_serial":200,"replaces":"A","drawings":["'$b'"]}'
api /parts/rocker/revisions --json '{"label":"A","from_serial":100,"components":[
  {"name":"link","part":"link","quantity":2}, {"name":"spring","part":"spring"}]}'
api /runs --json '{"first_serial":100,"last_serial":999,"mechanism":"rocker"}'
api /units/150/repairs --json '{"position":"mechanism/link:2","part":"link","revision":"B"}'

api /units/150/as-built      # link-A.txt, and a gap for the spring
api /units/150/as-repaired   # link-A.txt and link-B.txt
api /units/150/spares        # link-B.txt
api /drawings/$b
```

A file set has `parts` (the revision at each position), `gaps` (each position without one, and why),
`complete`, and `files` (each of those revisions' drawings, with its `url`, `size` and `sha256`).

| Route | Who | What it takes |
|-|-|-|
| `GET /units/:serial/as-built`, `/as-repaired`, `/spares`, `/repairs` | any member | |
| `GET /parts`, `GET /runs` | any member | `?limit=`, and the last page's `next` as `?from=` |
| `GET /parts/:part`, `/parts/:part/revisions/:label`, `/drawings/:id` | any member | |
| `POST /drawings?name=` | designer | the file |
| `POST /parts/:part/revisions` | designer | `label`, `from_serial`, `drawings` or `components` or both, and `replaces` if it's interchangeable |
| `PUT /parts/:part/revisions/:label/effectivity` | designer | `from_serial`, and `replaces` if it's interchangeable |
| `POST /runs` | designer | `first_serial`, `last_serial`, `mechanism` |
| `DELETE /drawings/:id`, `/parts/:part/revisions/:label`, `/runs/:first_serial` | designer | |
| `POST /units/:serial/repairs` | service | `position`, `part`, `revision`, an optional `note`, and `contents_serial` for an assembly |
| `POST /members` | admin | `name`, `password`, `role` (reader, service, designer, admin or owner) |
| `GET /members`, `DELETE /members/:id` | admin | |
| `POST /login` | anyone | `name`, `password` |
| `PUT /me/password` | any member | `password`, `new_password` |
| `POST /logout` | any member | |

An error is `{"error": code, "message": text}`. To retry a write safely, send it with an
`Idempotency-Key` header.

## What's proved

These trust the store library, and are about requests that get an answer.

- As built, each position has the one revision that's in effect at the serial number. It's a gap only
  if there's no such revision, or the assembly contains itself.
- The walk reaches every part that an assembly lists, in its quantity, and nothing else. A set is
  called complete exactly when it has no gap.
- A spare is the newest revision that an unbroken chain reaches from the one that's fitted, and a gap
  gets no spare. Working out what's fitted after repairs is only tested.
- Recording a repair changes no drawing, revision or run, which are all that as-built is made from.
- No route edits or removes a repair, or edits a stored drawing or a revision's drawings or list.
- Adding or removing a run never makes two overlap, and a serial number in a run gets its mechanism.

**Checked on every change:** the writer's role, that a revision's drawings are on file, and that a
revision which a repair fitted stays on file.

**Only tested:** the as-repaired set, the names of positions, and turning a walk into the reply's parts
and files (all against a model chair); which requests are refused; sign-in; downloads; races, crashes
and disk faults; and the largest sizes.
