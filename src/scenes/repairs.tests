import json
import tasks
import server/scenarios { Reply, TestClient, kill, start, wait }
import ../catalog { Component }
import ../samples { line }
import ./client {
  as_listed, file_names, hire, publish, ranges, repair, seek, summary, totals, void,
}
import ./designs {
  publish_side_c, with_gap_and_broken_chain, with_newer_side_and_spring, with_plain_rockers,
}

with scenarios

// ## Recording

test "a repair has to name a real position, its part and a published revision" {
  with_gap_and_broken_chain(olive => {
    expect repair(olive, 99, "/spring", "spring", "A").status() == 404
    expect repair(olive, 150, "/link:3", "link", "A").text_at("error") == "no_such_position"
    expect repair(olive, 150, "/spring", "link", "A").text_at("error") == "wrong_part"
    expect repair(olive, 150, "/spring", "spring", "B").text_at("error") == "no_such_revision"
    expect repair(olive, 150, "", "rocker", "A").text_at("error") == "contents_serial_needed"

    expect repair(olive, 150, "", "rocker", "A", 99).text_at("error") == "wrong_contents_serial"
    expect repair(olive, 150, "", "rocker", "A", 300).int_at("number") == 1
    expect file_names(olive.get("/units/150/as-repaired")) == "rocker-A.pdf link-C.pdf spring-A.pdf"
  })
}

test "a note of 2,000 bytes and its writer's name outlast the account and a restart" {
  with_plain_rockers(olive => {
    (sam, longest) = (hire("sam", :service), "é".repeat(1_000))
    expect repair(sam, 150, "/side/link:1", "link", "B", note: longest + ".").status() == 400
    expect repair(sam, 150, "/side/link:1", "link", "B", note: longest).int_at("number") == 1

    expect olive.delete("/members/{olive.get("/members").text_at("members.1.id")}").status() == 204
    kill()
    start([])
    listed = olive.get("/units/150/repairs")
    expect listed.text_at("repairs.0.note") == longest
    expect listed.text_at("repairs.0.recorded_by") == "sam"
  })
}

fn repair_once(technician: TestClient, i: Int) -> Reply {
  repair(technician.with_header("idempotency-key", "key-{i}"), 150, "/link:{i + 1}", "link", "B")
}

test "whatever fails while two people record repairs, each is kept, and a retry doesn't double it" {
  set_time_limit(5m)
  with_gap_and_broken_chain(_ => {
    staff = [hire("sam", :service), hire("sue", :service)]
    replies = simulate(() => tasks.map_index(2, i => repair_once(staff[i], i)))

    saved = staff[0].get("/units/150/repairs")
    for reply in replies {
      if reply.end is :status(201) { expect saved.body.contains(as_listed(reply)) }
    }

    numbers = tasks.map_index(2, i => repair_once(staff[i], i).int_at("number"))
    expect numbers.sorted() == [1, 2]
    expect staff[0].get("/units/150/repairs").int_at("repairs.size") == 2
  })
}

// ## The repairs that a new one takes out

fn takes_out(recorded: Reply) -> Text {
  expect recorded.status() == 201
  recorded.json_at("takes_out")
}

test "a repair that's recorded again says which later ones inside it have to be recorded again" {
  with_plain_rockers(olive => {
    expect takes_out(repair(olive, 150, "/side", "side", "A", 650)) == "[]"
    expect takes_out(repair(olive, 150, "/side/link:1", "link", "B")) == "[]"
    expect void(olive, 150, 1).status() == 200
    expect takes_out(repair(olive, 150, "/side", "side", "A", 660)) == "[2]"
    expect summary(olive.get("/units/150/as-repaired"))
      == "=A /side=A /side/link:1=C /side/link:2=C"

    expect takes_out(repair(olive, 150, "/side/link:1", "link", "B")) == "[]"
    found = seek(olive, "link", "B")
    expect ranges(found) == "150-150 rocker 1, 300-599 rocker 2" and totals(found) == (301, 0, 601)
  })
}

test "a repair takes out those at its position or inside it, unless they're voided or out already" {
  with_plain_rockers(olive => {
    replies = [
      repair(olive, 160, "/side/link:1", "link", "B"),
      repair(olive, 160, "/side/link:2", "link", "B"),
      repair(olive, 160, "/side/link:1", "link", "C"),
      repair(olive, 160, "/side", "side", "A", 100),
      repair(olive, 160, "", "rocker", "A", 100),
    ]
    expect replies.map(reply => takes_out(reply)) == ["[]", "[]", "[1]", "[2,3]", "[4]"]

    for number in [5, 4, 3] {
      voided = void(olive, 160, number)
      expect voided.status() == 200 and not voided.contains("takes_out")
    }

    expect takes_out(repair(olive, 160, "/side", "side", "A", 100)) == "[1,2]"
    listed = olive.get("/units/160/repairs")
    expect listed.int_at("repairs.size") == 6 and not listed.contains("takes_out")
  })
}

test "a repair takes out one inside it whose position the design no longer lists" {
  with_plain_rockers(olive => {
    expect takes_out(repair(olive, 170, "/side/link:2", "link", "B")) == "[]"
    expect publish(olive, "side", "B", 160, none, [line("link", "link")]).status() == 201
    expect summary(olive.get("/units/170/as-repaired"))
      == "=A /side=B /side/link=A /side/link:2=repaired_position_is_unlisted"

    expect takes_out(repair(olive, 170, "/side/link", "link", "B")) == "[]"
    expect takes_out(repair(olive, 170, "/side", "side", "B", 170)) == "[1,2]"
    expect summary(olive.get("/units/170/as-repaired")) == "=A /side=B /side/link=A"
  })
}

test "a retry gets its first reply, and doesn't take out what was recorded since" {
  with_plain_rockers(olive => {
    keyed = olive.with_header("idempotency-key", "side")
    expect takes_out(repair(olive, 150, "/side/link:1", "link", "B")) == "[]"
    first = repair(keyed, 150, "/side", "side", "A", 650)
    expect first.int_at("number") == 2 and takes_out(first) == "[1]"
    expect takes_out(repair(olive, 150, "/side/link:1", "link", "B")) == "[]"

    kill()
    start([])
    retry = repair(keyed, 150, "/side", "side", "A", 650)
    expect retry.status() == 201 and retry.body == first.body
    expect olive.get("/units/150/repairs").int_at("repairs.size") == 3
    expect summary(olive.get("/units/150/as-repaired"))
      == "=A /side=A /side/link:1=B /side/link:2=C"
  })
}

// Some of these begin with another, without being inside it.
table Spot   | path: Str       | part: Str | first_serial: Int {
  whole      | ""              | "rocker"  | 1_000
  side       | "/side"         | "side"    | 2_000
  other_side | "/side2"        | "side"    | 2_000
  link       | "/side/link:1"  | "link"    | 3_000
  tenth_link | "/side/link:10" | "link"    | 3_000
  other_link | "/side2/link:1" | "link"    | 3_000
}

// Fits a new revision whose label is the repair's number, and which no other assembly holds.
fn fit_numbered(admin: TestClient, spot: Spot, number: Int) -> Reply {
  lines: List<Component> = match spot.part {
    "rocker" => [line("side", "side"), line("side2", "side")]
    "side" => [line("link", "link", 10)]
    else => []
  }

  serial = spot.first_serial + number
  expect publish(admin, spot.part, "{number}", serial, none, lines).status() == 201
  repair(admin, 150, spot.path, spot.part, "{number}", serial)
}

fn numbers_shown(member: TestClient) -> List<Int> {
  set = member.get("/units/150/as-repaired")
  labels = List.filled_by(set.int_at("parts.size"), i => set.text_at("parts.{i}.revision"))
  labels.filter_map(label => label.to_int()).sorted()
}

// After each repair, the u8 may pick one to void.
test "a repair takes out just those that the chair's file set showed before it, and doesn't after" (
  visits: [(Spot, u8); 8],
) {
  set_time_limit(5m)
  with_plain_rockers(olive => {
    replies = [
      publish(olive, "rocker", "B", 150, none, [line("side", "side"), line("side2", "side")]),
      publish(olive, "side", "B", 150, none, [line("link", "link", 10)]),
    ]
    expect replies.all(reply => reply.status() == 201)

    var voided = Set<Int>()
    for i, (spot, pick) in visits {
      before = numbers_shown(olive)
      told = takes_out(fit_numbered(olive, spot, i + 1))
      after = numbers_shown(olive)
      expect after.has(i + 1) and told == json.encode(before.filter(each => not after.has(each)))

      mistake = pick % (3 * (i + 1))
      if 1 <= mistake <= i + 1 and voided.add(mistake) {
        expect void(olive, 150, mistake).status() == 200
      }
    }
  })
}

test "of two repairs at one position at once, just the later is told of the other" {
  with_plain_rockers(olive => {
    staff = [olive, hire("sam", :service)]
    replies = simulate(
      only: [],
      () => tasks.map_index(2, i => repair(staff[i], 150, "/side", "side", "A", 100)),
    )
    expect replies.map(reply => "{reply.int_at("number")} {takes_out(reply)}").sorted()
      == ["1 []", "2 [1]"]
  })
}

// ## Voiding

test "a stranded repair can be voided, and stays in the list with its number" {
  with_newer_side_and_spring(olive => {
    sam = hire("sam", :service)
    first = repair(olive, 160, "/spring", "spring", "B")
    lines: List<Component> = [line("side", "side"), line("spring", "spring", 2)]
    expect publish(olive, "rocker", "B", 155, components: lines).status() == 201
    second = repair(olive, 160, "/spring:1", "spring", "B")

    wait(1h)
    voided = void(sam, 160, 1, "recorded again")
    expect summary(sam.get("/units/160/as-repaired"))
      == "=B /side=A /spring:1=B /spring:2=A /side/link=A"
    expect voided.status() == 200 and voided.text_at("voided.reason") == "recorded again"
    expect voided.text_at("voided.by") == "sam"
    expect voided.text_at("voided.at").starts_with("2027-03-01T10:")
    expect voided.body.replace(`,"voided":` + voided.json_at("voided"), "") == as_listed(first)

    expect sam.get("/units/160/repairs").json_at("repairs") == "[{voided.body},{as_listed(second)}]"
    expect not second.contains("voided")
    expect repair(sam, 160, "/spring:2", "spring", "B").int_at("number") == 3
  })
}

test "voiding an assembly's repair brings back the ones that it took out, and keeps it on file" {
  with_newer_side_and_spring(olive => {
    expect publish(olive, "link", "B", 1200, "A").status() == 201
    expect repair(olive, 150, "/side/link", "link", "B").status() == 201
    expect repair(olive, 150, "/side", "side", "B", 1000).status() == 201
    expect summary(olive.get("/units/150/as-repaired")) == "=A /side=B /spring=A /side/link=A"

    expect void(olive, 150, 2).int_at("contents_serial") == 1000
    for _ in 0..2 {
      expect summary(olive.get("/units/150/as-repaired")) == "=A /side=A /spring=A /side/link=B"
      expect olive.delete("/parts/side/revisions/B").text_at("error") == "revision_was_fitted"
      kill()
      start([])
    }
  })
}

test "a later repair stays when the assembly around it is voided" {
  with_newer_side_and_spring(olive => {
    publish_side_c(olive)
    expect publish(olive, "bush", "A", 1500).status() == 201
    expect repair(olive, 150, "/side", "side", "C", 1500).status() == 201
    expect repair(olive, 150, "/side/bush", "bush", "A").status() == 201

    expect void(olive, 150, 1).status() == 200
    expect summary(olive.get("/units/150/as-repaired"))
      == "=A /side=A /spring=A /side/link=A /side/bush=repaired_position_is_unlisted"
    expect repair(olive, 150, "/side/bush", "bush", "A").text_at("error") == "no_such_position"

    expect void(olive, 150, 2).status() == 200
    expect olive.get("/units/150/as-repaired").body == olive.get("/units/150/as-built").body
  })
}

test "service staff void a repair once, with a reason, even if the chair is in no run" {
  with_newer_side_and_spring(_ => {
    (dana, sam) = (hire("dana", :designer), hire("sam", :service))
    expect repair(sam, 150, "/side", "side", "B", 1000).status() == 201
    for other in [dana, hire("rita", :reader)] { expect void(other, 150, 1).status() == 403 }

    longest = "é".repeat(1_000)
    for reason in ["", longest + "."] { expect void(sam, 150, 1, reason).status() == 400 }
    expect sam.post("/units/150/repairs/1/void", `{}`).status() == 400
    for (serial, number) in [(150, 2), (150, 0), (150, -1), (151, 1)] {
      expect void(sam, serial, number).status() == 404
    }

    expect dana.delete("/runs/100").status() == 204
    expect void(sam, 150, 1, longest).status() == 200
    again = void(sam, 150, 1, "another reason")
    expect again.status() == 409 and again.text_at("error") == "already_voided"
    expect sam.get("/units/150/repairs").text_at("repairs.0.voided.reason") == longest
  })
}

test "whatever fails while two people void a repair, just one voiding is kept" {
  set_time_limit(5m)
  with_newer_side_and_spring(_ => {
    staff = ["sam", "sue"].map(name => hire(name, :service))
    expect repair(staff[0], 150, "/side", "side", "B", 1000).status() == 201

    keyed = staff.map(each => each.with_header("idempotency-key", "voiding"))
    replies = simulate(() => tasks.map_index(2, i => void(keyed[i], 150, 1, "reason {i}")))
    retries = tasks.map_index(2, i => void(keyed[i], 150, 1, "reason {i}"))
    expect retries.map(reply => reply.status()).sorted() == [200, 409]

    saved = staff[0].get("/units/150/repairs").json_at("repairs")
    for reply in replies + retries {
      if reply.end is :status(200) { expect saved == "[{reply.body}]" }
    }
  })
}

type Job = old_link | new_link | old_side | new_side | new_spring

fn carry_out(technician: TestClient, serial: Int, job: Job) {
  reply = match job {
    :old_link => repair(technician, serial, "/side/link", "link", "A")
    :new_link => repair(technician, serial, "/side/link", "link", "B")
    :old_side => repair(technician, serial, "/side", "side", "A", 900)
    :new_side => repair(technician, serial, "/side", "side", "B", 1200)
    :new_spring => repair(technician, serial, "/spring", "spring", "B")
  }

  expect reply.status() == 201
}

test "once its mistakes are voided, a chair has the file sets of a twin that never had them" (
  jobs: [(Job, Bool); 6],
  has_late_paperwork: Bool,
) {
  set_time_limit(5m)
  with_newer_side_and_spring(olive => {
    expect publish(olive, "link", "B", 1200).status() == 201
    for (job, is_mistake) in jobs {
      carry_out(olive, 160, job)
      if not is_mistake { carry_out(olive, 161, job) }
    }

    if has_late_paperwork {
      lines: List<Component> = [line("side", "side"), line("spring", "spring", 2)]
      expect publish(olive, "rocker", "B", 155, components: lines).status() == 201
      expect publish(olive, "link", "Z", 800).status() == 201
    }

    for i, (_, is_mistake) in jobs {
      if is_mistake { expect void(olive, 160, i + 1).status() == 200 }
    }

    for view in ["as-built", "as-repaired", "spares"] {
      (chair, twin) = (olive.get("/units/160/{view}"), olive.get("/units/161/{view}"))
      for field in ["complete", "parts", "gaps", "files"] {
        expect chair.json_at(field) == twin.json_at(field)
      }
    }
  })
}
