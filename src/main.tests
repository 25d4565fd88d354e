// These tests run the real server on a simulated network, disk and clock.
import json
import tasks
import server/access_test { Customer }
import server/request_search
import server/scenarios { Reply, TestClient, anonymous, as_user, kill, start, wait }
import ./catalog { Component }
import ./samples { line }

with scenarios

fn with_server(scene: fn()) {
  scenarios.run(main, settings: ["OWNER_NAME=olive", "OWNER_PASSWORD=olive password"], scene)
}

fn log_in(name: Str) -> TestClient {
  as_user(name)
    .with_login(anonymous().post("/login", "name={name}&password={name}+password", :form))
}

fn add_member(admin: TestClient, name: Str, role: Role) -> Reply {
  body = json.object().put("name", name).put("password", "{name} password").put("role", role.name)
  admin.post("/members", body.finish())
}

fn hire(name: Str, role: Role) -> TestClient {
  expect add_member(log_in("olive"), name, role).status() == 201
  log_in(name)
}

// ## Accounts

test "only an admin manages accounts, and only a designer uploads" {
  with_server(() => {
    for role in [Role.reader, :service, :designer, :admin] {
      member = hire(role.name, role)
      added = add_member(member, "nina", :reader)
      expect added.status() == if role is :admin { 201 } else { 403 }
      expect member.get("/members").status() == if role is :admin { 200 } else { 403 }

      uploaded = member.post("/drawings?name=link.pdf", "lines", :text)
      expect uploaded.status() == if role is :designer | :admin { 201 } else { 403 }
    }
  })
}

test "the owner can remove an admin, who is then shut out" {
  with_server(() => {
    (olive, adam) = (log_in("olive"), hire("adam", :admin))
    listed = adam.get("/members")
    expect listed.text_at("members.1.role") == "admin"
    expect adam.delete("/members/{listed.text_at("members.0.id")}").status() == 403
    expect add_member(adam, "oscar", :owner).status() == 403

    expect olive.delete("/members/{listed.text_at("members.1.id")}").status() == 204
    expect adam.get("/members").status() == 401
  })
}

test "not even the owner can add another owner" {
  with_server(() => {
    olive = log_in("olive")
    expect add_member(olive, "oscar", :owner).status() == 403
    expect olive.get("/members").int_at("members.size") == 1

    added = add_member(olive, "oscar", :admin)
    expect added.status() == 201
    expect olive.delete("/members/{added.text_at("id")}").status() == 204
  })
}

test "whoever is added, by whomever and in whatever role, the owner can shut them out" {
  with_server(() => {
    olive = log_in("olive")
    staff = [Role.reader, :service, :designer, :admin].map(role => hire(role.name, role))
    for i, asker in [olive] + staff {
      for role in Role.all {
        name = "{role.name}-{i}"
        added = add_member(asker, name, role)
        if added.status() == 403 { continue }

        leaver = log_in(name)
        expect olive.delete("/members/{added.text_at("id")}").status() == 204
        expect leaver.get("/parts").status() == 401
      }
    }

    expect olive.get("/members").int_at("members.size") == 1 + staff.size
  })
}

test "changing the first account's password shuts out its keeper, even after a restart" {
  with_server(() => {
    keeper = log_in("olive")
    change = `{"password":"olive password","new_password":"a better one"}`
    expect log_in("olive").put("/me/password", change).status() == 200

    kill()
    start([])
    expect keeper.get("/parts").status() == 401
    expect anonymous().post("/login", "name=olive&password=olive+password", :form).status() == 401
  })
}

test "a new password or a logout ends a session" {
  with_server(() => {
    sam = hire("sam", :service)
    changed = sam.put("/me/password", `{"password":"sam password","new_password":"a better one"}`)
    expect sam.get("/drawings/unknown").status() == 401

    renewed = as_user("sam").with_login(changed)
    expect renewed.get("/drawings/unknown").status() == 404
    expect renewed.post("/logout", "").status() == 204
    expect renewed.get("/drawings/unknown").status() == 401
  })
}

// ## Drawings

test "a drawing comes back byte for byte, even after a crash" {
  with_server(() => {
    dana = hire("dana", :designer)
    contents: List<u8> = [0, 255, 13, 10, 128]
    saved = dana.call_with_bytes("POST", "/drawings?name=link.dwg", contents)
    expect saved.status() == 201 and saved.int_at("size") == 5

    kill()
    start([])
    fetched = dana.get(saved.text_at("url"))
    expect fetched.bytes() == contents
    expect fetched.header("content-disposition").contains("link.dwg")
    expect anonymous().get(saved.text_at("url")).status() == 401
    expect dana.get("/drawings/unknown").status() == 404
  })
}

test "an empty drawing or an unsafe name is refused" {
  with_server(() => {
    dana = hire("dana", :designer)
    expect dana.post("/drawings?name=link.pdf", "", :text).status() == 400
    for name in ["", "..", "a%2Fb", "a%5Cb", "a%0Ab", "a".repeat(201)] {
      expect dana.post("/drawings?name={name}", "lines", :text).status() == 400
    }
  })
}

test "whatever fails, an acknowledged drawing is whole" {
  set_time_limit(5m)
  with_server(() => {
    olive = log_in("olive")
    saved = simulate(() => olive.post("/drawings?name=link.pdf", "lines", :text))
    if saved.end is :status(201) { expect olive.get(saved.text_at("url")).body == "lines" }
  })
}

// ## Revisions

fn upload(designer: TestClient, name: Str) -> Text {
  designer.post("/drawings?name={name}", "drawing of {name}", :text).text_at("id")
}

// Publishes a revision that has one drawing, called PART-LABEL.pdf.
fn publish(
  designer: TestClient,
  part: Str,
  label: Str,
  from_serial: Int,
  replaces: Str? = none,
  components: List<Component> = [],
) -> Reply {
  ids: List<Text> = [upload(designer, "{part}-{label}.pdf")]
  body = SentRevision { label, from_serial, replaces, drawings: ids, components }
  designer.post("/parts/{part}/revisions", json.encode(body))
}

data SentRevision is json.Json {
  label: Text,
  from_serial: Int,
  replaces: Text?,
  drawings: List<Text>,
  components: List<Component>,
}

test "revisions are listed in the order that they take effect, each with its own drawing" {
  with_server(() => {
    dana = hire("dana", :designer)
    expect publish(dana, "link", "B", 200, "A").status() == 201
    expect publish(dana, "link", "A", 100).status() == 201
    expect publish(dana, "side", "A", 100, components: [line("front", "link", 2)]).status() == 201

    expect dana.get("/parts/link").json_at("revisions")
      == `[{"label":"A","from_serial":100},{"label":"B","from_serial":200,"replaces":"A"}]`

    url = dana.get("/parts/link/revisions/B").text_at("drawings.0.url")
    expect dana.get(url).body == "drawing of link-B.pdf"
    expect dana.get("/parts/side/revisions/A").int_at("components.0.quantity") == 2
    expect dana.get("/parts/link/revisions/C").status() == 404
    expect dana.get("/parts/rivet").status() == 404

    first_page = dana.get("/parts?limit=1")
    expect first_page.json_at("parts") == `["link"]`
    expect dana.get("/parts?from={first_page.text_at("next")}").body == `{"parts":["side"]}`
  })
}

test "a malformed revision is refused, and nothing is saved" {
  with_server(() => {
    dana = hire("dana", :designer)
    for body in [
      `{"label":"A","from_serial":1}`,
      `{"label":"A","from_serial":-1,"components":[{"name":"a","part":"p"}]}`,
      `{"label":"A","from_serial":1,"components":[{"name":"a/b","part":"p"}]}`,
      `{"label":"A","from_serial":1,"components":[{"name":"a","part":"p","quantity":0}]}`,
      `{"label":"A","from_serial":1,"components":[{"name":"a","part":"p"},{"name":"a","part":"q"}]}`,
    ] {
      expect dana.post("/parts/side/revisions", body).status() == 400
    }

    missing = dana.post("/parts/side/revisions", `{"label":"A","from_serial":1,"drawings":["x"]}`)
    expect missing.status() == 409 and missing.text_at("error") == "no_such_drawing"
    expect dana.get("/parts").int_at("parts.size") == 0
  })
}

test "when two designers pick the same serial number, only one succeeds" {
  with_server(() => {
    designers = [hire("dana", :designer), hire("dev", :designer)]
    statuses = simulate(
      only: [],
      () => tasks.map_index(2, i => publish(designers[i], "link", "r{i}", 100).status()),
    )
    expect statuses.has(201) and statuses.has(409)
    expect designers[0].get("/parts/link").int_at("revisions.size") == 1
  })
}

// ## Runs

fn add_run(designer: TestClient, first: Int, last: Int, mechanism: Str) -> Reply {
  body =
    json.object().put("first_serial", first).put("last_serial", last).put("mechanism", mechanism)
  designer.post("/runs", body.finish())
}

test "runs can touch, but can't overlap or go backward" {
  with_server(() => {
    dana = hire("dana", :designer)
    expect add_run(dana, 200, 299, "rocker").status() == 201
    expect add_run(dana, 100, 200, "glider").text_at("error") == "runs_overlap"
    expect add_run(dana, 199, 100, "glider").status() == 400
    expect add_run(dana, 100, 199, "glider").status() == 201
    expect dana.get("/runs").json_at("runs.0")
      == `{"first_serial":100,"last_serial":199,"mechanism":"glider"}`
  })
}

// ## Designs

// Starts a server, has the owner send the design, and gives the scene the owner's client.
fn with_design(scene: fn(TestClient), design: fn(TestClient) -> List<Reply>) {
  with_server(() => {
    olive = log_in("olive")
    expect design(olive).all(reply => reply.status() == 201)
    scene(olive)
  })
}

// A side has two links. Link B starts at 300 and C at 600, and each replaces the last.
fn publish_side_and_links(designer: TestClient) -> List<Reply> {
  [
    publish(designer, "link", "A", 100),
    publish(designer, "link", "B", 300, "A"),
    publish(designer, "link", "C", 600, "B"),
    publish(designer, "side", "A", 100, none, [line("link", "link", 2)]),
  ]
}

// Chairs 100 to 999 are rockers, which have just that side.
fn with_plain_rockers(scene: fn(TestClient)) {
  with_design(
    scene,
    olive => publish_side_and_links(olive) + [
      publish(olive, "rocker", "A", 100, none, [line("side", "side")]),
      add_run(olive, 100, 999, "rocker"),
    ],
  )
}

// A rocker has that side and a spring, and a glider has one link. Chairs 550 to 559 are in no run.
fn with_rockers_and_gliders(scene: fn(TestClient)) {
  with_design(
    scene,
    olive => publish_side_and_links(olive) + [
      publish(olive, "spring", "A", 100),
      publish(olive, "rocker", "A", 100, none, [line("side", "side"), line("spring", "spring")]),
      publish(olive, "glider", "A", 100, none, [line("link", "link")]),
      add_run(olive, 100, 399, "rocker"),
      add_run(olive, 400, 499, "rocker"),
      add_run(olive, 500, 549, "glider"),
      add_run(olive, 560, 999, "rocker"),
    ],
  )
}

// A rocker has no side. Its spring is a gap before chair 150, and link C doesn't replace B.
fn with_gap_and_broken_chain(scene: fn(TestClient)) {
  with_design(scene, olive => [
    publish(olive, "link", "A", 100),
    publish(olive, "link", "B", 200, "A"),
    publish(olive, "link", "C", 300),
    publish(olive, "link", "D", 400, "C"),
    publish(olive, "spring", "A", 150),
    publish(olive, "rocker", "A", 100, none, [line("link", "link", 2), line("spring", "spring")]),
    add_run(olive, 100, 999, "rocker"),
  ])
}

// A rocker's side and spring each have a revision B, and the side's one link has only A.
fn with_newer_side_and_spring(scene: fn(TestClient)) {
  with_design(scene, olive => [
    publish(olive, "link", "A", 100),
    publish(olive, "spring", "A", 100),
    publish(olive, "spring", "B", 500, "A"),
    publish(olive, "side", "A", 100, none, [line("link", "link")]),
    publish(olive, "side", "B", 1000, "A", [line("link", "link")]),
    publish(olive, "rocker", "A", 100, none, [line("side", "side"), line("spring", "spring")]),
    add_run(olive, 100, 1999, "rocker"),
  ])
}

// ## Chairs

fn file_names(file_set: Reply) -> Text {
  List.filled_by(file_set.int_at("files.size"), i => file_set.text_at("files.{i}.name")).join(" ")
}

test "a chair's as-built set has each of its drawings once" {
  with_gap_and_broken_chain(_ => {
    rita = hire("rita", :reader)
    built = rita.get("/units/200/as-built")
    expect file_names(built) == "rocker-A.pdf link-B.pdf spring-A.pdf"
    expect built.json_at("complete") == "true" and built.int_at("parts.size") == 4
    expect built.json_at("parts.2")
      == `{"position":"mechanism/link:2","part":"link","revision":"B"}`
    expect rita.get(built.text_at("files.1.url")).body == "drawing of link-B.pdf"

    for serial in ["99", "1000", "-1", "x"] {
      expect rita.get("/units/{serial}/as-built").status() == 404
    }
  })
}

test "a gap is reported until the missing revision is filed" {
  with_gap_and_broken_chain(_ => {
    dana = hire("dana", :designer)
    built = dana.get("/units/149/as-built")
    expect file_names(built) == "rocker-A.pdf link-A.pdf" and built.json_at("complete") == "false"
    expect built.json_at("gaps")
      == `[{"position":"mechanism/spring","part":"spring","reason":"no_revision_in_effect"}]`

    expect publish(dana, "spring", "0", 100).status() == 201
    expect file_names(dana.get("/units/149/as-built")) == "rocker-A.pdf link-A.pdf spring-0.pdf"
  })
}

// ## Repairs

// `path` is the position without its leading "mechanism".
fn repair(
  technician: TestClient,
  serial: Int,
  path: Str,
  part: Str,
  revision: Str,
  contents_serial: Int? = none,
) -> Reply {
  body = SentRepair { position: "mechanism{path}", part, revision, contents_serial }
  technician.post("/units/{serial}/repairs", json.encode(body))
}

data SentRepair is json.Json { position: Text, part: Text, revision: Text, contents_serial: Int? }

test "a repair changes that chair's as-repaired set, and nothing else" {
  with_gap_and_broken_chain(_ => {
    (dana, sam) = (hire("dana", :designer), hire("sam", :service))
    built = sam.get("/units/150/as-built").body
    expect sam.get("/units/150/as-repaired").body == built

    expect repair(dana, 150, "/link:2", "link", "B").status() == 403
    expect repair(sam, 150, "/link:2", "link", "B").status() == 201
    expect file_names(sam.get("/units/150/as-repaired"))
      == "rocker-A.pdf link-A.pdf link-B.pdf spring-A.pdf"
    expect sam.get("/units/150/as-built").body == built
    expect sam.get("/units/151/as-repaired").body == sam.get("/units/151/as-built").body

    listed = dana.get("/units/150/repairs")
    expect listed.int_at("repairs.size") == 1 and listed.text_at("repairs.0.recorded_by") == "sam"
  })
}

test "a repair fills a gap as repaired, but not as built" {
  with_gap_and_broken_chain(olive => {
    expect repair(olive, 100, "/spring", "spring", "A").status() == 201
    expect olive.get("/units/100/as-repaired").json_at("complete") == "true"
    expect olive.get("/units/100/as-built").json_at("complete") == "false"
  })
}

test "a repair has to name a real position, its part and a published revision" {
  with_gap_and_broken_chain(olive => {
    expect repair(olive, 99, "/spring", "spring", "A").status() == 404
    expect repair(olive, 150, "/link:3", "link", "A").text_at("error") == "no_such_position"
    expect repair(olive, 150, "/spring", "link", "A").text_at("error") == "wrong_part"
    expect repair(olive, 150, "/spring", "spring", "B").text_at("error") == "no_such_revision"
    expect repair(olive, 150, "", "rocker", "A").text_at("error") == "contents_serial_needed"

    expect repair(olive, 150, "", "rocker", "A", 99).text_at("error") == "wrong_contents_serial"
    expect repair(olive, 150, "", "rocker", "A", 300).int_at("number") == 1
    expect file_names(olive.get("/units/150/as-repaired")) == "rocker-A.pdf link-C.pdf spring-A.pdf"
  })
}

// A new repair as the chair's list has it.
fn as_listed(recorded: Reply) -> Text {
  recorded.body.replace(`,"takes_out":` + recorded.json_at("takes_out"), "")
}

fn repair_once(technician: TestClient, i: Int) -> Reply {
  repair(technician.with_header("idempotency-key", "key-{i}"), 150, "/link:{i + 1}", "link", "B")
}

test "whatever fails while two people record repairs, each is kept, and a retry doesn't double it" {
  set_time_limit(5m)
  with_gap_and_broken_chain(_ => {
    staff = [hire("sam", :service), hire("sue", :service)]
    replies = simulate(() => tasks.map_index(2, i => repair_once(staff[i], i)))

    saved = staff[0].get("/units/150/repairs")
    for reply in replies {
      if reply.end is :status(201) { expect saved.body.contains(as_listed(reply)) }
    }

    numbers = tasks.map_index(2, i => repair_once(staff[i], i).int_at("number"))
    expect numbers.sorted() == [1, 2]
    expect staff[0].get("/units/150/repairs").int_at("repairs.size") == 2
  })
}

// ## Spares

test "spares follow from what's in the chair now, and a gap has none" {
  with_gap_and_broken_chain(olive => {
    offered = olive.get("/units/100/spares")
    expect file_names(offered) == "rocker-A.pdf link-B.pdf"
    expect offered.text_at("gaps.0.part") == "spring"

    expect repair(olive, 100, "/link:2", "link", "C").status() == 201
    expect file_names(olive.get("/units/100/spares")) == "rocker-A.pdf link-B.pdf link-D.pdf"
  })
}

// ## Corrections

test "a designer can correct a revision's serial number, or take back that it's interchangeable" {
  with_gap_and_broken_chain(_ => {
    dana = hire("dana", :designer)
    path = "/parts/link/revisions/B/effectivity"
    expect dana.put(path, `{"from_serial":300}`).text_at("error") == "serial_taken"
    expect dana.put(path.replace("B", "Z"), `{"from_serial":1}`).status() == 404
    expect dana.get("/units/150/spares").contains("link-B.pdf")

    expect dana.put(path, `{"from_serial":250}`).status() == 200
    expect dana.get("/units/249/as-built").contains("link-A.pdf")
    expect file_names(dana.get("/units/150/spares")) == "rocker-A.pdf link-A.pdf spring-A.pdf"
  })
}

test "a revision stays if a repair fitted it, and a drawing stays while a revision has it" {
  with_gap_and_broken_chain(olive => {
    expect repair(olive, 150, "/link:1", "link", "B").status() == 201
    expect olive.delete("/parts/link/revisions/B").text_at("error") == "revision_was_fitted"

    url = olive.get("/parts/spring/revisions/A").text_at("drawings.0.url")
    expect olive.delete(url).text_at("error") == "drawing_in_use"
    for path in ["/parts/spring/revisions/A", url] {
      expect olive.delete(path).status() == 204
      expect olive.delete(path).status() == 404 and olive.get(path).status() == 404
    }

    expect olive.get("/parts/spring").status() == 404
    expect olive.get("/units/150/as-built").text_at("gaps.0.part") == "spring"
  })
}

test "a chair's repairs outlast a correction to its run" {
  with_gap_and_broken_chain(olive => {
    expect repair(olive, 150, "/link:1", "link", "B").status() == 201
    expect olive.delete("/runs/150").status() == 404
    expect olive.delete("/runs/100").status() == 204
    expect olive.get("/units/150/repairs").int_at("repairs.size") == 1

    expect add_run(olive, 100, 199, "spring").status() == 201
    expect olive.get("/units/150/as-repaired").text_at("gaps.0.reason")
      == "repaired_position_is_unlisted"
    expect repair(olive, 150, "/link:1", "link", "B").text_at("error") == "no_such_position"
  })
}

fn correct(designer: TestClient, part: Str, label: Str, from_serial: Int, replaces: Str? = none) {
  body = json.encode(SentEffectivity { from_serial, replaces })
  expect designer.put("/parts/{part}/revisions/{label}/effectivity", body).status() == 200
}

data SentEffectivity is json.Json { from_serial: Int, replaces: Text? }

fn clear_replaces(designer: TestClient, part: Str, label: Str) {
  from_serial = designer.get("/parts/{part}/revisions/{label}").int_at("from_serial")
  correct(designer, part, label, from_serial, replaces: none)
}

test "a swapped assembly is a gap once the design says that the line wasn't fitting it then" {
  with_plain_rockers(olive => {
    expect publish(olive, "side", "B", 300, none, [line("link", "link")]).status() == 201
    clear_replaces(olive, "link", "C")
    expect repair(olive, 150, "/side", "side", "B", 300).status() == 201
    for part in ["side", "link"] { correct(olive, part, "B", 400) }

    for path in ["/units/150/as-repaired", "/units/150/spares"] {
      set = olive.get(path)
      expect file_names(set) == "rocker-A.pdf" and set.json_at("complete") == "false"
      expect set.json_at("gaps")
        == `[{"position":"mechanism/side","part":"side","reason":"repair_contents_are_unknown"}]`
    }

    expect repair(olive, 150, "/side", "side", "B", 400).status() == 201
    expect file_names(olive.get("/units/150/spares")) == "rocker-A.pdf side-B.pdf link-B.pdf"
  })
}

test "a revision that came inside a swapped assembly stays on file, even if it's moved first" {
  with_plain_rockers(olive => {
    expect repair(olive, 150, "/side", "side", "A", 300).status() == 201
    url = olive.get("/parts/link/revisions/B").text_at("drawings.0.url")
    expect olive.delete("/parts/link/revisions/B").text_at("error") == "revision_was_fitted"

    correct(olive, "link", "B", 400)
    kill()
    start([])
    expect olive.delete("/parts/link/revisions/B").text_at("error") == "revision_was_fitted"
    expect olive.delete(url).text_at("error") == "drawing_in_use"
    expect olive.get(url).body == "drawing of link-B.pdf"
  })
}

test "a revision that's filed late stays on file while the design puts it in a swapped assembly" {
  with_plain_rockers(olive => {
    expect repair(olive, 150, "/side", "side", "A", 350).status() == 201
    expect publish(olive, "link", "X", 350).status() == 201
    expect summary(olive.get("/units/150/as-repaired"))
      == "=A /side=A /side/link:1=repair_contents_changed /side/link:2=repair_contents_changed"
    expect olive.delete("/parts/link/revisions/X").text_at("error") == "revision_was_fitted"

    correct(olive, "link", "X", 351)
    expect olive.delete("/parts/link/revisions/X").status() == 204
  })
}

test "a revision is either withdrawn or fitted, if both are tried at once" {
  with_gap_and_broken_chain(_ => {
    (dana, sam) = (hire("dana", :designer), hire("sam", :service))
    statuses = simulate(only: [], () => tasks.map_index(2, i => {
      reply = if i == 0 {
        dana.delete("/parts/link/revisions/D")
      } else {
        repair(sam, 150, "/link:1", "link", "D")
      }

      reply.status()
    }))

    expect statuses == [204, 409] or statuses == [409, 201]
  })
}

// ## What a swapped assembly holds

// Side C starts at 1500, and also has a bush, which has no revisions.
fn publish_side_c(designer: TestClient) {
  lines: List<Component> = [line("link", "link"), line("bush", "bush")]
  expect publish(designer, "side", "C", 1500, components: lines).status() == 201
}

// Lists the parts and then the gaps, as in "=A /side=B /side/link=no_revision_in_effect".
fn summary(file_set: Reply) -> Text {
  expect file_set.json_at("complete") == "{file_set.int_at("gaps.size") == 0}"

  var words = List<Text>()
  for (list, field) in [("parts", "revision"), ("gaps", "reason")] {
    for i in 0..file_set.int_at("{list}.size") {
      position = file_set.text_at("{list}.{i}.position")
      words.push("{position.trim_prefix("mechanism")}={file_set.text_at("{list}.{i}.{field}")}")
    }
  }

  words.join(" ")
}

test "a part that came inside an assembly is a gap while the design gives another revision" {
  with_newer_side_and_spring(olive => {
    expect repair(olive, 150, "/side", "side", "B", 1000).status() == 201
    expect publish(olive, "link", "Z", 900).status() == 201

    (repaired, offered) = (olive.get("/units/150/as-repaired"), olive.get("/units/150/spares"))
    expect summary(repaired) == "=A /side=B /spring=A /side/link=repair_contents_changed"
    expect file_names(repaired) == "rocker-A.pdf side-B.pdf spring-A.pdf"
    expect summary(offered) == "=A /side=B /spring=B /side/link=repair_contents_changed"
    expect file_names(offered) == "rocker-A.pdf side-B.pdf spring-B.pdf"
    expect summary(olive.get("/units/150/as-built")) == "=A /side=A /spring=A /side/link=A"

    correct(olive, "link", "Z", 1001)
    expect summary(olive.get("/units/150/as-repaired")) == "=A /side=B /spring=A /side/link=A"
    expect summary(olive.get("/units/150/spares")) == "=A /side=B /spring=B /side/link=A"
  })
}

test "each repair keeps its own contents, and a later repair settles a gap in them" {
  with_newer_side_and_spring(olive => {
    expect repair(olive, 150, "/side", "side", "B", 1000).status() == 201
    expect publish(olive, "link", "Z", 900, "A").status() == 201
    expect repair(olive, 151, "/side", "side", "B", 1000).status() == 201

    for _ in 0..2 {
      expect summary(olive.get("/units/150/as-repaired"))
        == "=A /side=B /spring=A /side/link=repair_contents_changed"
      expect summary(olive.get("/units/151/as-repaired")) == "=A /side=B /spring=A /side/link=Z"
      kill()
      start([])
    }

    expect repair(olive, 150, "/side/link", "link", "A").status() == 201
    expect summary(olive.get("/units/150/as-repaired")) == "=A /side=B /spring=A /side/link=A"
    expect summary(olive.get("/units/150/spares")) == "=A /side=B /spring=B /side/link=Z"
  })
}

test "a part of which the repair brought in no revision follows the design" {
  with_newer_side_and_spring(olive => {
    publish_side_c(olive)
    expect repair(olive, 150, "/side", "side", "C", 1500).status() == 201
    expect summary(olive.get("/units/150/as-repaired"))
      == "=A /side=C /spring=A /side/link=A /side/bush=no_revision_in_effect"

    expect publish(olive, "bush", "A", 1500).status() == 201
    expect summary(olive.get("/units/150/as-repaired"))
      == "=A /side=C /spring=A /side/link=A /side/bush=A"
  })
}

// ## Voiding

fn void(technician: TestClient, serial: Int, number: Int, reason: Str = "a mistake") -> Reply {
  body = json.object().put("reason", reason).finish()
  technician.post("/units/{serial}/repairs/{number}/void", body)
}

test "a stranded repair can be voided, and stays in the list with its number" {
  with_newer_side_and_spring(olive => {
    sam = hire("sam", :service)
    first = repair(olive, 160, "/spring", "spring", "B")
    lines: List<Component> = [line("side", "side"), line("spring", "spring", 2)]
    expect publish(olive, "rocker", "B", 155, components: lines).status() == 201
    second = repair(olive, 160, "/spring:1", "spring", "B")

    wait(1h)
    voided = void(sam, 160, 1, "recorded again")
    expect summary(sam.get("/units/160/as-repaired"))
      == "=B /side=A /spring:1=B /spring:2=A /side/link=A"
    expect voided.status() == 200 and voided.text_at("voided.reason") == "recorded again"
    expect voided.text_at("voided.by") == "sam"
    expect voided.text_at("voided.at").starts_with("2027-03-01T10:")
    expect voided.body.replace(`,"voided":` + voided.json_at("voided"), "") == as_listed(first)

    expect sam.get("/units/160/repairs").json_at("repairs") == "[{voided.body},{as_listed(second)}]"
    expect not second.contains("voided")
    expect repair(sam, 160, "/spring:2", "spring", "B").int_at("number") == 3
  })
}

test "voiding an assembly's repair brings back the ones that it took out, and keeps it on file" {
  with_newer_side_and_spring(olive => {
    expect publish(olive, "link", "B", 1200, "A").status() == 201
    expect repair(olive, 150, "/side/link", "link", "B").status() == 201
    expect repair(olive, 150, "/side", "side", "B", 1000).status() == 201
    expect summary(olive.get("/units/150/as-repaired")) == "=A /side=B /spring=A /side/link=A"

    expect void(olive, 150, 2).int_at("contents_serial") == 1000
    for _ in 0..2 {
      expect summary(olive.get("/units/150/as-repaired")) == "=A /side=A /spring=A /side/link=B"
      expect olive.delete("/parts/side/revisions/B").text_at("error") == "revision_was_fitted"
      kill()
      start([])
    }
  })
}

test "a later repair stays when the assembly around it is voided" {
  with_newer_side_and_spring(olive => {
    publish_side_c(olive)
    expect publish(olive, "bush", "A", 1500).status() == 201
    expect repair(olive, 150, "/side", "side", "C", 1500).status() == 201
    expect repair(olive, 150, "/side/bush", "bush", "A").status() == 201

    expect void(olive, 150, 1).status() == 200
    expect summary(olive.get("/units/150/as-repaired"))
      == "=A /side=A /spring=A /side/link=A /side/bush=repaired_position_is_unlisted"
    expect repair(olive, 150, "/side/bush", "bush", "A").text_at("error") == "no_such_position"

    expect void(olive, 150, 2).status() == 200
    expect olive.get("/units/150/as-repaired").body == olive.get("/units/150/as-built").body
  })
}

test "service staff void a repair once, with a reason, even if the chair is in no run" {
  with_newer_side_and_spring(_ => {
    (dana, sam) = (hire("dana", :designer), hire("sam", :service))
    expect repair(sam, 150, "/side", "side", "B", 1000).status() == 201
    for other in [dana, hire("rita", :reader)] { expect void(other, 150, 1).status() == 403 }

    longest = "é".repeat(1_000)
    for reason in ["", longest + "."] { expect void(sam, 150, 1, reason).status() == 400 }
    expect sam.post("/units/150/repairs/1/void", `{}`).status() == 400
    for (serial, number) in [(150, 2), (150, 0), (150, -1), (151, 1)] {
      expect void(sam, serial, number).status() == 404
    }

    expect dana.delete("/runs/100").status() == 204
    expect void(sam, 150, 1, longest).status() == 200
    again = void(sam, 150, 1, "another reason")
    expect again.status() == 409 and again.text_at("error") == "already_voided"
    expect sam.get("/units/150/repairs").text_at("repairs.0.voided.reason") == longest
  })
}

test "whatever fails while two people void a repair, just one voiding is kept" {
  set_time_limit(5m)
  with_newer_side_and_spring(_ => {
    staff = ["sam", "sue"].map(name => hire(name, :service))
    expect repair(staff[0], 150, "/side", "side", "B", 1000).status() == 201

    keyed = staff.map(each => each.with_header("idempotency-key", "voiding"))
    replies = simulate(() => tasks.map_index(2, i => void(keyed[i], 150, 1, "reason {i}")))
    retries = tasks.map_index(2, i => void(keyed[i], 150, 1, "reason {i}"))
    expect retries.map(reply => reply.status()).sorted() == [200, 409]

    saved = staff[0].get("/units/150/repairs").json_at("repairs")
    for reply in replies + retries {
      if reply.end is :status(200) { expect saved == "[{reply.body}]" }
    }
  })
}

type Job = old_link | new_link | old_side | new_side | new_spring

fn carry_out(technician: TestClient, serial: Int, job: Job) {
  reply = match job {
    :old_link => repair(technician, serial, "/side/link", "link", "A")
    :new_link => repair(technician, serial, "/side/link", "link", "B")
    :old_side => repair(technician, serial, "/side", "side", "A", 900)
    :new_side => repair(technician, serial, "/side", "side", "B", 1200)
    :new_spring => repair(technician, serial, "/spring", "spring", "B")
  }

  expect reply.status() == 201
}

test "once its mistakes are voided, a chair has the file sets of a twin that never had them" (
  jobs: [(Job, Bool); 6],
  has_late_paperwork: Bool,
) {
  set_time_limit(5m)
  with_newer_side_and_spring(olive => {
    expect publish(olive, "link", "B", 1200).status() == 201
    for (job, is_mistake) in jobs {
      carry_out(olive, 160, job)
      if not is_mistake { carry_out(olive, 161, job) }
    }

    if has_late_paperwork {
      lines: List<Component> = [line("side", "side"), line("spring", "spring", 2)]
      expect publish(olive, "rocker", "B", 155, components: lines).status() == 201
      expect publish(olive, "link", "Z", 800).status() == 201
    }

    for i, (_, is_mistake) in jobs {
      if is_mistake { expect void(olive, 160, i + 1).status() == 200 }
    }

    for view in ["as-built", "as-repaired", "spares"] {
      (chair, twin) = (olive.get("/units/160/{view}"), olive.get("/units/161/{view}"))
      for field in ["complete", "parts", "gaps", "files"] {
        expect chair.json_at(field) == twin.json_at(field)
      }
    }
  })
}

// ## Recalls

fn seek(member: TestClient, part: Str, labels: Str, kind: Str = "as-repaired") -> Reply {
  member.get("/parts/{part}/units/{kind}?revisions={labels}")
}

// For example, "300-499 rocker 2, 700-700 rocker 0?", of which the second is uncertain.
fn ranges(recall: Reply) -> Text {
  each_range = List.filled_by(recall.int_at("ranges.size"), i => {
    first = recall.int_at("ranges.{i}.first_serial")
    last = recall.int_at("ranges.{i}.last_serial")
    mechanism = recall.text_at("ranges.{i}.mechanism")
    doubt = if recall.json_at("ranges.{i}.uncertain") == "true" { "?" } else { "" }
    "{first}-{last} {mechanism} {recall.int_at("ranges.{i}.quantity")}{doubt}"
  })

  each_range.join(", ")
}

// The chairs, the uncertain chairs, and the pieces of the first revision.
fn totals(recall: Reply) -> (Int, Int, Int) {
  (recall.int_at("chairs"), recall.int_at("uncertain_chairs"), recall.int_at("revisions.0.pieces"))
}

const usual_three = "300-499 rocker 2, 500-549 glider 1, 560-599 rocker 2"

test "any member can find the chairs that have a revision, of a part or of the mechanism itself" {
  with_rockers_and_gliders(_ => {
    rita = hire("rita", :reader)
    for kind in ["as-built", "as-repaired"] {
      found = seek(rita, "link", "B", kind)
      expect ranges(found) == usual_three and totals(found) == (290, 0, 530)
      expect found.json_at("revisions") == `[{"revision":"B","pieces":530,"spare":"C"}]`
      expect seek(anonymous(), "link", "B", kind).status() == 401
    }

    expect seek(rita, "glider", "A").body
      == `{"part":"glider","ranges":[{"first_serial":500,"last_serial":549,"mechanism":"glider",`
        + `"quantity":1,"uncertain":false}],"chairs":50,"uncertain_chairs":0,`
        + `"revisions":[{"revision":"A","pieces":50}]}`
  })
}

test "a malformed recall gets 400, and otherwise one for something that isn't on file gets 404" {
  with_rockers_and_gliders(olive => {
    for part in ["link", "hinge", "no%20name"] {
      expect olive.get("/parts/{part}/units/as-repaired").status() == 400
      for labels in ["", "B,", ",B", "A,,B", "B,B", "Z,Z", "A&revisions=B"] {
        expect seek(olive, part, labels).status() == 400
      }

      for serial in ["", "x", "-1", "1.5", "1000000000000000"] {
        expect seek(olive, part, "B&first_serial={serial}").status() == 400
        expect seek(olive, part, "B&last_serial={serial}").status() == 400
      }

      expect seek(olive, part, "B&first_serial=500&last_serial=499").status() == 400
    }

    for labels in ["B,Z", "b", "B,no%20name"] { expect seek(olive, "link", labels).status() == 404 }
    for part in ["hinge", "no%20name"] { expect seek(olive, part, "A").status() == 404 }

    too_long_for_a_key = "x".repeat(9_000)
    expect seek(olive, "link", too_long_for_a_key).status() == 404
  })
}

test "a recall may seek several revisions between two serial numbers, and offers none of them" {
  with_rockers_and_gliders(olive => {
    older = seek(olive, "link", "B,A&first_serial=250&last_serial=520")
    expect ranges(older) == "250-499 rocker 2, 500-520 glider 1" and totals(older) == (271, 0, 100)
    expect older.json_at("revisions")
      == `[{"revision":"A","pieces":100,"spare":"C"},{"revision":"B","pieces":421,"spare":"C"}]`

    newer = seek(olive, "link", "B,C")
    expect totals(newer) == (690, 0, 530)
    expect newer.json_at("revisions")
      == `[{"revision":"B","pieces":530},{"revision":"C","pieces":800}]`

    unbuilt = seek(olive, "link", "B&first_serial=550&last_serial=559")
    expect unbuilt.json_at("ranges") == "[]" and totals(unbuilt) == (0, 0, 0)
    expect unbuilt.text_at("revisions.0.spare") == "C"

    clear_replaces(olive, "link", "C")
    expect seek(olive, "link", "B").json_at("revisions") == `[{"revision":"B","pieces":530}]`
    expect seek(olive, "link", "A").text_at("revisions.0.spare") == "B"
  })
}

test "a recall follows repairs and voidings, and leaves out repaired chairs that are in no run" {
  with_rockers_and_gliders(olive => {
    replies = [
      repair(olive, 150, "/side/link:1", "link", "B"),
      repair(olive, 310, "/side/link:1", "link", "C"),
      repair(olive, 320, "/side/link:1", "link", "C"),
      repair(olive, 320, "/side/link:2", "link", "C"),
      repair(olive, 330, "/spring", "spring", "A"),
    ]
    expect replies.all(reply => reply.status() == 201)

    rest = "500-549 glider 1, 560-599 rocker 2"
    repaired = seek(olive, "link", "B")
    expect ranges(repaired)
      == "150-150 rocker 1, 300-309 rocker 2, 310-310 rocker 1, 311-319 rocker 2, "
        + "321-499 rocker 2, {rest}"
    expect totals(repaired) == (290, 0, 528)
    expect ranges(seek(olive, "link", "B", "as-built")) == usual_three

    expect void(olive, 310, 1).status() == 200
    for _ in 0..2 {
      voided = seek(olive, "link", "B")
      expect ranges(voided) == "150-150 rocker 1, 300-319 rocker 2, 321-499 rocker 2, {rest}"
      expect totals(voided) == (290, 0, 529)
      kill()
      start([])
    }

    expect olive.delete("/runs/100").status() == 204
    fewer = seek(olive, "link", "B")
    expect ranges(fewer) == "400-499 rocker 2, {rest}" and totals(fewer) == (190, 0, 330)
  })
}

test "a recall looks inside a swapped assembly, and is uncertain once the design disagrees with it" {
  with_rockers_and_gliders(olive => {
    expect repair(olive, 700, "/side", "side", "A", 590).status() == 201
    expect repair(olive, 350, "/side", "side", "A", 600).status() == 201
    earlier = "300-349 rocker 2, 351-499 rocker 2, 500-549 glider 1"
    expect ranges(seek(olive, "link", "B")) == "{earlier}, 560-599 rocker 2, 700-700 rocker 2"

    correct(olive, "link", "C", 580, replaces: "B")
    found = seek(olive, "link", "B")
    expect ranges(found) == "{earlier}, 560-579 rocker 2, 700-700 rocker 0?"
    expect totals(found) == (269, 1, 488)
    expect ranges(seek(olive, "spring", "A")) == "100-499 rocker 1, 560-999 rocker 1"
  })
}

test "a recall is uncertain of a gap only if it could hide the part" {
  with_rockers_and_gliders(olive => {
    replies = [
      publish(olive, "arm", "A", 2000, none, [line("link", "link")]),
      publish(olive, "glider", "B", 540, none, [line("link", "link"), line("arm", "arm")]),
      publish(olive, "rocker", "B", 450, none, [line("side", "side"), line("motor", "motor")]),
    ]
    expect replies.all(reply => reply.status() == 201)

    found = seek(olive, "link", "B", "as-built")
    expect ranges(found)
      == "300-499 rocker 2, 500-539 glider 1, 540-549 glider 1?, 560-599 rocker 2"
    expect totals(found) == (290, 10, 530)
    expect ranges(seek(olive, "spring", "A", "as-built")) == "100-449 rocker 1"
  })
}

test "a recall is uncertain of a chair whose repair the design no longer has a place for" {
  with_rockers_and_gliders(olive => {
    replies = [
      repair(olive, 800, "/side/link:1", "link", "B"),
      repair(olive, 900, "/side/link:1", "link", "B"),
      publish(olive, "side", "B", 750, none, [line("link", "spring", 2)]),
      publish(olive, "side", "C", 850),
    ]
    expect replies.all(reply => reply.status() == 201)

    found = seek(olive, "link", "B&first_serial=600")
    expect ranges(found) == "800-800 rocker 0?, 900-900 rocker 0?" and totals(found) == (0, 2, 0)
    expect ranges(seek(olive, "link", "B&first_serial=600", "as-built")) == ""
  })
}

test "a recall is uncertain of a chair that's too large, and goes on" {
  with_rockers_and_gliders(olive => {
    replies = [
      publish(olive, "strip", "A", 100, none, [line("spring", "spring", 1_000)]),
      publish(olive, "rocker", "B", 900, none, [line("side", "side"), line("strip", "strip", 11)]),
    ]
    expect replies.all(reply => reply.status() == 201)

    found = seek(olive, "link", "C")
    expect ranges(found) == "600-899 rocker 2, 900-999 rocker 0?"
    expect totals(found) == (300, 100, 600)

    expect add_run(olive, 1000, 1009, "glider").status() == 201
    expect ranges(seek(olive, "glider", "A"))
      == "500-549 glider 1, 900-999 rocker 0?, 1000-1009 glider 1"
  })
}

test "a recall covers the longest run" {
  with_rockers_and_gliders(olive => {
    expect add_run(olive, 1000, 999_999_999_999_999, "glider").status() == 201
    found = seek(olive, "link", "C")
    expect ranges(found) == "600-999 rocker 2, 1000-999999999999999 glider 1"
    expect totals(found) == (999_999_999_999_400, 0, 999_999_999_999_800)
  })
}

// Link B goes into chair 150, and then out of chair 599, so there are never just 529 pieces.
test "a recall shows one moment, while repairs are being recorded" {
  with_rockers_and_gliders(olive => {
    sam = hire("sam", :service)
    replies = simulate(only: [], () => tasks.map_index(2, i => {
      if i == 0 { return seek(olive, "link", "B") }

      expect repair(sam, 150, "/side/link:1", "link", "B").status() == 201
      repair(sam, 599, "/side/link:1", "link", "C")
    }))

    expect totals(replies[0]) is (290, 0, 530) | (291, 0, 531) | (291, 0, 530)
    expect totals(seek(olive, "link", "B")) == (291, 0, 530)
  })
}

// ## A mechanism that isn't on file

test "a recall is uncertain of a run whose mechanism was mistyped, until that's put right" {
  with_plain_rockers(olive => {
    expect add_run(olive, 1000, 1099, "Rocker").status() == 201
    for kind in ["as-built", "as-repaired"] {
      found = seek(olive, "link", "C", kind)
      expect ranges(found) == "600-999 rocker 2, 1000-1099 Rocker 0?"
      expect totals(found) == (400, 100, 800)
      expect ranges(seek(olive, "link", "C&first_serial=1050&last_serial=1200", kind))
        == "1050-1099 Rocker 0?"
    }

    expect olive.delete("/runs/1000").status() == 204
    expect add_run(olive, 1000, 1099, "rocker").status() == 201
    found = seek(olive, "link", "C")
    expect ranges(found) == "600-1099 rocker 2" and totals(found) == (500, 0, 1_000)
  })
}

test "a recall is uncertain of a mechanism just while it has no revision on file" {
  with_plain_rockers(olive => {
    expect add_run(olive, 1000, 1099, "stool").status() == 201
    expect ranges(seek(olive, "link", "B")) == "300-599 rocker 2, 1000-1099 stool 0?"

    expect publish(olive, "stool", "A", 1050, none, [line("motor", "motor")]).status() == 201
    expect ranges(seek(olive, "link", "B")) == "300-599 rocker 2"

    expect olive.delete("/parts/stool/revisions/A").status() == 204
    for _ in 0..2 {
      expect ranges(seek(olive, "link", "B")) == "300-599 rocker 2, 1000-1099 stool 0?"
      kill()
      start([])
    }
  })
}

// ## The repairs that a new one takes out

fn takes_out(recorded: Reply) -> Text {
  expect recorded.status() == 201
  recorded.json_at("takes_out")
}

test "a repair that's recorded again says which later ones inside it have to be recorded again" {
  with_plain_rockers(olive => {
    expect takes_out(repair(olive, 150, "/side", "side", "A", 650)) == "[]"
    expect takes_out(repair(olive, 150, "/side/link:1", "link", "B")) == "[]"
    expect void(olive, 150, 1).status() == 200
    expect takes_out(repair(olive, 150, "/side", "side", "A", 660)) == "[2]"
    expect summary(olive.get("/units/150/as-repaired"))
      == "=A /side=A /side/link:1=C /side/link:2=C"

    expect takes_out(repair(olive, 150, "/side/link:1", "link", "B")) == "[]"
    found = seek(olive, "link", "B")
    expect ranges(found) == "150-150 rocker 1, 300-599 rocker 2" and totals(found) == (301, 0, 601)
  })
}

test "a repair takes out those at its position or inside it, unless they're voided or out already" {
  with_plain_rockers(olive => {
    replies = [
      repair(olive, 160, "/side/link:1", "link", "B"),
      repair(olive, 160, "/side/link:2", "link", "B"),
      repair(olive, 160, "/side/link:1", "link", "C"),
      repair(olive, 160, "/side", "side", "A", 100),
      repair(olive, 160, "", "rocker", "A", 100),
    ]
    expect replies.map(reply => takes_out(reply)) == ["[]", "[]", "[1]", "[2,3]", "[4]"]

    for number in [5, 4, 3] {
      voided = void(olive, 160, number)
      expect voided.status() == 200 and not voided.contains("takes_out")
    }

    expect takes_out(repair(olive, 160, "/side", "side", "A", 100)) == "[1,2]"
    listed = olive.get("/units/160/repairs")
    expect listed.int_at("repairs.size") == 6 and not listed.contains("takes_out")
  })
}

test "a repair takes out one inside it whose position the design no longer lists" {
  with_plain_rockers(olive => {
    expect takes_out(repair(olive, 170, "/side/link:2", "link", "B")) == "[]"
    expect publish(olive, "side", "B", 160, none, [line("link", "link")]).status() == 201
    expect summary(olive.get("/units/170/as-repaired"))
      == "=A /side=B /side/link=A /side/link:2=repaired_position_is_unlisted"

    expect takes_out(repair(olive, 170, "/side/link", "link", "B")) == "[]"
    expect takes_out(repair(olive, 170, "/side", "side", "B", 170)) == "[1,2]"
    expect summary(olive.get("/units/170/as-repaired")) == "=A /side=B /side/link=A"
  })
}

// Some of these begin with another, without being inside it.
table Spot   | path: Str       | part: Str | first_serial: Int {
  whole      | ""              | "rocker"  | 1_000
  side       | "/side"         | "side"    | 2_000
  other_side | "/side2"        | "side"    | 2_000
  link       | "/side/link:1"  | "link"    | 3_000
  tenth_link | "/side/link:10" | "link"    | 3_000
  other_link | "/side2/link:1" | "link"    | 3_000
}

// Fits a new revision whose label is the repair's number, and which no other assembly holds.
fn fit_numbered(admin: TestClient, spot: Spot, number: Int) -> Reply {
  lines: List<Component> = match spot.part {
    "rocker" => [line("side", "side"), line("side2", "side")]
    "side" => [line("link", "link", 10)]
    else => []
  }

  serial = spot.first_serial + number
  expect publish(admin, spot.part, "{number}", serial, none, lines).status() == 201
  repair(admin, 150, spot.path, spot.part, "{number}", serial)
}

fn numbers_shown(member: TestClient) -> List<Int> {
  set = member.get("/units/150/as-repaired")
  labels = List.filled_by(set.int_at("parts.size"), i => set.text_at("parts.{i}.revision"))
  labels.filter_map(label => label.to_int()).sorted()
}

// After each repair, the u8 may pick one to void.
test "a repair takes out just those that the chair's file set showed before it, and doesn't after" (
  visits: [(Spot, u8); 8],
) {
  set_time_limit(5m)
  with_plain_rockers(olive => {
    replies = [
      publish(olive, "rocker", "B", 150, none, [line("side", "side"), line("side2", "side")]),
      publish(olive, "side", "B", 150, none, [line("link", "link", 10)]),
    ]
    expect replies.all(reply => reply.status() == 201)

    var voided = Set<Int>()
    for i, (spot, pick) in visits {
      before = numbers_shown(olive)
      told = takes_out(fit_numbered(olive, spot, i + 1))
      after = numbers_shown(olive)
      expect after.has(i + 1) and told == json.encode(before.filter(each => not after.has(each)))

      mistake = pick % (3 * (i + 1))
      if 1 <= mistake <= i + 1 and voided.add(mistake) {
        expect void(olive, 150, mistake).status() == 200
      }
    }
  })
}

test "of two repairs at one position at once, just the later is told of the other" {
  with_plain_rockers(olive => {
    staff = [olive, hire("sam", :service)]
    replies = simulate(
      only: [],
      () => tasks.map_index(2, i => repair(staff[i], 150, "/side", "side", "A", 100)),
    )
    expect replies.map(reply => "{reply.int_at("number")} {takes_out(reply)}").sorted()
      == ["1 []", "2 [1]"]
  })
}

// ## Withdrawing a revision that another replaces

// The plain rockers, with a link D from 800 that replaces C.
fn with_four_links(scene: fn(TestClient)) {
  with_plain_rockers(olive => {
    expect publish(olive, "link", "D", 800, "C").status() == 201
    scene(olive)
  })
}

fn withdraw_link(designer: TestClient, label: Str) -> Reply {
  designer.delete("/parts/link/revisions/{label}")
}

// For example, "A 100, B 300 for A", in which B replaces A.
fn link_history(member: TestClient) -> Text {
  revisions = json.decode<List<Listed>>(member.get("/parts/link").json_at("revisions"))
  revisions
    .map(each => "{each.label} {each.from_serial}{each.replaces.map(was => " for {was}") else ""}")
    .join(", ")
}

data Listed is json.Json { label: Text, from_serial: Int, replaces: Text? }

const whole_chain = "A 100, B 300 for A, C 600 for B, D 800 for C"

// For each of the two links in one of a chair's file sets, its revision or the reason for its gap.
fn links_in(member: TestClient, serial: Int, kind: Str) -> Text {
  summary(member.get("/units/{serial}/{kind}"))
    .trim_prefix("=A /side=A /side/link:1=")
    .replace("/side/link:2=", "")
}

test "the next revision replaces the one before a withdrawn one, at once and after a restart" {
  with_four_links(olive => {
    expect withdraw_link(hire("dana", :designer), "B").status() == 204
    for _ in 0..2 {
      expect link_history(olive) == "A 100, C 600 for A, D 800 for C"
      expect links_in(olive, 350, "as-built") == "A A" and links_in(olive, 350, "spares") == "D D"
      expect file_names(olive.get("/units/600/as-built")) == "rocker-A.pdf side-A.pdf link-C.pdf"

      found = seek(olive, "link", "A", "as-built")
      expect ranges(found) == "100-599 rocker 2"
      expect found.json_at("revisions") == `[{"revision":"A","pieces":1000,"spare":"D"}]`
      expect seek(olive, "link", "B", "as-built").status() == 404
      kill()
      start([])
    }
  })
}

test "the chain of spares outlasts two withdrawals" {
  with_four_links(olive => {
    for label in ["C", "B"] { expect withdraw_link(olive, label).status() == 204 }
    expect link_history(olive) == "A 100, D 800 for A"
    expect links_in(olive, 700, "as-built") == "A A" and links_in(olive, 700, "spares") == "D D"
  })
}

test "a new revision with a withdrawn one's label isn't replaced by anything" {
  with_four_links(olive => {
    expect withdraw_link(olive, "A").status() == 204
    expect link_history(olive) == "B 300, C 600 for B, D 800 for C"
    expect links_in(olive, 150, "as-built") == "no_revision_in_effect no_revision_in_effect"

    expect publish(olive, "link", "A", 100).status() == 201
    expect links_in(olive, 150, "spares") == "A A"
  })
}

test "of two revisions that name a withdrawn one, only the next keeps a link" {
  with_four_links(olive => {
    expect publish(olive, "link", "X", 450, "B").status() == 201
    expect withdraw_link(olive, "B").status() == 204
    expect link_history(olive) == "A 100, X 450 for A, C 600, D 800 for C"
    expect links_in(olive, 150, "spares") == "X X" and links_in(olive, 650, "spares") == "D D"
  })
}

test "a revision that didn't replace a withdrawn one doesn't replace the one before it" {
  with_four_links(olive => {
    clear_replaces(olive, "link", "C")
    expect withdraw_link(olive, "B").status() == 204
    expect link_history(olive) == "A 100, C 600, D 800 for C"
    expect links_in(olive, 350, "as-built") == "A A" and links_in(olive, 350, "spares") == "A A"
  })
}

test "withdrawing a revision that wasn't interchangeable leaves the chain of spares broken" {
  with_four_links(olive => {
    clear_replaces(olive, "link", "B")
    expect withdraw_link(olive, "B").status() == 204
    expect link_history(olive) == "A 100, C 600, D 800 for C"
    expect links_in(olive, 150, "spares") == "A A"
    expect seek(olive, "link", "A").json_at("revisions") == `[{"revision":"A","pieces":1000}]`
  })
}

test "so does withdrawing one whose link was broken by a revision filed just before it" {
  with_four_links(olive => {
    expect publish(olive, "link", "X", 200, "A").status() == 201
    expect withdraw_link(olive, "B").status() == 204
    expect link_history(olive) == "A 100, X 200 for A, C 600, D 800 for C"
    expect links_in(olive, 150, "spares") == "X X"
  })
}

test "a fitted revision keeps its links, and gets the one of a withdrawn revision after it" {
  with_four_links(olive => {
    expect repair(olive, 150, "/side/link:1", "link", "B").status() == 201
    refused = withdraw_link(olive, "B")
    expect refused.status() == 409 and refused.text_at("error") == "revision_was_fitted"
    expect link_history(olive) == whole_chain

    expect withdraw_link(olive, "C").status() == 204
    expect link_history(olive) == "A 100, B 300 for A, D 800 for B"
    expect links_in(olive, 150, "as-repaired") == "B A" and links_in(olive, 150, "spares") == "D D"
  })
}

test "a withdrawal by service staff, or of an unknown revision, changes nothing" {
  with_four_links(olive => {
    expect withdraw_link(hire("sam", :service), "B").status() == 403
    expect withdraw_link(hire("dana", :designer), "Z").status() == 404
    expect link_history(olive) == whole_chain
  })
}

test "whatever fails while two neighbors are withdrawn at once, each goes whole or not at all" {
  set_time_limit(5m)
  with_four_links(olive => {
    (designers, labels) = ([olive, hire("dana", :designer)], ["B", "C"])
    replies = simulate(() => tasks.map_index(2, i => withdraw_link(designers[i], labels[i])))

    is_gone = labels.map(label => olive.get("/parts/link/revisions/{label}").status() == 404)
    for i, reply in replies {
      if reply.end is :status(204) { expect is_gone[i] }
    }

    expect link_history(olive) == match (is_gone[0], is_gone[1]) {
      (false, false) => whole_chain
      (true, false) => "A 100, C 600 for A, D 800 for C"
      (false, true) => "A 100, B 300 for A, D 800 for B"
      (true, true) => "A 100, D 800 for A"
    }
  })
}

test "a withdrawal and a repair at once leave the chain whole, whichever wins" {
  with_four_links(olive => {
    sam = hire("sam", :service)
    statuses = simulate(only: [], () => tasks.map_index(2, i => {
      reply = if i == 0 {
        withdraw_link(olive, "B")
      } else {
        repair(sam, 150, "/side/link:1", "link", "B")
      }

      reply.status()
    }))

    outcome = (statuses[0], statuses[1], link_history(olive))
    expect outcome == (204, 409, "A 100, C 600 for A, D 800 for C")
      or outcome == (409, 201, whole_chain)
    expect links_in(olive, 150, "spares") == "D D"
  })
}

// ## Every route

fn design_and_repair(name: Str, designer: TestClient, technician: TestClient) {
  serial = 1 + 10 * designer.get("/runs").int_at("runs.size")
  replies = [
    add_run(designer, serial, serial + 1, name),
    publish(designer, name, "A", 0, components: [line("link", "{name}-link")]),
    publish(designer, "{name}-link", "A", 0),
    publish(designer, "{name}-link", "B", 2, "A"),
    designer.put("/parts/{name}/revisions/A/effectivity", `{"from_serial":1}`),
    repair(technician, serial, "/link", "{name}-link", "B"),
    repair(technician, serial, "/link", "{name}-link", "A"),
    void(technician, serial, 2),
  ]

  expect replies.all(reply => reply.status() is 200 | 201)
}

// Everyone works for one maker, so a "customer" here is a team with a mechanism of its own.
fn set_up_team(name: Str) -> Customer {
  (admin, designer) = (hire("{name}-admin", :admin), hire("{name}-designer", :designer))
  (technician, reader) = (hire("{name}-service", :service), hire("{name}-reader", :reader))
  design_and_repair(name, designer, technician)
  Customer {
    people: [log_in("olive"), admin, designer, technician, reader],
    refused: [
      (reader, "POST PUT DELETE /* except /login /logout /me/password"),
      (
        technician,
        "POST PUT DELETE /* except /login /logout /me/password /units/:serial/repairs /units/:serial/repairs/:number/void",
      ),
      (designer, "POST /units/:serial/repairs"),
      (designer, "POST /units/:serial/repairs/:number/void"),
      (designer, "/members/*"),
    ],
  }
}

test "each route refuses strangers, and the roles that it isn't for" {
  set_time_limit(5m)
  access_test.run(with_server, set_up_team, [:shared("/*")])
}

// The search repeats its set-up many times, so this has just one person, who may use every route.
fn set_up_admin(name: Str) -> Customer {
  admin = hire(name, :admin)
  design_and_repair(name, admin, admin)
  visitor = add_member(admin, "{name}-visitor", :reader).text_at("id")
  expect admin.delete("/members/{visitor}").status() == 204
  Customer { people: [admin] }
}

test "no sequence of requests breaks a rule" (seed: request_search.Seed) {
  set_time_limit(5m)
  request_search.run(with_server, seed, set_up_admin)
}
