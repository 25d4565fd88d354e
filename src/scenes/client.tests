// Starts the real server on a simulated network, disk and clock, and calls it. The other files in
// this folder are its tests, by subject.
import json
import server/scenarios { Reply, TestClient, anonymous, as_user }
import ../access { Role }
import ../catalog { Component }
import ../main

// ## Accounts

pub fn with_server(scene: fn()) {
  scenarios.run(main.main, settings: ["OWNER_NAME=olive", "OWNER_PASSWORD=olive password"], scene)
}

pub fn log_in(name: Str) -> TestClient {
  as_user(name)
    .with_login(anonymous().post("/login", "name={name}&password={name}+password", :form))
}

pub fn add_member(admin: TestClient, name: Str, role: Role) -> Reply {
  body = json.object().put("name", name).put("password", "{name} password").put("role", role.name)
  admin.post("/members", body.finish())
}

pub fn hire(name: Str, role: Role) -> TestClient {
  expect add_member(log_in("olive"), name, role).status() == 201
  log_in(name)
}

// ## The design

pub fn upload(designer: TestClient, name: Str) -> Text {
  designer.post("/drawings?name={name}", "drawing of {name}", :text).text_at("id")
}

// Unless it's given `drawings`, the revision has one new drawing, called PART-LABEL.pdf.
pub fn publish(
  designer: TestClient,
  part: Str,
  label: Str,
  from_serial: Int,
  replaces: Str? = none,
  components: List<Component> = [],
  drawings: List<Text>? = none,
) -> Reply {
  ids = drawings else [upload(designer, "{part}-{label}.pdf")]
  body = SentRevision { label, from_serial, replaces, drawings: ids, components }
  designer.post("/parts/{part}/revisions", json.encode(body))
}

data SentRevision is json.Json {
  label: Text,
  from_serial: Int,
  replaces: Text?,
  drawings: List<Text>,
  components: List<Component>,
}

pub fn correct(
  designer: TestClient,
  part: Str,
  label: Str,
  from_serial: Int,
  replaces: Str? = none,
) {
  body = json.encode(SentEffectivity { from_serial, replaces })
  expect designer.put("/parts/{part}/revisions/{label}/effectivity", body).status() == 200
}

data SentEffectivity is json.Json { from_serial: Int, replaces: Text? }

pub fn clear_replaces(designer: TestClient, part: Str, label: Str) {
  from_serial = designer.get("/parts/{part}/revisions/{label}").int_at("from_serial")
  correct(designer, part, label, from_serial, replaces: none)
}

pub fn add_run(designer: TestClient, first: Int, last: Int, mechanism: Str) -> Reply {
  body =
    json.object().put("first_serial", first).put("last_serial", last).put("mechanism", mechanism)
  designer.post("/runs", body.finish())
}

// ## Repairs

// `path` is the position without its leading "mechanism".
pub fn repair(
  technician: TestClient,
  serial: Int,
  path: Str,
  part: Str,
  revision: Str,
  contents_serial: Int? = none,
  note: Str? = none,
) -> Reply {
  body = SentRepair { position: "mechanism{path}", part, revision, contents_serial, note }
  technician.post("/units/{serial}/repairs", json.encode(body))
}

data SentRepair is json.Json {
  position: Text,
  part: Text,
  revision: Text,
  contents_serial: Int?,
  note: Text?,
}

pub fn void(technician: TestClient, serial: Int, number: Int, reason: Str = "a mistake") -> Reply {
  body = json.object().put("reason", reason).finish()
  technician.post("/units/{serial}/repairs/{number}/void", body)
}

// A new repair as the chair's list has it.
pub fn as_listed(recorded: Reply) -> Text {
  recorded.body.replace(`,"takes_out":` + recorded.json_at("takes_out"), "")
}

// ## File sets

pub fn file_names(file_set: Reply) -> Text {
  List.filled_by(file_set.int_at("files.size"), i => file_set.text_at("files.{i}.name")).join(" ")
}

// Lists the parts and then the gaps, as in "=A /side=B /side/link=no_revision_in_effect".
pub fn summary(file_set: Reply) -> Text {
  expect file_set.json_at("complete") == "{file_set.int_at("gaps.size") == 0}"

  var words = List<Text>()
  for (list, field) in [("parts", "revision"), ("gaps", "reason")] {
    for i in 0..file_set.int_at("{list}.size") {
      position = file_set.text_at("{list}.{i}.position")
      words.push("{position.trim_prefix("mechanism")}={file_set.text_at("{list}.{i}.{field}")}")
    }
  }

  words.join(" ")
}

// ## Recalls

pub fn seek(member: TestClient, part: Str, labels: Str, kind: Str = "as-repaired") -> Reply {
  member.get("/parts/{part}/units/{kind}?revisions={labels}")
}

// For example, "300-499 rocker 2, 700-700 rocker 0?", of which the second is uncertain.
pub fn ranges(recall: Reply) -> Text {
  each_range = List.filled_by(recall.int_at("ranges.size"), i => {
    first = recall.int_at("ranges.{i}.first_serial")
    last = recall.int_at("ranges.{i}.last_serial")
    mechanism = recall.text_at("ranges.{i}.mechanism")
    doubt = if recall.json_at("ranges.{i}.uncertain") == "true" { "?" } else { "" }
    "{first}-{last} {mechanism} {recall.int_at("ranges.{i}.quantity")}{doubt}"
  })

  each_range.join(", ")
}

// The chairs, the uncertain chairs, and the pieces of the first revision.
pub fn totals(recall: Reply) -> (Int, Int, Int) {
  (recall.int_at("chairs"), recall.int_at("uncertain_chairs"), recall.int_at("revisions.0.pieces"))
}
