import json
import tasks
import server/scenarios { Reply, TestClient, anonymous, kill, start }
import ../samples { line }
import ./client { add_run, file_names, hire, log_in, publish, upload, with_server }
import ./designs { with_gap_and_broken_chain, with_plain_rockers }

with scenarios

// ## Drawings

test "a drawing comes back byte for byte, even after a crash" {
  with_server(() => {
    dana = hire("dana", :designer)
    contents: List<u8> = [0, 255, 13, 10, 128]
    saved = dana.call_with_bytes("POST", "/drawings?name=link.dwg", contents)
    expect saved.status() == 201 and saved.int_at("size") == 5

    kill()
    start([])
    fetched = dana.get(saved.text_at("url"))
    expect fetched.bytes() == contents
    expect fetched.header("content-disposition").contains("link.dwg")
    expect anonymous().get(saved.text_at("url")).status() == 401
    expect dana.get("/drawings/unknown").status() == 404
  })
}

test "an empty drawing or an unsafe name is refused" {
  with_server(() => {
    dana = hire("dana", :designer)
    expect dana.post("/drawings?name=link.pdf", "", :text).status() == 400
    for name in ["", "..", "a%2Fb", "a%5Cb", "a%0Ab", "a".repeat(201)] {
      expect dana.post("/drawings?name={name}", "lines", :text).status() == 400
    }
  })
}

test "whatever fails, an acknowledged drawing is whole" {
  set_time_limit(5m)
  with_server(() => {
    olive = log_in("olive")
    saved = simulate(() => olive.post("/drawings?name=link.pdf", "lines", :text))
    if saved.end is :status(201) { expect olive.get(saved.text_at("url")).body == "lines" }
  })
}

// ## Revisions

test "revisions are listed in the order that they take effect, each with its own drawing" {
  with_server(() => {
    dana = hire("dana", :designer)
    expect publish(dana, "link", "B", 200, "A").status() == 201
    expect publish(dana, "link", "A", 100).status() == 201
    expect publish(dana, "side", "A", 100, components: [line("front", "link", 2)]).status() == 201

    expect dana.get("/parts/link").json_at("revisions")
      == `[{"label":"A","from_serial":100},{"label":"B","from_serial":200,"replaces":"A"}]`

    url = dana.get("/parts/link/revisions/B").text_at("drawings.0.url")
    expect dana.get(url).body == "drawing of link-B.pdf"
    expect dana.get("/parts/side/revisions/A").int_at("components.0.quantity") == 2
    expect dana.get("/parts/link/revisions/C").status() == 404
    expect dana.get("/parts/rivet").status() == 404

    first_page = dana.get("/parts?limit=1")
    expect first_page.json_at("parts") == `["link"]`
    expect dana.get("/parts?from={first_page.text_at("next")}").body == `{"parts":["side"]}`
  })
}

test "a malformed revision is refused, and nothing is saved" {
  with_server(() => {
    dana = hire("dana", :designer)
    for body in [
      `{"label":"A","from_serial":1}`,
      `{"label":"A","from_serial":-1,"components":[{"name":"a","part":"p"}]}`,
      `{"label":"A","from_serial":1,"components":[{"name":"a/b","part":"p"}]}`,
      `{"label":"A","from_serial":1,"components":[{"name":"a","part":"p","quantity":0}]}`,
      `{"label":"A","from_serial":1,"components":[{"name":"a","part":"p"},{"name":"a","part":"q"}]}`,
    ] {
      expect dana.post("/parts/side/revisions", body).status() == 400
    }

    missing = dana.post("/parts/side/revisions", `{"label":"A","from_serial":1,"drawings":["x"]}`)
    expect missing.status() == 409 and missing.text_at("error") == "no_such_drawing"
    expect dana.get("/parts").int_at("parts.size") == 0
  })
}

test "a revision has up to ten different drawings, and each stays while any revision has it" {
  with_plain_rockers(olive => {
    ids = List.filled_by(11, i => upload(olive, "sheet-{i}.pdf"))
    expect publish(olive, "link", "D", 900, drawings: ids).status() == 400
    expect publish(olive, "link", "D", 900, drawings: [ids[0], ids[0]]).status() == 400
    expect publish(olive, "link", "D", 900, drawings: copy ids[..10]).status() == 201

    sheets = List.filled_by(10, i => "sheet-{i}.pdf").join(" ")
    expect file_names(olive.get("/units/950/as-built")) == "rocker-A.pdf side-A.pdf {sheets}"

    expect publish(olive, "spring", "A", 100, drawings: [ids[0]]).status() == 201
    expect olive.delete("/parts/link/revisions/D").status() == 204
    refused = olive.delete("/drawings/{ids[0]}")
    expect refused.status() == 409 and refused.text_at("error") == "drawing_in_use"
    for id in ids[1..10] { expect olive.delete("/drawings/{id}").status() == 204 }
  })
}

// This is written by hand, since a Component can't have a quantity that's over the limit.
fn publish_links(designer: TestClient, part: Str, label: Str, quantities: [Int]) -> Reply {
  lines = List.filled_by(quantities.size, i => {
    json.object().put("name", "l{i}").put("part", "link").put("quantity", quantities[i]).finish()
  })

  body = "\{\"label\":\"{label}\",\"from_serial\":900,\"components\":[{lines.join(",")}]}"
  designer.post("/parts/{part}/revisions", body)
}

test "a list has up to 500 lines and 10,000 pieces, which is too many for a chair" {
  with_plain_rockers(olive => {
    most = List.filled(10, 1_000)
    expect publish_links(olive, "strip", "A", List.filled(501, 1)).status() == 400
    expect publish_links(olive, "strip", "A", [1_001]).status() == 400
    expect publish_links(olive, "strip", "A", most + [1]).status() == 400
    expect publish_links(olive, "strip", "A", List.filled(500, 1)).status() == 201

    expect publish_links(olive, "side", "B", most).status() == 201
    for view in ["as-built", "as-repaired", "spares"] {
      refused = olive.get("/units/900/{view}")
      expect refused.status() == 409 and refused.text_at("error") == "too_large"
      expect olive.get("/units/899/{view}").json_at("complete") == "true"
    }
  })
}

test "when two designers pick the same serial number, only one succeeds" {
  with_server(() => {
    designers = [hire("dana", :designer), hire("dev", :designer)]
    statuses = simulate(
      only: [],
      () => tasks.map_index(2, i => publish(designers[i], "link", "r{i}", 100).status()),
    )
    expect statuses.has(201) and statuses.has(409)
    expect designers[0].get("/parts/link").int_at("revisions.size") == 1
  })
}

test "a designer can correct a revision's serial number, or take back that it's interchangeable" {
  with_gap_and_broken_chain(_ => {
    dana = hire("dana", :designer)
    path = "/parts/link/revisions/B/effectivity"
    expect dana.put(path, `{"from_serial":300}`).text_at("error") == "serial_taken"
    expect dana.put(path.replace("B", "Z"), `{"from_serial":1}`).status() == 404
    expect dana.get("/units/150/spares").contains("link-B.pdf")

    expect dana.put(path, `{"from_serial":250}`).status() == 200
    expect dana.get("/units/249/as-built").contains("link-A.pdf")
    expect file_names(dana.get("/units/150/spares")) == "rocker-A.pdf link-A.pdf spring-A.pdf"
  })
}

// ## Runs

test "runs can touch, but can't overlap or go backward" {
  with_server(() => {
    dana = hire("dana", :designer)
    expect add_run(dana, 200, 299, "rocker").status() == 201
    expect add_run(dana, 100, 200, "glider").text_at("error") == "runs_overlap"
    expect add_run(dana, 199, 100, "glider").status() == 400
    expect add_run(dana, 100, 199, "glider").status() == 201
    expect dana.get("/runs").json_at("runs.0")
      == `{"first_serial":100,"last_serial":199,"mechanism":"glider"}`
  })
}

test "runs are listed in order of serial number, and a page has 1 to 1,000 runs or parts" {
  with_plain_rockers(olive => {
    expect add_run(olive, 2000, 2099, "rocker").status() == 201
    expect add_run(olive, 10, 19, "rocker").status() == 201

    first = olive.get("/runs?limit=2")
    expect first.int_at("runs.size") == 2
    expect first.int_at("runs.0.first_serial") == 10 and first.int_at("runs.1.first_serial") == 100
    expect olive.get("/runs?limit=2&from={first.text_at("next")}").body
      == `{"runs":[{"first_serial":2000,"last_serial":2099,"mechanism":"rocker"}]}`

    for path in ["/runs", "/parts"] {
      expect olive.get("{path}?limit=1000").status() == 200
      for limit in [0, 1_001] { expect olive.get("{path}?limit={limit}").status() == 400 }
    }
  })
}
