import tasks
import server/scenarios { anonymous, kill, start }
import ../samples { line }
import ./client { add_run, file_names, hire, log_in, publish, with_server }
import ./designs { with_gap_and_broken_chain }

with scenarios

// ## Drawings

test "a drawing comes back byte for byte, even after a crash" {
  with_server(() => {
    dana = hire("dana", :designer)
    contents: List<u8> = [0, 255, 13, 10, 128]
    saved = dana.call_with_bytes("POST", "/drawings?name=link.dwg", contents)
    expect saved.status() == 201 and saved.int_at("size") == 5

    kill()
    start([])
    fetched = dana.get(saved.text_at("url"))
    expect fetched.bytes() == contents
    expect fetched.header("content-disposition").contains("link.dwg")
    expect anonymous().get(saved.text_at("url")).status() == 401
    expect dana.get("/drawings/unknown").status() == 404
  })
}

test "an empty drawing or an unsafe name is refused" {
  with_server(() => {
    dana = hire("dana", :designer)
    expect dana.post("/drawings?name=link.pdf", "", :text).status() == 400
    for name in ["", "..", "a%2Fb", "a%5Cb", "a%0Ab", "a".repeat(201)] {
      expect dana.post("/drawings?name={name}", "lines", :text).status() == 400
    }
  })
}

test "whatever fails, an acknowledged drawing is whole" {
  set_time_limit(5m)
  with_server(() => {
    olive = log_in("olive")
    saved = simulate(() => olive.post("/drawings?name=link.pdf", "lines", :text))
    if saved.end is :status(201) { expect olive.get(saved.text_at("url")).body == "lines" }
  })
}

// ## Revisions

test "revisions are listed in the order that they take effect, each with its own drawing" {
  with_server(() => {
    dana = hire("dana", :designer)
    expect publish(dana, "link", "B", 200, "A").status() == 201
    expect publish(dana, "link", "A", 100).status() == 201
    expect publish(dana, "side", "A", 100, components: [line("front", "link", 2)]).status() == 201

    expect dana.get("/parts/link").json_at("revisions")
      == `[{"label":"A","from_serial":100},{"label":"B","from_serial":200,"replaces":"A"}]`

    url = dana.get("/parts/link/revisions/B").text_at("drawings.0.url")
    expect dana.get(url).body == "drawing of link-B.pdf"
    expect dana.get("/parts/side/revisions/A").int_at("components.0.quantity") == 2
    expect dana.get("/parts/link/revisions/C").status() == 404
    expect dana.get("/parts/rivet").status() == 404

    first_page = dana.get("/parts?limit=1")
    expect first_page.json_at("parts") == `["link"]`
    expect dana.get("/parts?from={first_page.text_at("next")}").body == `{"parts":["side"]}`
  })
}

test "a malformed revision is refused, and nothing is saved" {
  with_server(() => {
    dana = hire("dana", :designer)
    for body in [
      `{"label":"A","from_serial":1}`,
      `{"label":"A","from_serial":-1,"components":[{"name":"a","part":"p"}]}`,
      `{"label":"A","from_serial":1,"components":[{"name":"a/b","part":"p"}]}`,
      `{"label":"A","from_serial":1,"components":[{"name":"a","part":"p","quantity":0}]}`,
      `{"label":"A","from_serial":1,"components":[{"name":"a","part":"p"},{"name":"a","part":"q"}]}`,
    ] {
      expect dana.post("/parts/side/revisions", body).status() == 400
    }

    missing = dana.post("/parts/side/revisions", `{"label":"A","from_serial":1,"drawings":["x"]}`)
    expect missing.status() == 409 and missing.text_at("error") == "no_such_drawing"
    expect dana.get("/parts").int_at("parts.size") == 0
  })
}

test "when two designers pick the same serial number, only one succeeds" {
  with_server(() => {
    designers = [hire("dana", :designer), hire("dev", :designer)]
    statuses = simulate(
      only: [],
      () => tasks.map_index(2, i => publish(designers[i], "link", "r{i}", 100).status()),
    )
    expect statuses.has(201) and statuses.has(409)
    expect designers[0].get("/parts/link").int_at("revisions.size") == 1
  })
}

test "a designer can correct a revision's serial number, or take back that it's interchangeable" {
  with_gap_and_broken_chain(_ => {
    dana = hire("dana", :designer)
    path = "/parts/link/revisions/B/effectivity"
    expect dana.put(path, `{"from_serial":300}`).text_at("error") == "serial_taken"
    expect dana.put(path.replace("B", "Z"), `{"from_serial":1}`).status() == 404
    expect dana.get("/units/150/spares").contains("link-B.pdf")

    expect dana.put(path, `{"from_serial":250}`).status() == 200
    expect dana.get("/units/249/as-built").contains("link-A.pdf")
    expect file_names(dana.get("/units/150/spares")) == "rocker-A.pdf link-A.pdf spring-A.pdf"
  })
}

// ## Runs

test "runs can touch, but can't overlap or go backward" {
  with_server(() => {
    dana = hire("dana", :designer)
    expect add_run(dana, 200, 299, "rocker").status() == 201
    expect add_run(dana, 100, 200, "glider").text_at("error") == "runs_overlap"
    expect add_run(dana, 199, 100, "glider").status() == 400
    expect add_run(dana, 100, 199, "glider").status() == 201
    expect dana.get("/runs").json_at("runs.0")
      == `{"first_serial":100,"last_serial":199,"mechanism":"glider"}`
  })
}
