import tasks
import server/scenarios { anonymous, kill, start }
import ../samples { line }
import ./client {
  add_run, clear_replaces, correct, hire, publish, ranges, repair, seek, totals, void,
}
import ./designs { with_plain_rockers, with_rockers_and_gliders }

with scenarios

const usual_three = "300-499 rocker 2, 500-549 glider 1, 560-599 rocker 2"

test "any member can find the chairs that have a revision, of a part or of the mechanism itself" {
  with_rockers_and_gliders(_ => {
    rita = hire("rita", :reader)
    for kind in ["as-built", "as-repaired"] {
      found = seek(rita, "link", "B", kind)
      expect ranges(found) == usual_three and totals(found) == (290, 0, 530)
      expect found.json_at("revisions") == `[{"revision":"B","pieces":530,"spare":"C"}]`
      expect seek(anonymous(), "link", "B", kind).status() == 401
    }

    expect seek(rita, "glider", "A").body
      == `{"part":"glider","ranges":[{"first_serial":500,"last_serial":549,"mechanism":"glider",`
        + `"quantity":1,"uncertain":false}],"chairs":50,"uncertain_chairs":0,`
        + `"revisions":[{"revision":"A","pieces":50}]}`
  })
}

test "a malformed recall gets 400, and otherwise one for something that isn't on file gets 404" {
  with_rockers_and_gliders(olive => {
    for part in ["link", "hinge", "no%20name"] {
      expect olive.get("/parts/{part}/units/as-repaired").status() == 400
      for labels in ["", "B,", ",B", "A,,B", "B,B", "Z,Z", "A&revisions=B"] {
        expect seek(olive, part, labels).status() == 400
      }

      for serial in ["", "x", "-1", "1.5", "1000000000000000"] {
        expect seek(olive, part, "B&first_serial={serial}").status() == 400
        expect seek(olive, part, "B&last_serial={serial}").status() == 400
      }

      expect seek(olive, part, "B&first_serial=500&last_serial=499").status() == 400
    }

    for labels in ["B,Z", "b", "B,no%20name"] { expect seek(olive, "link", labels).status() == 404 }
    for part in ["hinge", "no%20name"] { expect seek(olive, part, "A").status() == 404 }

    too_long_for_a_key = "x".repeat(9_000)
    expect seek(olive, "link", too_long_for_a_key).status() == 404
  })
}

test "a recall may seek several revisions between two serial numbers, and offers none of them" {
  with_rockers_and_gliders(olive => {
    older = seek(olive, "link", "B,A&first_serial=250&last_serial=520")
    expect ranges(older) == "250-499 rocker 2, 500-520 glider 1" and totals(older) == (271, 0, 100)
    expect older.json_at("revisions")
      == `[{"revision":"A","pieces":100,"spare":"C"},{"revision":"B","pieces":421,"spare":"C"}]`

    newer = seek(olive, "link", "B,C")
    expect totals(newer) == (690, 0, 530)
    expect newer.json_at("revisions")
      == `[{"revision":"B","pieces":530},{"revision":"C","pieces":800}]`

    unbuilt = seek(olive, "link", "B&first_serial=550&last_serial=559")
    expect unbuilt.json_at("ranges") == "[]" and totals(unbuilt) == (0, 0, 0)
    expect unbuilt.text_at("revisions.0.spare") == "C"

    clear_replaces(olive, "link", "C")
    expect seek(olive, "link", "B").json_at("revisions") == `[{"revision":"B","pieces":530}]`
    expect seek(olive, "link", "A").text_at("revisions.0.spare") == "B"
  })
}

test "a recall follows repairs and voidings, and leaves out repaired chairs that are in no run" {
  with_rockers_and_gliders(olive => {
    replies = [
      repair(olive, 150, "/side/link:1", "link", "B"),
      repair(olive, 310, "/side/link:1", "link", "C"),
      repair(olive, 320, "/side/link:1", "link", "C"),
      repair(olive, 320, "/side/link:2", "link", "C"),
      repair(olive, 330, "/spring", "spring", "A"),
    ]
    expect replies.all(reply => reply.status() == 201)

    rest = "500-549 glider 1, 560-599 rocker 2"
    repaired = seek(olive, "link", "B")
    expect ranges(repaired)
      == "150-150 rocker 1, 300-309 rocker 2, 310-310 rocker 1, 311-319 rocker 2, "
        + "321-499 rocker 2, {rest}"
    expect totals(repaired) == (290, 0, 528)
    expect ranges(seek(olive, "link", "B", "as-built")) == usual_three

    expect void(olive, 310, 1).status() == 200
    for _ in 0..2 {
      voided = seek(olive, "link", "B")
      expect ranges(voided) == "150-150 rocker 1, 300-319 rocker 2, 321-499 rocker 2, {rest}"
      expect totals(voided) == (290, 0, 529)
      kill()
      start([])
    }

    expect olive.delete("/runs/100").status() == 204
    fewer = seek(olive, "link", "B")
    expect ranges(fewer) == "400-499 rocker 2, {rest}" and totals(fewer) == (190, 0, 330)
  })
}

test "a recall looks inside a swapped assembly, and is uncertain once the design disagrees with it" {
  with_rockers_and_gliders(olive => {
    expect repair(olive, 700, "/side", "side", "A", 590).status() == 201
    expect repair(olive, 350, "/side", "side", "A", 600).status() == 201
    earlier = "300-349 rocker 2, 351-499 rocker 2, 500-549 glider 1"
    expect ranges(seek(olive, "link", "B")) == "{earlier}, 560-599 rocker 2, 700-700 rocker 2"

    correct(olive, "link", "C", 580, replaces: "B")
    found = seek(olive, "link", "B")
    expect ranges(found) == "{earlier}, 560-579 rocker 2, 700-700 rocker 0?"
    expect totals(found) == (269, 1, 488)
    expect ranges(seek(olive, "spring", "A")) == "100-499 rocker 1, 560-999 rocker 1"
  })
}

test "a recall covers the longest run" {
  with_rockers_and_gliders(olive => {
    expect add_run(olive, 1000, 999_999_999_999_999, "glider").status() == 201
    found = seek(olive, "link", "C")
    expect ranges(found) == "600-999 rocker 2, 1000-999999999999999 glider 1"
    expect totals(found) == (999_999_999_999_400, 0, 999_999_999_999_800)
  })
}

// Link B goes into chair 150, and then out of chair 599, so there are never just 529 pieces.
test "a recall shows one moment, while repairs are being recorded" {
  with_rockers_and_gliders(olive => {
    sam = hire("sam", :service)
    replies = simulate(only: [], () => tasks.map_index(2, i => {
      if i == 0 { return seek(olive, "link", "B") }

      expect repair(sam, 150, "/side/link:1", "link", "B").status() == 201
      repair(sam, 599, "/side/link:1", "link", "C")
    }))

    expect totals(replies[0]) is (290, 0, 530) | (291, 0, 531) | (291, 0, 530)
    expect totals(seek(olive, "link", "B")) == (291, 0, 530)
  })
}

// ## Uncertain chairs

test "a recall is uncertain of a gap only if it could hide the part" {
  with_rockers_and_gliders(olive => {
    replies = [
      publish(olive, "arm", "A", 2000, none, [line("link", "link")]),
      publish(olive, "glider", "B", 540, none, [line("link", "link"), line("arm", "arm")]),
      publish(olive, "rocker", "B", 450, none, [line("side", "side"), line("motor", "motor")]),
    ]
    expect replies.all(reply => reply.status() == 201)

    found = seek(olive, "link", "B", "as-built")
    expect ranges(found)
      == "300-499 rocker 2, 500-539 glider 1, 540-549 glider 1?, 560-599 rocker 2"
    expect totals(found) == (290, 10, 530)
    expect ranges(seek(olive, "spring", "A", "as-built")) == "100-449 rocker 1"
  })
}

test "a recall is uncertain of a chair whose repair the design no longer has a place for" {
  with_rockers_and_gliders(olive => {
    replies = [
      repair(olive, 800, "/side/link:1", "link", "B"),
      repair(olive, 900, "/side/link:1", "link", "B"),
      publish(olive, "side", "B", 750, none, [line("link", "spring", 2)]),
      publish(olive, "side", "C", 850),
    ]
    expect replies.all(reply => reply.status() == 201)

    found = seek(olive, "link", "B&first_serial=600")
    expect ranges(found) == "800-800 rocker 0?, 900-900 rocker 0?" and totals(found) == (0, 2, 0)
    expect ranges(seek(olive, "link", "B&first_serial=600", "as-built")) == ""
  })
}

test "a recall is uncertain of a chair that's too large, and goes on" {
  with_rockers_and_gliders(olive => {
    replies = [
      publish(olive, "strip", "A", 100, none, [line("spring", "spring", 1_000)]),
      publish(olive, "rocker", "B", 900, none, [line("side", "side"), line("strip", "strip", 11)]),
    ]
    expect replies.all(reply => reply.status() == 201)

    found = seek(olive, "link", "C")
    expect ranges(found) == "600-899 rocker 2, 900-999 rocker 0?"
    expect totals(found) == (300, 100, 600)

    expect add_run(olive, 1000, 1009, "glider").status() == 201
    expect ranges(seek(olive, "glider", "A"))
      == "500-549 glider 1, 900-999 rocker 0?, 1000-1009 glider 1"
  })
}

test "a recall is uncertain of a run whose mechanism was mistyped, until that's put right" {
  with_plain_rockers(olive => {
    expect add_run(olive, 1000, 1099, "Rocker").status() == 201
    for kind in ["as-built", "as-repaired"] {
      found = seek(olive, "link", "C", kind)
      expect ranges(found) == "600-999 rocker 2, 1000-1099 Rocker 0?"
      expect totals(found) == (400, 100, 800)
      expect ranges(seek(olive, "link", "C&first_serial=1050&last_serial=1200", kind))
        == "1050-1099 Rocker 0?"
    }

    expect olive.delete("/runs/1000").status() == 204
    expect add_run(olive, 1000, 1099, "rocker").status() == 201
    found = seek(olive, "link", "C")
    expect ranges(found) == "600-1099 rocker 2" and totals(found) == (500, 0, 1_000)
  })
}

test "a recall is uncertain of a mechanism just while it has no revision on file" {
  with_plain_rockers(olive => {
    expect add_run(olive, 1000, 1099, "stool").status() == 201
    expect ranges(seek(olive, "link", "B")) == "300-599 rocker 2, 1000-1099 stool 0?"

    expect publish(olive, "stool", "A", 1050, none, [line("motor", "motor")]).status() == 201
    expect ranges(seek(olive, "link", "B")) == "300-599 rocker 2"

    expect olive.delete("/parts/stool/revisions/A").status() == 204
    for _ in 0..2 {
      expect ranges(seek(olive, "link", "B")) == "300-599 rocker 2, 1000-1099 stool 0?"
      kill()
      start([])
    }
  })
}
