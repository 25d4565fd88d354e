import json
import tasks
import server/scenarios { Reply, TestClient, kill, start }
import ./client {
  clear_replaces, correct, file_names, hire, publish, ranges, repair, seek, summary, void,
}
import ./designs { with_gap_and_broken_chain, with_plain_rockers }

with scenarios

fn withdraw_link(designer: TestClient, label: Str) -> Reply {
  designer.delete("/parts/link/revisions/{label}")
}

// ## Revisions that a repair fitted

test "a revision stays if a repair fitted it, and a drawing stays while a revision has it" {
  with_gap_and_broken_chain(olive => {
    expect repair(olive, 150, "/link:1", "link", "B").status() == 201
    expect olive.delete("/parts/link/revisions/B").text_at("error") == "revision_was_fitted"

    url = olive.get("/parts/spring/revisions/A").text_at("drawings.0.url")
    expect olive.delete(url).text_at("error") == "drawing_in_use"
    for path in ["/parts/spring/revisions/A", url] {
      expect olive.delete(path).status() == 204
      expect olive.delete(path).status() == 404 and olive.get(path).status() == 404
    }

    expect olive.get("/parts/spring").status() == 404
    expect olive.get("/units/150/as-built").text_at("gaps.0.part") == "spring"
  })
}

test "a revision that came inside a swapped assembly stays on file, even if it's moved first" {
  with_plain_rockers(olive => {
    expect repair(olive, 150, "/side", "side", "A", 300).status() == 201
    url = olive.get("/parts/link/revisions/B").text_at("drawings.0.url")
    expect olive.delete("/parts/link/revisions/B").text_at("error") == "revision_was_fitted"

    correct(olive, "link", "B", 400)
    kill()
    start([])
    expect olive.delete("/parts/link/revisions/B").text_at("error") == "revision_was_fitted"
    expect olive.delete(url).text_at("error") == "drawing_in_use"
    expect olive.get(url).body == "drawing of link-B.pdf"
  })
}

test "a revision that's filed late stays on file while the design puts it in a swapped assembly" {
  with_plain_rockers(olive => {
    expect repair(olive, 150, "/side", "side", "A", 350).status() == 201
    expect publish(olive, "link", "X", 350).status() == 201
    expect summary(olive.get("/units/150/as-repaired"))
      == "=A /side=A /side/link:1=repair_contents_changed /side/link:2=repair_contents_changed"
    expect olive.delete("/parts/link/revisions/X").text_at("error") == "revision_was_fitted"

    correct(olive, "link", "X", 351)
    expect olive.delete("/parts/link/revisions/X").status() == 204
  })
}

test "a voided repair's mistyped contents_serial keeps a revision on file until that's moved" {
  with_plain_rockers(olive => {
    expect repair(olive, 150, "/side", "side", "A", 6500).status() == 201
    expect void(olive, 150, 1).status() == 200
    expect publish(olive, "link", "D", 2000).status() == 201
    refused = withdraw_link(olive, "D")
    expect refused.status() == 409 and refused.text_at("error") == "revision_was_fitted"

    correct(olive, "link", "D", 6501)
    expect withdraw_link(olive, "D").status() == 204
  })
}

test "a revision is either withdrawn or fitted, if both are tried at once" {
  with_gap_and_broken_chain(_ => {
    (dana, sam) = (hire("dana", :designer), hire("sam", :service))
    statuses = simulate(only: [], () => tasks.map_index(2, i => {
      reply = if i == 0 {
        dana.delete("/parts/link/revisions/D")
      } else {
        repair(sam, 150, "/link:1", "link", "D")
      }

      reply.status()
    }))

    expect statuses == [204, 409] or statuses == [409, 201]
  })
}

// ## Closing up the history

// The plain rockers, with a link D from 800 that replaces C.
fn with_four_links(scene: fn(TestClient)) {
  with_plain_rockers(olive => {
    expect publish(olive, "link", "D", 800, "C").status() == 201
    scene(olive)
  })
}

// For example, "A 100, B 300 for A", in which B replaces A.
fn link_history(member: TestClient) -> Text {
  revisions = json.decode<List<Listed>>(member.get("/parts/link").json_at("revisions"))
  revisions
    .map(each => "{each.label} {each.from_serial}{each.replaces.map(was => " for {was}") else ""}")
    .join(", ")
}

data Listed is json.Json { label: Text, from_serial: Int, replaces: Text? }

const whole_chain = "A 100, B 300 for A, C 600 for B, D 800 for C"

// For each of the two links in one of a chair's file sets, its revision or the reason for its gap.
fn links_in(member: TestClient, serial: Int, kind: Str) -> Text {
  summary(member.get("/units/{serial}/{kind}"))
    .trim_prefix("=A /side=A /side/link:1=")
    .replace("/side/link:2=", "")
}

test "the next revision replaces the one before a withdrawn one, at once and after a restart" {
  with_four_links(olive => {
    expect withdraw_link(hire("dana", :designer), "B").status() == 204
    for _ in 0..2 {
      expect link_history(olive) == "A 100, C 600 for A, D 800 for C"
      expect links_in(olive, 350, "as-built") == "A A" and links_in(olive, 350, "spares") == "D D"
      expect file_names(olive.get("/units/600/as-built")) == "rocker-A.pdf side-A.pdf link-C.pdf"

      found = seek(olive, "link", "A", "as-built")
      expect ranges(found) == "100-599 rocker 2"
      expect found.json_at("revisions") == `[{"revision":"A","pieces":1000,"spare":"D"}]`
      expect seek(olive, "link", "B", "as-built").status() == 404
      kill()
      start([])
    }
  })
}

test "the chain of spares outlasts two withdrawals" {
  with_four_links(olive => {
    for label in ["C", "B"] { expect withdraw_link(olive, label).status() == 204 }
    expect link_history(olive) == "A 100, D 800 for A"
    expect links_in(olive, 700, "as-built") == "A A" and links_in(olive, 700, "spares") == "D D"
  })
}

test "a new revision with a withdrawn one's label isn't replaced by anything" {
  with_four_links(olive => {
    expect withdraw_link(olive, "A").status() == 204
    expect link_history(olive) == "B 300, C 600 for B, D 800 for C"
    expect links_in(olive, 150, "as-built") == "no_revision_in_effect no_revision_in_effect"

    expect publish(olive, "link", "A", 100).status() == 201
    expect links_in(olive, 150, "spares") == "A A"
  })
}

test "of two revisions that name a withdrawn one, only the next keeps a link" {
  with_four_links(olive => {
    expect publish(olive, "link", "X", 450, "B").status() == 201
    expect withdraw_link(olive, "B").status() == 204
    expect link_history(olive) == "A 100, X 450 for A, C 600, D 800 for C"
    expect links_in(olive, 150, "spares") == "X X" and links_in(olive, 650, "spares") == "D D"
  })
}

test "a revision that didn't replace a withdrawn one doesn't replace the one before it" {
  with_four_links(olive => {
    clear_replaces(olive, "link", "C")
    expect withdraw_link(olive, "B").status() == 204
    expect link_history(olive) == "A 100, C 600, D 800 for C"
    expect links_in(olive, 350, "as-built") == "A A" and links_in(olive, 350, "spares") == "A A"
  })
}

test "withdrawing a revision that wasn't interchangeable leaves the chain of spares broken" {
  with_four_links(olive => {
    clear_replaces(olive, "link", "B")
    expect withdraw_link(olive, "B").status() == 204
    expect link_history(olive) == "A 100, C 600, D 800 for C"
    expect links_in(olive, 150, "spares") == "A A"
    expect seek(olive, "link", "A").json_at("revisions") == `[{"revision":"A","pieces":1000}]`
  })
}

test "so does withdrawing one whose link was broken by a revision filed just before it" {
  with_four_links(olive => {
    expect publish(olive, "link", "X", 200, "A").status() == 201
    expect withdraw_link(olive, "B").status() == 204
    expect link_history(olive) == "A 100, X 200 for A, C 600, D 800 for C"
    expect links_in(olive, 150, "spares") == "X X"
  })
}

test "the order of two withdrawals can decide the spare, and a correction puts that right" {
  (first, second, spares) = each(("X", "B", "C C"), ("B", "X", "A A"))
  with_plain_rockers(olive => {
    expect publish(olive, "link", "X", 200, "A").status() == 201
    for label in [first, second] { expect withdraw_link(olive, label).status() == 204 }
    expect links_in(olive, 150, "spares") == spares

    correct(olive, "link", "C", 600, replaces: "A")
    expect links_in(olive, 150, "spares") == "C C"
  })
}

test "a fitted revision keeps its links, and gets the one of a withdrawn revision after it" {
  with_four_links(olive => {
    expect repair(olive, 150, "/side/link:1", "link", "B").status() == 201
    refused = withdraw_link(olive, "B")
    expect refused.status() == 409 and refused.text_at("error") == "revision_was_fitted"
    expect link_history(olive) == whole_chain

    expect withdraw_link(olive, "C").status() == 204
    expect link_history(olive) == "A 100, B 300 for A, D 800 for B"
    expect links_in(olive, 150, "as-repaired") == "B A" and links_in(olive, 150, "spares") == "D D"
  })
}

test "a withdrawal by service staff, or of an unknown revision, changes nothing" {
  with_four_links(olive => {
    expect withdraw_link(hire("sam", :service), "B").status() == 403
    expect withdraw_link(hire("dana", :designer), "Z").status() == 404
    expect link_history(olive) == whole_chain
  })
}

test "whatever fails while two neighbors are withdrawn at once, each goes whole or not at all" {
  set_time_limit(5m)
  with_four_links(olive => {
    (designers, labels) = ([olive, hire("dana", :designer)], ["B", "C"])
    replies = simulate(() => tasks.map_index(2, i => withdraw_link(designers[i], labels[i])))

    is_gone = labels.map(label => olive.get("/parts/link/revisions/{label}").status() == 404)
    for i, reply in replies {
      if reply.end is :status(204) { expect is_gone[i] }
    }

    expect link_history(olive) == match (is_gone[0], is_gone[1]) {
      (false, false) => whole_chain
      (true, false) => "A 100, C 600 for A, D 800 for C"
      (false, true) => "A 100, B 300 for A, D 800 for B"
      (true, true) => "A 100, D 800 for A"
    }
  })
}

test "a withdrawal and a repair at once leave the chain whole, whichever wins" {
  with_four_links(olive => {
    sam = hire("sam", :service)
    statuses = simulate(only: [], () => tasks.map_index(2, i => {
      reply = if i == 0 {
        withdraw_link(olive, "B")
      } else {
        repair(sam, 150, "/side/link:1", "link", "B")
      }

      reply.status()
    }))

    outcome = (statuses[0], statuses[1], link_history(olive))
    expect outcome == (204, 409, "A 100, C 600 for A, D 800 for C")
      or outcome == (409, 201, whole_chain)
    expect links_in(olive, 150, "spares") == "D D"
  })
}
