import ./samples { broken_rule, rocker_catalog }
import ./state { State }

// These rules are tested here because only this module can break them.
test "a revision's drawings have to be on file" {
  var before = State {}
  before.catalog.add_drawing("used", Drawing {
    name: "cam.pdf",
    file: attachments.fake_file("cam"),
  })

  before.catalog.contents.insert(("cam", "A"), Contents { drawings: ["used"], components: [] })

  var after = copy before
  if each(true, false) {
    after.catalog.drawings.remove("used")
  } else {
    after.catalog.contents.insert(("cam", "B"), Contents { drawings: ["missing"], components: [] })
  }

  expect broken_rule(before, after, :designer) == "a revision's drawings are on file"
}

test "a history and the contents can't go separate ways" {
  before = State { catalog: rocker_catalog() }
  var after = copy before
  match each(0..4) {
    0 => after.catalog.contents.remove(("link", "D"))
    1 => after.catalog.contents.insert(("link", "E"), Contents { drawings: [], components: [] })
    2 => after.catalog.parts.remove("link")
    else => after.catalog.parts.put("cam", before.catalog.history("link"))
  }

  expect broken_rule(before, after, :designer)
    == "a history lists just the revisions that have contents"
}
