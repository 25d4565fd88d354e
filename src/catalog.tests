import server/saved_state
import ./access { Role }
import ./state { State }

// This rule is tested here because only this module can break it.
test "a revision's drawings have to be on file" {
  var before = State {}
  before.catalog.add_drawing("used", Drawing {
    name: "cam.pdf",
    file: attachments.fake_file("cam"),
  })

  before.catalog.contents.insert(("cam", "A"), Contents { drawings: ["used"], components: [] })

  var after = copy before, tx = saved_state.fake_tx("dana", Moment.epoch(), Role.designer.level)
  if each(true, false) {
    after.catalog.drawings.remove("used")
  } else {
    after.catalog.contents.insert(("cam", "B"), Contents { drawings: ["missing"], components: [] })
  }

  saved_state.run_rules(before, after, edit tx)
  expect tx.broken_rule is some(rule) and "{rule.text()}" == "a revision's drawings are on file"
}
