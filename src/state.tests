// These tests break each rule in `State.rules` on purpose. The routes never do, so nothing else
// would notice if a rule were weakened or removed.
import server/attachments
import ./access { Role }
import ./catalog { Contents, Drawing }
import ./history { Revision }
import ./production { Run }
import ./samples { broken_by, file, mistake, repair_of, rocker_catalog }
import ./swaps { Swap }

fn add_drawing(edit state: State, id: Str, contents: Str) {
  state.catalog.add_drawing(id, Drawing { name: "a.pdf", file: attachments.fake_file(contents) })
}

fn add_cam(edit state: State, drawing: Str) {
  add_drawing(edit state, drawing, "cam")
  contents = Contents { drawings: [drawing], components: [] }
  state.catalog.publish("cam", Revision { label: "A", from_serial: 0 }, contents)
}

// Fits link D by itself, and spring A inside a side.
fn add_repair(edit state: State) {
  for swap in [
    Swap { position: "mechanism/left/link", part: "link", revision: "D" },
    Swap { position: "mechanism/right", part: "side", revision: "B", contents_serial: 310 },
  ] {
    _ = state.service_log.record(state.catalog, "rocker", 100, repair_of(swap))
  }
}

fn void_repair(edit state: State) { state.service_log.void(100, 1, mistake) }

// The design puts link "late" inside the swapped side, though it was filed after the repair.
fn repaired_state() -> State {
  var state = State { catalog: rocker_catalog() }
  add_drawing(edit state, "unused", "lines")
  add_repair(edit state)
  file(edit state.catalog, "link", "late", 305)
  state
}

test "each role changes only its own tables" {
  (before, role) = (repaired_state(), each(Role.all))
  design_rule: Text? = if role is :reader | :service {
    "only a designer changes the design"
  } else {
    none
  }

  expect broken_by(before, role, state => add_drawing(edit state, "new", "lines")) == design_rule
  expect broken_by(before, role, state => add_cam(edit state, "new")) == design_rule
  expect broken_by(before, role, state => state.catalog.correct("link", Revision {
    label: "A",
    from_serial: 0,
  })) == design_rule

  expect broken_by(before, role, state => state.production.add_run(1, Run {
    last_serial: 2,
    mechanism: "rocker",
  })) == design_rule

  repair_rule: Text? = if role is :reader | :designer {
    "only service staff record repairs"
  } else {
    none
  }

  expect broken_by(before, role, state => add_repair(edit state)) == repair_rule
  expect broken_by(before, role, state => void_repair(edit state)) == repair_rule
}

test "what's published can't be edited" {
  redrawn = broken_by(repaired_state(), :owner, state => {
    state.catalog.remove_drawing("unused")
    add_drawing(edit state, "unused", "other lines")
  })

  expect redrawn == "a drawing is never edited"

  relisted = broken_by(repaired_state(), :owner, state => {
    state.catalog.withdraw("rocker", "A")
    file(edit state.catalog, "rocker", "A", 100)
  })

  expect relisted == "a revision keeps its drawings and its list"
}

test "a withdrawal can't leave a link to the withdrawn revision" {
  left_behind = broken_by(repaired_state(), :owner, state => {
    state.catalog.withdraw("link", "A")
    state.catalog.correct("link", Revision { label: "B", from_serial: 200, replaces: "A" })
  })

  expect left_behind == "nothing replaces a withdrawn revision"
}

test "a repair stays, and so does the revision that it fitted" {
  expect broken_by(repaired_state(), :owner, state => { state.service_log = ServiceLog() })
    == "a repair is never edited or removed"

  (part, label) = each(("link", "D"), ("spring", "A"), ("link", "late"))
  expect broken_by(repaired_state(), :owner, state => state.catalog.withdraw(part, label))
    == "a revision that a repair fitted is on file"
}

test "a repair can't change the design" {
  both = broken_by(repaired_state(), :owner, state => {
    add_repair(edit state)
    file(edit state.catalog, "link", "E", 600)
  })

  expect both == "a repair leaves the design alone"
}

test "a voiding can't change the design" {
  both = broken_by(repaired_state(), :owner, state => {
    void_repair(edit state)
    file(edit state.catalog, "link", "E", 600)
  })

  expect both == "a repair leaves the design alone"
}
