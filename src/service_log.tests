import ./fitted { has_fitted }
import ./samples { broken_by, file, line, mistake, repair_of, rocker_catalog }
import ./state { State }

test "a chair has at most 1,000 repairs, whatever other chairs have" {
  catalog = rocker_catalog()
  swap = Swap { position: "mechanism", part: "link", revision: "B" }
  repair = repair_of(swap)
  var log = ServiceLog()
  for number in 1..1_000 { log.repairs.insert((100, number), repair) }

  expect log.record(catalog, "link", 100, repair) == 1_000
  expect log.record(catalog, "link", 100, repair) fails :too_many_repairs
  expect log.record(catalog, "link", 101, repair) == 1
}

fn fit(
  edit log: ServiceLog,
  catalog: Catalog,
  path: Str,
  part: Name,
  revision: Name,
  contents_serial: Serial? = none,
) {
  swap = Swap { position: "mechanism{path}", part, revision, contents_serial }
  _ = log.record(catalog, "frame", 0, repair_of(swap))
}

fn piece_count(log: ServiceLog, catalog: Catalog) -> Int {
  walk.as_repaired(catalog, "frame", 0, log.swaps_in(0)).size
}

// A frame has two sides. Side A holds one strip, and side B holds 99.
fn frame_catalog() -> Catalog {
  var catalog = Catalog()
  file(edit catalog, "frame", "A", 0, [line("side", "side", 2)])
  file(edit catalog, "side", "A", 0, [line("strip", "strip")])
  file(edit catalog, "side", "B", 10, [line("strip", "strip", 99)])
  file(edit catalog, "strip", "A", 0)
  catalog
}

test "a swap may take a chair to 10,000 pieces, and no further" {
  var catalog = frame_catalog(), log = ServiceLog()
  file(edit catalog, "strip", "B", 10, [line("rivet", "rivet", 99)])
  file(edit catalog, "strip", "C", 20, [line("rivet", "rivet", 96)])
  file(edit catalog, "strip", "D", 30, [line("rivet", "rivet", 97)])
  fit(edit log, catalog, "/side:1", "side", "B", 10)
  fit(edit log, catalog, "/side:2/strip", "strip", "C", 20)
  expect fit(edit log, catalog, "/side:2/strip", "strip", "D", 30) fails :too_large
  expect piece_count(log, catalog) == 10_000 and log.swaps_in(0).size == 2
}

test "a swap can't put a piece inside more than 20 assemblies" {
  var catalog = frame_catalog(), log = ServiceLog()
  file(edit catalog, "strip", "B", 20, [line("inner", "p3")])
  for i in 3..=20 {
    file(edit catalog, "p{i}", "A", 0, [line("inner", "p{i + 1}")])
  }

  expect fit(edit log, catalog, "/side:1/strip", "strip", "B", 20) fails :too_large
}

test "a chair that's already too large can be put right, one swap at a time" {
  var catalog = frame_catalog(), log = ServiceLog()
  catalog.withdraw("strip", "A")  // so that the swapped sides' strips follow the design
  for side in 1..=2 { fit(edit log, catalog, "/side:{side}", "side", "B", 10) }

  file(edit catalog, "strip", "B", 10, [line("rivet", "rivet", 101)])
  for side in 1..=2 {
    expect piece_count(log, catalog) fails :too_large
    fit(edit log, catalog, "/side:{side}", "side", "A", 0)
  }

  expect piece_count(log, catalog) == 5
}

test "a position has to be spelled as the file sets spell it" {
  var log = ServiceLog()
  numbered = each("/side", "/side:", "/side:0", "/side:3", "/side:01", "/side:+1", "/side:1/")
  expect fit(edit log, frame_catalog(), numbered, "side", "A", 0) fails :no_such_position

  path = each("s/side:1/strip", "/side:1/strip:1", "/side:1//strip", "/side:1/strip/strip")
  expect fit(edit log, frame_catalog(), path, "strip", "A") fails :no_such_position
}

test "a late revision is found in the one swapped assembly that holds it, among many that don't" {
  var catalog = frame_catalog(), log = ServiceLog()
  for serial in 10..=40 { fit(edit log, catalog, "/side:1", "side", "B", serial) }

  file(edit catalog, "strip", "B", 20, [line("rivet", "rivet")])
  file(edit catalog, "strip", "C", 21)
  file(edit catalog, "rivet", "before", 0)
  file(edit catalog, "rivet", "inside", 15)
  file(edit catalog, "rivet", "after", 21)
  expect has_fitted(catalog, log, "rivet", "inside")
  expect not has_fitted(catalog, log, "rivet", each("before", "after"))
}

test "a late revision counts as fitted just if it's in effect at the swap's contents_serial" {
  var catalog = frame_catalog(), log = ServiceLog()
  fit(edit log, catalog, "/side:1", "side", "B", 20)
  for serial in 19..=21 { file(edit catalog, "strip", "from-{serial}", serial) }

  expect has_fitted(catalog, log, "strip", "from-20")
  expect not has_fitted(catalog, log, "strip", each("from-19", "from-21"))
}

// ## Voiding

test "a voided repair still counts toward the chair's 1,000" {
  catalog = frame_catalog()
  var log = ServiceLog()
  fit(edit log, catalog, "/side:1/strip", "strip", "A")
  (_, repair) = log.repairs_to(0)[0]
  for number in 2..=1_000 { log.repairs.insert((0, number), repair) }

  log.void(0, 1_000, mistake)
  expect fit(edit log, catalog, "/side:1/strip", "strip", "A") fails :too_many_repairs
}

test "a repair can be voided even if the chair becomes too large, or is already" {
  var catalog = frame_catalog(), log = ServiceLog()
  file(edit catalog, "strip", "B", 5)
  fit(edit log, catalog, "/side:1/strip", "strip", "B")
  fit(edit log, catalog, "", "frame", "A", 5)
  catalog.withdraw("strip", "A")
  file(edit catalog, "strip", "late", 0, [line("row", "row", 100)])
  file(edit catalog, "row", "A", 0, [line("rivet", "rivet", 100)])
  expect piece_count(log, catalog) == 5

  for number in [2, 1] {
    log.void(0, number, mistake)
    expect piece_count(log, catalog) fails :too_large
  }
}

// ## The store's rules that only this module can break

// The log has two repairs, of which the first is voided.
fn repaired_state() -> State {
  var state = State { catalog: frame_catalog() }
  for side in 1..=2 {
    fit(edit state.service_log, state.catalog, "/side:{side}", "side", "B", 10)
  }

  state.service_log.void(0, 1, mistake)
  state
}

test "the store keeps what a swapped assembly held" {
  before = repaired_state()
  expect broken_by(before, :service, state => state.service_log.brought_in.remove(("strip", "A")))
    == "a repair is never edited or removed"
}

test "the store keeps a voiding and its repair, and takes none for a repair that's yet to come" {
  (before, another) = (repaired_state(), Voiding { ..mistake, by: "sue" })
  expect broken_by(before, :service, state => state.service_log.voidings.remove((0, 1)))
    == "a voiding is never edited or removed"
  expect broken_by(before, :service, state => state.service_log.voidings.put((0, 1), another))
    == "a voiding is never edited or removed"
  expect broken_by(before, :service, state => state.service_log.repairs.remove((0, 1)))
    == "a repair is never edited or removed"
  expect broken_by(before, :service, state => state.service_log.voidings.insert((0, 3), mistake))
    == "only a recorded repair is voided"
}
