// Compares a recall with a slow one, which fetches each chair's own file set and reads it as the
// README says to.
import ./batches { Kind }
import ./catalog { Catalog }
import ./file_set { FileSet }
import ./history { Revision }
import ./production { Run }
import ./samples { file, line, mistake, repair_of, rocker_catalog }
import ./swaps { Swap }
import ./walk

// ## The slow recall

fn could_hold(catalog: Catalog, outer: Text, part: Text, above: List<Text> = []) -> Bool {
  if outer == part { return true }
  if above.has(outer) { return false }

  lines = catalog.contents.all().under(outer).values().flat_map(contents => contents.components)
  lines.any(each => could_hold(catalog, each.part, part, above + [outer]))
}

// `shown` has a label for each position that shows a revision sought.
data Chair { serial: Int, mechanism: Text, shown: List<Text>, uncertain: Bool }

fn inspect(state: State, kind: Kind, serial: Serial, part: Text, labels: [Text]) -> Chair? {
  (catalog, swaps) = (state.catalog, state.service_log.swaps_in(serial))
  mechanism = try state.production.mechanism_of(serial)
  if catalog.contents.count_under(mechanism) == 0 {
    return Chair { serial, mechanism, shown: [], uncertain: true }
  }

  pieces = match kind {
    :as_built => walk.as_built(catalog, mechanism, serial)
    :as_repaired => walk.as_repaired(catalog, mechanism, serial, swaps)
  } catch :too_large {
    return Chair { serial, mechanism, shown: [], uncertain: true }
  }

  set = FileSet(catalog, serial, pieces)
  found = set.parts.filter(entry => entry.part == part and labels.has(entry.revision))
  fitted_instead = set.gaps
    .filter(gap => gap.reason is :repair_fitted_another_part)
    .filter_map(gap => swaps.last_where(swap => swap.position == gap.position))
  uncertain = set.gaps.any(gap => could_hold(catalog, gap.part, part))
    or fitted_instead.any(swap => could_hold(catalog, swap.part, part))
  Chair { serial, mechanism, shown: found.map(entry => entry.revision), uncertain }
}

// `labels` are oldest first.
fn expect_slow_answer(
  state: State,
  kind: Kind,
  part: Text,
  labels: [Text],
  first: Serial,
  last: Serial,
) {
  var chairs = List<Chair>()
  for serial in first..=last {
    chair = inspect(state, kind, serial, part, labels) else continue
    if chair.uncertain or not chair.shown.is_empty() { chairs.push(chair) }
  }

  sought = Sought(state.catalog, part, labels.reversed())
  recall = Recall(state, Search { sought, kind, first, last })
  var listed = List<Text>()
  for i, range in recall.ranges {
    expect range.first_serial <= range.last_serial
    for serial in range.first_serial..=range.last_serial {
      listed.push("{serial} {range.mechanism} {range.quantity} {range.uncertain}")
    }

    if recall.ranges.get(i + 1) is some(next) {
      expect next
        != Range { ..range, first_serial: range.last_serial + 1, last_serial: next.last_serial }
    }
  }

  expect listed == chairs.map(it => "{it.serial} {it.mechanism} {it.shown.size} {it.uncertain}")
  expect recall.chairs == chairs.count(chair => not chair.shown.is_empty())
  expect recall.uncertain_chairs == chairs.count(chair => chair.uncertain)

  shown = chairs.flat_map(chair => chair.shown)
  expect recall.revisions.map(total => (total.revision, total.pieces))
    == labels.map(label => (label, Int(shown.count(each => each == label))))
}

// ## A generated factory

// There are few parts and serial numbers, so that they often coincide. A `u8` picks one of the
// choices that there are by then.
type PartNumber = Int where 0 <= it <= 5
type SmallSerial = Int where 0 <= it <= 11

// If all of `is_deep` are true, it lists a nest of assemblies that may make a chair too large.
data Draft { part: PartNumber, from: SmallSerial, lines: [PartNumber?; 2], is_deep: [Bool; 4] }

type Step =
  | file(Draft)
  | move(revision: u8, from: SmallSerial)
  | swap(serial: SmallSerial, position: u8, revision: u8, made_later_by: u8)
  | void(repair: u8)
  | change_run(run: u8, mechanism: PartNumber?)
  | mistype_run(run: u8)

fn add_draft(edit catalog: Catalog, draft: Draft) {
  var lines = draft.lines.filter_map(each => each).map(part => line("one", "p{part}"))
  if edit lines.get(1) is some(second) { second = line("pair", second.part, 2) }
  if not draft.is_deep.has(false) { lines.push(line("deep", "deep0")) }

  file(edit catalog, "p{draft.part}", "r{draft.from}", draft.from, lines) catch refusal {
    expect refusal is :label_taken | :serial_taken
  }
}

fn swap_a_part(edit state: State, serial: Serial, position: u8, pick: u8, made_later_by: u8) {
  mechanism = state.production.mechanism_of(serial) else return
  swaps = state.service_log.swaps_in(serial)
  pieces = walk.as_repaired(state.catalog, mechanism, serial, swaps) catch :too_large { return }
  slot = pieces[position % pieces.size].slot
  revisions = state.catalog.history(slot.part).revisions
  if revisions.is_empty() { return }

  Revision { label, from_serial, .. } = revisions[pick % revisions.size]
  contents_serial: Serial = from_serial + made_later_by % 4
  swap = Swap { position: slot.position, part: slot.part, revision: label, contents_serial }
  _ = state.service_log.record(state.catalog, mechanism, serial, repair_of(swap)) catch refusal {
    expect refusal is :no_such_position | :wrong_contents_serial | :too_large
  }
}

fn follow(edit state: State, step: Step) {
  match step {
    :file(draft) => add_draft(edit state.catalog, draft)
    :move(pick, from_serial) => {
      (part, label) = choose(state.catalog.contents.all().keys(), pick) else return
      state.catalog.correct(part, Revision { label, from_serial }) catch :serial_taken {}
    }
    :swap(serial, position, pick, later) => swap_a_part(edit state, serial, position, pick, later)
    :void(pick) => {
      (serial, number) = choose(state.service_log.repairs.all().keys(), pick) else return
      state.service_log.void(serial, number, mistake) catch :already_voided {}
    }
    :change_run(pick, mechanism) => {
      (first, run) = choose(state.production.runs.all().to_list(), pick) else return
      state.production.remove_run(first)
      if mechanism is some(part) {
        state.production.add_run(first, Run { ..run, mechanism: "p{part}" })
      }
    }
    :mistype_run(pick) => {
      (first, run) = choose(state.production.runs.all().to_list(), pick) else return
      state.production.remove_run(first)
      state.production.add_run(first, Run { ..run, mechanism: "P0" })
    }
  }
}

fn choose<T: Copy>(choices: [T], pick: u8) -> T? {
  if choices.is_empty() { none } else { choices[pick % choices.size] }
}

test "a recall agrees with each chair's own file set, whatever was filed, repaired or corrected" (
  drafts: [Draft; 20],
  runs: [(SmallSerial, Bool); 4],
  visits: [(SmallSerial, u8, u8, u8); 8],
  steps: [Step; 8],
  narrowed_to: (SmallSerial, SmallSerial),
) {
  set_time_limit(2m)
  var state = State {}, next = 0
  for i in 0..18 {
    file(edit state.catalog, "deep{i}", "A", 0, [line("in", "deep{i + 1}")])
  }

  for draft in drafts { add_draft(edit state.catalog, draft) }
  for (last_serial, is_other) in runs.sorted() + [(11, false)] {
    if last_serial < next { continue }

    state.production.add_run(next, Run { last_serial, mechanism: "p{Int(is_other)}" })
    next = last_serial + 1
  }

  for (serial, position, pick, later) in visits {
    swap_a_part(edit state, serial, position, pick, later)
  }

  for step in steps { follow(edit state, step) }

  (first, last) = (min(narrowed_to.0, narrowed_to.1), max(narrowed_to.0, narrowed_to.1))
  for (part, history) in state.catalog.parts.all().with_prefix("p").to_list() {
    labels: List<Text> = history.revisions.map(revision => revision.label)
    for kind in Kind.all {
      expect_slow_answer(state, kind, part, labels, first, last)
      for label in labels { expect_slow_answer(state, kind, part, [label], 0, 12) }
    }
  }
}

// ## Totals and spares

fn recall_links(state: State, labels: [Text], last: Serial = 999_999_999_999_999) -> Recall {
  Recall(state, Search {
    sought: Sought(state.catalog, "link", labels),
    kind: :as_built,
    first: 0,
    last,
  })
}

test "a spare that's sought is left out, and one from the middle of its chain isn't offered" {
  var state = State { catalog: rocker_catalog() }
  file(edit state.catalog, "link", "E", 600, replaces: "D")
  expect recall_links(state, ["A", "C", "D"]).revisions.map(total => total.spare else "-")
    == ["B", "E", "E"]
  expect recall_links(state, ["A", "C", "E"]).revisions.map(total => total.spare else "-")
    == ["B", "-", "-"]
}

test "a total is exact, or the search is too large" {
  var state = State {}
  file(edit state.catalog, "link", "A", 0)
  file(edit state.catalog, "chain", "A", 0, List.filled_by(10, i => line("row{i}", "link", 999)))
  state.production.add_run(0, Run { last_serial: 999_999_999_999_999, mechanism: "chain" })

  most_chairs = Int.max_value() / 9_990
  expect recall_links(state, ["A"], most_chairs - 1).revisions[0].pieces == most_chairs * 9_990
  expect recall_links(state, ["A"], most_chairs) fails :too_large
}
