import ./samples { file, line, repair_of, rocker_catalog }
import ./swaps { Swap }

// Link B is in effect from 200 to 399, and chair 150 was given one. Bare sides are sold too.
fn factory() -> State {
  var state = State { catalog: rocker_catalog() }
  state.production.add_run(100, Run { last_serial: 219, mechanism: "rocker" })
  state.production.add_run(220, Run { last_serial: 229, mechanism: "side" })
  state.production.add_run(240, Run { last_serial: 299, mechanism: "rocker" })

  swap = Swap { position: "mechanism/left/link", part: "link", revision: "B" }
  _ = state.service_log.record(state.catalog, "rocker", 150, repair_of(swap))
  state
}

fn seek_link_b(
  state: State,
  kind: Kind,
  first: Serial = 0,
  last: Serial = 999,
  limits: Limits = Limits {},
) -> Text {
  search = Search { sought: Sought(state.catalog, "link", ["B"]), kind, first, last }
  batches = batches_of(state, search, limits)
  batches.map(batch => "{batch.first}-{batch.last}={batch.finding.quantity}").join(" ")
}

test "a batch ends with its run, the search or the design, and a repaired chair has its own" {
  state = factory()
  expect seek_link_b(state, :as_built) == "100-199=0 200-219=2 220-229=1 240-299=2"
  expect seek_link_b(state, :as_repaired, 120, 210) == "120-149=0 150-150=1 151-199=0 200-210=2"
  expect seek_link_b(state, :as_repaired, 230, 239) == ""
}

test "a search is refused if it has too many batches" {
  _ = seek_link_b(factory(), :as_built, limits: Limits { batches: 4 })
  expect seek_link_b(factory(), :as_built, limits: Limits { batches: 3 }) fails :too_large
}

// A rocker has 2 lines and its sides 1 between them, before and after the link changes. A bare side
// has 1.
test "a search is refused once it has read too many lines, and a stretch counts only once" {
  (kind, lines) = (each(Kind.all), 3 + 3 + 1)
  _ = seek_link_b(factory(), kind, limits: Limits { lines: lines + 1 })
  expect seek_link_b(factory(), kind, limits: Limits { lines }) fails :too_large
}

test "a chair never counts as more than 10,000 lines, however many loops it has" {
  var state = factory()
  for i in 0..12 {
    file(edit state.catalog, "p{i}", "A", 0, List.filled_by(12, j => line("line{j}", "p{j}")))
  }

  search = Search {
    sought: Sought(state.catalog, "link", ["A"]),
    kind: :as_built,
    first: 100,
    last: 100,
  }

  var sweep = Sweep { tallies: Tallies(state.catalog, search.sought, 100, 100) }
  expect sweep.stretch_at(state, search, "p0", 100).finding.value == Finding { is_uncertain: true }
  expect sweep.lines_charged == 10_000
}

// A rocker has 5 pieces, and its repair counts as 10.
test "a search is refused once it has walked too many pieces, which are repaired chairs' alone" {
  _ = seek_link_b(factory(), :as_built, limits: Limits { pieces: 1 })
  _ = seek_link_b(factory(), :as_repaired, limits: Limits { pieces: 5 + 10 + 1 })
  expect seek_link_b(factory(), :as_repaired, limits: Limits { pieces: 5 + 10 }) fails :too_large
}

test "a repaired chair that's too large counts as 10,000 pieces, but can be searched by itself" {
  var state = factory()
  file(edit state.catalog, "strip", "A", 0, [line("link", "link", 1_000)])
  file(edit state.catalog, "rocker", "B", 150, [line("strip", "strip", 10)])
  limits = Limits { pieces: 10_000 }
  expect seek_link_b(state, :as_repaired, 150, 200, limits) fails :too_large
  expect seek_link_b(state, :as_built, 150, 200, limits) == "150-199=0 200-200=0"
  expect seek_link_b(state, each(Kind.all), 150, 150, limits) == "150-150=0"
}
