// Divides the chairs that a recall covers into batches, so that a long run costs no more than a
// short one. A repaired chair is judged by the walk that makes its file set, and others by a tally.
import ./catalog { max_pieces }
import ./finding { Evidence, Finding, Sought }
import ./history { Name, Serial }
import ./production { Run }
import ./refusal { Refusal }
import ./state { State }
import ./tally { Stretch, Tallies, holds_throughout }
import ./walk { Shelf }

pub type Kind = as_built | as_repaired
pub data Search { sought: Sought, kind: Kind, first: Serial, last: Serial }

pub spec fn Search.covers(self, state: State, serial: Int, mechanism: Text) -> Bool {
  @first <= serial <= @last and state.production.has_built(serial, mechanism)
}

// README.md gives these to users.
pub data Limits { batches: Int = 1_000_000, lines: Int = 100_000_000, pieces: Int = 20_000_000 }

// Reading a repair and applying it can take as long as walking this many pieces.
const pieces_per_repair = 10

// A chair with loops, or with too many pieces, may take more lines to count. It's charged no more
// than this, so that a mistake in one mechanism doesn't use up the search's limit.
const max_lines_per_chair = 10_000

// Consecutive chairs of one run that all have the same finding.
pub data Batch { first: Serial, last: Serial, mechanism: Name, finding: Frozen<Finding> }

pub fn Batch.chairs(self) -> Int { @last - @first + 1 }

pub spec fn are_in_order(batches: [Batch]) -> Bool {
  every i, batch in batches {
    batch.first <= batch.last and every j in 0..i { batches[j].last < batch.first }
  }
}

// The finding is true of each chair's own file set, though none may have been made.
pub spec fn Batch.is_right(self, state: State, search: Search) -> Bool {
  opaque

  every serial: Serial {
    if @first <= serial <= @last {
      if evidence_for(state, search.kind, @mechanism, serial) returns own {
        @finding.is_true_of(search.sought, own)
      }
    }
  }
}

// `stretches` has each mechanism's latest, so that all its batches in that stretch share one
// finding. `tallies` isn't enough for that: it keeps no finding, and nothing for a mechanism that
// has a loop or is too large, which would be counted again for each run.
type Sweep {
  tallies: Tallies,
  stretches: Map<Name, Stretch> = Map(),
  shelf: Shelf = Shelf(),
  lines_charged: Int = 0,
  pieces_walked: Int = 0,
}

spec fn Sweep.is_ready_for(self, state: State, search: Search, next: Int) -> Bool {
  @tallies.are_ready(state.catalog, search.sought, next)
    and @tallies.last() == search.last
    and every mechanism, stretch in @stretches {
      stretch.last <= search.last
        and holds_throughout(
          state.catalog, search.sought, mechanism, stretch.finding.value, next, stretch.last,
        )
    }
}

// Returns the batches in order of serial number.
pub fn batches_of(state: State, search: Search, limits: Limits = Limits {}) -> List<Batch> {
  spec runs_are_apart = state.production.has_no_overlap()

  // Each chair that the search covers is in exactly one batch, and nothing else is in any.
  claim if succeeds and runs_are_apart {
    are_in_order(result) and every serial in search.first..=search.last {
      every mechanism: Text {
        if state.production.has_built(serial, mechanism) {
          result.any(batch => batch.first <= serial <= batch.last)
        }
      }
    }
  }

  claim if succeeds and runs_are_apart {
    every batch in result {
      every serial in batch.first..=batch.last { search.covers(state, serial, batch.mechanism) }
    }
  }

  claim if succeeds and runs_are_apart {
    every batch in result { batch.is_right(state, search) }
  }

  claim if search.first == search.last and runs_are_apart and limits == Limits {} { succeeds }

  var sweep = Sweep { tallies: Tallies(state.catalog, search.sought, search.first, search.last) }
  var batches = List<Batch>(), next: Int = search.first
  while state.production.next_built(next) is some((serial, run)) and serial <= search.last {
    invariant sweep.shelf.is_from(state.catalog)
    invariant if runs_are_apart { sweep.is_ready_for(state, search, next) }

    // No limit is reached before the first batch.
    invariant if runs_are_apart and next == search.first {
      batches.is_empty() and sweep.lines_charged == 0 and sweep.pieces_walked == 0
    }

    invariant if runs_are_apart {
      search.first <= next
        and are_in_order(batches)
        and every batch in batches { search.first <= batch.last < next }
    }

    invariant if runs_are_apart {
      every earlier in search.first..next {
        every mechanism: Text {
          if state.production.has_built(earlier, mechanism) {
            batches.any(batch => batch.first <= earlier <= batch.last)
          }
        }
      }
    }

    if batches.size >= limits.batches
        or sweep.lines_charged >= limits.lines
        or sweep.pieces_walked >= limits.pieces {
      fail Refusal.too_large
    }

    prove if runs_are_apart { sweep.is_ready_for(state, search, serial) }
    batch = sweep.batch_at(state, search, serial, run)
    next = batch.last + 1
    batches.push(batch)
  }

  batches
}

fn Sweep.batch_at(edit self, state: State, search: Search, first: Serial, run: Run) -> Batch {
  proved require @shelf.is_from(state.catalog)
  claim @shelf.is_from(state.catalog)
  claim result.first == first and result.mechanism == run.mechanism
  claim if (old self).is_ready_for(state, search, first)
      and first <= min(run.last_serial, search.last) {
    @is_ready_for(state, search, first)
      and first <= result.last <= min(run.last_serial, search.last)
      and result.is_right(state, search)
  }

  mechanism = run.mechanism
  var last = min(run.last_serial, search.last)
  if not state.catalog.has_revisions(mechanism) {
    finding = Finding(search.sought, :mechanism_not_on_file)
    return Batch { first, last, mechanism, finding: Frozen.of(finding) }
  }

  if search.kind is :as_repaired and state.service_log.next_repaired(first) is some(repaired) {
    if repaired == first {
      finding = @judge_repaired(state, search.sought, mechanism, first)
      return Batch { first, last: first, mechanism, finding: Frozen.of(finding) }
    }

    last = min(last, repaired - 1)
  }

  stretch = @stretch_at(state, search, mechanism, first)
  Batch { first, last: min(last, stretch.last), mechanism, finding: stretch.finding }
}

fn Sweep.stretch_at(
  edit self,
  state: State,
  search: Search,
  mechanism: Name,
  serial: Serial,
) -> Stretch {
  claim if (old self).is_ready_for(state, search, serial) and serial <= search.last {
    @is_ready_for(state, search, serial)
      and serial <= result.last <= search.last
      and holds_throughout(
        state.catalog, search.sought, mechanism, result.finding.value, serial, result.last,
      )
  }

  if @stretches.get(mechanism) is some(earlier) and serial <= earlier.last { return earlier }

  read_before = @tallies.lines_read
  stretch = @tallies.stretch_from(state.catalog, search.sought, mechanism, serial)
  @lines_charged += min(@tallies.lines_read - read_before, max_lines_per_chair)
  @stretches[mechanism] = stretch
  stretch
}

fn Sweep.judge_repaired(
  edit self,
  state: State,
  sought: Sought,
  mechanism: Name,
  serial: Serial,
) -> Finding {
  proved require @shelf.is_from(state.catalog)
  claim @shelf.is_from(state.catalog)
  claim identical(@tallies, old @tallies) and identical(@stretches, old @stretches)
  claim if state.catalog.has_revisions(mechanism) {
    if evidence_for(state, :as_repaired, mechanism, serial) returns own {
      result.is_true_of(sought, own)
    }
  }

  (catalog, swaps) = (state.catalog, state.service_log.swaps_in(serial))
  evidence = Evidence.file_set(
    walk.as_repaired_with_shelf(catalog, mechanism, serial, swaps, edit @shelf)
  ) catch _ {
    :too_large
  }

  @pieces_walked += if evidence is :file_set(pieces) { pieces.size } else { max_pieces }
  @pieces_walked += pieces_per_repair * state.service_log.repairs.count_under(serial)
  Finding(sought, evidence)
}

// For claims: what would be learned by asking for this one chair's file set.
pub fn evidence_for(state: State, kind: Kind, mechanism: Name, serial: Serial) -> Evidence {
  spec ignores_repairs = kind is :as_built
    or every number: Int { state.service_log.repairs.row((serial, number)) is none }
  claim (result is :mechanism_not_on_file) == not state.catalog.has_revisions(mechanism)
  claim if ignores_repairs and result is not :mechanism_not_on_file {
    result.is_as_built(state.catalog, mechanism, serial)
  }

  State { catalog, service_log, .. } = state
  if not catalog.has_revisions(mechanism) { return :mechanism_not_on_file }

  pieces = match kind {
    :as_built => walk.as_built(catalog, mechanism, serial)
    :as_repaired => walk.as_repaired(catalog, mechanism, serial, service_log.swaps_in(serial))
  } catch refusal {
    prove refusal is :too_large  // A walk has no other way to fail.
    return :too_large
  }

  :file_set(pieces)
}
