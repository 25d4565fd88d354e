// The reply that lists the chairs which have a revision, and what to order for them.
import json { Json }
import ./batches { Batch, Search, batches_of }
import ./finding { Sought }
import ./history { History, Name, Serial }
import ./refusal { Refusal }
import ./spares
import ./state { State }

// `quantity` is for one chair.
pub data Range {
  first_serial: Serial,
  last_serial: Serial,
  mechanism: Text,
  quantity: Int,
  uncertain: Bool,
}

pub data RevisionTotal { revision: Text, pieces: Int, spare: Name? }

pub data Recall {
  part: Text,
  ranges: List<Range>,
  chairs: Int,
  uncertain_chairs: Int,
  revisions: List<RevisionTotal>,
}

pub Recall is Json

pub fn Recall.new(state: State, search: Search) -> Recall {
  batches = batches_of(state, search)
  Recall {
    part: search.sought.part,
    ranges: ranges_of(batches),
    chairs: batches.sum(batch => if batch.finding.quantity > 0 { batch.chairs() } else { 0 }),
    uncertain_chairs: batches.sum(batch => if batch.finding.is_uncertain {
      batch.chairs()
    } else {
      0
    }),
    revisions: totals_of(state.catalog.history(search.sought.part), search.sought, batches),
  }
}

fn ranges_of(batches: [Batch]) -> List<Range> {
  var ranges = List<Range>()
  for Batch { first, last, mechanism, finding } in batches {
    (quantity, uncertain) = (finding.quantity, finding.is_uncertain)
    if quantity == 0 and not uncertain { continue }

    range = Range { first_serial: first, last_serial: last, mechanism, quantity, uncertain }
    if edit ranges.last() is some(previous) and previous.runs_into(range) {
      previous.last_serial = last
    } else {
      ranges.push(range)
    }
  }

  ranges
}

fn Range.runs_into(self, next: Range) -> Bool {
  @last_serial + 1 == next.first_serial
    and @mechanism == next.mechanism
    and @quantity == next.quantity
    and @uncertain == next.uncertain
}

fn totals_of(history: History, sought: Sought, batches: [Batch]) -> List<RevisionTotal> {
  // With thousands of pieces at each serial number, a total may not fit in an Int.
  var pieces = Map<Text, i128>()
  for batch in batches {
    for label, quantity in batch.finding.by_label {
      pieces.get_or_insert(label, 0) += i128(quantity) * batch.chairs()
    }
  }

  labels = history.revisions.map(each => each.label).filter(label => sought.labels.has(label))
  labels.map(label => RevisionTotal {
    revision: label,
    pieces: Int.of(pieces.get(label) else 0) else fail Refusal.too_large,
    spare: spare_for(history, sought, label),
  })
}

fn spare_for(history: History, sought: Sought, label: Name) -> Name? {
  spare = spares.newest_spare(history, label)
  if sought.labels.has(spare) { none } else { spare }
}
