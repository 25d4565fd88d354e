// The reply that lists the chairs which have a revision, and what to order for them.
import json { Json }
import ./batches { Batch, Search, are_in_order, batches_of, evidence_for }
import ./finding { Evidence, Sought, could_hide, shows_one_of }
import ./history { History, Name, Serial }
import ./refusal { Refusal }
import ./spares
import ./state { State }

// `quantity` is for one chair.
pub data Range {
  first_serial: Serial,
  last_serial: Serial,
  mechanism: Name,
  quantity: Int,
  uncertain: Bool,
}

pub data RevisionTotal { revision: Text, pieces: Int, spare: Name? }

pub data Recall {
  part: Text,
  ranges: List<Range>,
  chairs: Int,
  uncertain_chairs: Int,
  revisions: List<RevisionTotal>,
}

pub Recall is Json

spec fn Range.has(self, serial: Int) -> Bool { @first_serial <= serial <= @last_serial }

spec fn Range.agrees_with(self, batch: Batch) -> Bool {
  @mechanism == batch.mechanism
    and @quantity == batch.finding.quantity
    and @uncertain == batch.finding.is_uncertain
}

spec fn Range.is_true_of(self, sought: Sought, evidence: Evidence) -> Bool {
  :file_set(pieces) = evidence else return @quantity == 0 and @uncertain
  @quantity == pieces.count(piece => shows_one_of(piece, sought))
    and @uncertain == pieces.any(piece => could_hide(piece, sought))
}

spec fn is_clear(sought: Sought, evidence: Evidence) -> Bool {
  evidence is :file_set(pieces) and every piece in pieces {
    not shows_one_of(piece, sought) and not could_hide(piece, sought)
  }
}

// They're in order, no two share a chair, and none could be joined to the next.
spec fn are_apart(ranges: [Range]) -> Bool {
  every i, range in ranges {
    range.first_serial <= range.last_serial
      and (i == 0 or not ranges[i - 1].runs_into(range))
      and every j in 0..i { ranges[j].last_serial < range.first_serial }
  }
}

spec fn pieces_in(batches: [Batch], label: Text) -> Int {
  batches.sum(batch => (batch.finding.by_label.get(label) else 0) * (batch.last - batch.first + 1))
}

pub fn Recall.new(state: State, search: Search) -> Recall {
  spec runs_are_apart = state.production.has_no_overlap()
  claim if succeeds and runs_are_apart { are_apart(result.ranges) }

  // A chair that isn't listed is safe: its own file set has nothing sought, and nowhere to hide it.
  claim if succeeds and runs_are_apart {
    every serial: Serial {
      every mechanism: Name {
        if search.covers(state, serial, mechanism)
            and not result.ranges.any(range => range.has(serial)) {
          if evidence_for(state, search.kind, mechanism, serial) returns own {
            is_clear(search.sought, own)
          }
        }
      }
    }
  }

  // Nothing is known of a chair whose mechanism isn't on file, so its owner always hears.
  claim if succeeds and runs_are_apart {
    every serial: Serial {
      every mechanism: Name {
        if search.covers(state, serial, mechanism) and not state.catalog.has_revisions(mechanism) {
          result.ranges.any(range => range.has(serial) and range.uncertain and range.quantity == 0)
        }
      }
    }
  }

  // A range says of each chair what its own file set does, and none of those chairs is clear.
  claim if succeeds and runs_are_apart {
    every range in result.ranges {
      every serial: Serial {
        if range.has(serial) {
          search.covers(state, serial, range.mechanism)
            and if evidence_for(state, search.kind, range.mechanism, serial) returns own {
              range.is_true_of(search.sought, own) and not is_clear(search.sought, own)
            }
        }
      }
    }
  }

  claim if succeeds {
    every total in result.revisions {
      total.pieces == pieces_in(batches_of(state, search), total.revision)
    }
  }

  // Nobody is told to order a revision that's being recalled.
  claim if succeeds {
    every total in result.revisions {
      total.spare is not some(spare) or not search.sought.labels.has(spare)
    }
  }

  batches = batches_of(state, search)
  prove every batch in batches {
    every own: Evidence {
      if batch.finding.is_true_of(search.sought, own) {
        is_clear(search.sought, own)
          == (batch.finding.quantity == 0 and not batch.finding.is_uncertain)
      }
    }
  }

  Recall {
    part: search.sought.part,
    ranges: ranges_of(batches),
    chairs: batches.sum(batch => if batch.finding.quantity > 0 { batch.chairs() } else { 0 }),
    uncertain_chairs: batches.sum(batch => if batch.finding.is_uncertain {
      batch.chairs()
    } else {
      0
    }),
    revisions: totals_of(state.catalog.history(search.sought.part), search.sought, batches),
  }
}

spec fn is_covered(batch: Batch, ranges: [Range]) -> Bool {
  (batch.finding.quantity == 0 and not batch.finding.is_uncertain) or any range in ranges {
    range.has(batch.first) and range.has(batch.last) and range.agrees_with(batch)
  }
}

spec fn Range.is_made_of(self, batches: [Batch]) -> Bool {
  (@quantity != 0 or @uncertain) and every serial in @first_serial..=@last_serial {
    any batch in batches { batch.first <= serial <= batch.last and @agrees_with(batch) }
  }
}

fn ranges_of(batches: [Batch]) -> List<Range> {
  claim if are_in_order(batches) { are_apart(result) }
  claim if are_in_order(batches) {
    every batch in batches { is_covered(batch, result) }
  }

  claim every range in result { range.is_made_of(batches) }

  var ranges = List<Range>()
  for at, Batch { first, last, mechanism, finding } in batches {
    invariant if are_in_order(batches) {
      are_apart(ranges)
        and every range in ranges { at > 0 and range.last_serial <= batches[at - 1].last }
    }

    (quantity, uncertain) = (finding.quantity, finding.is_uncertain)
    if quantity == 0 and not uncertain { continue }

    range = Range { first_serial: first, last_serial: last, mechanism, quantity, uncertain }
    if edit ranges.last() is some(previous) and previous.runs_into(range) {
      previous.last_serial = last
    } else {
      ranges.push(range)
    }
  }

  ranges
}

fn Range.runs_into(self, next: Range) -> Bool {
  @last_serial + 1 == next.first_serial
    and @mechanism == next.mechanism
    and @quantity == next.quantity
    and @uncertain == next.uncertain
}

fn totals_of(history: History, sought: Sought, batches: [Batch]) -> List<RevisionTotal> {
  claim if succeeds {
    result.map(total => total.revision)
      == history.revisions.map(each => each.label).filter(label => sought.labels.has(label))
  }

  claim if succeeds {
    every total in result { total.pieces == pieces_in(batches, total.revision) }
  }

  claim if succeeds {
    every total in result {
      total.spare is not some(spare) or not sought.labels.has(spare)
    }
  }

  // With thousands of pieces at each serial number, a total may not fit in an Int.
  var pieces = Map<Text, i128>()
  for at, batch in batches {
    invariant every label: Text {
      (pieces.get(label) else 0) == pieces_in(batches[..at], label)
    }

    spec earlier = pieces
    for label, quantity in batch.finding.by_label {
      invariant every each: Text {
        (pieces.get(each) else 0)
          == (earlier.get(each) else 0)
            + if _rest.has(each) {
              0
            } else {
              (batch.finding.by_label.get(each) else 0) * batch.chairs()
            }
      }

      pieces.get_or_insert(label, 0) += i128(quantity) * batch.chairs()
    }
  }

  labels = history.revisions.map(each => each.label).filter(label => sought.labels.has(label))
  labels.map(label => RevisionTotal {
    revision: label,
    pieces: Int.of(pieces.get(label) else 0) else fail Refusal.too_large,
    spare: spare_for(history, sought, label),
  })
}

fn spare_for(history: History, sought: Sought, label: Name) -> Name? {
  spare = spares.newest_spare(history, label)
  if sought.labels.has(spare) { none } else { spare }
}
