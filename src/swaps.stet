// Which of the parts that were swapped into a chair are still in it.
import ./catalog { Catalog }
import ./history { Name, Serial }

// The label of each part's revision. It's frozen because every piece of an assembly refers to it.
pub type Lineup = Frozen<Map<Name, Name>>

// An assembly's revision doesn't say which revisions are inside it. So a swapped assembly has a
// `contents_serial`, and holds what the line was fitting at that serial number. `lineup` is what
// the design gave there when the repair was recorded. Earlier versions of this program saved none.
pub data Swap {
  position: Text,
  part: Name,
  revision: Name,
  contents_serial: Serial? = none,
  lineup: Lineup? = none,
}

pub fn Swap.with_lineup(self, catalog: Catalog) -> Swap {
  claim result == Swap { ..self, lineup: result.lineup }
  claim if @contents_serial is some(serial) {
    result.lineup is some(saved)
      and (every (part, label) in catalog.lineup(@part, serial) { saved.value.get(part) == label })
      and every part, label in saved.value { catalog.lineup(@part, serial).has((part, label)) }
  }

  lineup = @contents_serial.map(serial => Frozen.of(Map.of_pairs(catalog.lineup(@part, serial))))
  Swap { ..self, lineup }
}

// Whether the line was fitting this revision at `contents_serial`, by the design as it is now. If
// it wasn't, that serial number says nothing about what's inside.
pub fn Swap.was_in_effect(self, catalog: Catalog) -> Bool {
  spec revisions = catalog.history(@part).revisions
  claim result
    == (@contents_serial is some(serial) and any found in revisions {
      found.label == @revision and found.from_serial <= serial and every other in revisions {
        other.from_serial <= found.from_serial or other.from_serial > serial
      }
    })

  @contents_serial is some(serial) and catalog.history(@part).in_effect(serial)?.label == @revision
}

pub spec fn is_inside(position: [u8], assembly: [u8]) -> Bool {
  position.starts_with(assembly + "/")
}

pub spec fn is_at_or_inside(position: Str, outer: Str) -> Bool {
  position == outer or is_inside(position, outer)
}

// Whether a swap at the position `later` takes out one that was made at the position `earlier`.
pub fn takes_out(later: Str, earlier: Str) -> Bool {
  claim result == is_at_or_inside(earlier, later)

  earlier.starts_with(later) and earlier.get(later.size) is none | some('/')
}

// No later swap took this one out, either by itself or with an assembly.
pub spec fn is_still_in(swaps: [Swap], at: Int) -> Bool {
  0 <= at < swaps.size and every later in at + 1..swaps.size {
    swaps[later].position != swaps[at].position
      and not is_inside(swaps[at].position, swaps[later].position)
  }
}

// `swaps` are oldest first. Returns those that are still in the chair, by position.
pub fn still_fitted(swaps: [Swap]) -> Map<Text, Swap> {
  claim every i, swap in swaps {
    if is_still_in(swaps, i) { identical(result.get(swap.position), some(swap)) }
  }

  claim every position, swap in result {
    swap.position == position
      and any i in 0..swaps.size { identical(swaps[i], swap) and is_still_in(swaps, i) }
  }

  var fitted = Map<Text, Swap>()
  for done, swap in swaps {
    invariant every i in 0..done {
      if is_still_in(swaps[..done], i) { identical(fitted.get(swaps[i].position), some(swaps[i])) }
    }

    invariant every position, kept in fitted {
      kept.position == position
        and any i in 0..done { identical(swaps[i], kept) and is_still_in(swaps[..done], i) }
    }

    // This removes only longer positions. A swap at the same one is overwritten instead, so that it
    // keeps its place among the gaps.
    fitted.retain((position, _) => {
      position.size <= swap.position.size or not takes_out(swap.position, position)
    })

    fitted[swap.position] = swap
  }

  fitted
}
