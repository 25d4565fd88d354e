// The serial numbers at which the design changes in a way that a recall could notice. Between them,
// one chair's walk stands for all that were built as the same mechanism.
part proofs/changes

import ./alike { holds_throughout, looks_alike, may_have, same_finding }
import ./catalog { Catalog }
import ./finding { Finding, Sought }
import ./history { History, Name, Serial }
import ./outline { follows_outline }
import ./walk { Piece }

// Has just the changes that come after `first`, up to and including `last`.
pub type Changes { by_part: Map<Text, List<Serial>>, pub readonly last: Serial }
  claim every _, serials in @by_part { serials.is_sorted() }

// None of `changes` comes after `serial` and by `later`.
spec fn has_none_between(changes: [Serial], serial: Int, later: Int) -> Bool {
  every change in changes { change <= serial or later < change }
}

spec fn misses_nothing(
  catalog: Catalog,
  sought: Sought,
  part: Text,
  first: Serial,
  last: Serial,
  changes: [Serial],
) -> Bool {
  every serial: Serial {
    if first < serial <= last {
      changes.has(serial) or looks_alike(catalog, sought, part, serial - 1, serial)
    }
  }
}

pub spec fn Changes.are_complete(self, catalog: Catalog, sought: Sought, first: Serial) -> Bool {
  opaque

  every part: Text {
    misses_nothing(catalog, sought, part, first, @last, @by_part.get(part) else [])
  }
}

pub fn Changes.new(catalog: Catalog, sought: Sought, first: Serial, last: Serial) -> Changes {
  claim result.last == last and result.are_complete(catalog, sought, first)

  parts = catalog.parts.all().keys()
  var by_part = Map<Text, List<Serial>>()
  for at, part in parts {
    invariant every i in 0..at {
      misses_nothing(catalog, sought, parts[i], first, last, by_part.get(parts[i]) else [])
    }

    serials = changes_to(catalog, sought, part, first, last)
    if not serials.is_empty() { by_part[part] = serials }
  }

  Changes { by_part, last }
}

fn changes_to(
  catalog: Catalog,
  sought: Sought,
  part: Text,
  first: Serial,
  last: Serial,
) -> List<Serial> {
  claim result.is_sorted()
  claim misses_nothing(catalog, sought, part, first, last, result)

  revisions = catalog.history(part).revisions
  var serials = List<Serial>()
  for at, revision in revisions {
    invariant every serial in serials { at > 0 and serial <= revisions[at - 1].from_serial }
    invariant every i in 0..at {
      spec serial = revisions[i].from_serial
      if first < serial <= last {
        serials.has(serial) or looks_alike(catalog, sought, part, serial - 1, serial)
      }
    }

    if not (first < revision.from_serial <= last) { continue }

    prove catalog.label_in_effect(part, revision.from_serial) == revision.label
    prove if at > 0 {
      catalog.label_in_effect(part, revision.from_serial - 1) == revisions[at - 1].label
    }

    if at == 0 or not are_alike(catalog, sought, part, revisions[at - 1].label, revision.label) {
      serials.push(revision.from_serial)
    }
  }

  prove every serial: Serial {
    if serial > 0 and revisions.all(each => each.from_serial != serial) {
      catalog.label_in_effect(part, serial - 1) == catalog.label_in_effect(part, serial)
    }
  }

  serials
}

// A recall can't tell two revisions apart if neither is sought and they have the same list.
fn are_alike(catalog: Catalog, sought: Sought, part: Text, one: Text, other: Text) -> Bool {
  not sought.has(part, one)
    and not sought.has(part, other)
    and catalog.contents_of(part, one).components == catalog.contents_of(part, other).components
}

pub spec fn Changes.leave_alone(self, built: List<Piece>?, serial: Serial, last: Serial) -> Bool {
  every part, serials in @by_part {
    if may_have(built, part) { has_none_between(serials, serial, last) }
  }
}

// `built` is the as-built set at `serial`. Returns the last serial number before one of its parts
// changes. If the chair is too large to have that set, any part might be one of its own.
pub fn Changes.last_alike(self, serial: Serial, built: List<Piece>?) -> Serial {
  claim min(serial, @last) <= result <= @last
  claim @leave_alone(built, serial, result)

  var last = @last
  if built is some(pieces) {
    for piece in pieces {
      if @by_part.get(piece.slot.part) is some(serials) { last = cut_short(serial, last, serials) }
    }
  } else {
    for _, serials in @by_part { last = cut_short(serial, last, serials) }
  }

  last
}

// Ends the stretch from `first` to `last` just before the next of these changes, which are in
// order.
fn cut_short(first: Serial, last: Serial, changes: [Serial]) -> Serial {
  claim min(first, last) <= result <= last
  claim if changes.is_sorted() { has_none_between(changes, first, result) }

  next = changes.get(changes.partition_point(serial => serial <= first)) else return last
  min(last, next - 1)
}
