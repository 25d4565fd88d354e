// The serial numbers at which each part changes in a way that a recall could notice.
import ./catalog { Catalog }
import ./finding { Sought }
import ./history { History, Name, Serial }

// A recall can't tell the part at one of these serial numbers from the part at the other.
pub spec fn looks_alike(
  catalog: Catalog,
  sought: Sought,
  part: Text,
  a: Serial,
  b: Serial,
) -> Bool {
  (at_a, at_b) = (catalog.label_in_effect(part, a), catalog.label_in_effect(part, b))
  at_a == at_b
    or (at_a is some(one)
      and at_b is some(other)
      and not sought.has(part, one)
      and not sought.has(part, other)
      and catalog.contents.row((part, one))?.components
        == catalog.contents.row((part, other))?.components)
}

// Has just the changes that come after `first`, up to and including `last`.
pub type Changes {
  by_part: Map<Text, List<Serial>>,
  pub readonly first: Serial,
  pub readonly last: Serial,
}
  claim every _, serials in @by_part { serials.is_sorted() }

// None of `changes` comes after `serial` and by `later`.
spec fn has_none_between(changes: [Serial], serial: Int, later: Int) -> Bool {
  every change in changes { change <= serial or later < change }
}

spec fn misses_nothing(
  catalog: Catalog,
  sought: Sought,
  part: Text,
  first: Serial,
  last: Serial,
  changes: [Serial],
) -> Bool {
  every serial: Serial {
    if first < serial <= last {
      changes.has(serial) or looks_alike(catalog, sought, part, serial - 1, serial)
    }
  }
}

pub spec fn Changes.are_complete(self, catalog: Catalog, sought: Sought) -> Bool {
  opaque

  every part: Text {
    misses_nothing(catalog, sought, part, @first, @last, @by_part.get(part) else [])
  }
}

pub fn Changes.new(catalog: Catalog, sought: Sought, first: Serial, last: Serial) -> Changes {
  claim result.first == first and result.last == last and result.are_complete(catalog, sought)

  parts = catalog.parts.all().keys()
  var by_part = Map<Text, List<Serial>>()
  for at, part in parts {
    invariant every i in 0..at {
      misses_nothing(catalog, sought, parts[i], first, last, by_part.get(parts[i]) else [])
    }

    serials = changes_to(catalog, sought, part, first, last)
    if not serials.is_empty() { by_part[part] = serials }
  }

  Changes { by_part, first, last }
}

fn changes_to(
  catalog: Catalog,
  sought: Sought,
  part: Text,
  first: Serial,
  last: Serial,
) -> List<Serial> {
  claim result.is_sorted()
  claim misses_nothing(catalog, sought, part, first, last, result)

  revisions = catalog.history(part).revisions
  var serials = List<Serial>()
  for at, revision in revisions {
    invariant every serial in serials { at > 0 and serial <= revisions[at - 1].from_serial }
    invariant every i in 0..at {
      spec serial = revisions[i].from_serial
      if first < serial <= last {
        serials.has(serial) or looks_alike(catalog, sought, part, serial - 1, serial)
      }
    }

    if not (first < revision.from_serial <= last) { continue }

    prove catalog.label_in_effect(part, revision.from_serial) == revision.label
    prove if at > 0 {
      catalog.label_in_effect(part, revision.from_serial - 1) == revisions[at - 1].label
    }

    if at == 0 or not are_alike(catalog, sought, part, revisions[at - 1].label, revision.label) {
      serials.push(revision.from_serial)
    }
  }

  // Nothing changes at a serial number where no revision starts.
  prove every serial: Serial {
    if serial > 0 and revisions.all(each => each.from_serial != serial) {
      catalog.label_in_effect(part, serial - 1) == catalog.label_in_effect(part, serial)
    }
  }

  serials
}

// A recall can't tell two revisions apart if neither is sought and they have the same list.
fn are_alike(catalog: Catalog, sought: Sought, part: Text, one: Text, other: Text) -> Bool {
  not sought.has(part, one)
    and not sought.has(part, other)
    and catalog.contents_of(part, one).components == catalog.contents_of(part, other).components
}

// The last serial number, from this one on, before the part next changes.
pub fn Changes.last_alike(self, part: Text, serial: Serial) -> Serial {
  claim min(serial, @last) <= result <= @last
  claim has_none_between(@by_part.get(part) else [], serial, result)

  changes = @by_part.get(part) else return @last
  next = changes.get(changes.partition_point(change => change <= serial)) else return @last
  min(@last, next - 1)
}

pub proof fn stays_alike(
  changes: Changes,
  catalog: Catalog,
  sought: Sought,
  part: Text,
  serial: Serial,
  later: Serial,
) {
  require changes.are_complete(catalog, sought)
  require changes.first <= serial <= later <= changes.last_alike(part, serial)
  claim looks_alike(catalog, sought, part, serial, later)
  decreases later

  if serial < later {
    stays_alike(changes, catalog, sought, part, serial, later - 1)
  }
}
