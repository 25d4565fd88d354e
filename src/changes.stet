// The serial numbers at which the design changes in a way that a recall could notice. Between them,
// one chair's walk stands for all that were built as the same mechanism.
import ./catalog { Catalog }
import ./finding { Sought }
import ./history { History, Serial }
import ./walk { Piece }

// Has just the changes that come after `first`, up to and including `last`.
pub type Changes { by_part: Map<Text, List<Serial>>, pub readonly last: Serial }
  claim every _, serials in @by_part { serials.is_sorted() }

pub fn Changes.new(catalog: Catalog, sought: Sought, first: Serial, last: Serial) -> Changes {
  var by_part = Map<Text, List<Serial>>()
  for part in catalog.parts.all().keys() {
    serials = changes_to(catalog, sought, part, first, last)
    if not serials.is_empty() { by_part[part] = serials }
  }

  Changes { by_part, last }
}

fn changes_to(
  catalog: Catalog,
  sought: Sought,
  part: Text,
  first: Serial,
  last: Serial,
) -> List<Serial> {
  claim result.is_sorted()

  revisions = catalog.history(part).revisions
  var serials = List<Serial>()
  for at, revision in revisions {
    invariant serials.is_sorted()
    invariant every serial in serials { at > 0 and serial <= revisions[at - 1].from_serial }

    if not (first < revision.from_serial <= last) { continue }

    if at == 0 or not are_alike(catalog, sought, part, revisions[at - 1].label, revision.label) {
      serials.push(revision.from_serial)
    }
  }

  serials
}

// A recall can't tell two revisions apart if neither is sought and they have the same list.
fn are_alike(catalog: Catalog, sought: Sought, part: Text, one: Text, other: Text) -> Bool {
  not sought.has(part, one)
    and not sought.has(part, other)
    and catalog.contents_of(part, one).components == catalog.contents_of(part, other).components
}

// `built` is the as-built set at `serial`. Returns the last serial number before one of its parts
// changes. If the chair is too large to have that set, any part might be one of its own.
pub fn Changes.last_alike(self, serial: Serial, built: List<Piece>?) -> Serial {
  claim min(serial, @last) <= result <= @last

  var last = @last
  if built is some(pieces) {
    for piece in pieces {
      if @by_part.get(piece.slot.part) is some(serials) { last = cut_short(serial, last, serials) }
    }
  } else {
    for _, serials in @by_part { last = cut_short(serial, last, serials) }
  }

  last
}

// Ends the stretch from `first` to `last` just before the next of these changes, which are in
// order.
fn cut_short(first: Serial, last: Serial, changes: [Serial]) -> Serial {
  next = changes.get(changes.partition_point(serial => serial <= first)) else return last
  min(last, next - 1)
}
