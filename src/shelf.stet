// The same walk, for a search that makes thousands of them. Most of a walk's time goes on looking
// up rows in the store, so this one remembers what it has read.
part of walk

// `plain` has revisions that list nothing. Lists aren't kept, since they could fill the memory.
pub type Shelf { histories: Map<Name, History> = Map(), plain: Set<(Name, Name)> = Set() }

pub spec fn Shelf.is_from(self, catalog: Catalog) -> Bool {
  (every part, history in @histories { identical(history, catalog.history(part)) })
    and every (part, label) in @plain {
      catalog.contents.row((part, label)) is some(contents) and contents.components.is_empty()
    }
}

pub fn Shelf.new() -> Shelf {
  claim every catalog: Catalog { result.is_from(catalog) }

  Shelf {}
}

pub fn as_repaired_with_shelf(
  catalog: Catalog,
  mechanism: Name,
  serial: Serial,
  swaps: [Swap],
  edit shelf: Shelf,
) -> List<Piece> {
  proved require shelf.is_from(catalog)
  claim same as as_repaired except [shelf]
  claim shelf.is_from(catalog)

  fitted = still_fitted(swaps)
  walked = walk_with_shelf(catalog, mechanism, serial, fitted, edit shelf)
  unlisted = unlisted_repairs(fitted, walked, serial)
  walked + unlisted
}

fn walk_with_shelf(
  catalog: Catalog,
  mechanism: Name,
  serial: Serial,
  fitted: Map<Text, Swap>,
  edit shelf: Shelf,
) -> List<Piece> {
  proved require shelf.is_from(catalog)
  claim same as walk except [shelf]
  claim shelf.is_from(catalog)

  var slots: List<Slot> = [top_slot(mechanism, serial)], pieces = List<Piece>()
  while slots.get(pieces.size) is some(slot) {
    invariant shelf.is_from(catalog)

    if slots.size > max_pieces or slot.assemblies.size > max_nesting { fail Refusal.too_large }

    history = shelf.histories.get_or_insert_by(slot.part, () => catalog.history(slot.part))
    piece = fill(catalog, history, slot, fitted)
    inner = slots_in_with_shelf(catalog, piece, edit shelf)
    slots.append(inner)
    pieces.push(piece)
  }

  pieces
}

fn slots_in_with_shelf(catalog: Catalog, piece: Piece, edit shelf: Shelf) -> List<Slot> {
  proved require shelf.is_from(catalog)
  claim same as slots_in except [shelf]
  claim shelf.is_from(catalog)

  :revision(label) = piece.found else return []
  if shelf.plain.has((piece.slot.part, label)) { return [] }

  inner = slots_in(catalog, piece)
  if inner.is_empty() { shelf.plain.add((piece.slot.part, label)) }
  inner
}
