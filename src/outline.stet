// For proofs: the parts that a chair with no repairs is made of. It leaves out positions and
// revisions, so that chairs with different serial numbers can have the same outline.
import ./catalog { Catalog, Component, max_pieces }
import ./history { Name, Serial }
import ./walk { Piece, Slot, max_nesting }

pub spec data Place { part: Name, assemblies: List<Name> }

pub spec fn place_of(slot: Slot) -> Place {
  Place { part: slot.part, assemblies: slot.assemblies.value }
}

// It's none at a gap.
pub spec fn label_at(catalog: Catalog, serial: Serial, place: Place) -> Name? {
  if place.assemblies.has(place.part) { none } else { catalog.label_in_effect(place.part, serial) }
}

pub spec fn lines_at(catalog: Catalog, serial: Serial, place: Place) -> [Component] {
  label = label_at(catalog, serial, place) else return []
  contents = catalog.contents.row((place.part, label)) else return []
  contents.components
}

pub spec fn places_in(outer: Place, lines: [Component]) -> [Place] {
  lines.flat_map(
    line => copies(
      Place { part: line.part, assemblies: outer.assemblies + [outer.part] },
      line.quantity,
    )
  )
}

pub spec fn copies(place: Place, count: Int) -> [Place] {
  if count <= 0 { [] } else { copies(place, count - 1) + [place] }
}

// Opens up each place from `done` on. It's none if the chair is too large.
pub spec fn opened_up(catalog: Catalog, serial: Serial, places: [Place], done: Int) -> [Place]? {
  decreases max_pieces - done
  claim if result is some(all) { places.is_prefix_of(all) }

  place = places.get(done) else return places
  if places.size > max_pieces or place.assemblies.size > max_nesting { return none }

  opened_up(catalog, serial, places + places_in(place, lines_at(catalog, serial, place)), done + 1)
}

pub spec fn outline_of(catalog: Catalog, mechanism: Name, serial: Serial) -> [Place]? {
  opened_up(catalog, serial, [Place { part: mechanism, assemblies: [] }], 0)
}

pub spec fn is_as_designed(catalog: Catalog, serial: Serial, piece: Piece) -> Bool {
  piece.swap is none and match piece.found {
    :revision(label) => label_at(catalog, serial, place_of(piece.slot)) == label
    :gap(_) => label_at(catalog, serial, place_of(piece.slot)) is none
  }
}

// `file_set` is none if the chair is too large to have one.
pub spec fn follows_outline(
  catalog: Catalog,
  mechanism: Name,
  serial: Serial,
  file_set: List<Piece>?,
) -> Bool {
  opaque

  pieces = file_set else return outline_of(catalog, mechanism, serial) is none
  outline_of(catalog, mechanism, serial) is some(places)
    and places == pieces.map(piece => place_of(piece.slot))
    and every piece in pieces { is_as_designed(catalog, serial, piece) }
}
