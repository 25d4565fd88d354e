// The proof that a recall may judge many chairs by one of them.
import ./catalog { Catalog, max_pieces }
import ./finding { Finding, Sought, could_hide, shows, shows_one_of }
import ./history { Name, Serial }
import ./outline { Place, follows_outline, lines_at, opened_up, outline_of, place_of, places_in }
import ./walk { Piece, max_nesting }

// A recall can't tell the part at one of these serial numbers from the part at the other.
pub spec fn looks_alike(
  catalog: Catalog,
  sought: Sought,
  part: Text,
  a: Serial,
  b: Serial,
) -> Bool {
  (at_a, at_b) = (catalog.label_in_effect(part, a), catalog.label_in_effect(part, b))
  at_a == at_b
    or (at_a is some(one)
      and at_b is some(other)
      and not sought.has(part, one)
      and not sought.has(part, other)
      and catalog.contents.row((part, one))?.components
        == catalog.contents.row((part, other))?.components)
}

pub spec fn may_have(file_set: List<Piece>?, part: Text) -> Bool {
  file_set is not some(pieces) or pieces.any(piece => piece.slot.part == part)
}

// The finding is true of this mechanism at each of these serial numbers, if it has no repairs.
pub spec fn holds_throughout(
  catalog: Catalog,
  sought: Sought,
  mechanism: Name,
  finding: Finding,
  first: Int,
  last: Int,
) -> Bool {
  opaque

  every serial: Serial {
    every file_set: List<Piece>? {
      if first <= serial <= last and follows_outline(catalog, mechanism, serial, file_set) {
        finding.is_true_of(sought, file_set)
      }
    }
  }
}

proof fn same_outline(catalog: Catalog, a: Serial, b: Serial, places: [Place], done: Int) {
  require every place: Place {
    if opened_up(catalog, a, places, done) is not some(all) or all.has(place) {
      lines_at(catalog, a, place) == lines_at(catalog, b, place)
    }
  }

  claim opened_up(catalog, a, places, done) == opened_up(catalog, b, places, done)
  decreases max_pieces - done

  if places.get(done) is some(place)
      and places.size <= max_pieces
      and place.assemblies.size <= max_nesting {
    same_outline(catalog, a, b, places + places_in(place, lines_at(catalog, a, place)), done + 1)
  }
}

// If each part of chair `a` looks alike at `b`, then what's found in the one is true of the other.
pub proof fn same_finding(
  catalog: Catalog,
  sought: Sought,
  mechanism: Name,
  finding: Finding,
  a: Serial,
  set_a: List<Piece>?,
  b: Serial,
  set_b: List<Piece>?,
) {
  require follows_outline(catalog, mechanism, a, set_a),
    follows_outline(catalog, mechanism, b, set_b)
  require every part: Text {
    if may_have(set_a, part) { looks_alike(catalog, sought, part, a, b) }
  }

  require finding.is_true_of(sought, set_a)
  claim finding.is_true_of(sought, set_b)

  prove every place: Place {
    if may_have(set_a, place.part) { lines_at(catalog, a, place) == lines_at(catalog, b, place) }
  }

  same_outline(catalog, a, b, [Place { part: mechanism, assemblies: [] }], 0)
  prove (set_a is none) == (set_b is none)
  if set_a is some(ones) and set_b is some(others) {
    prove ones.size == others.size
    prove every i, piece in ones { place_of(piece.slot) == place_of(others[i].slot) }
    prove every piece in ones { looks_alike(catalog, sought, piece.slot.part, a, b) }
    prove every i, piece in ones {
      shows_one_of(piece, sought) == shows_one_of(others[i], sought)
    }

    prove every i, piece in ones { could_hide(piece, sought) == could_hide(others[i], sought) }
    prove ones.count(piece => shows_one_of(piece, sought))
      == others.count(piece => shows_one_of(piece, sought))
    prove every label in sought.labels {
      ones.count(piece => shows(piece, sought.part, label))
        == others.count(piece => shows(piece, sought.part, label))
    } by {
      prove every i, piece in ones {
        shows(piece, sought.part, label) == shows(others[i], sought.part, label)
      }
    }
  }
}
