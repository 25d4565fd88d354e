// What a recall finds in one chair's file set.
import ./catalog { Catalog }
import ./history { Name, Serial }
import ./outline { follows_outline }
import ./walk { Piece }
import ./where_used

// A gap could hide the part if it's for one of the `holders`.
pub data Sought { part: Text, labels: Set<Text>, holders: Set<Text> }

pub fn Sought.new(catalog: Catalog, part: Text, labels: [Text]) -> Sought {
  Sought { part, labels: Set.of(labels), holders: where_used.possible_holders(catalog, part) }
}

pub fn Sought.has(self, part: Text, label: Text) -> Bool { part == @part and @labels.has(label) }

fn Sought.could_be_hidden_by(self, piece: Piece) -> Bool {
  :gap(gap) = piece.found else return false
  @holders.has(piece.slot.part)
    or (gap is :repair_fitted_another_part and piece.swap is some(swap) and @holders.has(swap.part))
}

// What a recall has to go on for one chair. A mechanism with no revisions may be mistyped, so
// unlike a part with none, it isn't taken to hold nothing.
pub type Evidence = file_set(List<Piece>) | too_large | mechanism_not_on_file

// It's what a walk gives for this chair if it has no repairs.
pub spec fn Evidence.is_as_built(self, catalog: Catalog, mechanism: Name, serial: Serial) -> Bool {
  match self {
    :file_set(pieces) => follows_outline(catalog, mechanism, serial, pieces)
    :too_large => follows_outline(catalog, mechanism, serial, none)
    :mechanism_not_on_file => false
  }
}

// `quantity` is how many positions show a revision sought, and `by_label` says which they show.
pub data Finding { quantity: Int = 0, by_label: Map<Text, Int> = Map(), is_uncertain: Bool = false }

pub spec fn shows(piece: Piece, part: Text, label: Text) -> Bool {
  piece.slot.part == part and piece.found is :revision(shown) and shown == label
}

pub spec fn shows_one_of(piece: Piece, sought: Sought) -> Bool {
  piece.slot.part == sought.part and piece.found is :revision(label) and sought.labels.has(label)
}

pub spec fn could_hide(piece: Piece, sought: Sought) -> Bool {
  match piece.found {
    :revision(_) => false
    :gap(:repair_fitted_another_part) => any holder in sought.holders {
      holder == piece.slot.part or holder == piece.swap?.part
    }
    :gap(_) => sought.holders.has(piece.slot.part)
  }
}

pub spec fn Finding.is_true_of(self, sought: Sought, evidence: Evidence) -> Bool {
  opaque

  :file_set(pieces) = evidence else return @quantity == 0 and @by_label.is_empty() and @is_uncertain
  @quantity == pieces.count(piece => shows_one_of(piece, sought))
    and @is_uncertain == pieces.any(piece => could_hide(piece, sought))
    and every label in sought.labels {
      (@by_label.get(label) else 0) == pieces.count(piece => shows(piece, sought.part, label))
    }
}

pub fn Finding.new(sought: Sought, evidence: Evidence) -> Finding {
  claim result.is_true_of(sought, evidence)

  :file_set(pieces) = evidence else return Finding { is_uncertain: true }
  var finding = Finding { is_uncertain: pieces.any(piece => sought.could_be_hidden_by(piece)) }
  for at, piece in pieces {
    invariant finding.quantity == pieces[..at].count(each => shows_one_of(each, sought))
    invariant every label in sought.labels {
      (finding.by_label.get(label) else 0)
        == pieces[..at].count(each => shows(each, sought.part, label))
    }

    if piece.found is :revision(label) and sought.has(piece.slot.part, label) {
      finding.quantity += 1
      finding.by_label.increment(label)
    }
  }

  finding
}
