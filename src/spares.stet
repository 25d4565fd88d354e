// The newest spare that would fit each position of a chair.
import ./catalog { Catalog }
import ./history { History, Name, Revision }
import ./walk { Piece }

// Each revision after `start`, up to and including `end`, can replace the one just before it.
spec fn is_unbroken(revisions: [Revision], start: Int, end: Int) -> Bool {
  0 <= start <= end < revisions.size
    and every i in start..end { revisions[i + 1].replaces == revisions[i].label }
}

// Returns where the chain that begins at `start` ends, which may be `start` itself.
fn chain_end(revisions: [Revision], start: Size) -> Size {
  require start < revisions.size
  claim is_unbroken(revisions, start, result)
  claim every newer in result + 1..revisions.size { not is_unbroken(revisions, start, newer) }

  // Nobody is sent a part from beyond a revision that its designer didn't call interchangeable.
  claim every i in start + 1..revisions.size {
    if revisions[i].replaces is none { result < i }
  }

  var end = start
  while revisions.get(end + 1) is some(next) and next.replaces == revisions[end].label { end += 1 }

  end
}

pub fn newest_spare(history: History, fitted: Name) -> Name {
  claim any start in 0..history.revisions.size {
    history.revisions[start].label == fitted
      and result == history.revisions[chain_end(history.revisions, start)].label
  }

  // Whoever looks up the two labels finds an unbroken chain between them, and no longer one.
  spec revisions = history.revisions
  claim every start in 0..revisions.size {
    every end in 0..revisions.size {
      if revisions[start].label == fitted and revisions[end].label == result {
        is_unbroken(revisions, start, end) and not is_unbroken(revisions, start, end + 1)
      }
    }
  }

  start = history.find(fitted) else panic("a revision that's in a chair is on file")
  history.revisions[chain_end(history.revisions, start)].label
}

// `fitted` is the chair as it is now. A spare assembly isn't opened up, since the parts inside it
// might not fit this chair by themselves.
pub fn for_pieces(catalog: Catalog, fitted: [Piece]) -> List<Piece> {
  claim result.size == fitted.size
  claim every i, piece in fitted {
    result[i].slot == piece.slot and match piece.found {
      :revision(label) =>
        result[i].found == :revision(newest_spare(catalog.history(piece.slot.part), label))
      :gap(_) => result[i].found == piece.found
    }
  }

  fitted.map(piece => match piece.found {
    :revision(label) => Piece {
      ..piece,
      found: :revision(newest_spare(catalog.history(piece.slot.part), label)),
    }
    :gap(_) => piece
  })
}
