import ./history { Revision }
import ./samples { file, rocker_catalog }
import ./walk

// A link's B replaces A and its D replaces C, but C doesn't replace B.
test "a chain stops at a break, even if later revisions are interchangeable" {
  links = rocker_catalog().history("link")
  expect newest_spare(links, each("A", "B")) == "B"
  expect newest_spare(links, each("C", "D")) == "D"
}

test "a revision that's filed between two others doesn't inherit their link" {
  var catalog = rocker_catalog()
  file(edit catalog, "link", "A2", 150)
  expect newest_spare(catalog.history("link"), "A") == "A"
  expect newest_spare(catalog.history("link"), "A2") == "A2"
}

test "a spare assembly's new parts aren't offered for a chair that has no place for them" {
  catalog = rocker_catalog()
  offered = for_pieces(catalog, walk.as_built(catalog, "side", 100))
  expect offered.map(piece => piece.slot.part) == ["side", "link"]
  expect offered.all(piece => piece.found == :revision("B"))
}

// ## The harm that a withdrawal could do

// Two revisions fit in each other's place just if both are wide, or neither is.
data Made { from_serial: u8, is_wide: Bool }

// Files them in the order given, each labeled with its index, and says only what's true of its fit.
fn honest_history(made: [Made]) -> History {
  var history = History()
  for i, Made { from_serial, is_wide } in made {
    previous = history.in_effect(from_serial)
    if previous?.from_serial == Int(from_serial) { continue }

    fits = previous is some(earlier) and made_as(made, earlier.label).is_wide == is_wide
    history.add(Revision {
      label: "{i}",
      from_serial,
      replaces: if fits { previous?.label } else { none },
    })
  }

  history
}

fn made_as(made: [Made], label: Str) -> Made {
  made[label.to_int() else panic("a label is an index")]
}

test "no withdrawal leads to a spare that doesn't fit, or takes away one that's still on file" (
  made: [Made; 8],
  is_filed_in_order: Bool,
  picks: [u8; 7],
) {
  drafts = made.sorted_by(each => if is_filed_in_order { each.from_serial } else { 0 })
  var history = honest_history(drafts)
  for pick in picks.first_items(history.revisions.size) {
    before = copy history
    history.withdraw(before.revisions[pick % before.revisions.size].label)
    for fitted in history.revisions {
      spare = made_as(drafts, newest_spare(history, fitted.label))
      expect spare.is_wide == made_as(drafts, fitted.label).is_wide
      if history.get(newest_spare(before, fitted.label)) is some(offered_before) {
        expect spare.from_serial >= offered_before.from_serial
      }
    }
  }
}
