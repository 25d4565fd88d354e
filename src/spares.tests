import ./samples { file, rocker_catalog }
import ./walk

// A link's B replaces A and its D replaces C, but C doesn't replace B.
test "a chain stops at a break, even if later revisions are interchangeable" {
  links = rocker_catalog().history("link")
  expect newest_spare(links, each("A", "B")) == "B"
  expect newest_spare(links, each("C", "D")) == "D"
}

test "a revision that's filed between two others doesn't inherit their link" {
  var catalog = rocker_catalog()
  file(edit catalog, "link", "A2", 150)
  expect newest_spare(catalog.history("link"), "A") == "A"
  expect newest_spare(catalog.history("link"), "A2") == "A2"
}

test "a spare assembly's new parts aren't offered for a chair that has no place for them" {
  catalog = rocker_catalog()
  offered = for_pieces(catalog, walk.as_built(catalog, "side", 100))
  expect offered.map(piece => piece.slot.part) == ["side", "link"]
  expect offered.all(piece => piece.found == :revision("B"))
}
