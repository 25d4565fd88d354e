import ./samples { file, line }

test "a possible holder may go through revisions that were never in effect together, or a circle" {
  var catalog = Catalog()
  file(edit catalog, "rocker", "A", 0, [line("side", "side")])
  file(edit catalog, "rocker", "B", 100, [line("motor", "motor")])
  file(edit catalog, "side", "A", 200, [line("link", "link"), line("rocker", "rocker")])
  expect possible_holders(catalog, "link").keys().sorted() == ["link", "rocker", "side"]
  expect possible_holders(catalog, "hinge").keys() == ["hinge"]
}
