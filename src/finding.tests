import ./history { Serial }
import ./samples { file, line, rocker_catalog }
import ./swaps { Swap }

fn find_links(catalog: Catalog, serial: Serial, swaps: [Swap] = []) -> Finding {
  pieces = walk.as_repaired(catalog, "rocker", serial, swaps)
  Finding(Sought(catalog, "link", ["A", "B"]), :file_set(pieces))
}

test "each position that shows a revision sought counts, and another part's label doesn't" {
  catalog = rocker_catalog()
  expect find_links(catalog, 100) == Finding { quantity: 2, by_label: Map.of_pairs([("A", 2)]) }
  expect find_links(catalog, 400) == Finding {}

  swap = Swap { position: "mechanism/left/link", part: "link", revision: "B" }
  expect find_links(catalog, 100, [swap])
    == Finding { quantity: 2, by_label: Map.of_pairs([("A", 1), ("B", 1)]) }
}

test "a gap makes a chair uncertain only if its part could hold the one sought" {
  var catalog = rocker_catalog()
  expect find_links(catalog, 99) == Finding { is_uncertain: true }
  expect not find_links(catalog, 300).is_uncertain  // Its springs are gaps.

  file(edit catalog, "spring", "B", 9_000, [line("link", "link")])
  expect find_links(catalog, 300) is Finding { quantity: 2, is_uncertain: true, .. }
}

test "where a repair fitted another part, either of the two could hide the one sought" {
  catalog = rocker_catalog()
  for swap in [
    Swap { position: "mechanism/left", part: "spring", revision: "A" },
    Swap { position: "mechanism/left/spring:1", part: "side", revision: "A" },
  ] {
    expect find_links(catalog, 400, [swap]) == Finding { is_uncertain: true }
  }

  neither = Swap { position: "mechanism/left/spring:1", part: "bush", revision: "A" }
  expect find_links(catalog, 400, [neither]) == Finding {}
}

test "a chair that's too large, or whose mechanism isn't on file, is uncertain" {
  sought = Sought(rocker_catalog(), "link", ["A"])
  expect Finding(sought, each(:too_large, :mechanism_not_on_file)) == Finding { is_uncertain: true }
}
