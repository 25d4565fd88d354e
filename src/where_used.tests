import ./samples { Draft, file, file_drafts, line }

fn holders_by_every_line(catalog: Catalog, part: Text, label: Text) -> Map<Text, List<Span>> {
  var listings = Listings()
  for ((assembly, revision), contents) in catalog.contents.all().to_list() {
    serials = catalog.history(assembly).span_of(revision) else panic("it's on file")
    for each in contents.components { listings.add(each.part, assembly, serials) }
  }

  listings.holders_of(part, catalog.history(part).span_of(label) else panic("it's on file"))
}

test "an assembly is found just at the serial numbers whose line-up has the revision" (
  drafts: [Draft<3>; 24],
) {
  var catalog = Catalog()
  file_drafts(edit catalog, drafts)
  for (part, label) in catalog.contents.all().keys() {
    holders = holders_by_every_line(catalog, part, label)
    for assembly in catalog.parts.all().keys() {
      for serial in [0, 1, 2, 3, 4, 5, 6, 7, 999_999_999_999_999] {
        found = (holders.get(assembly) else []).count(span => span.start <= serial < span.end)
        expect found == Int(catalog.lineup(assembly, serial).has((part, label)))
      }
    }
  }
}

test "an assembly is found once, however many paths lead to it" {
  var catalog = Catalog()
  for level in 0..=60 {
    for side in ["a", "b"] {
      file(edit catalog, "{side}{level}", "A", 0, [
        line("a", "a{level + 1}"),
        line("b", "b{level + 1}"),
      ])
    }
  }

  expect holders_by_every_line(catalog, "a60", "A").size == 121
}

test "a possible holder may go through revisions that were never in effect together, or a circle" {
  var catalog = Catalog()
  file(edit catalog, "rocker", "A", 0, [line("side", "side")])
  file(edit catalog, "rocker", "B", 100, [line("motor", "motor")])
  file(edit catalog, "side", "A", 200, [line("link", "link"), line("rocker", "rocker")])
  expect possible_holders(catalog, "link").keys().sorted() == ["link", "rocker", "side"]
  expect possible_holders(catalog, "hinge").keys() == ["hinge"]
}
