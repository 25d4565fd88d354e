import ./samples { Draft, PartNumber, SmallSerial, file, file_drafts, line, repair_of }
import ./swaps { Swap }

test "either search finds a revision just if it's in a swap's line-up, by the design as it is now" (
  drafts: [Draft<2>; 12],
  visits: [(PartNumber, SmallSerial); 4],
  late_drafts: [Draft<2>; 8],
) {
  var catalog = Catalog(), log = ServiceLog(), swaps = List<Swap>()
  file_drafts(edit catalog, drafts)
  for (number, contents_serial) in visits {
    part: Name = "p{number}"
    revision = catalog.history(part).in_effect(contents_serial)?.label else continue
    swap = Swap { position: "mechanism", part, revision, contents_serial }
    _ = log.record(catalog, part, swaps.size, repair_of(swap))
    swaps.push(swap)
  }

  file_drafts(edit catalog, late_drafts)
  held = swaps
    .filter(swap => swap.was_in_effect(catalog))
    .flat_map(swap => catalog.lineup(swap.part, swap.contents_serial else panic("it has one")))
  for (part, label) in catalog.contents.all().keys() {
    (expected, serials) = (held.has((part, label)), span_of(catalog, part, label))
    var up = Upward(catalog, part, serials), down = Downward { serials }
    while up.step(catalog, log) {}
    while down.step(catalog, log) {}

    expect is_held(catalog, log, up.found, part, serials) == expected
    expect is_held(catalog, log, down.found, part, serials) == expected
    expect is_in_swapped_assembly(catalog, log, part, label) == expected
  }
}

// ## Listings

fn holders_by_every_line(catalog: Catalog, part: Text, label: Text) -> Map<Text, List<Span>> {
  var listings = Listings {}
  for ((assembly, revision), contents) in catalog.contents.all().to_list() {
    serials = catalog.history(assembly).span_of(revision) else panic("it's on file")
    for each in contents.components { listings.add(each.part, assembly, serials) }
  }

  listings.holders_of(part, catalog.history(part).span_of(label) else panic("it's on file"))
}

test "an assembly is found just at the serial numbers whose line-up has the revision" (
  drafts: [Draft<3>; 24],
) {
  var catalog = Catalog()
  file_drafts(edit catalog, drafts)
  for (part, label) in catalog.contents.all().keys() {
    holders = holders_by_every_line(catalog, part, label)
    for assembly in catalog.parts.all().keys() {
      for serial in [0, 1, 2, 3, 4, 5, 6, 7, 999_999_999_999_999] {
        found = (holders.get(assembly) else []).count(span => span.start <= serial < span.end)
        expect found == Int(catalog.lineup(assembly, serial).has((part, label)))
      }
    }
  }
}

test "an assembly is found once, however many paths lead to it" {
  var catalog = Catalog()
  for level in 0..=60 {
    for side in ["a", "b"] {
      file(edit catalog, "{side}{level}", "A", 0, [
        line("a", "a{level + 1}"),
        line("b", "b{level + 1}"),
      ])
    }
  }

  expect holders_by_every_line(catalog, "a60", "A").size == 121
}
