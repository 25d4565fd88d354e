import ./samples { Draft, PartNumber, SmallSerial, file_drafts, repair_of }
import ./swaps { Swap }

test "either search finds a revision just if it's in a swap's line-up, by the design as it is now" (
  drafts: [Draft<2>; 12],
  visits: [(PartNumber, SmallSerial); 4],
  late_drafts: [Draft<2>; 8],
) {
  var catalog = Catalog(), log = ServiceLog(), swaps = List<Swap>()
  file_drafts(edit catalog, drafts)
  for (number, contents_serial) in visits {
    part: Name = "p{number}"
    revision = catalog.history(part).in_effect(contents_serial)?.label else continue
    swap = Swap { position: "mechanism", part, revision, contents_serial }
    _ = log.record(catalog, part, swaps.size, repair_of(swap))
    swaps.push(swap)
  }

  file_drafts(edit catalog, late_drafts)
  held = swaps
    .filter(swap => swap.was_in_effect(catalog))
    .flat_map(swap => catalog.lineup(swap.part, swap.contents_serial else panic("it has one")))
  for (part, label) in catalog.contents.all().keys() {
    (expected, serials) = (held.has((part, label)), span_of(catalog, part, label))
    var up = Upward(catalog, part, serials), down = Downward { serials }
    while up.step(catalog, log) {}
    while down.step(catalog, log) {}

    expect is_held(catalog, log, up.found, part, serials) == expected
    expect is_held(catalog, log, down.found, part, serials) == expected
    expect has(catalog, log, part, label) == expected
  }
}
