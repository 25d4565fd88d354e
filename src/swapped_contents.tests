import ./samples { file, line }
import ./service_log { Repair }
import ./swaps { Swap }

// There are few parts and serial numbers, so that lists often share parts or go round in a circle.
type PartNumber = Int where 0 <= it <= 5
type SmallSerial = Int where 0 <= it <= 7

data Draft { part: PartNumber, from: SmallSerial, lines: [PartNumber?; 2] }

fn file_all(edit catalog: Catalog, drafts: [Draft]) {
  for Draft { part, from, lines } in drafts {
    if catalog.contents.has(("p{part}", "r{from}")) { continue }

    listed = lines.filter_map(each => each)
    components = List.filled_by(listed.size, i => line("line{i}", "p{listed[i]}"))
    file(edit catalog, "p{part}", "r{from}", from, components)
  }
}

test "either search finds a revision just if it's in a swap's line-up, by the design as it is now" (
  drafts: [Draft; 12],
  visits: [(PartNumber, SmallSerial); 4],
  late_drafts: [Draft; 8],
) {
  var catalog = Catalog(), log = ServiceLog(), swaps = List<Swap>()
  file_all(edit catalog, drafts)
  for (number, contents_serial) in visits {
    part: Name = "p{number}"
    revision = catalog.history(part).in_effect(contents_serial)?.label else continue
    swap = Swap { position: "mechanism", part, revision, contents_serial }
    repair = Repair { swap, note: "", recorded_by: "sam", recorded_at: Moment.epoch() }
    _ = log.record(catalog, part, swaps.size, repair)
    swaps.push(swap)
  }

  file_all(edit catalog, late_drafts)
  held = swaps
    .filter(swap => swap.was_in_effect(catalog))
    .flat_map(swap => catalog.lineup(swap.part, swap.contents_serial else panic("it has one")))
  for (part, label) in catalog.contents.all().keys() {
    (expected, serials) = (held.has((part, label)), span_of(catalog, part, label))
    var up = Upward(catalog, part, serials), down = Downward { serials }
    while up.step(catalog, log) {}
    while down.step(catalog, log) {}

    expect is_held(catalog, log, up.found, part, serials) == expected
    expect is_held(catalog, log, down.found, part, serials) == expected
    expect has(catalog, log, part, label) == expected
  }
}
