import ./samples { rocker_catalog }

test "a chair has at most 1,000 repairs, whatever other chairs have" {
  catalog = rocker_catalog()
  swap = Swap { position: "mechanism", part: "link", revision: "B" }
  repair = Repair { swap, note: "", recorded_by: "sam", recorded_at: Moment.epoch() }
  var log = ServiceLog()
  for number in 1..1_000 { log.repairs.insert((100, number), repair) }

  expect log.record(catalog, "link", 100, repair) == 1_000
  expect log.record(catalog, "link", 100, repair) fails :too_many_repairs
  expect log.record(catalog, "link", 101, repair) == 1
}
