import ./samples { broken_rule }
import ./state { State }

type SmallSerial = Int where 0 <= it <= 12

test "runs agree with a list of each serial number's mechanism" (
  ends: [(SmallSerial, SmallSerial)],
) {
  var production = Production(), model = Map<Int, Text>()
  for i, (a, b) in ends {
    (first, last) = (min(a, b), max(a, b))
    run = Run { last_serial: last, mechanism: "m{i}" }
    if model.any((serial, _) => first <= serial <= last) {
      expect production.add_run(first, run) fails :runs_overlap
    } else {
      production.add_run(first, run)
      for serial in first..=last { model[serial] = "m{i}" }
    }
  }

  for serial in 0..=13 { expect production.mechanism_of(serial) == model.get(serial) }
}

// This rule is tested here because only this module can break it.
test "the store refuses runs that overlap" (first: SmallSerial, last: SmallSerial) {
  var before = State {}
  before.production.add_run(4, Run { last_serial: 7, mechanism: "rocker" })

  var after = copy before
  after.production.runs.put(first, Run { last_serial: last, mechanism: "glider" })
  broken = broken_rule(before, after, :designer)
  if first <= last and (last < 4 or first == 4 or first > 7) {
    expect broken is none
  } else {
    expect broken == "runs don't overlap"
  }
}
