type SmallSerial = Int where 0 <= it <= 12

test "runs agree with a list of each serial number's mechanism" (
  ends: [(SmallSerial, SmallSerial)],
) {
  var production = Production(), model = Map<Int, Text>()
  for i, (a, b) in ends {
    (first, last) = (min(a, b), max(a, b))
    run = Run { last_serial: last, mechanism: "m{i}" }
    if model.any((serial, _) => first <= serial <= last) {
      expect production.add_run(first, run) fails :runs_overlap
    } else {
      production.add_run(first, run)
      for serial in first..=last { model[serial] = "m{i}" }
    }
  }

  for serial in 0..=13 { expect production.mechanism_of(serial) == model.get(serial) }
}
