fn revision(label: Name, from_serial: Serial, replaces: Name? = none) -> Revision {
  Revision { label, from_serial, replaces }
}

fn history_of(revisions: [Revision]) -> History {
  var history = History()
  for each in revisions { history.add(each) }
  history
}

test "a revision is in effect from its own serial number until the next one's" {
  history = history_of([revision("B", 200), revision("A", 100)])
  expect history.in_effect(99) is none
  expect history.in_effect(each(100, 199))?.label == "A"
  expect history.in_effect(each(200, 999_999_999_999_999))?.label == "B"
}

expect History().in_effect(0) is none
expect history_of([revision("A", 1), revision("A", 2)]) fails :label_taken
expect history_of([revision("A", 1), revision("B", 1)]) fails :serial_taken

test "a revision can only replace the one just before it" {
  var history = history_of([revision("B", 20, "A"), revision("C", 30, "B")])
  expect history.add(revision("D", 40, each("A", "B", "D"))) fails :not_the_previous_revision
  expect history.add(revision("A", 10, each("A", "C"))) fails :not_the_previous_revision
}

test "a withdrawal clears a link from an earlier revision too" {
  var history = history_of([revision("A", 10, "B"), revision("B", 20, "A"), revision("C", 30, "B")])
  history.withdraw("B")
  expect history.revisions.value == [revision("A", 10), revision("C", 30, "A")]
}

test "the earliest revision doesn't pass on its link to one that isn't on file" {
  var history = history_of([revision("B", 20, "A"), revision("C", 30, "B")])
  history.withdraw("B")
  expect history.revisions.value == [revision("C", 30)]
}

test "withdrawing a revision that was filed between two others gives back their link" {
  var history = history_of([revision("A", 10), revision("B", 20, "A"), revision("X", 15)])
  history.withdraw("X")
  expect history.revisions.value == [revision("A", 10), revision("B", 20, "A")]
}

test "a part has at most 500 revisions" {
  var history = history_of(List.filled_by(500, i => revision("r{i}", i)))
  expect history.add(revision("last", 500)) fails :too_many_revisions
}

test "a name is safe in a path" {
  expect is_name(each("LK-10.a_2", "a".repeat(40)))
  expect not is_name(each("", "..", "a/b", "a:1", "a b", "é", "a".repeat(41)))
}
