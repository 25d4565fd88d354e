import ./samples { file, rocker_catalog }

// Where each stretch of rockers from 100 to `last` ends.
fn ends(catalog: Catalog, part: Text, label: Text, last: Serial = 999) -> List<Int> {
  changes = Changes(catalog, Sought(catalog, part, [label]), 100, last)
  var found = List<Int>(), serial = 100
  while serial <= last {
    end = changes.last_alike(serial, walk.as_built(catalog, "rocker", serial))
    found.push(end)
    serial = end + 1
  }

  found
}

// A side's list changes at 300, and the spring that it gains has no revision until 310.
test "a stretch ends where a list changes, a gap closes, or a revision sought starts or ends" {
  catalog = rocker_catalog()
  expect ends(catalog, "rocker", "A") == [299, 309, 999]
  expect ends(catalog, "link", "A") == [199, 299, 309, 999]
  expect ends(catalog, "link", "C") == [299, 309, 399, 499, 999]
  expect ends(catalog, "link", "C", last: 400) == [299, 309, 399, 400]
}

test "a part that the chair doesn't have ends a stretch only if the chair is too large" {
  var catalog = rocker_catalog()
  file(edit catalog, "motor", "A", 150)
  expect ends(catalog, "motor", "A") == [299, 309, 999]

  changes = Changes(catalog, Sought(catalog, "link", ["A"]), 100, 999)
  expect changes.last_alike(100, none) == 149
}
