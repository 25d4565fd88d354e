import ./samples { file, line, rocker_catalog }

// Where each stretch of rockers from 100 to `last` ends.
fn ends(catalog: Catalog, part: Text, label: Text, last: Serial = 999) -> List<Int> {
  sought = Sought(catalog, part, [label])
  var tallies = Tallies(catalog, sought, 100, last), found = List<Int>(), serial = 100
  while serial <= last {
    end = tallies.stretch_from(catalog, sought, "rocker", serial).last
    found.push(end)
    serial = end + 1
  }

  found
}

// A side's list changes at 300, and the spring that it gains has no revision until 310.
test "a stretch ends where a list changes, a gap closes, or a revision sought starts or ends" {
  catalog = rocker_catalog()
  expect ends(catalog, "rocker", "A") == [299, 309, 999]
  expect ends(catalog, "link", "A") == [199, 299, 309, 999]
  expect ends(catalog, "link", "C") == [299, 309, 399, 499, 999]
  expect ends(catalog, "link", "C", last: 400) == [299, 309, 399, 400]
}

test "a part that the chair doesn't have ends no stretch, even if the chair is too large" {
  var catalog = rocker_catalog()
  file(edit catalog, "motor", "A", 150)
  expect ends(catalog, "motor", "A") == [299, 309, 999]

  file(edit catalog, "strip", "A", 0, [line("rivet", "rivet", 1_000)])
  file(edit catalog, "rocker", "B", 120, [line("strip", "strip", 10)])
  expect ends(catalog, "motor", "A") == [119, 999]
}

// Seeks link A in each of these mechanisms in turn, and returns the findings and the lines read.
fn find_links(catalog: Catalog, mechanisms: [Name]) -> (Text, Int) {
  sought = Sought(catalog, "link", ["A"])
  var tallies = Tallies(catalog, sought, 100, 100), found = List<Text>()
  for mechanism in mechanisms {
    finding = tallies.stretch_from(catalog, sought, mechanism, 100).finding
    found.push("{finding.quantity}{if finding.is_uncertain { "?" } else { "" }}")
  }

  (found.join(" "), tallies.lines_read)
}

test "an assembly that mechanisms share is read once, and a chair may have 10,000 pieces" {
  var catalog = rocker_catalog()
  file(edit catalog, "strip", "A", 0, [line("link", "link", 100)])
  file(edit catalog, "full", "A", 0, [line("strip", "strip", 99)])
  file(edit catalog, "over", "A", 0, [line("strip", "strip", 99), line("extra", "link")])
  expect find_links(catalog, ["full", "over"]) == ("9900 0?", 1 + 1 + 2)
}

test "an assembly may fit in one mechanism, and be too deep in another" {
  var catalog = rocker_catalog()
  for i in 0..19 {
    file(edit catalog, "p{i}", "A", 0, [line("in", if i < 18 { "p{i + 1}" } else { "rocker" })])
  }

  expect find_links(catalog, ["p1", "p0", "p1"]).0 == "2 0? 2"
}

test "a loop is cut in a different place in each mechanism that enters it at another" {
  var catalog = rocker_catalog()
  file(edit catalog, "egg", "A", 0, [line("link", "link"), line("hen", "hen", 2)])
  file(edit catalog, "hen", "A", 0, [line("link", "link", 10), line("egg", "egg")])
  file(edit catalog, "coop", "A", 0, [line("hen", "hen")])
  expect find_links(catalog, ["egg", "coop", "hen"]).0 == "21? 11? 11?"
}
