import ./samples { file, line, rocker_catalog }

// For example, "=A /left=A /left/link=no_revision_in_effect".
fn summary(pieces: [Piece]) -> Text {
  words = pieces.map(piece => {
    position = piece.slot.position.trim_prefix("mechanism")
    match piece.found {
      :revision(label) => "{position}={label}"
      :gap(gap) => "{position}={gap}"
    }
  })

  words.join(" ")
}

test "a part changes at its own serial number, however deep it is" {
  catalog = rocker_catalog()
  expect summary(as_built(catalog, "rocker", 199))
    == "=A /left=A /right=A /left/link=A /right/link=A"
  expect summary(as_built(catalog, "rocker", 200))
    == "=A /left=A /right=A /left/link=B /right/link=B"
}

test "a part with no revision is a gap, and the rest are still found" {
  catalog = rocker_catalog()
  expect summary(as_built(catalog, each("rocker", "unknown"), 99)) == "=no_revision_in_effect"
  expect summary(as_built(catalog, "side", 309))
    == "=B /link=B /spring:1=no_revision_in_effect /spring:2=no_revision_in_effect"
  expect summary(as_built(catalog, "side", 310)) == "=B /link=B /spring:1=A /spring:2=A"
}

test "an assembly that contains itself is a gap" {
  var catalog = Catalog()
  file(edit catalog, "egg", "A", 0, [line("hen", "hen")])
  file(edit catalog, "hen", "A", 0, [line("egg", "egg")])
  expect summary(as_built(catalog, "egg", 1)) == "=A /hen=A /hen/egg=contains_itself"
}

test "a mechanism may have 10,000 pieces" {
  var catalog = Catalog()
  file(edit catalog, "strip", "A", 0, [line("rivet", "rivet", 100)])
  file(edit catalog, "frame", "A", 0, [line("strip", "strip", 99)])
  file(edit catalog, "frame", "B", 1, [line("strip", "strip", 99), line("extra", "rivet")])
  expect as_built(catalog, "frame", 0).size == 10_000
  expect as_built(catalog, "frame", 1) fails :too_large
}

test "a piece may be inside 20 assemblies" {
  var catalog = Catalog()
  for i in 0..=20 {
    file(edit catalog, "p{i}", "A", 0, [line("inner", "p{i + 1}")])
  }

  expect as_built(catalog, "p1", 0).size == 21
  expect as_built(catalog, "p0", 0) fails :too_large
}
