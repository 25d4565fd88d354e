import ./history { Revision }
import ./samples { file, line, rocker_catalog }

// For example, "=A /left=A /left/link=no_revision_in_effect".
fn summary(pieces: [Piece]) -> Text {
  words = pieces.map(piece => {
    position = piece.slot.position.trim_prefix("mechanism")
    match piece.found {
      :revision(label) => "{position}={label}"
      :gap(gap) => "{position}={gap}"
    }
  })

  words.join(" ")
}

test "a part changes at its own serial number, however deep it is" {
  catalog = rocker_catalog()
  expect summary(as_built(catalog, "rocker", 199))
    == "=A /left=A /right=A /left/link=A /right/link=A"
  expect summary(as_built(catalog, "rocker", 200))
    == "=A /left=A /right=A /left/link=B /right/link=B"
}

test "a part with no revision is a gap, and the rest are still found" {
  catalog = rocker_catalog()
  expect summary(as_built(catalog, each("rocker", "unknown"), 99)) == "=no_revision_in_effect"
  expect summary(as_built(catalog, "side", 309))
    == "=B /link=B /spring:1=no_revision_in_effect /spring:2=no_revision_in_effect"
  expect summary(as_built(catalog, "side", 310)) == "=B /link=B /spring:1=A /spring:2=A"
}

test "an assembly that contains itself is a gap" {
  var catalog = Catalog()
  file(edit catalog, "egg", "A", 0, [line("hen", "hen")])
  file(edit catalog, "hen", "A", 0, [line("egg", "egg")])
  expect summary(as_built(catalog, "egg", 1)) == "=A /hen=A /hen/egg=contains_itself"
}

test "a mechanism may have 10,000 pieces" {
  var catalog = Catalog()
  file(edit catalog, "strip", "A", 0, [line("rivet", "rivet", 100)])
  file(edit catalog, "frame", "A", 0, [line("strip", "strip", 99)])
  file(edit catalog, "frame", "B", 1, [line("strip", "strip", 99), line("extra", "rivet")])
  expect as_built(catalog, "frame", 0).size == 10_000
  expect as_built(catalog, "frame", 1) fails :too_large
}

test "a piece may be inside 20 assemblies" {
  var catalog = Catalog()
  for i in 0..=20 {
    file(edit catalog, "p{i}", "A", 0, [line("inner", "p{i + 1}")])
  }

  expect as_built(catalog, "p1", 0).size == 21
  expect as_built(catalog, "p0", 0) fails :too_large
}

// ## Repairs

fn swap(path: Str, part: Name, revision: Name, contents_serial: Serial? = none) -> Swap {
  Swap { position: "mechanism{path}", part, revision, contents_serial }
}

// Chair 100 was built with revision A throughout.
fn repaired(swaps: [Swap]) -> Text { summary(as_repaired(rocker_catalog(), "rocker", 100, swaps)) }

test "the latest swap at a position counts, and only there" {
  expect repaired([swap("/left/link", "link", "C"), swap("/left/link", "link", "B")])
    == "=A /left=A /right=A /left/link=B /right/link=A"
}

test "a swapped assembly brings its own contents, and takes out earlier repairs inside it" {
  swaps = [
    swap("/left/link", "link", "D"),
    swap("/right/link", "link", "D"),
    swap("/left", "side", "B", 310),
  ]
  expect repaired(swaps)
    == "=A /left=B /right=A /left/link=B /left/spring:1=A /left/spring:2=A /right/link=D"
}

test "a part can be swapped inside an assembly that was swapped earlier" {
  expect repaired([swap("", "rocker", "A", 200), swap("/left/link", "link", "D")])
    == "=A /left=A /right=A /left/link=D /right/link=B"
}

test "a position isn't inside another just because its name starts the same" {
  expect still_fitted([swap("/spring:10", "spring", "A"), swap("/spring:1", "spring", "A")]).size
    == 2
}

test "a repair that disagrees with the design is a gap, and isn't dropped" {
  expect repaired([swap("/left/link", "spring", "A")])
    == "=A /left=A /right=A /left/link=repair_fitted_another_part /right/link=A"
  expect repaired([swap("/back", "link", "A")])
    == "=A /left=A /right=A /left/link=A /right/link=A /back=repaired_position_is_unlisted"
}

test "an unlisted position that's repaired again keeps its place among the gaps" {
  swaps = [swap("/back", "link", "A"), swap("/arm", "link", "A"), swap("/back", "link", "B")]
  expect repaired(swaps)
    .ends_with("/back=repaired_position_is_unlisted /arm=repaired_position_is_unlisted")
}

test "an assembly that isn't in effect at its contents_serial is a gap, but a plain part isn't" {
  expect repaired([swap("/left", "side", "B", 299), swap("/left/link", "link", "D")])
    == "=A /left=repair_contents_are_unknown /right=A /right/link=A"
      + " /left/link=repaired_position_is_unlisted"
  expect repaired([swap("/left/link", "link", "D", 100)])
    == "=A /left=A /right=A /left/link=D /right/link=A"
}

// ## Changes to the design after a repair

fn recorded(path: Str, part: Name, revision: Name, contents_serial: Serial) -> Swap {
  swap(path, part, revision, contents_serial).with_lineup(rocker_catalog())
}

test "a changed part is a gap at each of its positions, until a repair at it or around it" {
  var catalog = rocker_catalog(), swaps: List<Swap> = [recorded("", "rocker", "A", 250)]
  file(edit catalog, "link", "Z", 250, replaces: "B")
  expect summary(as_repaired(catalog, "rocker", 100, swaps))
    == "=A /left=A /right=A /left/link=repair_contents_changed /right/link=repair_contents_changed"

  swaps.push(swap("/left/link", "link", "B"))
  swaps.push(swap("/right", "side", "A", 250).with_lineup(catalog))
  expect summary(as_repaired(catalog, "rocker", 100, swaps))
    == "=A /left=A /right=A /left/link=B /right/link=Z"
}

test "a changed inner assembly isn't opened up, so a repair inside it is unlisted" {
  var catalog = rocker_catalog()
  file(edit catalog, "side", "Z", 250, [line("link", "link")])
  swaps = [recorded("", "rocker", "A", 250), swap("/left/link", "link", "D")]
  expect summary(as_repaired(catalog, "rocker", 100, swaps))
    == "=A /left=repair_contents_changed /right=repair_contents_changed"
      + " /left/link=repaired_position_is_unlisted"
}

test "a part that was brought in, and now has no revision in effect, is reported as that" {
  var catalog = rocker_catalog()
  catalog.correct("link", Revision { label: "A", from_serial: 160 })
  expect summary(as_repaired(catalog, "side", 200, [recorded("", "side", "A", 150)]))
    == "=A /link=no_revision_in_effect"
}

test "an assembly that was saved with no line-up follows the design" {
  var catalog = rocker_catalog()
  file(edit catalog, "link", "Z", 250)
  expect summary(as_repaired(catalog, "side", 100, [swap("", "side", "A", 250)])) == "=A /link=Z"
}
