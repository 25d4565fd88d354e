// Helpers for tests that build a catalog without a server.
import ./catalog { Catalog, Component, Components, Contents, Quantity }
import ./history { Name, Revision, Serial }

pub fn line(name: Name, part: Name, quantity: Quantity = 1) -> Component {
  Component { name, part, quantity }
}

pub fn file(
  edit catalog: Catalog,
  part: Name,
  label: Name,
  from_serial: Serial,
  components: Components = [],
  replaces: Name? = none,
) {
  catalog.publish(
    part,
    Revision { label, from_serial, replaces },
    Contents { drawings: [], components },
  )
}

// A rocker has two sides, each with a link. From 300 on, a side has two springs too.
pub fn rocker_catalog() -> Catalog {
  var catalog = Catalog()
  file(edit catalog, "rocker", "A", 100, [line("left", "side"), line("right", "side")])
  file(edit catalog, "side", "A", 100, [line("link", "link")])
  file(edit catalog, "side", "B", 300, [line("link", "link"), line("spring", "spring", 2)], "A")
  file(edit catalog, "link", "A", 100)
  file(edit catalog, "link", "B", 200, replaces: "A")
  file(edit catalog, "link", "C", 400)
  file(edit catalog, "link", "D", 500, replaces: "C")
  file(edit catalog, "spring", "A", 310)
  catalog
}
