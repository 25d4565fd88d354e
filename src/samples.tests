// Helpers for tests that build a catalog or a State without a server.
import server/saved_state
import ./access { Role }
import ./catalog { Catalog, Component, Components, Contents, Quantity }
import ./history { Name, Revision, Serial }
import ./service_log { Repair, Voiding }
import ./state { State }
import ./swaps { Swap }

pub fn line(name: Name, part: Name, quantity: Quantity = 1) -> Component {
  Component { name, part, quantity }
}

pub fn file(
  edit catalog: Catalog,
  part: Name,
  label: Name,
  from_serial: Serial,
  components: Components = [],
  replaces: Name? = none,
) {
  catalog.publish(
    part,
    Revision { label, from_serial, replaces },
    Contents { drawings: [], components },
  )
}

// A rocker has two sides, each with a link. From 300 on, a side has two springs too.
pub fn rocker_catalog() -> Catalog {
  var catalog = Catalog()
  file(edit catalog, "rocker", "A", 100, [line("left", "side"), line("right", "side")])
  file(edit catalog, "side", "A", 100, [line("link", "link")])
  file(edit catalog, "side", "B", 300, [line("link", "link"), line("spring", "spring", 2)], "A")
  file(edit catalog, "link", "A", 100)
  file(edit catalog, "link", "B", 200, replaces: "A")
  file(edit catalog, "link", "C", 400)
  file(edit catalog, "link", "D", 500, replaces: "C")
  file(edit catalog, "spring", "A", 310)
  catalog
}

// ## Generated catalogs

// There are few parts and serial numbers, so that lists often share parts or go round in a circle.
pub type PartNumber = Int where 0 <= it <= 5
pub type SmallSerial = Int where 0 <= it <= 7

pub data Draft<max_lines> { part: PartNumber, from: SmallSerial, lines: [PartNumber?; max_lines] }

// Skips a draft if its part already has a revision from that serial number.
pub fn file_drafts<max_lines>(edit catalog: Catalog, drafts: [Draft<max_lines>]) {
  for Draft { part, from, lines } in drafts {
    if catalog.contents.has(("p{part}", "r{from}")) { continue }

    listed = lines.filter_map(each => each)
    components = List.filled_by(listed.size, i => line("line{i}", "p{listed[i]}"))
    file(edit catalog, "p{part}", "r{from}", from, components)
  }
}

// ## Repairs

pub fn repair_of(take swap: Swap) -> Repair {
  Repair { swap, note: "", recorded_by: "sam", recorded_at: Moment.epoch() }
}

pub const mistake = Voiding { reason: "a mistake", by: "sam", at: Moment.epoch() }

// ## The store's rules

// Returns the name of the rule that's broken if someone in that role makes this change.
pub fn broken_rule(before: State, after: State, role: Role) -> Text? {
  var tx = saved_state.fake_tx("ann", Moment.epoch(), role.level)
  saved_state.run_rules(before, after, edit tx)
  tx.broken_rule.map(rule => "{rule.text()}")
}

pub fn broken_by<E>(before: State, role: Role, make_edit: fn(edit State) fails E) -> Text? {
  var after = copy before
  make_edit(edit after)
  broken_rule(before, after, role)
}
