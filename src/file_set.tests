// Compares all three file sets with a model that builds each chair as a tree, and swaps its
// branches as a technician would. The model calls none of the code that it checks.
import server/attachments
import ./catalog { Component, Contents, Drawing }
import ./history { Revision }
import ./service_log { Repair, ServiceLog }
import ./spares
import ./swaps { Swap }

// There are few parts and serial numbers, so that they often coincide.
type PartNumber = Int where 0 <= it <= 3
type SmallSerial = Int where 0 <= it <= 3

data Design {
  part: PartNumber,
  from: SmallSerial,
  is_interchangeable: Bool,
  one: PartNumber?,
  pair: PartNumber?,
}

data Visit { position: u8, design: u8 }

data Node {
  position: Text,
  part: PartNumber,
  above: List<Int>,
  design: Design?,
  children: List<Node>,
}

fn Design.label(self) -> Text { "r{@from}" }

fn Design.holds(self) -> List<(Text, PartNumber)> {
  var held = List<(Text, PartNumber)>()
  if @one is some(part) { held.push(("one", part)) }
  if @pair is some(part) { held += [("pair:1", part), ("pair:2", part)] }
  held
}

fn design_at(designs: [Design], part: Int, serial: Int) -> Design? {
  designs.filter(each => each.part == part and each.from <= serial).max_by(each => each.from)
}

fn build(
  designs: [Design],
  position: Str,
  part: PartNumber,
  serial: Int,
  above: [Int],
  is_swap: Bool = false,
) -> Node {
  design = if above.has(part) and not is_swap { none } else { design_at(designs, part, serial) }
  var children = List<Node>()
  for (name, inner) in design?.holds() else [] {
    children.push(build(designs, "{position}/{name}", inner, serial, above + [Int(part)]))
  }

  Node { position, part, above, design, children }
}

fn Node.all(self) -> List<Node> { [self] + @children.flat_map(child => child.all()) }

fn Node.fit(edit self, new: Node) {
  if @position == new.position {
    self = new
  } else {
    for edit child in @children { child.fit(new) }
  }
}

fn model_spare(designs: [Design], fitted: Design) -> Design {
  later = designs.filter(each => each.part == fitted.part and each.from > fitted.from)
  next = later.min_by(each => each.from) else return fitted
  if next.is_interchangeable { model_spare(designs, next) } else { fitted }
}

fn expect_same(set: FileSet, chair: Node, shown: fn(Design) -> Design) {
  var parts = List<Text>(), gaps = List<Text>(), files = Set<Text>()
  for node in chair.all() {
    if node.design is some(design) {
      parts.push("{node.position} p{node.part} {shown(design).label()}")
      files.add("p{node.part}-{shown(design).label()}")
    } else {
      gaps.push("{node.position} p{node.part}")
    }
  }

  expect set.parts.map(each => "{each.position} {each.part} {each.revision}").sorted()
    == parts.sorted()
  expect set.gaps.map(each => "{each.position} {each.part}").sorted() == gaps.sorted()
  expect set.files.map(each => each.drawing.value.name).sorted() == files.keys().sorted()
  expect set.complete == gaps.is_empty()
}

fn catalog_of(designs: [Design]) -> Catalog {
  var catalog = Catalog()
  for design in designs.sorted_by(each => each.from) {
    name = "p{design.part}-{design.label()}"
    catalog.add_drawing(name, Drawing { name, file: attachments.fake_file(name) })

    var components = List<Component>()
    if design.one is some(part) { components.push(Component { name: "one", part: "p{part}" }) }
    if design.pair is some(part) {
      components.push(Component { name: "pair", part: "p{part}", quantity: 2 })
    }

    previous = design_at(designs, design.part, design.from - 1)
    replaces = if design.is_interchangeable { previous?.label() } else { none }
    revision = Revision { label: design.label(), from_serial: design.from, replaces }
    catalog.publish("p{design.part}", revision, Contents { drawings: [name], components })
  }

  catalog
}

test "the file sets agree with a model chair" (
  drafts: [Design; 10],
  serial: SmallSerial,
  visits: [Visit; 6],
) {
  var designs = List<Design>()
  for draft in drafts {
    if not designs.any(each => each.part == draft.part and each.from == draft.from) {
      designs.push(draft)
    }
  }

  catalog = catalog_of(designs)
  built = build(designs, "mechanism", 0, serial, [])
  expect_same(FileSet(catalog, serial, walk.as_built(catalog, "p0", serial)), built, each => each)

  var chair = copy built, log = ServiceLog()
  for visit in visits {
    nodes = chair.all()
    node = nodes[visit.position % nodes.size]
    choices = designs.filter(each => each.part == node.part)
    if choices.is_empty() { continue }

    design = choices[visit.design % choices.size]
    chair.fit(build(designs, node.position, node.part, design.from, node.above, is_swap: true))
    swap = Swap {
      position: node.position,
      part: "p{node.part}",
      revision: design.label(),
      contents_serial: design.from,
    }

    _ = log.record(catalog, "p0", serial, Repair {
      swap,
      note: "",
      recorded_by: "sam",
      recorded_at: Moment.epoch(),
    })

    pieces = walk.as_repaired(catalog, "p0", serial, log.swaps_in(serial))
    expect_same(FileSet(catalog, serial, pieces), chair, each => each)

    offered = spares.for_pieces(catalog, pieces)
    expect_same(FileSet(catalog, serial, offered), chair, each => model_spare(designs, each))
  }
}
