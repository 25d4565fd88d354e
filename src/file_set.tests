// Compares all three file sets with a model that builds each chair as a tree, and swaps its
// branches as a technician would. When the design changes, the model builds the chair again and
// replays its repairs. It calls none of the code that it checks.
import server/attachments
import ./catalog { Component, Contents, Drawing }
import ./history { Revision }
import ./refusal { Refusal }
import ./samples { broken_rule, mistake, repair_of }
import ./spares
import ./state { State }
import ./swaps { Swap }

// There are few parts, labels and serial numbers, so that they often coincide.
type PartNumber = Int where 0 <= it <= 3
type LabelNumber = Int where 0 <= it <= 5
type SmallSerial = Int where 0 <= it <= 5

// ## The model

data Design {
  part: PartNumber,
  label: LabelNumber,
  from: SmallSerial,
  replaces: LabelNumber?,
  one: PartNumber?,
  pair: PartNumber?,
}

data Fitting {
  position: Text,
  part: PartNumber,
  label: LabelNumber,
  contents_serial: Int?,
  first_held: List<Design> = [],  // when the repair was recorded
  is_voided: Bool = false,
}

type Shown = design(Design) | gap(Gap)
data Node { position: Text, part: PartNumber, above: List<Int>, shown: Shown, children: List<Node> }

data Model { serial: SmallSerial, designs: List<Design> = [], fittings: List<Fitting> = [] }

fn Design.name(self) -> Text { "p{@part}-r{@label}" }

fn Design.holds(self) -> List<(Text, PartNumber)> {
  var held = List<(Text, PartNumber)>()
  if @one is some(part) { held.push(("one", part)) }
  if @pair is some(part) { held += [("pair:1", part), ("pair:2", part)] }
  held
}

fn Node.all(self) -> List<Node> { [self] + @children.flat_map(child => child.all()) }

fn Node.fit(edit self, new: Node) {
  if @position == new.position {
    self = new
  } else {
    for edit child in @children { child.fit(new) }
  }
}

fn gap(position: Str, part: PartNumber, above: [Int], reason: Gap) -> Node {
  Node { position, part, above, shown: :gap(reason), children: [] }
}

fn Model.design_at(self, part: Int, serial: Int) -> Design? {
  @designs.filter(each => each.part == part and each.from <= serial).max_by(each => each.from)
}

fn Model.find(self, part: Int, label: Int) -> Design? {
  @designs.first_where(each => each.part == part and each.label == label)
}

fn Model.build(self, position: Str, part: PartNumber, serial: Int, above: [Int]) -> Node {
  if above.has(part) { return gap(position, part, above, :contains_itself) }

  design = @design_at(part, serial) else return gap(position, part, above, :no_revision_in_effect)
  @assemble(position, design, serial, above)
}

fn Model.assemble(self, position: Str, design: Design, serial: Int, above: [Int]) -> Node {
  children = design.holds().map(((name, inner)) => {
    @build("{position}/{name}", inner, serial, above + [Int(design.part)])
  })

  Node { position, part: design.part, above, shown: :design(design), children }
}

// What came out of the box, for a position that's inside the parts `above`.
fn Model.unpack(self, fitting: Fitting, above: [Int]) -> Node {
  Fitting { position, part, label, contents_serial, .. } = fitting
  design = @find(part, label) else panic("a revision that was fitted is never withdrawn")
  if design.holds().is_empty() { return @assemble(position, design, @serial, above) }
  if contents_serial is some(serial) and @design_at(part, serial) == design {
    return @assemble(position, design, serial, above)
  }

  gap(position, part, above, :repair_contents_are_unknown)
}

fn Model.designs_in(self, fitting: Fitting) -> List<Design> {
  nodes = @unpack(fitting, []).all()
  nodes.filter_map(node => if node.shown is :design(design) { design } else { none })
}

// Cuts off each branch whose part came out of the box as another revision.
fn Node.compared_with(self, first_held: [Design]) -> Node {
  if @shown is :design(now)
      and first_held.any(was => was.part == @part and was.label != now.label) {
    return gap(@position, @part, @above, :repair_contents_changed)
  }

  Node { ..self, children: @children.map(child => child.compared_with(first_held)) }
}

fn Model.as_built(self) -> Node { @build("mechanism", 0, @serial, []) }

fn Model.as_repaired(self) -> List<Node> {
  var chair = @as_built(), unlisted = List<Node>()
  for fitting in @fittings.filter(each => not each.is_voided) {
    Fitting { position, part, .. } = fitting
    unlisted.retain(node => not "{node.position}/".starts_with("{position}/"))
    nodes = chair.all()
    match nodes.first_where(node => node.position == position) {
      none => unlisted.push(gap(position, part, [], :repaired_position_is_unlisted))
      some(node) if node.part == part =>
        chair.fit(@unpack(fitting, node.above).compared_with(fitting.first_held))
      some(node) => chair.fit(gap(position, node.part, node.above, :repair_fitted_another_part))
    }
  }

  chair.all() + unlisted
}

fn Model.spare(self, fitted: Design) -> Design {
  later = @designs.filter(each => each.part == fitted.part and each.from > fitted.from)
  next = later.min_by(each => each.from) else return fitted
  if next.replaces == fitted.label { @spare(next) } else { fitted }
}

// ## Steps, each taken in the model and in the real State

// A `u8` picks one of the choices that there are by then.
type Step =
  | file(draft: Design, is_interchangeable: Bool)
  | correct(design: u8, from: SmallSerial, is_interchangeable: Bool)
  | withdraw(design: u8)
  | swap(position: u8, design: u8, made_later_by: u8?)
  | void(fitting: u8)

// A refused change is thrown away, as it is in the store. One that's kept has to pass its rules.
fn expect_outcome(edit state: State, refusal: Refusal?, change: fn(edit State) fails Refusal) {
  var after = copy state
  change(edit after) catch actual {
    expect refusal == actual
    return
  }

  expect refusal is none and broken_rule(state, after, :owner) is none
  state = after
}

fn Design.revision(self) -> Revision {
  Revision { label: "r{@label}", from_serial: @from, replaces: @replaces.map(label => "r{label}") }
}

fn publish(edit catalog: Catalog, design: Design) {
  name = design.name()
  if not catalog.drawings.has(name) {
    catalog.add_drawing(name, Drawing { name, file: attachments.fake_file(name) })
  }

  var components = List<Component>()
  if design.one is some(part) { components.push(Component { name: "one", part: "p{part}" }) }
  if design.pair is some(part) {
    components.push(Component { name: "pair", part: "p{part}", quantity: 2 })
  }

  catalog.publish("p{design.part}", design.revision(), Contents { drawings: [name], components })
}

fn Model.linked(self, draft: Design, is_interchangeable: Bool) -> Design {
  previous = @design_at(draft.part, draft.from - 1)
  Design { ..draft, replaces: if is_interchangeable { previous?.label } else { none } }
}

fn Model.clash(self, new: Design) -> Refusal? {
  if @find(new.part, new.label) is not none { return :label_taken }
  if @design_at(new.part, new.from)?.from == new.from { :serial_taken } else { none }
}

fn Model.file(edit self, edit state: State, draft: Design, is_interchangeable: Bool) {
  new = @linked(draft, is_interchangeable)
  refusal = @clash(new)
  expect_outcome(edit state, refusal, after => publish(edit after.catalog, new))
  if refusal is none { @designs.push(new) }
}

fn Model.correct(
  edit self,
  edit state: State,
  at: Size,
  from: SmallSerial,
  is_interchangeable: Bool,
) {
  was = @designs.remove(at)
  new = @linked(Design { ..was, from }, is_interchangeable)
  refusal = @clash(new)
  expect_outcome(edit state, refusal, after => after.catalog.correct("p{new.part}", new.revision()))
  @designs.push(if refusal is none { new } else { was })
}

fn Model.withdraw(edit self, edit state: State, at: Size) {
  design = @designs[at]
  fitted = @fittings.flat_map(fitting => @designs_in(fitting) + fitting.first_held)
  was_fitted = fitted.any(each => each.name() == design.name())
  refusal: Refusal? = if was_fitted { :revision_was_fitted } else { none }
  expect_outcome(edit state, refusal, after => after.withdraw("p{design.part}", "r{design.label}"))
  if was_fitted { return }

  @designs = @designs.filter(each => each != design).map(each => @closed_up(each, design))
  expect state.catalog.history("p{design.part}").revisions.value
    == @designs
      .filter(each => each.part == design.part)
      .sorted_by(each => each.from)
      .map(each => each.revision())
}

fn Model.closed_up(self, other: Design, withdrawn: Design) -> Design {
  if other.part != withdrawn.part or other.replaces != withdrawn.label { return other }

  is_next = @design_at(other.part, other.from - 1) == withdrawn
  earlier = @design_at(other.part, withdrawn.from - 1)?.label
  Design {
    ..other,
    replaces: if is_next and withdrawn.replaces == earlier { earlier } else { none },
  }
}

fn Model.swap(edit self, edit state: State, node: Node, design: Design, contents_serial: Int?) {
  Design { part, label, .. } = design
  refusal: Refusal? = if node.shown is :gap(:repaired_position_is_unlisted) {
    :no_such_position
  } else if contents_serial is some(serial) {
    if @design_at(part, serial) == design { none } else { :wrong_contents_serial }
  } else if design.holds().is_empty() {
    none
  } else {
    :contents_serial_needed
  }

  swap = Swap { position: node.position, part: "p{part}", revision: "r{label}", contents_serial }
  expect_outcome(edit state, refusal, after => {
    _ = after.service_log.record(after.catalog, "p0", @serial, repair_of(swap))
  })

  if refusal is none {
    fitting = Fitting { position: node.position, part, label, contents_serial }
    @fittings.push(Fitting { ..fitting, first_held: @designs_in(fitting) })
  }
}

fn Model.void(edit self, edit state: State, at: Size) {
  refusal: Refusal? = if @fittings[at].is_voided { :already_voided } else { none }
  expect_outcome(edit state, refusal, after => after.service_log.void(@serial, at + 1, mistake))
  @fittings[at].is_voided = true
}

fn Model.follow(edit self, edit state: State, step: Step) {
  count = @designs.size
  match step {
    :file(draft, is_interchangeable) => @file(edit state, draft, is_interchangeable)
    :correct(pick, from, is_interchangeable) => if count > 0 {
      @correct(edit state, pick % count, from, is_interchangeable)
    }
    :withdraw(pick) => if count > 0 { @withdraw(edit state, pick % count) }
    :void(pick) => if @fittings.size > 0 { @void(edit state, pick % @fittings.size) }
    :swap(position, pick, made_later_by) => {
      nodes = @as_repaired()
      node = nodes[position % nodes.size]
      choices = @designs.filter(each => each.part == node.part)
      if choices.is_empty() { return }

      design = choices[pick % choices.size]
      @swap(edit state, node, design, made_later_by.map(later => design.from + later % 3))
    }
  }
}

// ## The comparison

fn expect_same(set: FileSet, nodes: [Node], offered: fn(Design) -> Design) {
  var parts = List<Text>(), gaps = List<Text>(), files = Set<Text>()
  for node in nodes {
    match node.shown {
      :design(design) => {
        parts.push("{node.position} p{node.part} r{offered(design).label}")
        files.add(offered(design).name())
      }
      :gap(reason) => gaps.push("{node.position} p{node.part} {reason}")
    }
  }

  expect set.parts.map(each => "{each.position} {each.part} {each.revision}").sorted()
    == parts.sorted()
  expect set.gaps.map(each => "{each.position} {each.part} {each.reason}").sorted() == gaps.sorted()
  expect set.files.map(each => each.drawing.value.name).sorted() == files.keys().sorted()
  expect set.complete == gaps.is_empty()
}

fn Model.expect_same_sets(self, state: State) {
  State { catalog, service_log, .. } = state
  built = walk.as_built(catalog, "p0", @serial)
  expect_same(FileSet(catalog, @serial, built), @as_built().all(), each => each)

  nodes = @as_repaired()
  pieces = walk.as_repaired(catalog, "p0", @serial, service_log.swaps_in(@serial))
  expect_same(FileSet(catalog, @serial, pieces), nodes, each => each)

  offered = spares.for_pieces(catalog, pieces)
  expect_same(FileSet(catalog, @serial, offered), nodes, each => @spare(each))
}

// The drafts are filed in order, so that the chair starts with long chains of spares.
fn Model.file_all(edit self, edit state: State, drafts: [(Design, Bool)]) {
  for (draft, is_interchangeable) in drafts.sorted_by(((draft, _)) => draft.from) {
    @file(edit state, draft, is_interchangeable)
  }
}

test "the file sets agree with a model chair, as it's repaired and its design changes" (
  drafts: [(Design, Bool); 12],
  serial: SmallSerial,
  visits: [(u8, u8); 6],
  steps: [Step; 10],
) {
  var model = Model { serial }, state = State {}
  model.file_all(edit state, drafts)
  model.expect_same_sets(state)
  for step in visits.map(((position, design)) => Step.swap(position, design, 0)) + steps[..] {
    model.follow(edit state, step)
    model.expect_same_sets(state)
  }
}

// ## The harm, which is judged by the real file sets alone

fn repaired_set(state: State, serial: SmallSerial) -> FileSet {
  State { catalog, service_log, .. } = state
  FileSet(catalog, serial, walk.as_repaired(catalog, "p0", serial, service_log.swaps_in(serial)))
}

fn is_at_or_inside(position: Str, outer: Str) -> Bool { "{position}/".starts_with("{outer}/") }

test "whatever designers do, each part that a repair brought in still shows, or there's a gap" (
  drafts: [(Design, Bool); 12],
  serial: SmallSerial,
  visits: [(u8, u8, u8); 3],
  changes: [Step; 12],
) {
  var model = Model { serial }, state = State {}, brought_in = List<PartEntry>()
  model.file_all(edit state, drafts)
  for (position, design, made_later_by) in visits {
    model.follow(edit state, :swap(position, design, made_later_by))
    swapped = model.fittings.last()?.position else continue
    brought_in.retain(entry => not is_at_or_inside(entry.position, swapped))
    shown = repaired_set(state, serial).parts
    brought_in += shown.filter(entry => is_at_or_inside(entry.position, swapped))
  }

  for change in changes.filter(step => step is :file(_, _) | :correct(_, _, _) | :withdraw(_)) {
    model.follow(edit state, change)
    set = repaired_set(state, serial)
    for entry in brought_in {
      expect set.parts.has(entry)
        or set.gaps.any(each => is_at_or_inside(entry.position, each.position))
    }
  }
}
