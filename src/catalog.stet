// What the designers have published.
import server/attachments
import server/store
import ./history { History, Name, Revision, Serial }
import ./refusal { Refusal }

// People save a drawing under this name, so it can't lead to another folder.
pub type FileName = Text
  where is_file_name(it), "must be a file name of 1 to 200 bytes, with no slash or leading dot"

fn is_file_name(name: Str) -> Bool {
  1 <= name.size <= 200
    and not name.starts_with(".")
    and name.chars.all(char => char is not ('/' | '\\') and not char.is_unsafe_to_print())
}

pub data Drawing { name: FileName, file: attachments.File }

pub type Quantity = Int where 1 <= it <= 1_000

// A line of an assembly list. It names no revision, since that depends on the serial number.
pub data Component { name: Name, part: Name, quantity: Quantity = 1 }

// The most pieces in a whole mechanism, and so in any one list.
pub const max_pieces = 10_000

pub type Components = List<Component>
  where is_assembly_list(it), "must be at most 500 lines with different names, and 10,000 pieces"

fn is_assembly_list(lines: [Component]) -> Bool {
  lines.size <= 500
    and lines.sum(line => line.quantity) <= max_pieces
    and Set.of(lines.map(line => line.name)).size == lines.size
}

pub type DrawingIds = List<Text>
  where it.size <= 10 and Set.of(it).size == it.size, "must be at most 10 different drawings"

// What a revision consists of. It's kept apart from the History, which is read whole.
pub data Contents { drawings: DrawingIds, components: Components }

pub data ContentsIndexes { drawing: store.Index<Text>, listed_part: store.Index<Text> }

pub ContentsIndexes is store.Indexes<(Text, Text), Contents> {
  fn add_keys(edit self, _key: (Text, Text), contents: Contents) {
    claim every id in contents.drawings { @drawing.has(id) }
    claim every part: Text {
      @listed_part.has(part)
        == ((old @listed_part).has(part) or contents.components.any(line => line.part == part))
    }

    for id in contents.drawings { @drawing.add(id) }
    for line in contents.components { @listed_part.add(line.part) }
  }
}

pub type Catalog {
  pub readonly drawings: store.Table<Text, Drawing> = store.Table(),  // by id
  pub readonly parts: store.Table<Text, History> = store.Table(),     // by part number
  // By part number and label.
  pub readonly contents: store.Table<(Text, Text), Contents, store.InMemory, ContentsIndexes> =
    store.Table(),
}

pub Catalog is store.Tables

pub fn Catalog.new() -> Catalog { Catalog {} }

pub spec fn Catalog.lists(self, part: Text, label: Text) -> Bool {
  @parts.row(part) is some(history) and history.has(label)
}

// The walk and the spares go from a history to the contents, and a repair goes the other way.
pub spec fn Catalog.histories_match_contents(self) -> Bool {
  every part: Text {
    every label: Text {
      @lists(part, label) == (@contents.row((part, label)) is not none)
    }
  }
}

pub spec fn Catalog.has_all_drawings(self) -> Bool {
  every key: (Text, Text) {
    if @contents.row(key) is some(contents) {
      contents.drawings.all(id => @drawings.row(id) is not none)
    }
  }
}

// An assembly may list a part before it has any revisions.
pub fn Catalog.history(self, part: Str) -> History {
  claim if @parts.row(part) is some(stored) {
    result == stored
  } else {
    result.revisions.is_empty()
  }

  @parts.get(part) else History()
}

pub fn Catalog.has_revisions(self, part: Str) -> Bool {
  claim result == (@parts.row(part) is some(history) and history.revisions.size > 0)

  not @history(part).revisions.is_empty()
}

pub spec fn Catalog.label_in_effect(self, part: Str, serial: Serial) -> Name? {
  if part.size > Size.max_items() { return none }  // Only a proof's text can be that long.

  @history(part).in_effect(serial)?.label
}

pub fn Catalog.contents_of(self, part: Str, label: Str) -> Contents {
  @contents.get((part, label)) else panic("a revision that's in use has contents")
}

pub fn Catalog.is_assembly(self, part: Str, label: Str) -> Bool {
  not @contents_of(part, label).components.is_empty()
}

pub spec fn Catalog.has_line(self, key: (Text, Text), part: Str) -> Bool {
  @contents.row(key) is some(contents) and contents.components.any(line => line.part == part)
}

// The assemblies' revisions that have a line for this part, as part numbers and labels.
pub fn Catalog.revisions_that_list(self, part: Str) -> List<(Text, Text)> {
  claim every key: (Text, Text) { result.has(key) == @has_line(key, part) }

  @contents.all_with_key(it => it.listed_part, part).keys()
}

spec fn Catalog.is_in_lineup(self, lineup: [(Name, Name)], part: Name, serial: Serial) -> Bool {
  @history(part).in_effect(serial) is not some(revision) or lineup.has((part, revision.label))
}

// What the line was fitting at a serial number, for one part and all that's inside it, as part
// numbers and labels. It visits each part once, so it needs no limit on pieces or levels.
pub fn Catalog.lineup(self, part: Name, serial: Serial) -> List<(Name, Name)> {
  // Nothing is left out, at any depth.
  claim @is_in_lineup(result, part, serial)
  claim every (assembly, label) in result {
    @contents.row((assembly, label)) is some(contents)
      and contents.components.all(line => @is_in_lineup(result, line.part, serial))
  }

  claim every (each, label) in result { @history(each).in_effect(serial)?.label == label }

  var lineup = List<(Name, Name)>(), waiting: List<Name> = [part], seen = Set.of(waiting)
  while waiting.pop() is some(next) {
    invariant seen.has(part)
    invariant every each in seen { waiting.has(each) or @is_in_lineup(lineup, each, serial) }
    invariant every (assembly, label) in lineup {
      @contents.row((assembly, label)) is some(contents)
        and contents.components.all(line => seen.has(line.part))
    }

    revision = @history(next).in_effect(serial) else continue
    lineup.push((next, revision.label))
    lines = @contents_of(next, revision.label).components
    spec seen_before = seen
    for at, line in lines {
      invariant every each in seen_before { seen.has(each) }
      invariant every i in 0..at { seen.has(lines[i].part) }

      if seen.add(line.part) { waiting.push(line.part) }
    }
  }

  lineup
}

pub fn Catalog.drawing(self, id: Str) -> Drawing {
  @drawings.get(id) else panic("a revision's drawings are kept")
}

pub fn Catalog.add_drawing(edit self, id: Str, take drawing: Drawing) {
  @drawings.insert(id, drawing)
}

pub fn Catalog.remove_drawing(edit self, id: Str) {
  if @contents.count_by(it => it.drawing, id) > 0 { fail Refusal.drawing_in_use }

  @drawings.remove(id)
}

pub fn Catalog.publish(edit self, part: Name, revision: Revision, take contents: Contents) {
  claim if (old self).histories_match_contents() { @histories_match_contents() }
  claim if succeeds {
    @parts.row(part) is some(stored)
      and stored.revisions.has(revision)
      and @contents.row((part, revision.label)) == contents
  }

  claim @parts.differs_only_at(old @parts, part)
  claim @contents.differs_only_at(old @contents, (part, revision.label))
  claim @keeps_other_revisions(old self, part, revision.label)

  if not contents.drawings.all(id => @drawings.has(id)) { fail Refusal.no_such_drawing }

  var history = @history(part)
  history.add(revision)
  @parts.put(part, history)
  @contents.insert((part, revision.label), contents)
}

// Each of the part's revisions that has another label is just as it was.
spec fn Catalog.keeps_other_revisions(self, was: Catalog, part: Text, label: Text) -> Bool {
  was.parts.row(part) is not some(history) or every other in history.revisions {
    other.label == label or (@parts.row(part) is some(now) and now.revisions.has(other))
  }
}

pub fn Catalog.correct(edit self, part: Name, take revision: Revision) {
  claim if (old self).histories_match_contents() { @histories_match_contents() }
  claim identical(self, Catalog { ..old self, parts: @parts })
  claim @parts.differs_only_at(old @parts, part)
  claim if succeeds {
    @parts.row(part) is some(stored) and stored.revisions.has(revision)
  }

  claim @keeps_other_revisions(old self, part, revision.label)

  var history = @history(part)
  history.correct(revision)
  @parts.put(part, history)
}

pub fn Catalog.withdraw(edit self, part: Name, label: Name) {
  claim if (old self).histories_match_contents() { @histories_match_contents() }
  claim @parts.differs_only_at(old @parts, part)
  claim @contents.differs_only_at(old @contents, (part, label))
  claim succeeds == (old self).lists(part, label)
  claim if succeeds { not @lists(part, label) }
  claim if fails { identical(self, old self) }

  // Each of the part's other revisions is as it was, apart from a `replaces` that named this one.
  spec was = (old self).history(part)
  claim if succeeds {
    every i, other in was.revisions {
      other.label == label
        or (@parts.row(part) is some(now)
          and now.revisions.has(Revision { ..other, replaces: was.replaces_without(label, i) }))
    }
  }

  var history = @history(part)
  history.withdraw(label)
  if history.revisions.is_empty() { @parts.remove(part) } else { @parts.put(part, history) }
  @contents.remove((part, label))
}
