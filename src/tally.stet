// Counts what a recall would find in a chair with no repairs, without listing its pieces. An
// assembly is counted once between its changes, however many mechanisms have it.
part proofs/tally

import ./catalog { Catalog, Component, max_pieces }
import ./changes { Changes, looks_alike, stays_alike }
import ./finding { Evidence, Finding, Sought, could_hide, shows, shows_one_of }
import ./history { Name, Serial }
import ./outline { Place, copies, label_at, lines_at, opened_up, place_of, places_in }
import ./walk { max_nesting }

// A mechanism's chairs, up to the serial number `last`, that all have the same finding as built.
pub data Stretch { last: Serial, finding: Frozen<Finding> }

// The finding is true of this mechanism at each of these serial numbers, if it has no repairs.
pub spec fn holds_throughout(
  catalog: Catalog,
  sought: Sought,
  mechanism: Name,
  finding: Finding,
  first: Int,
  last: Int,
) -> Bool {
  opaque

  every serial: Serial {
    every evidence: Evidence {
      if first <= serial <= last and evidence.is_as_built(catalog, mechanism, serial) {
        finding.is_true_of(sought, evidence)
      }
    }
  }
}

// Of one position and all that's inside it, as far as the serial number `last`. `quantity` counts
// the pieces that show a revision sought, and `doubts` the gaps that could hide one.
data Tally {
  last: Serial,
  pieces: Int = 1,
  quantity: Int = 0,
  doubts: Int = 0,
  has_loop: Bool = false,  // an assembly that contains itself
  is_too_large: Bool = false,
}

// Where a loop is cut depends on the assemblies around it.
fn Tally.holds_in_any_assembly(self) -> Bool { not @has_loop and not @is_too_large }

fn Tally.with_line(self, line: Component, inner: Tally) -> Tally {
  claim result.is_sum_of(self, line.quantity, inner)

  last = min(@last, inner.last)
  pieces = @pieces + line.quantity * inner.pieces
  if inner.is_too_large or pieces > max_pieces { return Tally { last, is_too_large: true } }

  Tally {
    last,
    pieces,
    quantity: @quantity + line.quantity * inner.quantity,
    doubts: @doubts + line.quantity * inner.doubts,
    has_loop: @has_loop or inner.has_loop,
  }
}

// `serial` is one that the tally holds for. With no repairs, a chair has one revision of a part.
fn Tally.finding(self, catalog: Catalog, sought: Sought, serial: Serial) -> Finding {
  claim @gives(result, catalog.label_in_effect(sought.part, serial))

  if @is_too_large { return Finding(sought, :too_large) }

  var finding = Finding { quantity: @quantity, is_uncertain: @doubts > 0 }
  if @quantity > 0 {
    shown = catalog.history(sought.part).in_effect(serial) else panic("what's counted is in effect")
    finding.by_label[shown.label] = @quantity
  }

  finding
}

// For one search, which asks about serial numbers in order. `latest` is by part and depth, and has
// only the tallies that hold in any assembly, so that mechanisms can share them.
pub type Tallies {
  changes: Changes,
  latest: Map<(Name, Int), Tally> = Map(),
  pub readonly lines_read: Int = 0,
}

pub spec fn Tallies.are_ready(self, catalog: Catalog, sought: Sought, next: Int) -> Bool {
  @changes.first <= next
    and @changes.are_complete(catalog, sought)
    and every key, tally in @latest {
      tally.last <= @changes.last and tally.holds_anywhere(catalog, sought, next, key.0, key.1)
    }
}

pub spec fn Tallies.last(self) -> Serial { @changes.last }

pub fn Tallies.new(catalog: Catalog, sought: Sought, first: Serial, last: Serial) -> Tallies {
  claim result.are_ready(catalog, sought, first)
    and result.last() == last
    and result.lines_read == 0

  Tallies { changes: Changes(catalog, sought, first, last) }
}

// The mechanism's stretch that begins at `serial`.
pub fn Tallies.stretch_from(
  edit self,
  catalog: Catalog,
  sought: Sought,
  mechanism: Name,
  serial: Serial,
) -> Stretch {
  claim @last() == (old self).last()
  claim if (old self).are_ready(catalog, sought, serial) and serial <= @last() {
    @are_ready(catalog, sought, serial)
      and serial <= result.last <= @last()
      and holds_throughout(catalog, sought, mechanism, result.finding.value, serial, result.last)
  }

  tally = @count(catalog, sought, serial, mechanism, [])
  finding = tally.finding(catalog, sought, serial)

  // The finding names the revision that it shows, and the tally doesn't.
  var last = tally.last
  if finding.quantity > 0 { last = min(last, @changes.last_alike(sought.part, serial)) }

  spec is_ready = (old self).are_ready(catalog, sought, serial) and serial <= @last()
  prove every later: Serial {
    if is_ready and serial <= later <= last and finding.quantity > 0 {
      looks_alike(catalog, sought, sought.part, serial, later)
    }
  } by {
    stays_alike(@changes, catalog, sought, sought.part, serial, later)
  }

  prove every later: Serial {
    every evidence: Evidence {
      if is_ready and serial <= later <= last and evidence.is_as_built(catalog, mechanism, later) {
        finding.is_true_of(sought, evidence)
      }
    }
  } by {
    finding_is_true(catalog, sought, mechanism, serial, later, tally, finding, evidence)
  }

  Stretch { last, finding: Frozen.of(finding) }
}

// `assemblies` has the parts that this one is inside, outermost first.
fn Tallies.count(
  edit self,
  catalog: Catalog,
  sought: Sought,
  serial: Serial,
  part: Name,
  assemblies: [Name],
) -> Tally {
  spec place = Place { part, assemblies }
  spec is_ready = (old self).are_ready(catalog, sought, serial) and serial <= (old self).last()
  claim identical(@changes, old @changes)
  claim if is_ready {
    @are_ready(catalog, sought, serial)
      and serial <= result.last <= @last()
      and result.holds_at(catalog, sought, serial, place)
  }

  depth = assemblies.size
  if @latest.get((part, depth)) is some(earlier) and serial <= earlier.last { return earlier }
  if depth > max_nesting { return Tally { last: @changes.last, is_too_large: true } }

  doubts = Int(sought.holders.has(part))
  if assemblies.has(part) { return Tally { last: @changes.last, doubts, has_loop: true } }

  var tally = Tally { last: @changes.last_alike(part, serial), doubts }, lines = List<Component>()
  if catalog.history(part).in_effect(serial) is some(revision) {
    tally = Tally { last: tally.last, quantity: Int(sought.has(part, revision.label)) }
    lines = catalog.contents_of(part, revision.label).components
  }

  prove if is_ready { tally.has_counted(catalog, sought, serial, place, lines, 0) } by {
    prove every later: Serial {
      if serial <= later <= tally.last { looks_alike(catalog, sought, part, serial, later) }
    } by {
      stays_alike(@changes, catalog, sought, part, serial, later)
    }
  }

  around = assemblies + [part]
  for done, line in lines {
    invariant identical(@changes, old @changes) and not tally.is_too_large
    invariant if is_ready {
      @are_ready(catalog, sought, serial)
        and serial <= tally.last <= @last()
        and tally.has_counted(catalog, sought, serial, place, lines, done)
    }

    @lines_read += 1

    // allow(may-not-terminate): each call is a level deeper, and they stop at `max_nesting`.
    inner = @count(catalog, sought, serial, line.part, around)
    spec was = tally
    tally = tally.with_line(line, inner)
    prove if is_ready {
      tally.has_counted(catalog, sought, serial, place, lines, done + 1)
    } by {
      counts_a_line(catalog, sought, serial, place, lines, done, was, inner, tally)
    }

    if tally.is_too_large {
      prove if is_ready { tally.holds_at(catalog, sought, serial, place) } by {
        is_finished(catalog, sought, serial, place, lines, done + 1, tally)
      }

      return tally
    }
  }

  prove if is_ready { tally.holds_at(catalog, sought, serial, place) } by {
    is_finished(catalog, sought, serial, place, lines, lines.size, tally)
  }

  if tally.holds_in_any_assembly() { @latest[(part, depth)] = tally }
  tally
}
