// Whether a repair has fitted a revision, which then can't be withdrawn.
import ./catalog { Catalog }
import ./history { History, Name }
import ./service_log { ServiceLog }
import ./spans { Span, common, merged }

// A repair named it, or saved it as being inside its assembly, or the design now puts it there.
pub fn has_fitted(catalog: Catalog, log: ServiceLog, part: Name, label: Name) -> Bool {
  log.repairs.count_by(it => it.fitted, (part, label)) > 0
    or log.brought_in.has((part, label))
    or is_in_swapped_assembly(catalog, log, part, label)
}

// Other writers wait for this, and the store stops it after about a second. A common part may be in
// millions of lists, and repairs only pile up, so neither end is always the one to search from. One
// search goes up from the part, and another down from the swapped assemblies. Either finds every
// line that matters, so they take turns until one has finished.
fn is_in_swapped_assembly(catalog: Catalog, log: ServiceLog, part: Name, label: Name) -> Bool {
  serials = catalog.history(part).span_of(label) else return false
  if first_contents_serial(log, serials) is none { return false }

  var up = Upward(catalog, part, serials), down = Downward { serials }
  loop {
    if up.cost <= down.cost {
      if not up.step(catalog, log) { return is_held(catalog, log, up.found, part, serials) }
    } else if not down.step(catalog, log) {
      return is_held(catalog, log, down.found, part, serials)
    }
  }
}

fn is_held(catalog: Catalog, log: ServiceLog, lines: Listings, part: Name, serials: Span) -> Bool {
  lines.holders_of(part, serials).any((assembly, holding) => holding.any(span => {
    at_contents_serials(catalog.history(assembly), log, span)
      .any(((label, in_effect)) => has_swapped(log, assembly, label, in_effect))
  }))
}

// The revisions that are in effect at any repair's `contents_serial` among these serial numbers.
// Each has its span from the first such on.
fn at_contents_serials(history: History, log: ServiceLog, serials: Span) -> List<(Name, Span)> {
  earliest = history.revisions.first() else return []
  var found = List<(Name, Span)>(), next: Int = max(serials.start, earliest.from_serial)
  while next < serials.end
      and first_contents_serial(log, Span { ..serials, start: next }) is some(start) {
    (label, span) = history.first_during(Span { ..serials, start })
      else panic("from the earliest revision on, one is always in effect")
    found.push((label, span))
    next = span.end
  }

  found
}

fn span_of(catalog: Catalog, part: Str, label: Str) -> Span {
  catalog.history(part).span_of(label) else panic("the revision is on file")
}

// ## The lines that a search has found

// Some of the design's lines: for a part, the assemblies that list it, and when each does.
type Listings { by_part: Map<Text, Map<Text, List<Span>>> = Map() }

fn Listings.add(edit self, part: Str, assembly: Str, serials: Span) {
  @by_part.get_or_insert(part, Map()).get_or_insert(assembly, []).push(serials)
}

// At which of these serial numbers each assembly holds the part, by these lines alone. The part
// counts as holding itself.
fn Listings.holders_of(self, part: Text, serials: Span) -> Map<Text, List<Span>> {
  var holding = Map<Text, List<Span>>(), changed = Set.of([part])
  holding[part] = [serials]

  // A part is looked at again only if it has gained serial numbers, so a cycle ends.
  while not changed.is_empty() {
    for inner in replace(edit changed, Set()) {
      for assembly, listing in @by_part.get(inner) else continue {
        found = common(holding[inner], merged(listing))
        edit known = holding.get_or_insert(assembly, [])
        both = merged(found + copy known)
        if both != known {
          known = both
          changed.add(assembly)
        }
      }
    }
  }

  holding
}

// ## Searching up from the part

// `cost` is how many lists it will have seen once it has been through the parts that are waiting.
type Upward {
  serials: Span,
  waiting: List<Text> = [],
  seen: Set<Text> = Set(),
  found: Listings = Listings {},
  cost: Int = 0,
}

fn Upward.new(catalog: Catalog, part: Text, serials: Span) -> Upward {
  var search = Upward { serials }
  search.reach(catalog, part)
  search
}

fn Upward.reach(edit self, catalog: Catalog, part: Text) {
  @seen.add(part)
  @waiting.push(part)
  @cost += catalog.contents.count_by(it => it.listed_part, part)
}

// Returns false once it has finished.
fn Upward.step(edit self, catalog: Catalog, log: ServiceLog) -> Bool {
  part = @waiting.pop() else return false
  for (assembly, label) in catalog.revisions_that_list(part) {
    serials = span_of(catalog, assembly, label).overlap(@serials) else continue
    @found.add(part, assembly, serials)
    if not @seen.has(assembly) and first_contents_serial(log, serials) is not none {
      @reach(catalog, assembly)
    }
  }

  true
}

// ## Searching down from the swapped assemblies

// It visits each swapped revision once, and not each repair. `cost` is the rows and lines it has
// read.
type Downward {
  serials: Span,
  last_swapped: (Text, Text)? = none,
  waiting_parts: List<Name> = [],
  waiting_revisions: List<(Text, Text)> = [],
  seen: Set<Name> = Set(),
  found: Listings = Listings {},
  cost: Int = 0,
}

// Returns false once it has finished.
fn Downward.step(edit self, catalog: Catalog, log: ServiceLog) -> Bool {
  @cost += 1
  if @waiting_revisions.pop() is some((assembly, label)) {
    @read_list(catalog, assembly, label)
  } else if @waiting_parts.pop() is some(part) {
    @queue_revisions_of(catalog, log, part)
  } else {
    return @queue_next_swapped(log)
  }

  true
}

fn Downward.read_list(edit self, catalog: Catalog, assembly: Text, label: Text) {
  serials = span_of(catalog, assembly, label)
  for line in catalog.contents_of(assembly, label).components {
    @cost += 1
    @found.add(line.part, assembly, serials)
    if @seen.add(line.part) { @waiting_parts.push(line.part) }
  }
}

fn Downward.queue_revisions_of(edit self, catalog: Catalog, log: ServiceLog, part: Name) {
  for (label, _) in at_contents_serials(catalog.history(part), log, @serials) {
    @waiting_revisions.push((part, label))
  }
}

// Returns false if there are no more.
fn Downward.queue_next_swapped(edit self, log: ServiceLog) -> Bool {
  (part, label) = swapped_after(log, @last_swapped) else return false
  if has_swapped(log, part, label, @serials) { @waiting_revisions.push((part, label)) }
  @last_swapped = (part, label)
  true
}

// ## Reading the repairs by their indexes

// The first of these serial numbers that's any repair's `contents_serial`.
fn first_contents_serial(log: ServiceLog, serials: Span) -> Int? {
  for row in log.repairs.all_by(it => it.contents_serials).from(serials.start).before(serials.end) {
    return row.walk_key()
  }

  none
}

// Whether this revision was swapped in with one of these as its `contents_serial`.
fn has_swapped(log: ServiceLog, part: Str, label: Str, serials: Span) -> Bool {
  swapped = log.repairs
    .all_by(it => it.assemblies)
    .from((part, label, serials.start))
    .before((part, label, serials.end))
  swapped.count() > 0
}

// The next part and label that was swapped in with a `contents_serial`, however many times.
fn swapped_after(log: ServiceLog, previous: (Text, Text)?) -> (Text, Text)? {
  var rows = log.repairs.all_by(it => it.assemblies)
  if previous is some((part, label)) { rows = rows.from((part, label, Int.max_value())) }

  for row in take rows {
    (next_part, next_label, _) = row.walk_key()
    return (next_part, next_label)
  }

  none
}
