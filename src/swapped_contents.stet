// Whether the design, as it is now, puts a revision inside an assembly that a repair swapped in.
//
// Other writers wait for this, and the store stops it after about a second. A common part may be in
// millions of lists, and repairs only pile up, so neither end is always the one to search from. One
// search goes up from the part, and another down from the swapped assemblies. Either finds every
// line that matters, so they take turns until one has finished.
import ./catalog { Catalog }
import ./history { History, Name }
import ./service_log { ServiceLog }
import ./spans { Span }
import ./where_used { Listings }

pub fn has(catalog: Catalog, log: ServiceLog, part: Name, label: Name) -> Bool {
  serials = catalog.history(part).span_of(label) else return false
  if log.first_contents_serial(serials) is none { return false }

  var up = Upward(catalog, part, serials), down = Downward { serials }
  loop {
    if up.cost <= down.cost {
      if not up.step(catalog, log) { return is_held(catalog, log, up.found, part, serials) }
    } else if not down.step(catalog, log) {
      return is_held(catalog, log, down.found, part, serials)
    }
  }
}

fn is_held(catalog: Catalog, log: ServiceLog, lines: Listings, part: Name, serials: Span) -> Bool {
  lines.holders_of(part, serials).any((assembly, holding) => holding.any(span => {
    at_contents_serials(catalog.history(assembly), log, span)
      .any(((label, in_effect)) => log.has_swapped(assembly, label, in_effect))
  }))
}

// The revisions that are in effect at any repair's `contents_serial` among these serial numbers.
// Each has its span from the first such on.
fn at_contents_serials(history: History, log: ServiceLog, serials: Span) -> List<(Name, Span)> {
  var found = List<(Name, Span)>(), next = serials.start
  while next < serials.end
      and log.first_contents_serial(Span { ..serials, start: next }) is some(start) {
    (label, span) = history.first_during(Span { ..serials, start }) else break
    if span.start == start { found.push((label, span)) }
    next = if span.start == start { span.end } else { span.start }
  }

  found
}

fn span_of(catalog: Catalog, part: Str, label: Str) -> Span {
  catalog.history(part).span_of(label) else panic("the revision is on file")
}

// `cost` is how many lists it will have seen once it has been through the parts that are waiting.
type Upward {
  serials: Span,
  waiting: List<Text> = [],
  seen: Set<Text> = Set(),
  found: Listings = Listings(),
  cost: Int = 0,
}

fn Upward.new(catalog: Catalog, part: Text, serials: Span) -> Upward {
  var search = Upward { serials }
  search.reach(catalog, part)
  search
}

fn Upward.reach(edit self, catalog: Catalog, part: Text) {
  @seen.add(part)
  @waiting.push(part)
  @cost += catalog.contents.count_by(it => it.listed_part, part)
}

// Returns false once it has finished.
fn Upward.step(edit self, catalog: Catalog, log: ServiceLog) -> Bool {
  part = @waiting.pop() else return false
  for (assembly, label) in catalog.revisions_that_list(part) {
    serials = span_of(catalog, assembly, label).overlap(@serials) else continue
    @found.add(part, assembly, serials)
    if not @seen.has(assembly) and log.first_contents_serial(serials) is not none {
      @reach(catalog, assembly)
    }
  }

  true
}

// It visits each swapped revision once, and not each repair. `cost` is the rows and lines it has
// read.
type Downward {
  serials: Span,
  last_swapped: (Text, Text) = ("", ""),
  parts: List<Name> = [],
  revisions: List<(Text, Text)> = [],
  seen: Set<Name> = Set(),
  found: Listings = Listings(),
  cost: Int = 0,
}

// Returns false once it has finished.
fn Downward.step(edit self, catalog: Catalog, log: ServiceLog) -> Bool {
  @cost += 1
  if @revisions.pop() is some((assembly, label)) {
    serials = span_of(catalog, assembly, label)
    for line in catalog.contents_of(assembly, label).components {
      @cost += 1
      @found.add(line.part, assembly, serials)
      if @seen.add(line.part) { @parts.push(line.part) }
    }
  } else if @parts.pop() is some(part) {
    for (label, _) in at_contents_serials(catalog.history(part), log, @serials) {
      @revisions.push((part, label))
    }
  } else {
    (part, label) = log.swapped_after(@last_swapped.0, @last_swapped.1) else return false
    if log.has_swapped(part, label, @serials) { @revisions.push((part, label)) }
    @last_swapped = (part, label)
  }

  true
}
