// Which assemblies hold a revision, at any depth, and at which serial numbers. The search goes up
// from the part, so it reads nothing but the assemblies that have listed it or one of its holders.
import ./catalog { Catalog }
import ./spans { Span, merged }

// Made at any of these serial numbers, this revision of the assembly holds the one asked about.
pub data Holder { assembly: Text, label: Text, serials: Span }

// A revision counts as holding itself.
pub fn holders_of(catalog: Catalog, part: Text, label: Text) -> List<Holder> {
  if not catalog.contents.has((part, label)) { return [] }

  var holders = List<Holder>()
  for assembly, holding in serials_by_assembly(catalog, part, label) {
    for revision, in_effect in catalog.history(assembly).spans() {
      for serials in holding.filter_map(span => span.overlap(in_effect)) {
        holders.push(Holder { assembly, label: revision, serials })
      }
    }
  }

  holders
}

// A part is looked at again only if it has gained serial numbers, so a cycle ends.
fn serials_by_assembly(catalog: Catalog, part: Text, label: Text) -> Map<Text, List<Span>> {
  var holding = Map.of_pairs([(part, serials_of(catalog, part, [label]))])
  var changed = Set.of([part])
  while not changed.is_empty() {
    for inner in replace(edit changed, Set()) {
      for assembly, keys in catalog.revisions_that_list(inner).group_by(key => key.0) {
        listing = serials_of(catalog, assembly, keys.map(key => key.1))
        found = holding[inner].flat_map(held => listing.filter_map(span => span.overlap(held)))
        edit known = holding.get_or_insert(assembly, [])
        both = merged(found + copy known)
        if both != known {
          known = both
          changed.add(assembly)
        }
      }
    }
  }

  holding
}

// When one of these revisions of the part is in effect.
fn serials_of(catalog: Catalog, part: Str, labels: [Text]) -> List<Span> {
  in_effect = catalog.history(part).spans()
  merged(labels.map(label => in_effect.get(label) else panic("the revision is on file")))
}

spec fn has_holders_of(catalog: Catalog, parts: Set<Text>, inner: Text) -> Bool {
  every key: (Text, Text) {
    if catalog.has_line(key, inner) { parts.has(key.0) }
  }
}

spec fn lists_one_of(catalog: Catalog, assembly: Text, parts: Set<Text>) -> Bool {
  any inner in parts {
    any key: (Text, Text) { key.0 == assembly and catalog.has_line(key, inner) }
  }
}

// The part, and all that list it at any depth through any revisions, whatever their serial numbers.
pub fn possible_holders(catalog: Catalog, part: Text) -> Set<Text> {
  // Nothing is left out, at any depth.
  claim result.has(part) and every inner in result { has_holders_of(catalog, result, inner) }
  claim every holder in result { holder == part or lists_one_of(catalog, holder, result) }

  var waiting: List<Text> = [part], holders = Set.of(waiting)
  while waiting.pop() is some(inner) {
    invariant holders.has(part) and every each in waiting { holders.has(each) }
    invariant every each in holders { waiting.has(each) or has_holders_of(catalog, holders, each) }

    listing = catalog.revisions_that_list(inner)
    spec known = holders
    spec was_waiting = waiting
    for at, (assembly, _) in listing {
      invariant every each in known { holders.has(each) }
      invariant every each in was_waiting { waiting.has(each) }
      invariant every each in holders { known.has(each) or waiting.has(each) }
      invariant every i in 0..at { holders.has(listing[i].0) }

      if holders.add(assembly) { waiting.push(assembly) }
    }
  }

  holders
}
