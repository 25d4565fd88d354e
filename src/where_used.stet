// Which assemblies could hold a part, so that a recall knows which gaps could hide it.
import ./catalog { Catalog }

spec fn has_holders_of(catalog: Catalog, parts: Set<Text>, inner: Text) -> Bool {
  every key: (Text, Text) {
    if catalog.has_line(key, inner) { parts.has(key.0) }
  }
}

spec fn lists_one_of(catalog: Catalog, assembly: Text, parts: Set<Text>) -> Bool {
  any inner in parts {
    any key: (Text, Text) { key.0 == assembly and catalog.has_line(key, inner) }
  }
}

// The part, and all that list it at any depth through any revisions, whatever their serial numbers.
pub fn possible_holders(catalog: Catalog, part: Text) -> Set<Text> {
  // Nothing is left out, at any depth.
  claim result.has(part) and every inner in result { has_holders_of(catalog, result, inner) }
  claim every holder in result { holder == part or lists_one_of(catalog, holder, result) }

  var waiting: List<Text> = [part], holders = Set.of(waiting)
  while waiting.pop() is some(inner) {
    invariant holders.has(part) and every each in waiting { holders.has(each) }
    invariant every each in holders { waiting.has(each) or has_holders_of(catalog, holders, each) }

    listing = catalog.revisions_that_list(inner)
    spec known = holders
    spec was_waiting = waiting
    for at, (assembly, _) in listing {
      invariant every each in known { holders.has(each) }
      invariant every each in was_waiting { waiting.has(each) }
      invariant every each in holders { known.has(each) or waiting.has(each) }
      invariant every i in 0..at { holders.has(listing[i].0) }

      if holders.add(assembly) { waiting.push(assembly) }
    }
  }

  holders
}
