// The proof that what's found in one chair holds until the next change to one of its parts.
part of changes

proof fn stays_alike(
  catalog: Catalog,
  sought: Sought,
  part: Text,
  first: Serial,
  last: Serial,
  changes: [Serial],
  serial: Serial,
  later: Serial,
) {
  require misses_nothing(catalog, sought, part, first, last, changes)
  require first <= serial <= later <= last, has_none_between(changes, serial, later)
  claim looks_alike(catalog, sought, part, serial, later)
  decreases later

  if serial < later {
    stays_alike(catalog, sought, part, first, last, changes, serial, later - 1)
  }
}

pub proof fn holds_between_changes(
  changes: Changes,
  catalog: Catalog,
  sought: Sought,
  first: Serial,
  mechanism: Name,
  finding: Finding,
  built: List<Piece>?,
  serial: Serial,
  last: Serial,
) {
  require changes.are_complete(catalog, sought, first), changes.leave_alone(built, serial, last)
  require first <= serial, last <= changes.last
  require follows_outline(catalog, mechanism, serial, built), finding.is_true_of(sought, built)
  claim holds_throughout(catalog, sought, mechanism, finding, serial, last)

  prove every later: Serial {
    if serial <= later <= last {
      every file_set: List<Piece>? {
        if follows_outline(catalog, mechanism, later, file_set) {
          finding.is_true_of(sought, file_set)
        }
      }
    }
  } by {
    prove every part: Text {
      if may_have(built, part) { looks_alike(catalog, sought, part, serial, later) }
    } by {
      stays_alike(
        catalog,
        sought,
        part,
        first,
        changes.last,
        changes.by_part.get(part) else [],
        serial,
        later,
      )
    }

    prove every file_set: List<Piece>? {
      if follows_outline(catalog, mechanism, later, file_set) {
        finding.is_true_of(sought, file_set)
      }
    } by {
      same_finding(catalog, sought, mechanism, finding, serial, built, later, file_set)
    }
  }
}
