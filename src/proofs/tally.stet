// The proof that a tally has what each chair's own file set would show. It goes by way of `total`,
// which adds up a chair's outline from the top down.
part of tally

// ## What a tally should be

spec type Measure = pieces | sought | doubts

spec fn weight(
  catalog: Catalog,
  sought: Sought,
  serial: Serial,
  place: Place,
  measure: Measure,
) -> Int {
  label = label_at(catalog, serial, place)
  counts = match measure {
    :pieces => true
    :sought => label is some(shown) and place.part == sought.part and sought.labels.has(shown)
    :doubts => label is none and sought.holders.has(place.part)
  }

  if counts { 1 } else { 0 }
}

spec fn place_in(outer: Place, line: Component) -> Place {
  Place { part: line.part, assemblies: outer.assemblies + [outer.part] }
}

// Of the place and all that's inside these lines of it. One that's too deep counts as too many.
spec fn subtotal(
  catalog: Catalog,
  sought: Sought,
  serial: Serial,
  place: Place,
  lines: [Component],
  measure: Measure,
) -> Int {
  opaque

  decreases (max_nesting + 1 - place.assemblies.size, lines.size)
  claim result >= weight(catalog, sought, serial, place, measure)

  if place.assemblies.size > max_nesting { return max_pieces + 1 }

  line = lines.last() else return weight(catalog, sought, serial, place, measure)
  inner = place_in(place, line)
  subtotal(catalog, sought, serial, place, lines[..lines.size - 1], measure)
    + line.quantity * subtotal(
      catalog,
      sought,
      serial,
      inner,
      lines_at(catalog, serial, inner),
      measure,
    )
}

spec fn total(
  catalog: Catalog,
  sought: Sought,
  serial: Serial,
  place: Place,
  measure: Measure,
) -> Int {
  subtotal(catalog, sought, serial, place, lines_at(catalog, serial, place), measure)
}

proof fn more_lines_add_pieces(
  catalog: Catalog,
  sought: Sought,
  serial: Serial,
  place: Place,
  lines: [Component],
  done: Int,
) {
  require 0 <= done <= lines.size
  claim subtotal(catalog, sought, serial, place, lines[..done], :pieces)
    <= subtotal(catalog, sought, serial, place, lines, :pieces)
  decreases lines.size

  if done < lines.size {
    more_lines_add_pieces(catalog, sought, serial, place, lines[..lines.size - 1], done)
  }
}

spec fn Tally.is_of(self, pieces: Int, quantity: Int, doubts: Int) -> Bool {
  if @is_too_large { return pieces > max_pieces }

  @pieces == pieces and pieces <= max_pieces and @quantity == quantity and @doubts == doubts
}

spec fn Tally.is_total_of(
  self,
  catalog: Catalog,
  sought: Sought,
  serial: Serial,
  place: Place,
) -> Bool {
  @is_of(
    total(catalog, sought, serial, place, :pieces),
    total(catalog, sought, serial, place, :sought),
    total(catalog, sought, serial, place, :doubts),
  )
}

spec fn Tally.is_subtotal_of(
  self,
  catalog: Catalog,
  sought: Sought,
  serial: Serial,
  place: Place,
  lines: [Component],
) -> Bool {
  @is_of(
    subtotal(catalog, sought, serial, place, lines, :pieces),
    subtotal(catalog, sought, serial, place, lines, :sought),
    subtotal(catalog, sought, serial, place, lines, :doubts),
  )
}

// ## An assembly with no loop in it is never inside itself

spec fn list_of(catalog: Catalog, serial: Serial, part: Name) -> [Component] {
  lines_at(catalog, serial, Place { part, assemblies: [] })
}

spec fn has_levels_within(catalog: Catalog, serial: Serial, part: Name, levels: Int) -> Bool {
  opaque

  decreases levels

  levels > 0 and every line in list_of(catalog, serial, part) {
    has_levels_within(catalog, serial, line.part, levels - 1)
  }
}

// Each of the place's assemblies really holds it, and so has more levels.
spec fn is_reached(catalog: Catalog, serial: Serial, place: Place) -> Bool {
  opaque

  every outer in place.assemblies {
    every levels: Int {
      if has_levels_within(catalog, serial, outer, levels) {
        has_levels_within(catalog, serial, place.part, levels - 1)
      }
    }
  }
}

proof fn one_more_level(catalog: Catalog, serial: Serial, part: Name, levels: Int) {
  require has_levels_within(catalog, serial, part, levels - 1)
  claim has_levels_within(catalog, serial, part, levels)
  decreases levels

  prove every line in list_of(catalog, serial, part) {
    has_levels_within(catalog, serial, line.part, levels - 1)
  } by {
    one_more_level(catalog, serial, line.part, levels - 1)
  }
}

proof fn line_is_reached(catalog: Catalog, serial: Serial, place: Place, line: Component) {
  require is_reached(catalog, serial, place), list_of(catalog, serial, place.part).has(line)
  claim is_reached(catalog, serial, place_in(place, line))

  prove every levels: Int {
    if has_levels_within(catalog, serial, place.part, levels - 1) {
      has_levels_within(catalog, serial, place.part, levels)
    }
  } by {
    one_more_level(catalog, serial, place.part, levels)
  }
}

// Otherwise it would have fewer levels than itself. So a tally with no loop can be used again,
// whichever assemblies are around the part.
proof fn is_not_inside_itself(catalog: Catalog, serial: Serial, place: Place, levels: Int) {
  require is_reached(catalog, serial, place)
  claim if place.assemblies.has(place.part) {
    not has_levels_within(catalog, serial, place.part, levels)
  }

  decreases levels

  if levels > 0 { is_not_inside_itself(catalog, serial, place, levels - 1) }
}

// ## What a tally says of later chairs, and of other assemblies

// It's right wherever the part is at this depth.
spec fn Tally.holds_anywhere(
  self,
  catalog: Catalog,
  sought: Sought,
  first: Int,
  part: Name,
  depth: Int,
) -> Bool {
  opaque

  @holds_in_any_assembly() and every serial: Serial {
    if first <= serial <= @last {
      has_levels_within(catalog, serial, part, max_nesting + 1 - depth) and every place: Place {
        if place.part == part
            and place.assemblies.size == depth
            and is_reached(catalog, serial, place) {
          @is_total_of(catalog, sought, serial, place)
        }
      }
    }
  }
}

spec fn Tally.holds_at(self, catalog: Catalog, sought: Sought, first: Int, place: Place) -> Bool {
  opaque

  (every serial: Serial {
    if first <= serial <= @last and is_reached(catalog, serial, place) {
      @is_total_of(catalog, sought, serial, place)
    }
  })
    and if @holds_in_any_assembly() {
      @holds_anywhere(catalog, sought, first, place.part, place.assemblies.size)
    }
}

// Whether a tally that's being made for `place` should be right for `other` too.
spec fn Tally.stands_for(
  self,
  catalog: Catalog,
  serial: Serial,
  place: Place,
  other: Place,
) -> Bool {
  other.part == place.part
    and other.assemblies.size == place.assemblies.size
    and (other == place or @holds_in_any_assembly())
    and not other.assemblies.has(other.part)
    and is_reached(catalog, serial, other)
}

// It has counted the first `done` of the part's lines, which stay the same as far as `last`.
spec fn Tally.has_counted(
  self,
  catalog: Catalog,
  sought: Sought,
  first: Int,
  place: Place,
  lines: [Component],
  done: Int,
) -> Bool {
  opaque

  0 <= done <= lines.size and every serial: Serial {
    if first <= serial <= @last {
      list_of(catalog, serial, place.part) == lines
        and (not @holds_in_any_assembly() or every i in 0..done {
          has_levels_within(catalog, serial, lines[i].part, max_nesting - place.assemblies.size)
        })
        and every other: Place {
          if @stands_for(catalog, serial, place, other) {
            @is_subtotal_of(catalog, sought, serial, other, lines[..done])
          }
        }
    }
  }
}

proof fn counts_a_line(
  catalog: Catalog,
  sought: Sought,
  first: Int,
  place: Place,
  lines: [Component],
  done: Int,
  was: Tally,
  inner: Tally,
  now: Tally,
) {
  require 0 <= done < lines.size, not was.is_too_large, place.assemblies.size <= max_nesting
  require was.has_counted(catalog, sought, first, place, lines, done)
  require inner.holds_at(catalog, sought, first, place_in(place, lines[done]))
  require now.is_sum_of(was, lines[done].quantity, inner)
  claim now.has_counted(catalog, sought, first, place, lines, done + 1)

  prove every serial: Serial {
    every other: Place {
      if first <= serial <= now.last and now.stands_for(catalog, serial, place, other) {
        now.is_subtotal_of(catalog, sought, serial, other, lines[..done + 1])
      }
    }
  } by {
    line_is_reached(catalog, serial, other, lines[done])
    prove inner.is_total_of(catalog, sought, serial, place_in(other, lines[done]))
  }
}

spec fn Tally.is_sum_of(self, was: Tally, quantity: Int, inner: Tally) -> Bool {
  @last == min(was.last, inner.last)
    and @is_too_large == (inner.is_too_large or was.pieces + quantity * inner.pieces > max_pieces)
    and (@is_too_large
      or (@pieces == was.pieces + quantity * inner.pieces
        and @quantity == was.quantity + quantity * inner.quantity
        and @doubts == was.doubts + quantity * inner.doubts
        and @has_loop == (was.has_loop or inner.has_loop)))
}

proof fn is_finished(
  catalog: Catalog,
  sought: Sought,
  first: Int,
  place: Place,
  lines: [Component],
  done: Int,
  tally: Tally,
) {
  require tally.has_counted(catalog, sought, first, place, lines, done)
  require tally.is_too_large or done == lines.size
  require place.assemblies.size <= max_nesting, not place.assemblies.has(place.part)
  claim tally.holds_at(catalog, sought, first, place)

  prove every serial: Serial {
    every other: Place {
      if first <= serial <= tally.last and tally.stands_for(catalog, serial, place, other) {
        tally.is_total_of(catalog, sought, serial, other)
      }
    }
  } by {
    more_lines_add_pieces(catalog, sought, serial, other, lines, done)
  }

  if tally.holds_in_any_assembly() {
    spec levels = max_nesting + 1 - place.assemblies.size
    prove every serial: Serial {
      if first <= serial <= tally.last { has_levels_within(catalog, serial, place.part, levels) }
    }

    prove every serial: Serial {
      every other: Place {
        if first <= serial <= tally.last
            and other.part == place.part
            and is_reached(catalog, serial, other) {
          not other.assemblies.has(other.part)
        }
      }
    } by {
      is_not_inside_itself(catalog, serial, other, levels)
    }
  }
}

// ## From the totals to the file set

proof fn total_of_copies(
  catalog: Catalog,
  sought: Sought,
  serial: Serial,
  place: Place,
  count: Int,
  measure: Measure,
) {
  require count >= 0
  claim copies(place, count).sum(each => total(catalog, sought, serial, each, measure))
    == count * total(catalog, sought, serial, place, measure)
  decreases count

  if count > 0 {
    total_of_copies(catalog, sought, serial, place, count - 1, measure)
  }
}

proof fn total_of_lines(
  catalog: Catalog,
  sought: Sought,
  serial: Serial,
  place: Place,
  lines: [Component],
  measure: Measure,
) {
  require place.assemblies.size <= max_nesting
  claim weight(catalog, sought, serial, place, measure)
      + places_in(place, lines).sum(each => total(catalog, sought, serial, each, measure))
    == subtotal(catalog, sought, serial, place, lines, measure)
  decreases lines.size

  if lines.last() is some(line) {
    spec earlier = lines[..lines.size - 1]
    total_of_lines(catalog, sought, serial, place, earlier, measure)
    total_of_copies(catalog, sought, serial, place_in(place, line), line.quantity, measure)
  }
}

// Opening up a place moves its weight from the totals to the weights, so their sum stays the same.
proof fn total_of_outline(
  catalog: Catalog,
  sought: Sought,
  serial: Serial,
  places: [Place],
  done: Int,
  measure: Measure,
) {
  require 0 <= done <= places.size, done <= max_pieces

  spec sum = places[..done].sum(each => weight(catalog, sought, serial, each, measure))
    + places[done..].sum(each => total(catalog, sought, serial, each, measure))
  claim if opened_up(catalog, serial, places, done) is some(all) {
    all.size <= max_pieces
      and all.sum(each => weight(catalog, sought, serial, each, measure)) == sum
  } else {
    measure is not :pieces or sum > max_pieces
  }

  decreases max_pieces - done

  if places.get(done) is some(place) {
    if places.size <= max_pieces and place.assemblies.size <= max_nesting {
      spec inner = places_in(place, lines_at(catalog, serial, place))
      total_of_lines(catalog, sought, serial, place, lines_at(catalog, serial, place), measure)
      total_of_outline(catalog, sought, serial, places + inner, done + 1, measure)
      prove (places + inner)[done + 1..] == places[done + 1..] + inner
      prove places[done..] == [place] + places[done + 1..]
    } else if measure is :pieces {
      prove places[..done].sum(each => weight(catalog, sought, serial, each, measure)) == done
    }
  }
}

proof fn totals_are_of_file_set(
  catalog: Catalog,
  sought: Sought,
  mechanism: Name,
  serial: Serial,
  tally: Tally,
  evidence: Evidence,
) {
  spec top = Place { part: mechanism, assemblies: [] }

  require evidence.is_as_built(catalog, mechanism, serial),
    tally.is_total_of(catalog, sought, serial, top)

  claim tally.is_too_large == (evidence is :too_large)
  claim if evidence is :file_set(pieces) {
    tally.quantity == pieces.count(piece => shows_one_of(piece, sought))
      and tally.doubts == pieces.count(piece => could_hide(piece, sought))
  }

  total_of_outline(catalog, sought, serial, [top], 0, :pieces)
  total_of_outline(catalog, sought, serial, [top], 0, :sought)
  total_of_outline(catalog, sought, serial, [top], 0, :doubts)
  if evidence is :file_set(pieces) {
    spec places = pieces.map(piece => place_of(piece.slot))
    prove every piece in pieces {
      weight(catalog, sought, serial, place_of(piece.slot), :sought)
        == if shows_one_of(piece, sought) { 1 } else { 0 }
    }

    prove every piece in pieces {
      weight(catalog, sought, serial, place_of(piece.slot), :doubts)
        == if could_hide(piece, sought) { 1 } else { 0 }
    }

    prove places.sum(each => weight(catalog, sought, serial, each, :sought))
      == pieces.count(piece => shows_one_of(piece, sought))
    prove places.sum(each => weight(catalog, sought, serial, each, :doubts))
      == pieces.count(piece => could_hide(piece, sought))
  }
}

// A chair with no repairs has one revision of the part sought, which is the one in effect at
// `first`.
proof fn finding_is_true(
  catalog: Catalog,
  sought: Sought,
  mechanism: Name,
  first: Serial,
  serial: Serial,
  tally: Tally,
  finding: Finding,
  evidence: Evidence,
) {
  require evidence.is_as_built(catalog, mechanism, serial)
  require tally.is_total_of(catalog, sought, serial, Place { part: mechanism, assemblies: [] })
  require tally.gives(finding, catalog.label_in_effect(sought.part, first))
  require tally.is_too_large
    or tally.quantity <= 0
    or looks_alike(catalog, sought, sought.part, first, serial)
  claim finding.is_true_of(sought, evidence)

  totals_are_of_file_set(catalog, sought, mechanism, serial, tally, evidence)
  if evidence is :file_set(pieces) {
    prove every label in sought.labels {
      (finding.by_label.get(label) else 0)
        == pieces.count(piece => shows(piece, sought.part, label))
    } by {
      prove every piece in pieces {
        shows(piece, sought.part, label)
          == (shows_one_of(piece, sought) and catalog.label_in_effect(sought.part, serial) == label)
      }
    }
  }
}

spec fn Tally.gives(self, finding: Finding, in_effect: Name?) -> Bool {
  if @is_too_large {
    return finding.quantity == 0 and finding.by_label.is_empty() and finding.is_uncertain
  }

  finding.quantity == @quantity and finding.is_uncertain == (@doubts > 0) and every label: Text {
    (finding.by_label.get(label) else 0)
      == if @quantity > 0 and in_effect == label { @quantity } else { 0 }
  }
}
