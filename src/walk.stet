// Walks a chair's nested assemblies, and finds the revision at each position.
part shelf

import ./catalog { Catalog, Component, max_pieces }
import ./history { History, Name, Serial }
import ./outline {
  Place, copies, follows_outline, is_as_designed, lines_at, opened_up, outline_of, place_of,
  places_in,
}
import ./refusal { Refusal }
import ./swaps { Lineup, Swap, is_inside, is_still_in, still_fitted }

pub const max_nesting = 20

// A place in a chair that needs a part.
// - `position` is a path, such as "mechanism/left/spring:2". Only a line whose quantity is over 1
//   has numbers.
// - `serial` decides which revision is there.
// - `assemblies` has the parts that it's inside, outermost first. One assembly's slots share it.
// - `lineup` is that of the innermost swapped assembly that it's inside.
pub data Slot {
  position: Text,
  part: Name,
  serial: Serial,
  assemblies: Frozen<List<Name>>,
  lineup: Lineup? = none,
}

// The revision of this part that came inside a swapped assembly, if one did.
fn Slot.brought_in(self) -> Name? { (try @lineup).value.get(@part) }

// The last four arise when the design is corrected after a repair, and no longer agrees with it.
pub type Gap =
  | no_revision_in_effect
  | contains_itself
  | repair_fitted_another_part
  | repair_contents_are_unknown
  | repair_contents_changed
  | repaired_position_is_unlisted

pub type Found = revision(Name) | gap(Gap)
pub data Piece { slot: Slot, found: Found, swap: Swap? = none }

spec fn Piece.is_listed(self) -> Bool { @found is not :gap(:repaired_position_is_unlisted) }

// If a repair put a revision here, by itself or inside an assembly, this is that one or a gap.
spec fn Piece.agrees_with_repairs(self) -> Bool {
  :revision(shown) = @found else return true
  if @swap is some(swap) { return shown == swap.revision }

  @slot.lineup is not some(lineup)
    or lineup.value.get(@slot.part) is not some(label)
    or shown == label
}

// A plain part has nothing inside it, so its `contents_serial` doesn't matter.
pub spec fn has_known_contents(catalog: Catalog, swap: Swap) -> Bool {
  catalog.contents.row((swap.part, swap.revision)) is some(contents)
    and (contents.components.is_empty() or swap.was_in_effect(catalog))
}

pub fn as_built(catalog: Catalog, mechanism: Name, serial: Serial) -> List<Piece> {
  claim if succeeds {
    every piece in result {
      piece.slot.serial == serial
        and piece.slot.lineup is none
        and piece.found == resolve(catalog.history(piece.slot.part), piece.slot)
    }
  }

  claim if succeeds {
    identical(
      result.map(piece => piece.slot),
      [top_slot(mechanism, serial)] + result.flat_map(piece => slots_in(catalog, piece)),
    )
  }

  claim if fails { fails :too_large }
  claim follows_outline(catalog, mechanism, serial, if succeeds { some(result) } else { none })

  walk(catalog, mechanism, serial, Map())
}

// `swaps` are the chair's repairs, oldest first.
pub fn as_repaired(
  catalog: Catalog,
  mechanism: Name,
  serial: Serial,
  swaps: [Swap],
) -> List<Piece> {
  // A swap that's still in the chair is never dropped, and its position shows nothing else.
  claim if succeeds {
    every i, swap in swaps {
      if is_still_in(swaps, i) {
        result.any(piece => piece.slot.position == swap.position) and every piece in result {
          if piece.slot.position == swap.position { identical(piece.swap, some(swap)) }
        }
      }
    }
  }

  // No other swap is shown. A position that has none has the revision that the line fitted.
  claim if succeeds {
    every piece in result {
      if piece.swap is some(swap) {
        swap.position == piece.slot.position
          and any i in 0..swaps.size { identical(swaps[i], swap) and is_still_in(swaps, i) }
      } else {
        piece.found == resolve(catalog.history(piece.slot.part), piece.slot)
      }
    }
  }

  // Whatever the design says now, nothing that a repair brought in shows as another revision.
  claim if succeeds {
    every piece in result { piece.agrees_with_repairs() }
  }

  // A swap shows its own revision if the design agrees with it, and otherwise a gap that says why.
  claim if succeeds {
    every piece in result {
      if piece.swap is some(swap) {
        match piece.found {
          :revision(label) => label == swap.revision
            and swap.part == piece.slot.part
            and has_known_contents(catalog, swap)
          :gap(:repair_fitted_another_part) => swap.part != piece.slot.part
          :gap(:repair_contents_are_unknown) => not has_known_contents(catalog, swap)
          :gap(:repaired_position_is_unlisted) =>
            result.all(other => other.slot.position != swap.position or not other.is_listed())
          :gap(_) => false
        }
      }
    }
  }

  // Apart from those unlisted repairs, it's the mechanism and just what each piece holds.
  claim if succeeds {
    identical(
      result.filter(piece => piece.is_listed()).map(piece => piece.slot),
      [top_slot(mechanism, serial)] + result.flat_map(piece => slots_in(catalog, piece)),
    )
  }

  claim if fails { fails :too_large }
  claim if swaps.is_empty() {
    follows_outline(catalog, mechanism, serial, if succeeds { some(result) } else { none })
  }

  fitted = still_fitted(swaps)
  prove if swaps.is_empty() { fitted.is_empty() }
  walked = walk(catalog, mechanism, serial, fitted)
  prove every piece in walked {
    piece.is_listed() and identical(piece.swap, fitted.get(piece.slot.position))
  }

  prove every piece in walked {
    if piece.swap is some(swap) and piece.found is :revision(_) {
      has_known_contents(catalog, swap)
    }
  }

  prove every piece in walked {
    if piece.swap is some(swap) and piece.found is :gap(gap) {
      (gap is :repair_fitted_another_part and swap.part != piece.slot.part)
        or (gap is :repair_contents_are_unknown and not has_known_contents(catalog, swap))
    }
  }

  unlisted = unlisted_repairs(fitted, walked, serial)
  prove walked.filter(piece => piece.is_listed()) == walked
  prove unlisted.filter(piece => piece.is_listed()).is_empty()
  prove every piece in unlisted { slots_in(catalog, piece).is_empty() }
  prove unlisted.flat_map(piece => slots_in(catalog, piece)).is_empty()
  prove every piece in walked + unlisted { identical(piece.swap, fitted.get(piece.slot.position)) }
  prove every position, _ in fitted {
    (walked + unlisted).any(piece => piece.slot.position == position)
  }

  prove if swaps.is_empty() { unlisted.is_empty() and identical(walked + unlisted, walked) }
  walked + unlisted
}

// A gap for each swap whose position the walk didn't reach.
fn unlisted_repairs(fitted: Map<Text, Swap>, walked: [Piece], serial: Serial) -> List<Piece> {
  claim every position, _ in fitted {
    walked.any(piece => piece.slot.position == position)
      or result.any(piece => piece.slot.position == position)
  }

  claim every piece in result {
    not piece.is_listed()
      and piece.swap is not none
      and identical(piece.swap, fitted.get(piece.slot.position))
      and walked.all(other => other.slot.position != piece.slot.position)
  }

  reached = Set.of(
    walked.filter(piece => fitted.has(piece.slot.position)).map(piece => piece.slot.position)
  )
  var unlisted = List<Piece>()
  for position, swap in fitted {
    if reached.has(position) { continue }

    slot = Slot { position, part: swap.part, serial, assemblies: Frozen.of([]) }
    unlisted.push(Piece { slot, found: :gap(:repaired_position_is_unlisted), swap })
  }

  unlisted
}

pub fn is_too_large(catalog: Catalog, mechanism: Name, serial: Serial, swaps: [Swap]) -> Bool {
  _ = walk(catalog, mechanism, serial, still_fitted(swaps)) catch :too_large { return true }
  false
}

// Follows just the one path, so it works on a chair that has too many pieces to list.
pub fn slot_at(
  catalog: Catalog,
  mechanism: Name,
  serial: Serial,
  swaps: [Swap],
  position: Str,
) -> Slot? {
  steps = position.split('/').list()[1..]
  if steps.size > max_nesting { return none }

  fitted = still_fitted(swaps)
  var slot = top_slot(mechanism, serial)
  for step in steps {
    piece = fill(catalog, catalog.history(slot.part), slot, fitted)
    :revision(label) = piece.found else return none
    (name, suffix) = step.cut(':')
    lines = catalog.contents_of(piece.slot.part, label).components
    line = try lines.first_where(each => each.name == name)
    number = try (suffix else "1").to_int()
    if not (1 <= number <= line.quantity) { return none }

    slot = piece.inner_slot(line, number, piece.slot.inner_assemblies())
  }

  // This refuses another spelling, such as "link:01", which no walk would reach.
  if slot.position == position { slot } else { none }
}

// Goes level by level, from the top assembly down.
fn walk(catalog: Catalog, mechanism: Name, serial: Serial, fitted: Map<Text, Swap>) -> List<Piece> {
  // The pieces are the mechanism and what each of them holds, with none left out, added or doubled.
  claim if succeeds {
    identical(
      result.map(piece => piece.slot),
      [top_slot(mechanism, serial)] + result.flat_map(piece => slots_in(catalog, piece)),
    )
  }

  claim if succeeds {
    every piece in result {
      identical(piece, fill(catalog, catalog.history(piece.slot.part), piece.slot, fitted))
    }
  }

  claim if succeeds {
    every piece in result { piece.agrees_with_repairs() }
  }

  claim if succeeds and fitted.is_empty() {
    every piece in result { piece.slot.serial == serial and piece.slot.lineup is none }
  }

  claim if fails { fails :too_large }
  claim if fitted.is_empty() {
    follows_outline(catalog, mechanism, serial, if succeeds { some(result) } else { none })
  }

  var slots: List<Slot> = [top_slot(mechanism, serial)], pieces = List<Piece>()
  while slots.get(pieces.size) is some(slot) {
    invariant pieces.size <= slots.size
    invariant if fitted.is_empty() {
      every each in slots { each.serial == serial and each.lineup is none }
    }

    invariant every i in 0..pieces.size { identical(pieces[i].slot, slots[i]) }
    invariant identical(
      slots,
      [top_slot(mechanism, serial)] + pieces.flat_map(piece => slots_in(catalog, piece)),
    )

    invariant if fitted.is_empty() {
      outline_of(catalog, mechanism, serial)
          == opened_up(catalog, serial, slots.map(each => place_of(each)), pieces.size)
        and every piece in pieces { is_as_designed(catalog, serial, piece) }
    }

    if slots.size > max_pieces or slot.assemblies.size > max_nesting { fail Refusal.too_large }

    piece = fill(catalog, catalog.history(slot.part), slot, fitted)
    inner = slots_in(catalog, piece)
    prove if fitted.is_empty() {
      inner.map(each => place_of(each))
        == places_in(place_of(slot), lines_at(catalog, serial, place_of(slot)))
    }

    slots.append(inner)
    pieces.push(piece)
  }

  pieces
}

fn top_slot(mechanism: Name, serial: Serial) -> Slot {
  claim result.part == mechanism and result.assemblies.is_empty()

  Slot { position: "mechanism", part: mechanism, serial, assemblies: Frozen.of([]) }
}

// `history` is that of the slot's part.
fn fill(catalog: Catalog, history: History, slot: Slot, fitted: Map<Text, Swap>) -> Piece {
  claim result.agrees_with_repairs()
  claim if result.swap is some(swap) and result.found is :revision(_) {
    has_known_contents(catalog, swap)
  }

  swap = fitted.get(slot.position) else return Piece { slot, found: resolve(history, slot) }
  found: Found = if swap.part != slot.part {
    :gap(:repair_fitted_another_part)
  } else if catalog.is_assembly(swap.part, swap.revision) and not swap.was_in_effect(catalog) {
    :gap(:repair_contents_are_unknown)
  } else {
    :revision(swap.revision)
  }

  Piece { slot, found, swap }
}

fn resolve(history: History, slot: Slot) -> Found {
  spec revisions = history.revisions
  claim match result {
    :revision(label) => any found in revisions {
      found.label == label and found.from_serial <= slot.serial and every other in revisions {
        other == found or other.from_serial < found.from_serial or other.from_serial > slot.serial
      }
    }
    :gap(:no_revision_in_effect) => revisions.all(revision => revision.from_serial > slot.serial)
    :gap(:contains_itself) => slot.assemblies.has(slot.part)
    :gap(:repair_contents_changed) => slot.lineup is some(lineup)
      and lineup.value.get(slot.part) is some(label)
      and history.in_effect(slot.serial) is some(now)
      and now.label != label
    :gap(_) => false
  }

  if slot.assemblies.has(slot.part) { return :gap(:contains_itself) }

  label = history.in_effect(slot.serial)?.label else return :gap(:no_revision_in_effect)

  // The design may be late paperwork or a later change, so neither revision can be trusted.
  if slot.brought_in() is some(saved) and saved != label { return :gap(:repair_contents_changed) }

  :revision(label)
}

fn slots_in(catalog: Catalog, piece: Piece) -> List<Slot> {
  claim every slot in result {
    slot.serial == (piece.swap?.contents_serial else piece.slot.serial)
      and slot.lineup == (if piece.swap is some(swap) { swap.lineup } else { piece.slot.lineup })
      and slot.assemblies.value == piece.slot.assemblies.value + [piece.slot.part]
      and is_inside(slot.position, piece.slot.position)
  }

  claim if piece.found is :revision(label) {
    every part: Text {
      result.count(slot => slot.part == part)
        == quantity_of(part, catalog.contents_of(piece.slot.part, label).components)
    }
  } else {
    result.is_empty()
  }

  claim if piece.found is :revision(label) {
    catalog.contents.row((piece.slot.part, label)) is some(contents)
      and result.map(slot => place_of(slot)) == places_in(place_of(piece.slot), contents.components)
  }

  :revision(label) = piece.found else return []
  lines = catalog.contents_of(piece.slot.part, label).components
  if lines.is_empty() { return [] }

  assemblies = piece.slot.inner_assemblies()
  var slots = List<Slot>()
  for at, line in lines {
    invariant slots.map(slot => place_of(slot)) == places_in(place_of(piece.slot), lines[..at])

    for i in 0..line.quantity {
      invariant every part: Text {
        slots.count(slot => slot.part == part)
          == quantity_of(part, lines[..at]) + if line.part == part { i } else { 0 }
      }

      invariant slots.map(slot => place_of(slot))
        == places_in(place_of(piece.slot), lines[..at])
          + copies(Place { part: line.part, assemblies: assemblies.value }, i)

      slots.push(piece.inner_slot(line, i + 1, assemblies))
    }
  }

  slots
}

spec fn quantity_of(part: Text, lines: [Component]) -> Int {
  lines.sum(line => if line.part == part { line.quantity } else { 0 })
}

fn Slot.inner_assemblies(self) -> Frozen<List<Name>> { Frozen.of(@assemblies.value + [@part]) }

fn Piece.inner_slot(self, line: Component, number: Int, assemblies: Frozen<List<Name>>) -> Slot {
  var position = "{@slot.position}/{line.name}"
  if line.quantity > 1 { position += ":{number}" }

  serial = @swap?.contents_serial else @slot.serial
  lineup = if @swap is some(swap) { swap.lineup } else { @slot.lineup }
  Slot { position, part: line.part, serial, assemblies, lineup }
}
