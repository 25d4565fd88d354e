// One part's revisions, and which of them is in effect for a serial number.
import server/store
import ./refusal { Refusal }
import ./spans { Span }

// Fifteen digits, which any JSON reader keeps exactly.
pub type Serial = Int where 0 <= it <= 999_999_999_999_999

pub const max_serial: Serial = 999_999_999_999_999

const name_bytes = ascii_set_where(c => c is 'A'..='Z' | 'a'..='z' | '0'..='9' | '-' | '_' | '.')

// A part number, a revision's label or a line of an assembly list. These go in paths.
pub type Name = Text
  where is_name(it),
    "must be 1 to 40 letters, digits, dashes, underscores or dots, with no leading dot"

fn is_name(text: Str) -> Bool {
  1 <= text.size <= 40 and text[0] != '.' and text.bytes.all(byte => name_bytes.has(byte))
}

// A revision is in effect from `from_serial` until the next one is. `replaces` names the revision
// that it's interchangeable with. It isn't a flag, because that would come to mean another revision
// if one were later added just before this one.
pub data Revision { label: Name, from_serial: Serial, replaces: Name? = none }

pub const max_revisions = 500

// The list is frozen, or the store would copy or unpack all of it for each piece of each chair.
pub type History { pub readonly revisions: Frozen<List<Revision>> = Frozen.of([]) }
  claim every i in 1..@revisions.size { @revisions[i - 1].from_serial < @revisions[i].from_serial }
  // allow(slow-guard): a part has at most 500 revisions, and only the store reads a History.
  claim every i in 0..@revisions.size {
    every j in 0..i { @revisions[j].label != @revisions[i].label }
  }

pub History is store.Row

pub fn History.new() -> History { History {} }

pub spec fn History.has(self, label: Text) -> Bool {
  any revision in @revisions { revision.label == label }
}

pub fn History.find(self, label: Str) -> Size? {
  @revisions.find_where(revision => revision.label == label)
}

pub fn History.get(self, label: Str) -> Revision? { @revisions[try @find(label)] }

// Returns none if the serial number is earlier than every revision.
pub fn History.in_effect(self, serial: Serial) -> Revision? {
  claim (result is none) == @revisions.all(revision => revision.from_serial > serial)

  // Every other revision has either been superseded, or hasn't taken effect yet.
  claim if result is some(found) {
    @revisions.has(found) and found.from_serial <= serial and every other in @revisions {
      other == found or other.from_serial < found.from_serial or other.from_serial > serial
    }
  }

  claim every i, revision in @revisions {
    if revision.from_serial <= serial
        and (i + 1 == @revisions.size or serial < @revisions[i + 1].from_serial) {
      result == revision
    }
  }

  // A recall asks this of every piece, and mostly gets the newest.
  if @revisions.last() is some(newest) and newest.from_serial <= serial { return newest }

  @revisions.get(@revisions.partition_point(revision => revision.from_serial <= serial) - 1)
}

// When the revision at `at` is in effect.
pub fn History.span_at(self, at: Size) -> Span {
  require at < @revisions.size

  end: Int = @revisions.get(at + 1)?.from_serial else Int.max_value()
  Span { start: @revisions[at].from_serial, end }
}

pub fn History.span_of(self, label: Str) -> Span? { @span_at(try @find(label)) }

// The first revision that's in effect at one of these serial numbers, and at which of them.
pub fn History.first_during(self, serials: Span) -> (Name, Span)? {
  at = max(@revisions.partition_point(revision => revision.from_serial <= serials.start) - 1, 0)
  revision = try @revisions.get(at)
  (revision.label, try @span_at(at).overlap(serials))
}

// A revision may go anywhere in the order, so that older drawings can be filed late. For the same
// reason, the earliest one may say that it replaces a revision that isn't on file yet.
pub fn History.add(edit self, take new: Revision) {
  claim if succeeds { is_permutation(@revisions, old @revisions + [new]) }
  claim if fails { self == old self }
  claim if new.replaces is none {
    succeeds
      == (old @revisions.size < max_revisions and every other in old @revisions {
        other.label != new.label and other.from_serial != new.from_serial
      })
  }

  if @find(new.label) is not none { fail Refusal.label_taken }
  if @revisions.size >= max_revisions { fail Refusal.too_many_revisions }

  at = @revisions.find_where(next => next.from_serial >= new.from_serial) else @revisions.size
  if @revisions.get(at)?.from_serial == new.from_serial { fail Refusal.serial_taken }

  if new.replaces is some(replaced) {
    is_previous = if at > 0 {
      @revisions[at - 1].label == replaced
    } else {
      replaced != new.label and @find(replaced) is none
    }

    if not is_previous { fail Refusal.not_the_previous_revision }
  }

  @revisions.edit_value(revisions => revisions.insert(at, new))
}

// Changes when the revision with this label takes effect, and what it replaces.
pub fn History.correct(edit self, take corrected: Revision) {
  claim if fails { self == old self }
  claim if succeeds {
    (old self).has(corrected.label) and every revision: Revision {
      @revisions.has(revision)
        == if revision.label == corrected.label {
          revision == corrected
        } else {
          (old @revisions).has(revision)
        }
    }
  }

  // A designer can always take back that a revision is interchangeable.
  claim if corrected.replaces is none and old @revisions.size <= max_revisions {
    succeeds
      == ((old self).has(corrected.label) and every other in old @revisions {
        other.label == corrected.label or other.from_serial != corrected.from_serial
      })
  }

  at = @find(corrected.label) else fail Refusal.no_such_revision
  var others = copy self
  _ = others.revisions.edit_value(revisions => revisions.remove(at))
  others.add(corrected)
  self = others
}

spec fn History.has_link(self, label: Text, replaced: Text) -> Bool {
  any revision in @revisions { revision.label == label and revision.replaces == replaced }
}

// What the revision at `at` says that it replaces, once the one with this label is withdrawn.
pub spec fn History.replaces_without(self, label: Text, at: Int) -> Name? {
  replaces = @revisions.get(at)?.replaces
  if replaces != label { return replaces }

  withdrawn = try @revisions.get(at - 1)
  earlier = try @revisions.get(at - 2)
  if withdrawn.label == label and withdrawn.replaces == earlier.label {
    earlier.label
  } else {
    none
  }
}

// Removes a revision, and closes up the history behind it.
pub fn History.withdraw(edit self, label: Name) {
  claim succeeds == (old self).has(label)
  claim if fails { self == old self }
  claim if succeeds {
    (old self).find(label) is some(gone)
      and @revisions.size == old @revisions.size - 1
      and every i, was in old @revisions {
        i == gone
          or @revisions[if i < gone { i } else { i - 1 }]
            == Revision { ..was, replaces: (old self).replaces_without(label, i) }
      }
  }

  claim if succeeds {
    @revisions.all(other => other.label != label and other.replaces != label)
  }

  // No revision comes to replace one that its designers didn't say it could, in one step or two.
  claim every now in @revisions {
    now.replaces is not some(earlier)
      or (old self).has_link(now.label, earlier)
      or ((old self).has_link(now.label, label) and (old self).has_link(label, earlier))
  }

  at = @find(label) else fail Refusal.no_such_revision
  var others = copy @revisions.value
  withdrawn = others.remove(at)

  // The next revision is only known to fit in place of the earlier one if the withdrawn one did.
  is_linked = at > 0 and withdrawn.replaces == others[at - 1].label

  // The label may be used again, and the new revision mustn't inherit a link to this one.
  for i, edit other in others {
    if other.replaces == label {
      other.replaces = if i == at and is_linked { withdrawn.replaces } else { none }
    }
  }

  @revisions = Frozen.of(others)
}
