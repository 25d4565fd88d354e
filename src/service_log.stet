// The repairs that service staff have recorded, and which of them they've voided.
import json { Json }
import server/store
import ./catalog { Catalog }
import ./history { Name, Serial }
import ./refusal { Refusal }
import ./swaps { Swap, is_at_or_inside, takes_out }
import ./walk

const max_repairs_per_chair = 1_000

pub type Remark = Text where it.size <= 2_000, "must be at most 2,000 bytes"

// `recorded_by` is a name, so that it still means something once the account is removed.
pub data Repair { swap: Swap, note: Remark, recorded_by: Text, recorded_at: Moment }

pub type Reason = Text where 1 <= it.size <= 2_000, "must be 1 to 2,000 bytes"

// `by` is a name too.
pub data Voiding { reason: Reason, by: Text, at: Moment }

pub Voiding is Json

pub data RepairIndexes {
  fitted: store.Index<(Text, Text)>,           // by part number and label
  assemblies: store.Index<(Text, Text, Int)>,  // the same, and then by `contents_serial`
  contents_serials: store.Index<Int>,
}

pub RepairIndexes is store.Indexes<(Int, Int), Repair> {
  fn add_keys(edit self, _key: (Int, Int), repair: Repair) {
    Swap { part, revision, contents_serial, .. } = repair.swap
    @fitted.add((part, revision))
    if contents_serial is some(serial) {
      @assemblies.add((part, revision, serial))
      @contents_serials.add(serial)
    }
  }
}

pub type ServiceLog {
  // By serial number, and then by the repair's number, which counts from 1 for each chair.
  pub readonly repairs: store.Table<(Int, Int), Repair, store.InMemory, RepairIndexes> =
    store.Table(),
  // Each revision that a swapped assembly held when its repair was recorded, by part number and
  // label. A row has the time of the first such repair.
  pub readonly brought_in: store.Table<(Text, Text), Moment> = store.Table(),
  // By the repair's key. The repair's own row stays, and so goes on keeping its revisions on file.
  pub readonly voidings: store.Table<(Int, Int), Voiding> = store.Table(),
}

pub ServiceLog is store.Tables

pub fn ServiceLog.new() -> ServiceLog { ServiceLog {} }

// Each revision that a repair named, or that its assembly held at the time, is still on file.
pub spec fn ServiceLog.is_covered_by(self, catalog: Catalog) -> Bool {
  (every key: (Int, Int) {
    if @repairs.row(key) is some(repair) {
      catalog.contents.row((repair.swap.part, repair.swap.revision)) is not none
    }
  })
    and every key: (Text, Text) {
      if @brought_in.row(key) is not none { catalog.contents.row(key) is not none }
    }
}

// One chair's repairs, oldest first, each with its key.
pub fn ServiceLog.repairs_to(self, serial: Serial) -> List<((Int, Int), Repair)> {
  claim every (key, repair) in result { key.0 == serial and @repairs.row(key) == repair }
  claim every number: Int {
    if @repairs.row((serial, number)) is not none { result.any(row => row.0 == (serial, number)) }
  }

  claim every i in 1..result.size { result[i - 1].0.1 < result[i].0.1 }

  @repairs.all().under(serial).to_list()
}

// The first serial number from this one on that has a repair, voided or not.
pub fn ServiceLog.next_repaired(self, serial: Serial) -> Int? {
  claim if result is some(next) { serial <= next }
  claim every key: (Int, Int) {
    if serial <= key.0 and @repairs.row(key) is not none { result is some(next) and next <= key.0 }
  }

  for row in @repairs.all().from(serial) { return row.key().0 }

  none
}

// Leaves out the voided repairs, so a walk goes as if they had never been recorded.
pub fn ServiceLog.swaps_in(self, serial: Serial) -> List<Swap> {
  claim identical(
    result,
    @repairs_to(serial).filter(row => @voidings.row(row.0) is none).map(row => row.1.swap),
  )

  @repairs_to(serial).filter(((key, _)) => not @voidings.has(key)).map(((_, repair)) => repair.swap)
}

// It was recorded, isn't voided, and was at this position or inside it.
spec fn ServiceLog.counts_within(self, serial: Serial, number: Int, position: Str) -> Bool {
  @repairs.row((serial, number)) is some(repair)
    and @voidings.row((serial, number)) is none
    and is_at_or_inside(repair.swap.position, position)
}

// A later repair that isn't voided was at its position or around it.
spec fn ServiceLog.is_taken_out(self, serial: Serial, number: Int) -> Bool {
  any later: Int {
    number < later
      and @repairs.row((serial, later)) is some(repair)
      and @voidings.row((serial, later)) is none
      and @counts_within(serial, number, repair.swap.position)
  }
}

// The numbers of the repairs that a new one at this position would take out of the chair.
pub fn ServiceLog.taken_out_by(self, serial: Serial, position: Str) -> List<Int> {
  claim every i in 1..result.size { result[i - 1] < result[i] }
  claim every number: Int {
    result.has(number)
      == (@counts_within(serial, number, position) and not @is_taken_out(serial, number))
  }

  rows = @repairs_to(serial)
  var numbers = List<Int>()
  for at, (key, repair) in rows {
    invariant every number in numbers { at > 0 and number <= rows[at - 1].0.1 }
    invariant every number in numbers {
      @counts_within(serial, number, position) and not @is_taken_out(serial, number)
    }

    invariant every i in 0..at {
      spec number = rows[i].0.1
      if @counts_within(serial, number, position) and not @is_taken_out(serial, number) {
        numbers.has(number)
      }
    }

    if @voidings.has(key) or not takes_out(position, repair.swap.position) { continue }

    is_out = rows.any(((later_key, later)) => {
      key.1 < later_key.1
        and takes_out(later.swap.position, repair.swap.position)
        and not @voidings.has(later_key)
    })

    prove is_out == @is_taken_out(serial, key.1)
    if not is_out { numbers.push(key.1) }
  }

  numbers
}

// Saves the repair with its swap's `lineup`, and returns its number. The revision needn't be
// interchangeable with the one that it replaced, since this records what was done.
pub fn ServiceLog.record(
  edit self,
  catalog: Catalog,
  mechanism: Name,
  serial: Serial,
  take repair: Repair,
) -> Int {
  claim if succeeds {
    @repairs.row((serial, result)) == Repair { ..repair, swap: repair.swap.with_lineup(catalog) }
      and @repairs.differs_only_at(old @repairs, (serial, result))
  }

  claim if succeeds and (old self).is_covered_by(catalog) { @is_covered_by(catalog) }

  // An assembly can't get around the next claim by leaving out its `contents_serial`.
  claim if succeeds { walk.has_known_contents(catalog, repair.swap) }
  claim if succeeds and repair.swap.contents_serial is some(contents_serial) {
    every key in catalog.lineup(repair.swap.part, contents_serial) {
      @brought_in.row((key.0, key.1)) is not none
    }
  }

  number = @repairs.count_under(serial) + 1  // Voided repairs count too.
  if number > max_repairs_per_chair { fail Refusal.too_many_repairs }

  earlier = @swaps_in(serial)
  slot = walk.slot_at(catalog, mechanism, serial, earlier, repair.swap.position)
    else fail Refusal.no_such_position
  if slot.part != repair.swap.part { fail Refusal.wrong_part }
  check_revision(catalog, repair.swap)
  swap = repair.swap.with_lineup(catalog)

  // A change to the design can make a chair too large, and it may take several swaps to mend that.
  if walk.is_too_large(catalog, mechanism, serial, earlier + [swap])
      and not walk.is_too_large(catalog, mechanism, serial, earlier) {
    fail Refusal.too_large
  }

  if swap.lineup is some(lineup) {
    for part, label in lineup.value {
      if not @brought_in.has((part, label)) {
        @brought_in.insert((part, label), repair.recorded_at)
      }
    }
  }

  @repairs.insert((serial, number), Repair { ..repair, swap })
  number
}

// This takes no catalog, since a repair can be voided whatever the design says.
pub fn ServiceLog.void(edit self, serial: Serial, number: Int, take voiding: Voiding) {
  proved require @repairs.row((serial, number)) is not none
  claim succeeds == ((old @voidings).row((serial, number)) is none)
  claim if succeeds { @voidings.row((serial, number)) == voiding }
  claim @voidings.differs_only_at(old @voidings, (serial, number))
  claim identical(self, ServiceLog { ..old self, voidings: @voidings })

  if @voidings.has((serial, number)) { fail Refusal.already_voided }

  @voidings.insert((serial, number), voiding)
}

fn check_revision(catalog: Catalog, swap: Swap) {
  if not catalog.contents.has((swap.part, swap.revision)) { fail Refusal.no_such_revision }

  if swap.contents_serial is none {
    if catalog.is_assembly(swap.part, swap.revision) { fail Refusal.contents_serial_needed }
  } else if not swap.was_in_effect(catalog) {
    fail Refusal.wrong_contents_serial
  }
}
