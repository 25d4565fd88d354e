// Which mechanism the line built at each serial number.
import server/store
import ./history { Name, Serial }
import ./refusal { Refusal }

// `mechanism` is the part number of the top assembly.
pub data Run { last_serial: Serial, mechanism: Name }

pub type Production {
  pub readonly runs: store.Table<Int, Run> = store.Table(),  // by first serial number
}

pub Production is store.Tables

pub fn Production.new() -> Production {
  claim result.has_no_overlap()

  Production {}
}

// Each run ends at or after its start, and before any later run starts.
pub spec fn Production.has_no_overlap(self) -> Bool {
  every first: Int {
    if @runs.row(first) is some(run) {
      first <= run.last_serial and every later: Int {
        if first < later and @runs.row(later) is not none { run.last_serial < later }
      }
    }
  }
}

// Runs don't overlap, so this is the only one that could reach as far as `serial`.
fn Production.last_started_by(self, serial: Int) -> (Int, Run)? {
  claim if result is some((first, run)) { first <= serial and @runs.row(first) == run }
  claim every other: Int {
    if other <= serial and @runs.row(other) is not none {
      result is some((first, _)) and other <= first
    }
  }

  for row in @runs.all().through(serial).reversed() { return (row.key(), row.value()) }

  none
}

pub fn Production.mechanism_of(self, serial: Serial) -> Name? {
  claim if result is some(mechanism) {
    any first: Int {
      @runs.row(first) is some(run)
        and first <= serial <= run.last_serial
        and run.mechanism == mechanism
    }
  }

  claim if @has_no_overlap() {
    every first: Int {
      if @runs.row(first) is some(run) and first <= serial <= run.last_serial {
        result == run.mechanism
      }
    }
  }

  (_, run) = try @last_started_by(serial)
  if serial <= run.last_serial { run.mechanism } else { none }
}

pub spec fn Production.has_built(self, serial: Int, mechanism: Text) -> Bool {
  any first: Int {
    @runs.row(first) is some(run)
      and first <= serial <= run.last_serial
      and run.mechanism == mechanism
  }
}

// The first serial number from this one on that's in a run, and that run.
pub fn Production.next_built(self, serial: Int) -> (Int, Run)? {
  claim if result is some((next, run)) {
    serial <= next and any first: Int { @runs.row(first) == run and first <= next }
  }

  claim if @has_no_overlap() and result is some((next, run)) { next <= run.last_serial }
  claim if @has_no_overlap() {
    every first: Int {
      if @runs.row(first) is some(run) and serial <= run.last_serial {
        result is some((next, _)) and next <= max(first, serial)
      }
    }
  }

  if @last_started_by(serial) is some((_, run)) and serial <= run.last_serial {
    return (serial, run)
  }

  for row in @runs.all().from(serial) { return (row.key(), row.value()) }

  none
}

// Whether this stored run is clear of the runs on either side of it.
pub fn Production.is_apart(self, first_serial: Int, run: Run) -> Bool {
  claim if @has_no_overlap() and @runs.row(first_serial) == run { result }

  if @last_started_by(run.last_serial)?.0 != first_serial { return false }

  @last_started_by(first_serial - 1) is not some((_, earlier)) or earlier.last_serial < first_serial
}

pub fn Production.add_run(edit self, first_serial: Serial, take run: Run) {
  require first_serial <= run.last_serial
  claim if (old self).has_no_overlap() { @has_no_overlap() }
  claim if succeeds { @runs.row(first_serial) == run }
  claim @runs.differs_only_at(old @runs, first_serial)

  // It's refused only if another run really has one of its serial numbers.
  claim if fails {
    any first: Int {
      @runs.row(first) is some(other)
        and first <= run.last_serial
        and first_serial <= other.last_serial
    }
  }

  if @last_started_by(run.last_serial) is some((_, other)) and other.last_serial >= first_serial {
    fail Refusal.runs_overlap
  }

  @runs.insert(first_serial, run)
}

pub fn Production.remove_run(edit self, first_serial: Serial) {
  claim if (old self).has_no_overlap() { @has_no_overlap() }
  claim @runs.row(first_serial) is none and @runs.differs_only_at(old @runs, first_serial)

  @runs.remove(first_serial)
}
