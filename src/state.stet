// The stored data. Every change to it has to follow the rules in state_rules.stet.
part state_rules

import error
import server/saved_state { Tx }
import server/store { InMemory, Indexes, SavedKey, Table }
import ./access
import ./catalog { Catalog }
import ./fitted { has_fitted }
import ./history { History, Name, Serial }
import ./production { Production }
import ./refusal { Refusal }
import ./service_log { ServiceLog }

// The catalog and the production runs are "the design", which alone decides what was built.
pub type State {
  pub catalog: Catalog = Catalog(),
  pub production: Production = Production(),
  pub service_log: ServiceLog = ServiceLog(),
}

pub State is store.Tables

pub const database = saved_state.Database<State>.new()

pub fn State.mechanism_of(self, serial: Serial) -> Name {
  @production.mechanism_of(serial) else fail error.not_found("No run has that serial number.")
}

pub fn State.withdraw(edit self, part: Name, label: Name) {
  claim if fails { identical(self, old self) }

  if has_fitted(@catalog, @service_log, part, label) { fail Refusal.revision_was_fitted }

  @catalog.withdraw(part, label)
}

// What's true of all the stored rows. It's true at first, and `rules` proves that it stays so.
spec fn State.is_valid(self) -> Bool {
  @production.has_no_overlap()
    and @catalog.histories_match_contents()
    and @catalog.has_all_drawings()
    and @service_log.is_covered_by(@catalog)
}

pub proof fn new_state_is_valid() { claim State {}.is_valid() }

pub State is saved_state.Stored {
  keeps_members = true
  keeps_files = true

  fn rules(before: State, after: State, edit tx: Tx) {
    // A new table won't compile until it's listed here, as a reminder to give it rules.
    State {
      catalog: Catalog { drawings: _, parts: _, contents: _ },
      production: Production { runs: _ },
      service_log: ServiceLog { repairs: _, brought_in: _, voidings: _ },
    } = after

    check_catalog(before, after, edit tx)
    check_production(before, after, edit tx)
    check_service_log(before, after, edit tx)
    check_who_changes_what(before, after, edit tx)
    if not tx.skips_proof {
      proved require if before.is_valid() { after.is_valid() }
    }
  }
}
