// The stored data, and the rules that every change to it has to follow.
import error
import server/saved_state { Tx }
import server/store
import ./access
import ./catalog { Catalog }
import ./fitted { has_fitted }
import ./history { History, Name, Serial }
import ./production { Production }
import ./refusal { Refusal }
import ./service_log { ServiceLog }

// The catalog and the production runs are "the design", which alone decides what was built.
pub type State {
  pub catalog: Catalog = Catalog(),
  pub production: Production = Production(),
  pub service_log: ServiceLog = ServiceLog(),
}

pub State is store.Tables

pub const database = saved_state.Database<State>.new()

pub fn State.mechanism_of(self, serial: Serial) -> Name {
  @production.mechanism_of(serial) else fail error.not_found("No run has that serial number.")
}

pub fn State.withdraw(edit self, part: Name, label: Name) {
  claim if fails { identical(self, old self) }

  if has_fitted(@catalog, @service_log, part, label) { fail Refusal.revision_was_fitted }

  @catalog.withdraw(part, label)
}

// What's true of all the stored rows. It's true at first, and `rules` proves that it stays so.
spec fn State.is_valid(self) -> Bool {
  @production.has_no_overlap()
    and @catalog.histories_match_contents()
    and @catalog.has_all_drawings()
    and @service_log.is_covered_by(@catalog)
}

pub proof fn new_state_is_valid() { claim State {}.is_valid() }

pub State is saved_state.Stored {
  keeps_members = true
  keeps_files = true

  fn rules(before: State, after: State, edit tx: Tx) {
    // A new table won't compile until it's listed here.
    State {
      catalog: Catalog { drawings, parts, contents },
      production: Production { runs },
      service_log: ServiceLog { repairs, brought_in, voidings },
    } = after

    drawings_are_fixed =
      drawings.all_changes(before.catalog.drawings, (_, was, now) => was is none or now is none)

    kept_drawings = tx.keeps_rule("a drawing is never edited", drawings_are_fixed)
    proved require kept_drawings

    contents_are_fixed =
      contents.all_changes(before.catalog.contents, (_, was, now) => was is none or now is none)

    kept_contents = tx.keeps_rule("a revision keeps its drawings and its list", contents_are_fixed)
    proved require kept_contents

    drawings_exist = contents.all_new_values(
      before.catalog.contents,
      row => row.drawings,
      ids => ids.all(id => drawings.has(id)),
    )
      and drawings.all_changes(
        before.catalog.drawings,
        (id, _, now) => now is not none or contents.count_by(it => it.drawing, id) == 0,
      )

    tx.guard_rule("a revision's drawings are on file", drawings_exist)

    revisions_are_whole = parts.all_changes(before.catalog.parts, (part, was, now) => {
      listed = now else History()
      ((was else History()).revisions.value + listed.revisions.value).all(revision => {
        contents.has((part, revision.label)) == (listed.find(revision.label) is not none)
      })
    })
      and contents.all_changes(before.catalog.contents, ((part, label), _, now) => {
        (now is not none) == (after.catalog.history(part).find(label) is not none)
      })

    tx.guard_rule("a history lists just the revisions that have contents", revisions_are_whole)

    withdrawn_are_unnamed = contents.all_changes(
      before.catalog.contents,
      ((part, label), _, now) => {
        now is not none
          or after.catalog.history(part).revisions.all(other => other.replaces != label)
      },
    )

    kept_unnamed = tx.keeps_rule("nothing replaces a withdrawn revision", withdrawn_are_unnamed)
    proved require kept_unnamed

    runs_are_apart = runs.all_changes(before.production.runs, (first_serial, _, now) => {
      now is not some(run) or after.production.is_apart(first_serial, run)
    })

    tx.guard_rule("runs don't overlap", runs_are_apart)

    design_is_unchanged = drawings.all_changes(before.catalog.drawings, (_, _, _) => false)
      and parts.all_changes(before.catalog.parts, (_, _, _) => false)
      and contents.all_changes(before.catalog.contents, (_, _, _) => false)
      and runs.all_changes(before.production.runs, (_, _, _) => false)

    tx.guard_rule(
      "only a designer changes the design",
      design_is_unchanged or access.may_design(tx.role),
    )

    repairs_are_fixed = repairs.all_old_rows(before.service_log.repairs, _ => false)
      and brought_in.all_old_rows(before.service_log.brought_in, _ => false)

    kept_repairs = tx.keeps_rule("a repair is never edited or removed", repairs_are_fixed)
    proved require kept_repairs

    voidings_are_fixed = voidings.all_old_rows(before.service_log.voidings, _ => false)
    kept_voidings = tx.keeps_rule("a voiding is never edited or removed", voidings_are_fixed)
    proved require kept_voidings

    voided_repairs_exist =
      voidings.all_changes(before.service_log.voidings, (key, _, _) => repairs.has(key))
    kept_voided_repairs = tx.keeps_rule("only a recorded repair is voided", voided_repairs_exist)
    proved require kept_voided_repairs

    fitted_revisions_exist = repairs.all_new_values(
      before.service_log.repairs,
      row => (row.swap.part, row.swap.revision),
      key => contents.has(key),
    )
      and brought_in.all_changes(before.service_log.brought_in, (key, _, _) => contents.has(key))
      and contents.all_changes(
        before.catalog.contents,
        ((part, label), _, now) => now is not none
          or not has_fitted(before.catalog, after.service_log, part, label),
      )

    tx.guard_rule("a revision that a repair fitted is on file", fitted_revisions_exist)

    // Voiding a repair follows the same two rules as recording one.
    is_repair = not repairs.all_changes(before.service_log.repairs, (_, _, _) => false)
      or not brought_in.all_changes(before.service_log.brought_in, (_, _, _) => false)
      or not voidings.all_changes(before.service_log.voidings, (_, _, _) => false)

    kept_as_built =
      tx.keeps_rule("a repair leaves the design alone", not is_repair or design_is_unchanged)
    proved require kept_as_built

    tx.guard_rule("only service staff record repairs", not is_repair or access.may_repair(tx.role))

    if not tx.skips_proof {
      proved require if before.is_valid() { after.is_valid() }
      proved require if before.is_valid() { runs_are_apart }
      proved require if before.is_valid() { revisions_are_whole }
    }
  }
}
