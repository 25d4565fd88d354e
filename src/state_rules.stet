// The rules that every change to the stored data has to follow. A change that breaks one saves
// nothing and gets 500, so the routes refuse a bad request themselves.
//
// `keeps_rule` and `guard_rule` check a change in the same way. With `keeps_rule`, it's also proved
// that no route breaks the rule, whatever rows are stored. Each `guard_rule` says why it can't be.
part of state

fn check_catalog(before: State, after: State, edit tx: Tx) {
  (was, now) = (before.catalog, after.catalog)

  kept_drawings =
    tx.keeps_rule("a drawing is never edited", edits_no_row(was.drawings, now.drawings))
  proved require kept_drawings

  kept_contents = tx.keeps_rule(
    "a revision keeps its drawings and its list",
    edits_no_row(was.contents, now.contents),
  )
  proved require kept_contents

  kept_on_file = tx.keeps_rule("a revision's drawings are on file", drawings_exist(was, now))
  proved require kept_on_file

  // The routes keep this only if it held before, so it's proved from a valid State.
  are_whole = revisions_are_whole(was, now)
  tx.guard_rule("a history lists just the revisions that have contents", are_whole)
  if not tx.skips_proof {
    proved require if before.is_valid() { are_whole }
  }

  kept_unnamed =
    tx.keeps_rule("nothing replaces a withdrawn revision", withdrawn_are_unnamed(was, now))
  proved require kept_unnamed
}

fn drawings_exist(before: Catalog, after: Catalog) -> Bool {
  Catalog { drawings, contents, .. } = after
  contents.all_new_values(
    before.contents,
    row => row.drawings,
    ids => ids.all(id => drawings.has(id)),
  )
    and drawings.all_changes(
      before.drawings,
      (id, _, now) => now is not none or contents.count_by(it => it.drawing, id) == 0,
    )
}

fn revisions_are_whole(before: Catalog, after: Catalog) -> Bool {
  after.parts.all_changes(before.parts, (part, was, now) => {
    listed = now else History()
    ((was else History()).revisions.value + listed.revisions.value).all(revision => {
      after.contents.has((part, revision.label)) == (listed.find(revision.label) is not none)
    })
  })
    and after.contents.all_changes(before.contents, ((part, label), _, now) => {
      (now is not none) == (after.history(part).find(label) is not none)
    })
}

fn withdrawn_are_unnamed(before: Catalog, after: Catalog) -> Bool {
  after.contents.all_changes(before.contents, ((part, label), _, now) => {
    now is not none or after.history(part).revisions.all(other => other.replaces != label)
  })
}

fn check_production(before: State, after: State, edit tx: Tx) {
  are_apart = after.production.runs.all_changes(before.production.runs, (first_serial, _, now) => {
    now is not some(run) or after.production.is_apart(first_serial, run)
  })

  // The routes keep this only if it held before, so it's proved from a valid State.
  tx.guard_rule("runs don't overlap", are_apart)
  if not tx.skips_proof {
    proved require if before.is_valid() { are_apart }
  }
}

fn check_service_log(before: State, after: State, edit tx: Tx) {
  (was, now) = (before.service_log, after.service_log)

  repairs_stay =
    only_adds_rows(was.repairs, now.repairs) and only_adds_rows(was.brought_in, now.brought_in)
  kept_repairs = tx.keeps_rule("a repair is never edited or removed", repairs_stay)
  proved require kept_repairs

  voidings_stay = only_adds_rows(was.voidings, now.voidings)
  kept_voidings = tx.keeps_rule("a voiding is never edited or removed", voidings_stay)
  proved require kept_voidings

  voided_exist = now.voidings.all_changes(was.voidings, (key, _, _) => now.repairs.has(key))
  kept_voided = tx.keeps_rule("only a recorded repair is voided", voided_exist)
  proved require kept_voided

  fitted_exist = fitted_revisions_exist(before, after)
  kept_fitted = tx.keeps_rule("a revision that a repair fitted is on file", fitted_exist)
  proved require kept_fitted
}

fn fitted_revisions_exist(before: State, after: State) -> Bool {
  (contents, log) = (after.catalog.contents, after.service_log)
  log.repairs.all_new_values(
    before.service_log.repairs,
    row => (row.swap.part, row.swap.revision),
    key => contents.has(key),
  )
    and log.brought_in.all_changes(before.service_log.brought_in, (key, _, _) => contents.has(key))
    and contents.all_changes(before.catalog.contents, ((part, label), _, now) => {
      // Only the catalog from before still says when a withdrawn revision was in effect, so only
      // that one can put it inside a swapped assembly.
      now is not none or not has_fitted(before.catalog, log, part, label)
    })
}

// Voiding a repair follows the same rules as recording one.
fn check_who_changes_what(before: State, after: State, edit tx: Tx) {
  (keeps_design, keeps_log) = (has_same_design(before, after), has_same_log(before, after))

  kept_as_built = tx.keeps_rule("a repair leaves the design alone", keeps_log or keeps_design)
  proved require kept_as_built

  // A route checks its caller's role before the change, and a proof doesn't know that's `tx.role`.
  tx.guard_rule("only a designer changes the design", keeps_design or access.may_design(tx.role))
  tx.guard_rule("only service staff record repairs", keeps_log or access.may_repair(tx.role))
}

fn has_same_design(before: State, after: State) -> Bool {
  is_unchanged(before.catalog.drawings, after.catalog.drawings)
    and is_unchanged(before.catalog.parts, after.catalog.parts)
    and is_unchanged(before.catalog.contents, after.catalog.contents)
    and is_unchanged(before.production.runs, after.production.runs)
}

fn has_same_log(before: State, after: State) -> Bool {
  is_unchanged(before.service_log.repairs, after.service_log.repairs)
    and is_unchanged(before.service_log.brought_in, after.service_log.brought_in)
    and is_unchanged(before.service_log.voidings, after.service_log.voidings)
}

// ## What a change did to one table

fn is_unchanged<K: SavedKey, V: Copy + Owned + Equal, By: Indexes<K, V>>(
  before: Table<K, V, InMemory, By>,
  after: Table<K, V, InMemory, By>,
) -> Bool {
  after.all_changes(before, (_, _, _) => false)
}

fn only_adds_rows<K: SavedKey, V: Copy + Owned + Equal, By: Indexes<K, V>>(
  before: Table<K, V, InMemory, By>,
  after: Table<K, V, InMemory, By>,
) -> Bool {
  after.all_old_rows(before, _ => false)
}

// It may add rows and remove them.
fn edits_no_row<K: SavedKey, V: Copy + Owned + Equal, By: Indexes<K, V>>(
  before: Table<K, V, InMemory, By>,
  after: Table<K, V, InMemory, By>,
) -> Bool {
  after.all_changes(before, (_, was, now) => was is none or now is none)
}
