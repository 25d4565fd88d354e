// The stored data, and the rules that every change to it has to follow.
import server/saved_state { Tx }
import server/store
import ./access
import ./catalog { Catalog }
import ./production { Production }

pub type State { pub catalog: Catalog = Catalog(), pub production: Production = Production() }
pub State is store.Tables

pub const database = saved_state.Database<State>.new()

pub State is saved_state.Stored {
  keeps_members = true
  keeps_files = true

  fn rules(before: State, after: State, edit tx: Tx) {
    // A new table won't compile until it's listed here.
    State { catalog: Catalog { drawings, parts, contents }, production: Production { runs } } =
      after

    drawings_are_fixed =
      drawings.all_changes(before.catalog.drawings, (_, was, now) => { was is none or now is none })

    kept_drawings = tx.keeps_rule("a drawing is never edited", drawings_are_fixed)
    proved require kept_drawings

    contents_are_fixed =
      contents.all_changes(before.catalog.contents, (_, was, now) => was is none or now is none)

    kept_contents = tx.keeps_rule("a revision keeps its drawings and its list", contents_are_fixed)
    proved require kept_contents

    design_is_unchanged = drawings.all_changes(before.catalog.drawings, (_, _, _) => false)
      and parts.all_changes(before.catalog.parts, (_, _, _) => false)
      and contents.all_changes(before.catalog.contents, (_, _, _) => false)
      and runs.all_changes(before.production.runs, (_, _, _) => false)

    tx.guard_rule(
      "only a designer changes the design",
      design_is_unchanged or access.may_design(tx.role),
    )
  }
}
