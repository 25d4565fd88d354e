// The stored data, and the rules that every change to it has to follow.
import server/saved_state { Tx }
import server/store
import ./catalog { Catalog }

pub type State { pub catalog: Catalog = Catalog() }
pub State is store.Tables

pub const database = saved_state.Database<State>.new()

pub State is saved_state.Stored {
  keeps_members = true
  keeps_files = true

  fn rules(before: State, after: State, edit tx: Tx) {
    // A new table won't compile until it's listed here.
    State { catalog: Catalog { drawings } } = after

    drawings_are_fixed =
      drawings.all_changes(before.catalog.drawings, (_, was, now) => { was is none or now is none })

    kept_drawings = tx.keeps_rule("a drawing is never edited", drawings_are_fixed)
    proved require kept_drawings
  }
}
