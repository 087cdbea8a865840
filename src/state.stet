// The stored datasheets, and the rules that every change to them follows.
import server/saved_state { Tx }
import server/store
import ./datasheets { Amplifier, Crystal, Datasheet }

const max_parts = 10_000  // of each kind

// The datasheets of one kind of part, by part number.
pub type Catalog<T: Copy + Owned> = store.Table<Text, Datasheet<T>>

pub type State {
  pub crystals: Catalog<Crystal> = store.Table(max_rows: max_parts),
  pub amplifiers: Catalog<Amplifier> = store.Table(max_rows: max_parts),
}

pub State is store.Tables

pub const database = saved_state.Database<State>.new()

pub State is saved_state.Stored {
  fn rules(before: State, after: State, edit tx: Tx) {
    State { crystals, amplifiers } = after  // A new table won't compile until it's listed here.

    kept_crystals = tx.keeps_rule(
      "each change to a crystal is its next revision",
      crystals.all_changes(before.crystals, (_, was, now) => is_next_revision(was, now)),
    )

    // No route removes a crystal, or changes its values without counting a revision.
    proved require kept_crystals

    kept_amplifiers = tx.keeps_rule(
      "each change to an amplifier is its next revision",
      amplifiers.all_changes(before.amplifiers, (_, was, now) => is_next_revision(was, now)),
    )

    // No route removes an amplifier, or changes its values without counting a revision.
    proved require kept_amplifiers
  }
}

// A datasheet is never removed, since entering it again would reuse its revision numbers.
fn is_next_revision<T: Equal>(before: Datasheet<T>?, after: Datasheet<T>?) -> Bool {
  now = after else return false
  was = before else return now.revision == 1
  now == was or now.revision - 1 == was.revision
}
