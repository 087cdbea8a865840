// The stored datasheets, and the rules that every change to them follows.
import server/saved_state { Tx }
import server/store
import ./datasheets { Amplifier, Crystal, Datasheet, PartValues, Revision }

const max_parts = 10_000  // of each kind

// All that's stored about one kind of part, by part number.
pub type Catalog<T: PartValues> {
  pub datasheets: store.Table<Text, Datasheet<T>> = store.Table(max_rows: max_parts),

  // The revision that each part had when it was last deleted. A part number that's used again goes
  // on from there, so that no revision's number stands for other values.
  pub deletions: store.Table<Text, Revision> = store.Table(),
}

// The tables are saved under names such as "crystals" and "deleted_crystals".
pub Catalog<T: store.Row> is store.Tables {
  datasheets as store.named(T.kind.plural)
  deletions as store.named("deleted_{T.kind.plural}")
}

pub type State {
  pub crystals: Catalog<Crystal> = Catalog {},
  pub amplifiers: Catalog<Amplifier> = Catalog {},
}

pub State is store.Tables { crystals as store.flat, amplifiers as store.flat }

pub const database = saved_state.Database<State>.new()

pub State is saved_state.Stored {
  fn rules(before: State, after: State, edit tx: Tx) {
    // A new table won't compile until it's listed here, or in `counts_revisions`.
    State { crystals, amplifiers } = after

    kept_crystals = tx.keeps_rule(
      "each change to a crystal is its next revision, or a deletion that keeps the count",
      counts_revisions(before.crystals, crystals),
    )

    // No route enters a crystal's values without counting a revision, or loses that count.
    proved require kept_crystals

    kept_amplifiers = tx.keeps_rule(
      "each change to an amplifier is its next revision, or a deletion that keeps the count",
      counts_revisions(before.amplifiers, amplifiers),
    )

    // No route enters an amplifier's values without counting a revision, or loses that count.
    proved require kept_amplifiers

    // No route lets a revision's number stand for other values.
    if not tx.skips_proof {
      proved require reuses_no_number(before.crystals, crystals)
      proved require reuses_no_number(before.amplifiers, amplifiers)
    }
  }
}

fn counts_revisions<T: PartValues>(before: Catalog<T>, after: Catalog<T>) -> Bool {
  Catalog { datasheets, deletions } = after
  datasheets.all_changes(before.datasheets, (part, was, now) => match (was, now) {
    (none, some(entered)) => entered.revision - 1 == (before.deletions.get(part) else 0)
    (some(earlier), some(later)) => later == earlier or later.revision - 1 == earlier.revision
    (_, none) => deletions.get(part) == was?.revision
  })
    // Only a part's own deletion changes the revision that's kept for it.
    and deletions.all_changes(before.deletions, (part, _, _) => {
      before.datasheets.has(part) and not datasheets.has(part)
    })
}

// Each part's count never falls, whether or not it's deleted. Its datasheet is the one that it had,
// or has a number that it never had.
spec fn reuses_no_number<T: PartValues>(before: Catalog<T>, after: Catalog<T>) -> Bool {
  every part: Text {
    last_revision(after, part) >= last_revision(before, part)
      and if after.datasheets.row(part) is some(sheet) {
        before.datasheets.row(part) == sheet or sheet.revision > last_revision(before, part)
      }
  }
}

spec fn last_revision<T: PartValues>(catalog: Catalog<T>, part: Str) -> Int {
  catalog.datasheets.row(part)?.revision else catalog.deletions.row(part) else 0
}
