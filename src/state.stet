// The stored datasheets, and the rules that every change to them follows.
import server/saved_state { Tx }
import server/store
import ./datasheets { Amplifier, Crystal, Datasheet, Revision }

const max_parts = 10_000  // of each kind

// The datasheets of one kind of part, by part number.
pub type Catalog<T: Copy + Owned> = store.Table<Text, Datasheet<T>>

// The revision that each part of one kind had when it was last deleted. A part number that's used
// again goes on from there, so that no revision's number stands for other values.
pub type Deletions = store.Table<Text, Revision>

pub type State {
  pub crystals: Catalog<Crystal> = store.Table(max_rows: max_parts),
  pub amplifiers: Catalog<Amplifier> = store.Table(max_rows: max_parts),
  pub deleted_crystals: Deletions = store.Table(),
  pub deleted_amplifiers: Deletions = store.Table(),
}

pub State is store.Tables

pub const database = saved_state.Database<State>.new()

pub State is saved_state.Stored {
  fn rules(before: State, after: State, edit tx: Tx) {
    // A new table won't compile until it's listed here.
    State { crystals, amplifiers, deleted_crystals, deleted_amplifiers } = after

    kept_crystals = tx.keeps_rule(
      "each change to a crystal is its next revision, or a deletion that keeps the count",
      counts_revisions(before.crystals, before.deleted_crystals, crystals, deleted_crystals),
    )

    // No route enters a crystal's values without counting a revision, or loses that count.
    proved require kept_crystals

    kept_amplifiers = tx.keeps_rule(
      "each change to an amplifier is its next revision, or a deletion that keeps the count",
      counts_revisions(
        before.amplifiers, before.deleted_amplifiers, amplifiers, deleted_amplifiers,
      ),
    )

    // No route enters an amplifier's values without counting a revision, or loses that count.
    proved require kept_amplifiers

    // No route lets a revision's number stand for other values.
    if not tx.skips_proof {
      proved require reuses_no_number(
        before.crystals, before.deleted_crystals, crystals, deleted_crystals,
      )
      proved require reuses_no_number(
        before.amplifiers, before.deleted_amplifiers, amplifiers, deleted_amplifiers,
      )
    }
  }
}

fn counts_revisions<T: Copy + Equal + Owned>(
  catalog_before: Catalog<T>,
  deleted_before: Deletions,
  catalog: Catalog<T>,
  deleted: Deletions,
) -> Bool {
  catalog.all_changes(catalog_before, (part, was, now) => match (was, now) {
    (none, some(entered)) => entered.revision - 1 == (deleted_before.get(part) else 0)
    (some(earlier), some(later)) => later == earlier or later.revision - 1 == earlier.revision
    (_, none) => deleted.get(part) == was?.revision
  })
    // Only a part's own deletion changes the revision that's kept for it.
    and deleted.all_changes(deleted_before, (part, _, _) => {
      catalog_before.has(part) and not catalog.has(part)
    })
}

// Each part's count never falls, whether or not it's deleted. Its datasheet is the one that it had,
// or has a number that it never had.
spec fn reuses_no_number<T: Copy + Equal + Owned>(
  catalog_before: Catalog<T>,
  deleted_before: Deletions,
  catalog: Catalog<T>,
  deleted: Deletions,
) -> Bool {
  every part: Text {
    last_revision(catalog, deleted, part) >= last_revision(catalog_before, deleted_before, part)
      and if catalog.row(part) is some(sheet) {
        catalog_before.row(part) == sheet
          or sheet.revision > last_revision(catalog_before, deleted_before, part)
      }
  }
}

spec fn last_revision<T: Copy + Owned>(catalog: Catalog<T>, deleted: Deletions, part: Str) -> Int {
  catalog.row(part)?.revision else deleted.row(part) else 0
}
