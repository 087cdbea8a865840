import ./samples

fn sheet(revision: Int, ohms: Int) -> Datasheet<Crystal> {
  Datasheet { revision, values: samples.crystal_with_resistance(ohms) }
}

fn rules_allow(before: State, after: State) -> Bool {
  var tx = saved_state.fake_tx("", Moment.epoch())
  saved_state.run_rules(before, after, edit tx)
  tx.broken_rule is none
}

fn may_change_crystal(was: Datasheet<Crystal>?, now: Datasheet<Crystal>?) -> Bool {
  var before = State {}
  if was is some(row) { before.crystals.datasheets.put("X1", row) }
  var after = copy before
  if now is some(row) {
    after.crystals.datasheets.put("X1", row)
  } else {
    after.crystals.datasheets.remove("X1")
  }

  rules_allow(before, after)
}

test "a crystal starts at revision 1" {
  expect may_change_crystal(none, sheet(1, 40))
  expect not may_change_crystal(none, sheet(2, 40))
}

test "a crystal's values change only with its next revision" {
  expect may_change_crystal(sheet(2, 40), sheet(3, 50))
  expect not may_change_crystal(sheet(2, 40), sheet(each(1, 2, 4), 50))
}

test "a crystal is only removed if its revision is kept" {
  expect not may_change_crystal(sheet(1, 40), none)

  var before = State {}
  before.crystals.datasheets.put("X1", sheet(2, 40))
  kept = each(1..=3)
  var after = copy before
  after.crystals.deletions.put("X1", kept)
  expect not rules_allow(before, after)
  after.crystals.datasheets.remove("X1")
  expect rules_allow(before, after) == (kept == 2)
}

test "a deleted crystal goes on from its last revision, which can't be forgotten or changed" {
  var before = State {}
  before.crystals.deletions.put("X1", 2)
  revision = each(1..=4)
  var entered = copy before
  entered.crystals.datasheets.put("X1", sheet(revision, 40))
  expect rules_allow(before, entered) == (revision == 3)

  var forgotten = copy before
  forgotten.crystals.deletions.remove("X1")
  expect not rules_allow(before, forgotten)

  var changed = copy before
  changed.crystals.deletions.put("X1", revision)
  expect rules_allow(before, changed) == (revision == 2)
}

test "an amplifier only changes with its next revision, and is only removed if its last is kept" {
  var before = State {}
  before.amplifiers.datasheets.put("U1", Datasheet { revision: 2, values: samples.amplifier() })
  revision = each(1..=4)
  var after = copy before
  after.amplifiers.datasheets.put("U1", Datasheet {
    revision,
    values: samples.amplifier_with_swing(700),
  })

  expect rules_allow(before, after) == (revision == 3)
  expect not rules_allow(before, State {})

  var deleted = copy before
  deleted.amplifiers.datasheets.remove("U1")
  deleted.amplifiers.deletions.put("U1", revision)
  expect rules_allow(before, deleted) == (revision == 2)
}
