import ./samples

fn sheet(revision: Int, ohms: Int) -> Datasheet<Crystal> {
  Datasheet { revision, values: samples.crystal_with_resistance(ohms) }
}

fn rules_allow(before: State, after: State) -> Bool {
  var tx = saved_state.fake_tx("", Moment.epoch())
  saved_state.run_rules(before, after, edit tx)
  tx.broken_rule is none
}

fn may_change_crystal(was: Datasheet<Crystal>?, now: Datasheet<Crystal>?) -> Bool {
  var before = State {}
  if was is some(row) { before.crystals.put("X1", row) }
  var after = copy before
  if now is some(row) { after.crystals.put("X1", row) } else { after.crystals.remove("X1") }
  rules_allow(before, after)
}

test "a crystal starts at revision 1" {
  expect may_change_crystal(none, sheet(1, 40))
  expect not may_change_crystal(none, sheet(2, 40))
}

test "a crystal's values change only with its next revision" {
  expect may_change_crystal(sheet(2, 40), sheet(3, 50))
  expect not may_change_crystal(sheet(2, 40), sheet(each(1, 2, 4), 50))
}

test "a crystal is never removed" { expect not may_change_crystal(sheet(1, 40), none) }

test "an amplifier follows the same rule" {
  var before = State {}
  before.amplifiers.put("U1", Datasheet { revision: 2, values: samples.amplifier() })
  revision = each(1..=4)
  var after = copy before
  after.amplifiers.put("U1", Datasheet { revision, values: samples.amplifier_with_swing(700) })
  expect rules_allow(before, after) == (revision == 3)
  expect not rules_allow(before, State {})
}
