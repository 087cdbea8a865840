import ./boards { Board }
import ./datasheets { Amplifier }
import ./samples

// The sample pair has 1,127,643 mΩ at the top of its band, and more everywhere else.
fn judge_sample(crystal: Crystal, required: RequiredMargin = 5) -> Verdict {
  judge(sweeps.sweep(crystal, samples.amplifier(), boards.bare), required)
}

test "a verdict gives the worst figures in the sweep" {
  expect judge_sample(samples.crystal()) == Verdict {
    passes: true,
    meets_margin: true,
    within_drive: true,
    negative_resistance_mohm: 1_127_643,
    margin: 28.19,
    required_margin: 5,
    drive_uw: 8,
    max_drive_uw: 100,
  }
}

test "a margin of just the required factor passes, and one milliohm more fails" {
  expect judge_sample(Crystal { ..samples.crystal(), motional_resistance_mohm: 225_528 }).passes
  verdict = judge_sample(Crystal { ..samples.crystal(), motional_resistance_mohm: 225_529 })
  expect not verdict.passes and verdict.within_drive and verdict.margin == 4.99

  expect judge_sample(samples.crystal(), 28.19).passes
  expect not judge_sample(samples.crystal(), 28.20).passes
}

test "a drive level at the maximum passes, and 7.28 µW is over a maximum of 7" {
  expect judge_sample(samples.crystal_with_maximum(8)).passes
  verdict = judge_sample(samples.crystal_with_maximum(7))
  expect not verdict.passes and verdict.meets_margin
}

test "an amplifier that's too weak or too strong fails" {
  amplifier = Amplifier {
    ..samples.amplifier(),
    transconductance_na_per_v: each(100_000, 1_000_000_000),
  }

  expect not judge(sweeps.sweep(samples.crystal(), amplifier, boards.bare), 5).meets_margin
}

test "any pair gets a verdict that agrees with its own figures" (
  crystal: Crystal,
  amplifier: Amplifier,
  board: Board,
  required: RequiredMargin,
) {
  verdict = judge(sweeps.sweep(crystal, amplifier, board), required)
  expect verdict.passes == (verdict.margin >= required and verdict.drive_uw <= crystal.max_drive_uw)
}
