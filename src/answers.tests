import ./boards
import ./datasheets { Datasheet }
import ./samples

port Bench {
  pairs() -> List<Pair>
  sweep(pair: Pair) -> Answer
}

// A store in which the crystal is revised in the middle of each of the first `revisions` sweeps.
type BusyBench { revisions: Int, sweeps: Int = 0 }

BusyBench is Bench {
  fn pairs(self) -> List<Pair> {
    revision = 1 + min(@sweeps, @revisions)
    [
      Pair {
        crystal_part: "X1",
        crystal: Datasheet { revision, values: samples.crystal_with_resistance(40 * revision) },
        amplifier_part: "U1",
        amplifier: Datasheet { revision: 1, values: samples.amplifier() },
      },
    ]
  }

  fn sweep(edit self, pair: Pair) -> Answer {
    @sweeps += 1
    caches.swept(pair, boards.bare)
  }
}

fn answers_despite(revisions: Int) -> List<Answer> {
  with Bench = BusyBench { revisions } {
    once_current(() => Bench.pairs(), pair => Bench.sweep(pair))
  }
}

test "a sweep that a revision overtakes isn't served" {
  revisions = each(0..=4)
  answers = answers_despite(revisions)
  expect answers.map(answer => answer.pair.crystal.revision) == [revisions + 1]
  expect answers[0].sweep.crystal == samples.crystal_with_resistance(40 * (revisions + 1))
}

test "if every sweep is overtaken, the request is told to try again" {
  expect answers_despite(5) fails error.Error { status: 503, .. }
}
