// Gives routes the sweep of a pair's current datasheets.
import error
import ./datasheets { Amplifier, Crystal, Datasheet }
import ./state { database, State }
import ./sweeps { Sweep }

// One revision of a crystal, with one of an amplifier.
pub data Pair {
  crystal_part: Text,
  crystal: Datasheet<Crystal>,
  amplifier_part: Text,
  amplifier: Datasheet<Amplifier>,
}

pub type Answer { pub readonly pair: Pair, pub readonly sweep: Sweep }

pub fn for_pair(crystal: Str, amplifier: Str) -> Answer {
  pair = find_pair(database.state(), crystal, amplifier)
  Answer { pair, sweep: sweeps.sweep(pair.crystal.values, pair.amplifier.values) }
}

fn find_pair(state: State, crystal: Str, amplifier: Str) -> Pair {
  Pair {
    crystal_part: crystal,
    crystal: state.crystals.get(crystal) else fail error.new(404, code: "unknown_crystal"),
    amplifier_part: amplifier,
    amplifier: state.amplifiers.get(amplifier) else fail error.new(404, code: "unknown_amplifier"),
  }
}
