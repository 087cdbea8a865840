// Finds pairs in the store.
import json { Json }
import server/saved_state { Database }
import ./datasheets { Amplifier, Crystal, Datasheet }
import ./refusals { unknown_part }
import ./state { database, State }

// One revision of a crystal, with one of an amplifier.
pub data Pair is Json {
  crystal_part: Text,
  crystal: Datasheet<Crystal>,
  amplifier_part: Text,
  amplifier: Datasheet<Amplifier>,
}

Pair is Shown {
  fn text(self) -> LogLine {
    "crystal {@crystal_part} revision {@crystal.revision} with amplifier {@amplifier_part} revision {@amplifier.revision}"
  }
}

pub fn current_pairs(crystals: [Text], amplifiers: [Text]) -> List<Pair> {
  // The pairs all come from one look at the store, and are refused only for an unknown part.
  claim Database.state.calls.size == 1
  claim last Database<State>.state(_) returned state
    and if succeeds {
      are_stored(result, state, crystals, amplifiers)
    } else {
      not are_known(state, crystals, amplifiers)
    }

  pairs_in(database.state(), crystals, amplifiers)
}

fn pairs_in(state: State, crystals: [Text], amplifiers: [Text]) -> List<Pair> {
  claim if succeeds { are_stored(result, state, crystals, amplifiers) }
  claim if are_known(state, crystals, amplifiers) { succeeds }

  crystals.flat_map(crystal => amplifiers.map(amplifier => find_pair(state, crystal, amplifier)))
}

fn find_pair(state: State, crystal: Str, amplifier: Str) -> Pair {
  claim succeeds
    == (state.crystals.datasheets.has(crystal) and state.amplifiers.datasheets.has(amplifier))
  claim if succeeds { is_stored(result, state, crystal, amplifier) }

  Pair {
    crystal_part: crystal,
    crystal: state.crystals.datasheets.get(crystal) else fail unknown_part(:crystal, crystal),
    amplifier_part: amplifier,
    amplifier: state.amplifiers.datasheets.get(amplifier)
      else fail unknown_part(:amplifier, amplifier),
  }
}

spec fn are_known(state: State, crystals: [Text], amplifiers: [Text]) -> Bool {
  every part in crystals { state.crystals.datasheets.has(part) }
    and every part in amplifiers { state.amplifiers.datasheets.has(part) }
}

// There's a pair for each crystal with each amplifier, crystal by crystal, and it has the
// datasheets that are stored under those two part numbers.
pub spec fn are_stored(pairs: [Pair], state: State, crystals: [Text], amplifiers: [Text]) -> Bool {
  pairs.size == crystals.size * amplifiers.size and every i in 0..pairs.size {
    is_stored(pairs[i], state, crystals[i / amplifiers.size], amplifiers[i % amplifiers.size])
  }
}

pub spec fn is_stored(pair: Pair, state: State, crystal: Str, amplifier: Str) -> Bool {
  pair.crystal_part == crystal
    and pair.crystal == state.crystals.datasheets.get(crystal)
    and pair.amplifier_part == amplifier
    and pair.amplifier == state.amplifiers.datasheets.get(amplifier)
}
