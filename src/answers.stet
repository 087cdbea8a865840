// Gives routes the sweep of a pair's current datasheets, and keeps it until either one is revised.
import error
import json { Json }
import settings
import server/cached
import ./datasheets { Amplifier, Crystal, Datasheet }
import ./state { database, State }
import ./sweeps { Sweep }

// One revision of a crystal, with one of an amplifier. It's the cache's key, so a revision needs no
// step to discard a sweep: nobody asks for the old key again, and its entry is evicted in time.
pub data Pair is Json {
  crystal_part: Text,
  crystal: Datasheet<Crystal>,
  amplifier_part: Text,
  amplifier: Datasheet<Amplifier>,
}

pub type Answer { pub readonly pair: Pair, pub readonly sweep: Sweep }
  claim @sweep.crystal == @pair.crystal.values

pub Answer is Json

pub type Sweeper {}

pub Sweeper is cached.Source {
  name = "sweeps"
  ttl = forever

  fn answer(self, pair: Pair) -> Answer {
    Log.line(
      "sweeping crystal {pair.crystal_part} revision {pair.crystal.revision} with amplifier {pair.amplifier_part} revision {pair.amplifier.revision}"
    )
    swept(pair)
  }
}

fn swept(pair: Pair) -> Answer {
  claim result.pair == pair
  claim result.sweep == sweeps.sweep(pair.crystal.values, pair.amplifier.values)

  Answer { pair, sweep: sweeps.sweep(pair.crystal.values, pair.amplifier.values) }
}

pub fn new_cache() -> cached.Cache<Sweeper> { cached.new(Sweeper {}) }

pub fn for_pair(crystal: Str, amplifier: Str) -> Answer {
  cache = settings.Given<cached.Cache<Sweeper>>.get()
  pair = find_pair(database.state(), crystal, amplifier)

  // allow(mass-assignment): the cache only reads back JSON that it wrote itself
  cache.ask(pair)
}

fn find_pair(state: State, crystal: Str, amplifier: Str) -> Pair {
  claim succeeds == (state.crystals.has(crystal) and state.amplifiers.has(amplifier))
  claim if succeeds {
    result.crystal == state.crystals.get(crystal)
      and result.amplifier == state.amplifiers.get(amplifier)
  }

  Pair {
    crystal_part: crystal,
    crystal: state.crystals.get(crystal) else fail error.new(404, code: "unknown_crystal"),
    amplifier_part: amplifier,
    amplifier: state.amplifiers.get(amplifier) else fail error.new(404, code: "unknown_amplifier"),
  }
}
