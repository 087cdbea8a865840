// Keeps each sweep, and each search for a resistor, until either datasheet is revised. A revision
// can overtake what this returns, so routes get their sweeps from answers.stet.
import json { Json }
import settings
import server/cached
import ./boards { Board, SeriesResistor, Stray }
import ./lookup { Pair }
import ./queries { Criteria }
import ./resistors
import ./sweeps { Sweep }
import ./verdicts { RequiredMargin }

// The key that a sweep is kept under. Its pair has both revisions, so a new one needs no step to
// discard a sweep: nobody asks for the old key again, and its entry is evicted in time.
pub data Setup is Json { pair: Pair, board: Board }

pub type Answer { pub readonly pair: Pair, pub readonly sweep: Sweep }
  // The sweep was made from both of the revisions that are served beside it.
  claim @sweep.crystal == @pair.crystal.values and @sweep.amplifier == @pair.amplifier.values

pub Answer is Json

// The cache keeps its keys and its answers as JSON.
pub proof fn cache_loses_nothing(answer: Answer, setup: Setup, other: Setup) {
  // An answer comes back with the very points that went in.
  claim json.try_decode<Answer>(json.encode(answer)) == answer

  // No other parts, revisions or board have a setup's key.
  claim if json.encode(other) == json.encode(setup) {
    json.try_decode<Setup>(json.encode(other)) == other and other == setup
  }
}

pub type Sweeper {}

pub Sweeper is cached.Source {
  name = "sweeps"
  ttl = forever

  fn answer(self, setup: Setup) -> Answer {
    // What goes into the cache is the sweep of the pair and the board that it's kept under.
    claim succeeds and result == swept(setup.pair, setup.board)

    Log.line("sweeping {setup.pair}")
    swept(setup.pair, setup.board)
  }
}

pub fn swept(pair: Pair, board: Board) -> Answer {
  claim result.pair == pair
  claim result.sweep == sweeps.sweep(pair.crystal.values, pair.amplifier.values, board)

  Answer { pair, sweep: sweeps.sweep(pair.crystal.values, pair.amplifier.values, board) }
}

// The key that a chosen resistor is kept under.
pub data Search is Json { pair: Pair, stray_ff: Stray, required: RequiredMargin }

pub proof fn searches_are_kept_apart(search: Search, other: Search, ohms: SeriesResistor) {
  claim json.try_decode<SeriesResistor>(json.encode(ohms)) == ohms

  // No other parts, revisions, stray or factor have a search's key.
  claim if json.encode(other) == json.encode(search) {
    json.try_decode<Search>(json.encode(other)) == other and other == search
  }
}

pub type Searcher {}

pub Searcher is cached.Source {
  name = "searches"
  ttl = forever

  fn answer(self, search: Search) -> SeriesResistor {
    // What goes into the cache is the choice for the search that it's kept under.
    claim succeeds
      and result == resistors.choose(
        search.pair.crystal.values, search.pair.amplifier.values, search.stray_ff, search.required,
      )

    pair = search.pair
    Log.line("choosing a resistor for {pair}")
    resistors.choose(pair.crystal.values, pair.amplifier.values, search.stray_ff, search.required)
  }
}

// A search keeps only the resistor. So `auto` shares its sweep with a request for that resistor by
// number, and with `auto` by another factor.
pub type Caches { sweeps: cached.Cache<Sweeper>, searches: cached.Cache<Searcher> }

pub fn new() -> Caches {
  Caches { sweeps: cached.new(Sweeper {}), searches: cached.new(Searcher {}) }
}

pub fn kept_or_swept(pair: Pair, criteria: Criteria) -> Answer {
  claim if succeeds { is_as_asked(result.sweep.board, criteria) }

  // With `auto`, the resistor is the one that was chosen for this pair, stray and factor.
  claim if succeeds and criteria.series_resistor_ohm is :auto {
    last cached.Cache<Searcher>.ask(_, search) returned chosen
      and search == Search { pair, stray_ff: criteria.stray_ff, required: criteria.required_margin }
      and result.sweep.board.series_resistor_ohm == chosen
  }

  caches = settings.Given<Caches>.get()
  stray_ff = criteria.stray_ff
  series_resistor_ohm = match criteria.series_resistor_ohm {
    :ohms(ohms) => ohms
    // allow(mass-assignment): the cache only reads back JSON that it wrote itself
    :auto => caches.searches.ask(Search { pair, stray_ff, required: criteria.required_margin })
  }

  board = Board { stray_ff, series_resistor_ohm }

  // allow(mass-assignment): the cache only reads back JSON that it wrote itself
  answer = caches.sweeps.ask(Setup { pair, board })
  if answer.sweep.board != board { panic("a sweep is kept under its own board") }
  answer
}

pub spec fn is_as_asked(board: Board, criteria: Criteria) -> Bool {
  board.stray_ff == criteria.stray_ff and match criteria.series_resistor_ohm {
    :ohms(ohms) => board.series_resistor_ohm == ohms
    :auto => true
  }
}
