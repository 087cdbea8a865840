// Gives routes the sweep of a pair's current datasheets on the board that they ask for. It keeps
// each sweep, and each search for a resistor, until either datasheet is revised.
import error
import json { Json }
import settings
import server/cached
import server/saved_state { Database }
import ./boards { Board, SeriesResistor, Stray }
import ./lookup { Pair, are_stored, current_pairs, is_stored }
import ./queries { Criteria }
import ./resistors
import ./state { State }
import ./sweeps { Sweep }
import ./verdicts { RequiredMargin }

// The key that a sweep is kept under. Its pair has both revisions, so a new one needs no step to
// discard a sweep: nobody asks for the old key again, and its entry is evicted in time.
pub data Setup is Json { pair: Pair, board: Board }

pub type Answer { pub readonly pair: Pair, pub readonly sweep: Sweep }
  // The sweep was made from both of the revisions that are served beside it.
  claim @sweep.crystal == @pair.crystal.values and @sweep.amplifier == @pair.amplifier.values

pub Answer is Json

// The cache keeps its keys and its answers as JSON.
pub proof fn cache_loses_nothing(answer: Answer, setup: Setup, other: Setup) {
  // An answer comes back with the very points that went in.
  claim json.try_decode<Answer>(json.encode(answer)) == answer

  // No other parts, revisions or board have a setup's key.
  claim if json.encode(other) == json.encode(setup) {
    json.try_decode<Setup>(json.encode(other)) == other and other == setup
  }
}

pub type Sweeper {}

pub Sweeper is cached.Source {
  name = "sweeps"
  ttl = forever

  fn answer(self, setup: Setup) -> Answer {
    // What goes into the cache is the sweep of the pair and the board that it's kept under.
    claim succeeds and result == swept(setup.pair, setup.board)

    pair = setup.pair
    Log.line(
      "sweeping crystal {pair.crystal_part} revision {pair.crystal.revision} with amplifier {pair.amplifier_part} revision {pair.amplifier.revision}"
    )
    swept(pair, setup.board)
  }
}

fn swept(pair: Pair, board: Board) -> Answer {
  claim result.pair == pair
  claim result.sweep == sweeps.sweep(pair.crystal.values, pair.amplifier.values, board)

  Answer { pair, sweep: sweeps.sweep(pair.crystal.values, pair.amplifier.values, board) }
}

// The key that a chosen resistor is kept under.
pub data Search is Json { pair: Pair, stray_ff: Stray, required: RequiredMargin }

pub proof fn searches_are_kept_apart(search: Search, other: Search, ohms: SeriesResistor) {
  claim json.try_decode<SeriesResistor>(json.encode(ohms)) == ohms

  // No other parts, revisions, stray or factor have a search's key.
  claim if json.encode(other) == json.encode(search) {
    json.try_decode<Search>(json.encode(other)) == other and other == search
  }
}

pub type Searcher {}

pub Searcher is cached.Source {
  name = "searches"
  ttl = forever

  fn answer(self, search: Search) -> SeriesResistor {
    // What goes into the cache is the choice for the search that it's kept under.
    claim succeeds
      and result == resistors.choose(
        search.pair.crystal.values, search.pair.amplifier.values, search.stray_ff, search.required,
      )

    pair = search.pair
    Log.line(
      "choosing a resistor for crystal {pair.crystal_part} revision {pair.crystal.revision} with amplifier {pair.amplifier_part} revision {pair.amplifier.revision}"
    )
    resistors.choose(pair.crystal.values, pair.amplifier.values, search.stray_ff, search.required)
  }
}

// A search keeps only the resistor. So `auto` shares its sweep with a request for that resistor by
// number, and with `auto` by another factor.
pub type Caches { sweeps: cached.Cache<Sweeper>, searches: cached.Cache<Searcher> }

pub fn new_caches() -> Caches {
  Caches { sweeps: cached.new(Sweeper {}), searches: cached.new(Searcher {}) }
}

pub fn for_pair(crystal: Text, amplifier: Text, criteria: Criteria) -> Answer {
  // The answer is for these two parts, as the store held them when it was last read.
  claim if succeeds {
    last Database<State>.state(_) returned state
      and is_stored(result.pair, state, crystal, amplifier)
  }

  claim if succeeds { is_as_asked(result.sweep.board, criteria) }

  for_pairs([crystal], [amplifier], criteria)[0]
}

// Returns an answer for each crystal with each amplifier, crystal by crystal. Don't wait for
// anything between this and the response, or a revision could commit meanwhile.
pub fn for_pairs(crystals: [Text], amplifiers: [Text], criteria: Criteria) -> List<Answer> {
  // The answers are for the revisions that the store held when it was last read.
  claim if succeeds {
    last current_pairs(crystals, amplifiers) returned pairs and are_for(result, pairs)
  }

  claim if succeeds {
    last Database<State>.state(_) returned state
      and are_stored(result.map(answer => answer.pair), state, crystals, amplifiers)
  }

  // Each is for the stray that was asked for, and for the resistor if that was a number.
  claim if succeeds {
    every answer in result { is_as_asked(answer.sweep.board, criteria) }
  }

  // That read came after all of the sweeps.
  claim if succeeds {
    after kept_or_swept(_, _) returned _ { current_pairs called }
  }

  // Unless a part is unknown or the cache fails, it only gives up after five tries.
  claim if fails {
    current_pairs failed _ or kept_or_swept failed _ or current_pairs.calls.size == 6
  }

  once_current(() => current_pairs(crystals, amplifiers), pair => kept_or_swept(pair, criteria))
}

const max_tries = 5

// A revision can commit while a pair is being swept, so this looks again afterward, and starts over
// if one has.
fn once_current(
  find: fn() -> List<Pair> fails error.Error,
  answer: fn(Pair) -> Answer fails error.Error,
) -> List<Answer> {
  var pairs = find()
  for _ in 0..max_tries {
    answers = pairs.map(pair => answer(pair))
    pairs = find()
    if answers.map(each_answer => each_answer.pair) == pairs { return answers }
  }

  fail error.with_retry_after(
    error.unavailable("the datasheets keep changing", code: "being_revised"),
    1s,
  )
}

spec fn are_for(answers: [Answer], pairs: [Pair]) -> Bool {
  answers.size == pairs.size and every i in 0..pairs.size { answers[i].pair == pairs[i] }
}

pub spec fn is_as_asked(board: Board, criteria: Criteria) -> Bool {
  board.stray_ff == criteria.stray_ff and match criteria.series_resistor_ohm {
    :ohms(ohms) => board.series_resistor_ohm == ohms
    :auto => true
  }
}

fn kept_or_swept(pair: Pair, criteria: Criteria) -> Answer {
  claim if succeeds { is_as_asked(result.sweep.board, criteria) }

  // With `auto`, the resistor is the one that was chosen for this pair, stray and factor.
  claim if succeeds and criteria.series_resistor_ohm is :auto {
    last cached.Cache<Searcher>.ask(_, search) returned chosen
      and search == Search { pair, stray_ff: criteria.stray_ff, required: criteria.required_margin }
      and result.sweep.board.series_resistor_ohm == chosen
  }

  caches = settings.Given<Caches>.get()
  stray_ff = criteria.stray_ff
  series_resistor_ohm = match criteria.series_resistor_ohm {
    :ohms(ohms) => ohms
    // allow(mass-assignment): the cache only reads back JSON that it wrote itself
    :auto => caches.searches.ask(Search { pair, stray_ff, required: criteria.required_margin })
  }

  board = Board { stray_ff, series_resistor_ohm }

  // allow(mass-assignment): the cache only reads back JSON that it wrote itself
  answer = caches.sweeps.ask(Setup { pair, board })
  if answer.sweep.board != board { panic("a sweep is kept under its own board") }
  answer
}
