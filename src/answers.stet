// Gives routes their sweeps, and keeps the brief's main rule: once a revision commits, no answer
// from the older one is served. A revision can commit while a pair is being swept, so a request
// looks at the store again afterward, and starts over if one has.
import error
import server/saved_state { Database }
import ./caches { Answer, is_as_asked, kept_or_swept }
import ./lookup { Pair, are_stored, current_pairs, is_stored }
import ./queries { Criteria }
import ./state { State }

const max_tries = 5

// Returns the answers of the first try whose pairs are still current when it ends.
fn once_current(
  find: fn() -> List<Pair> fails error.Error,
  answer: fn(Pair) -> Answer fails error.Error,
) -> List<Answer> {
  var pairs = find()
  for _ in 0..max_tries {
    answers = pairs.map(pair => answer(pair))
    pairs = find()
    if answers.map(each_answer => each_answer.pair) == pairs { return answers }
  }

  fail error.with_retry_after(
    error.unavailable("the datasheets keep changing", code: "being_revised"),
    1s,
  )
}

// Returns an answer for each crystal with each amplifier, crystal by crystal. Don't wait for
// anything between this and the response, or a revision could commit meanwhile.
pub fn for_pairs(crystals: [Text], amplifiers: [Text], criteria: Criteria) -> List<Answer> {
  // The answers are for the revisions that the store held when it was last read.
  claim if succeeds {
    last current_pairs(crystals, amplifiers) returned pairs and are_for(result, pairs)
  }

  claim if succeeds {
    last Database<State>.state(_) returned state
      and are_stored(result.map(answer => answer.pair), state, crystals, amplifiers)
  }

  // Each is for the stray that was asked for, and for the resistor if that was a number.
  claim if succeeds {
    every answer in result { is_as_asked(answer.sweep.board, criteria) }
  }

  // That read came after all of the sweeps.
  claim if succeeds {
    after kept_or_swept(_, _) returned _ { current_pairs called }
  }

  // Unless a part is unknown or the cache fails, it only gives up once its tries are spent. It
  // looks at the store before the first, and again after each.
  claim if fails {
    current_pairs failed _ or kept_or_swept failed _ or current_pairs.calls.size == 1 + max_tries
  }

  once_current(() => current_pairs(crystals, amplifiers), pair => kept_or_swept(pair, criteria))
}

pub fn for_pair(crystal: Text, amplifier: Text, criteria: Criteria) -> Answer {
  // The answer is for these two parts, as the store held them when it was last read.
  claim if succeeds {
    last Database<State>.state(_) returned state
      and is_stored(result.pair, state, crystal, amplifier)
  }

  claim if succeeds { is_as_asked(result.sweep.board, criteria) }

  for_pairs([crystal], [amplifier], criteria)[0]
}

spec fn are_for(answers: [Answer], pairs: [Pair]) -> Bool {
  answers.size == pairs.size and every i in 0..pairs.size { answers[i].pair == pairs[i] }
}
