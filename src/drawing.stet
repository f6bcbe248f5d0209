// Choosing whom the manager checks.
must only panic explicitly

import random
import ./lesson { Draw, Stamp }

// What a topic asks of a draw.
pub data Terms { sample_size: Size, failure_limit: Size, points: List<Text> }
  where failure_limit < sample_size

// Calls a random sample of `pool`, and all of `rechecks`. Those two lists are the attendees who
// haven't failed before and those who have. Returns none if nobody attended.
pub fn draw(pool: [Text], rechecks: [Text], terms: Terms, seed: u64, stamp: Stamp) -> Draw? {
  claim (result is none) == (pool.is_empty() and rechecks.is_empty())
  claim if result is some(drawn) {
    drawn.called.size == min(terms.sample_size, pool.size) + rechecks.size
      and drawn.failure_limit == terms.failure_limit
      and drawn.rechecks == rechecks
      and drawn.points == terms.points
      and every id in drawn.called { pool.has(id) or rechecks.has(id) }
      and every id in rechecks { drawn.called.has(id) }
  }

  claim if result is some(drawn) and are_different(pool, rechecks) {
    drawn.called.all_distinct(id => id)
  }

  var rng = random.new(seed)
  var called = rng.sample(pool, terms.sample_size)
  called.extend(rechecks)
  if called.is_empty() { return none }
  Draw { called, rechecks, failure_limit: terms.failure_limit, points: terms.points, stamp }
}

pub spec fn are_different(pool: [Text], rechecks: [Text]) -> Bool {
  pool.all_distinct(id => id)
    and rechecks.all_distinct(id => id)
    and every id in pool { not rechecks.has(id) }
}
