// Lets claims say that nothing is lost or repeated as it moves between the schedule, the trays and
// the reports. Each of those counts the tokens that it has, and a move keeps every token's total.

import ./turns { PlainTurn }

// `turn` is a turn with jobs still to run, `key` is a key that a finished turn has yet to give
// back, and `done` is any one job that has ended. The proofs treat a withdrawn or abandoned job as
// done.
pub spec type Token<K: Owned, J: Owned> = turn(PlainTurn<K, J>) | key(K) | done

pub spec fn Token.in_turns(self, turns: [PlainTurn<K, J>]) -> Int {
  if self is :turn(turn) { turns.count_of(turn) } else { 0 }
}

pub spec fn Token.in_keys(self, keys: [K]) -> Int {
  if self is :key(key) { keys.count_of(key) } else { 0 }
}

pub spec fn Token.in_done(self, ended_count: Int) -> Int {
  if self is :done { ended_count } else { 0 }
}
