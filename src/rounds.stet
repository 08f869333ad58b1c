// Counts how long urgent jobs have kept the ordinary ones waiting, so that they can't for good.
//
// A round is all of the urgent jobs that are ready when it begins. So a burst on different keys is
// one round however large it is, while each job of a busy key, and each retry, is in a new one.

pub type Rounds {
  count: Int = 0,
  // The latest round has the jobs that rank before this in the urgent line.
  end_rank: Int = 0,
}

pub fn Rounds.new() -> Rounds { Rounds {} }

// Returns false if the job of this rank would begin a round, and there have been `limit` already.
pub fn Rounds.allows(self, rank: Int, limit: Int) -> Bool { rank < @end_rank or @count < limit }

// Notes that the job of this rank has begun. `next_rank` is for the next job to become ready.
pub fn Rounds.note_attempt(edit self, rank: Int, next_rank: Int) {
  if rank < @end_rank { return }
  @count += 1
  @end_rank = next_rank
}
