// Lemmas for the schedule's claims.

part of schedule

proof fn may_release_next<K: Key + Copy + Owned, J: Owned>(schedule: Schedule<K, J>) {
  require schedule.has_proper_reports()
  claim schedule.ledger().may_release_all(schedule.next_release())

  prove every key: K {
    schedule.next_release().count_of(key) <= schedule.count(:key(key))
  }
}

proof fn joins_first<K: Owned, J: Owned>(queues: [Turns<K, J>]) {
  require queues.size > 0
  claim joined(queues) == queues[0].items() + joined(queues[1..])
}

pub proof fn caught_up_counts<K: Key + Copy + Owned, J: Owned>(
  schedule: Schedule<K, J>,
  token: Token<K, J>,
) {
  require schedule.is_caught_up(), token is not :done
  claim if schedule.count(token) > 0 {
    token is :turn(turn) and (schedule.line().has(turn) or schedule.paused().has(turn))
  }
}
