// Keeps the jobs that were submitted to be followed, from then until they end.
//
// Other jobs travel in blocks, where none can be found again. A followed job stays here, and the
// chains have only its id. It's never part of a turn or a batch, and its record is lent straight to
// a worker for each attempt.

import sorted { SortedMap }
import ./arena { Moves }
import ./lean_map { LeanMap }
import ./roster { WorkerId }

// How many jobs of any kind were submitted before this one.
pub type JobId = Int

// `ready` holds the job's rank in the line, `urgent` its rank in the urgent line, and `paused` the
// end of its pause.
type Stage = waiting | ready(Int) | urgent(Int) | paused(MonotonicTime) | running(WorkerId)

type Job<K: Key + Copy + Owned, J: Owned> {
  // This is none while it's lent.
  record: J?,
  is_urgent: Bool,
  stage: Stage = :waiting,
  // It was withdrawn while it was running.
  is_last_attempt: Bool = false,
  keys: Set<K> = Set(),
  // The keys that it doesn't hold yet, each with the link just ahead of the job's in that chain.
  // Links only lead to later ones, so this is what lets one be taken from the middle. Once the
  // job is first in a chain, the link that's given here is stale.
  awaited: Map<K, Int> = Map(),
}

// A ready job goes just before the turn that has its `ticket`.
data Ready { job: JobId, ticket: Int }

pub type Followed<K: Key + Copy + Owned, J: Owned> {
  jobs: LeanMap<JobId, Job<K, J>> = LeanMap.new(),
  line: SortedMap<Int, Ready> = SortedMap.new(),
  urgent_line: SortedMap<Int, JobId> = SortedMap.new(),
  pub readonly next_rank: Int = 0,
  pauses: SortedMap<(MonotonicTime, JobId), ()> = SortedMap.new(),
  attempts: LeanMap<WorkerId, JobId> = LeanMap.new(),
  // How many of the urgent jobs name each key.
  urgent_keys: LeanMap<K, Int> = LeanMap.new(),
}
  claim @line.is_valid() and @urgent_line.is_valid() and @pauses.is_valid()
  claim @is_listed()

// Each job is where its stage says, and nothing else is there. Only a waiting job lacks a key.
spec fn Followed.is_listed(self) -> Bool {
  (every id, job in @jobs.entries {
    (job.stage is :waiting or job.awaited.is_empty()) and match job.stage {
      :waiting => true
      :ready(rank) => @line.get(rank) is some(ready) and ready.job == id
      :urgent(rank) => @urgent_line.get(rank) == id
      :paused(ends) => @pauses.has((ends, id))
      :running(worker) => @attempts.entries.get(worker) == id
    }
  })
    and (every entry in @line.entries() {
      entry.key < @next_rank and @stage_of(entry.value.job) == Stage.ready(entry.key)
    })
    and (every entry in @urgent_line.entries() {
      entry.key < @next_rank and @stage_of(entry.value) == Stage.urgent(entry.key)
    })
    and (every entry in @pauses.entries() { @stage_of(entry.key.1) == Stage.paused(entry.key.0) })
    and every worker, id in @attempts.entries { @stage_of(id) == Stage.running(worker) }
}

spec fn Followed.stage_of(self, id: Int) -> Stage? { @jobs.entries.get(id)?.stage }

pub spec fn Followed.has(self, id: Int) -> Bool { @jobs.entries.has(id) }

pub spec fn Followed.is_waiting(self, id: Int) -> Bool { @stage_of(id) is some(:waiting) }

pub spec fn Followed.has_key(self, id: Int, key: K) -> Bool {
  @jobs.entries.get(id) is some(job) and job.keys.has(key)
}

// It's none unless the job waits for the key.
pub spec fn Followed.link_of(self, id: Int, key: K) -> Int? {
  if @jobs.entries.get(id) is some(job) { job.awaited.get(key) } else { none }
}

pub spec fn Followed.record_of(self, id: Int) -> J? {
  if @jobs.entries.get(id) is some(job) { job.record } else { none }
}

// The job is in a line, or paused, or with a worker.
pub spec fn Followed.is_under_way(self, id: Int) -> Bool {
  (any entry in @line.entries() { entry.value.job == id })
    or (any entry in @urgent_line.entries() { entry.value == id })
    or (any entry in @pauses.entries() { entry.key.1 == id })
    or any worker: Int { @job_of(worker) == id }
}

// This job is as it was.
pub spec fn Followed.has_job_of(self, before: Followed<K, J>, id: Int) -> Bool {
  identical(@jobs.entries.get(id), before.jobs.entries.get(id))
}

// Every job but this one is as it was.
pub spec fn Followed.has_others_of(self, before: Followed<K, J>, id: Int) -> Bool {
  every other: Int { other == id or @has_job_of(before, other) }
}

// The same jobs have the same keys, and wait for the same ones.
pub spec fn Followed.has_places_of(self, before: Followed<K, J>) -> Bool {
  every id: Int {
    @has(id) == before.has(id) and @is_waiting(id) == before.is_waiting(id) and every key: K {
      @has_key(id, key) == before.has_key(id, key) and @link_of(id, key) == before.link_of(id, key)
    }
  }
}

pub spec fn Followed.has_attempts_of(self, before: Followed<K, J>) -> Bool {
  every worker: Int { @job_of(worker) == before.job_of(worker) }
}

pub proof fn is_listed<K: Key + Copy + Owned, J: Owned>(followed: Followed<K, J>, id: Int) {
  require followed.has(id), not followed.is_waiting(id)
  claim followed.is_under_way(id)
}

pub fn Followed.new() -> Followed<K, J> { Followed {} }

pub fn Followed.size(self) -> Size { @jobs.entries.size }

pub fn Followed.ready_count(self) -> Int { @line.size + @urgent_line.size }

pub fn Followed.urgent_ready_count(self) -> Size { @urgent_line.size }

pub fn Followed.has_urgent_keys(self) -> Bool { not @urgent_keys.entries.is_empty() }

pub fn Followed.is_urgent_key(self, key: K) -> Bool { @urgent_keys.entries.has(key) }

pub fn Followed.first_urgent_rank(self) -> Int? { @urgent_line.first()?.key }

pub fn Followed.first_ticket(self) -> Int? { @line.first()?.value.ticket }

pub fn Followed.next_pause_end(self) -> MonotonicTime? { @pauses.first()?.key.0 }

pub fn Followed.job_of(self, worker: WorkerId) -> JobId? { @attempts.entries.get(worker) }

pub fn Followed.is_running(self, id: JobId) -> Bool { @jobs.entries[id].stage is :running(_) }

// To add a job, call this, then `add_key` for each of its keys, and then `offer`.
pub fn Followed.add(edit self, id: JobId, take record: J, is_urgent: Bool) {
  require not @jobs.entries.has(id)

  @jobs.entries[id] = Job { record, is_urgent }
}

pub fn Followed.names(self, id: JobId, key: K) -> Bool { @jobs.entries[id].keys.has(key) }

// `link_ahead` is none if the job holds the key.
pub fn Followed.add_key(edit self, id: JobId, key: K, link_ahead: Int?) {
  require @jobs.entries[id].stage is :waiting
  claim @has_others_of(old self, id)
    and @has(id)
    and identical(@record_of(id), (old self).record_of(id))
  claim every each: K {
    @has_key(id, each) == (each == key or (old self).has_key(id, each))
      and @link_of(id, each)
        == if each == key and link_ahead is not none {
          link_ahead
        } else {
          (old self).link_of(id, each)
        }
  }

  edit job = @jobs.entries[id]
  job.keys.add(key)
  if job.is_urgent { @urgent_keys.entries.increment(key) }
  if link_ahead is some(link) { job.awaited[key] = link }
}

pub fn Followed.awaited_keys(self, id: JobId) -> List<K> { @jobs.entries[id].awaited.keys() }

pub fn Followed.link_ahead(self, id: JobId, key: K) -> Int { @jobs.entries[id].awaited[key] }

pub fn Followed.set_link_ahead(edit self, id: JobId, key: K, link: Int) {
  require @jobs.entries[id].awaited.has(key)

  @jobs.entries[id].awaited[key] = link
}

pub fn Followed.follow_moves(edit self, moves: Moves) {
  claim every id: Int {
    @has(id) == (old self).has(id)
      and @is_waiting(id) == (old self).is_waiting(id)
      and identical(@record_of(id), (old self).record_of(id))
      and every key: K {
        @has_key(id, key) == (old self).has_key(id, key)
          and @link_of(id, key)
            == if (old self).link_of(id, key) is some(link) { moves.target(link) } else { none }
      }
  }

  for _, edit job in @jobs.entries { follow_links(edit job.awaited, moves) }
}

fn follow_links<K: Key + Copy + Owned>(edit links: Map<K, Int>, moves: Moves) {
  claim links.size == old links.size
  claim every key: K {
    links.get(key) == if (old links).get(key) is some(link) { moves.target(link) } else { none }
  }

  for _, edit link in links { moves.follow(edit link) }
}

pub fn Followed.stop_waiting(edit self, id: JobId, key: K) {
  _ = @jobs.entries[id].awaited.swap_remove(key)
}

// Puts a waiting job at the back of its line, if it holds all of its keys. `ticket` is the one that
// the next ready turn will get.
pub fn Followed.offer(edit self, id: JobId, ticket: Int) {
  require @jobs.entries[id].stage is :waiting
  claim @ready_count() >= (old self).ready_count()
  claim @has_others_of(old self, id)
    and @has(id)
    and identical(@record_of(id), (old self).record_of(id))
  claim @is_waiting(id) == any key: K { @link_of(id, key) is not none }
  claim every key: K {
    @has_key(id, key) == (old self).has_key(id, key)
      and @link_of(id, key) == (old self).link_of(id, key)
  }

  edit job = @jobs.entries[id]
  if not job.awaited.is_empty() { return }
  if job.is_urgent {
    job.stage = :urgent(@next_rank)
    _ = @urgent_line.put(@next_rank, id)
  } else {
    job.stage = :ready(@next_rank)
    _ = @line.put(@next_rank, Ready { job: id, ticket })
  }

  @next_rank += 1
}

// Begins an attempt at the first job in one of the lines.
pub fn Followed.lend(edit self, worker: WorkerId, is_urgent: Bool) -> J {
  require @job_of(worker) is none
  claim @has_places_of(old self)
  claim @job_of(worker) is some(id)
    and @has_others_of(old self, id)
    and (old self).record_of(id) == result
    and @record_of(id) is none
  claim every other: Int {
    other == worker or @job_of(other) == (old self).job_of(other)
  }

  claim @urgent_ready_count() == (old self).urgent_ready_count() - Int(is_urgent)

  first = if is_urgent { @urgent_line.pop_first()?.value } else { @line.pop_first()?.value.job }
  id = first else panic("a followed job is ready")
  @attempts.entries[worker] = id
  edit job = @jobs.entries[id]
  job.stage = :running(worker)
  job.record.take() else panic("a ready job has its record")
}

pub fn Followed.forbid_retry(edit self, id: JobId) { @jobs.entries[id].is_last_attempt = true }

pub fn Followed.may_retry(self, worker: WorkerId) -> Bool {
  @job_of(worker) is some(id) and not @jobs.entries[id].is_last_attempt
}

// Takes back the record that was lent, with its handler's edits.
pub fn Followed.pause(edit self, worker: WorkerId, take record: J, ends: MonotonicTime) {
  require @may_retry(worker)
  claim @has_places_of(old self)
  claim (old self).job_of(worker) is some(id)
    and @has_others_of(old self, id)
    and @record_of(id) == old record
  claim every other: Int {
    @job_of(other) == if other == worker { none } else { (old self).job_of(other) }
  }

  id = @attempts.remove(worker) else panic("the worker has a followed job")
  edit job = @jobs.entries[id]
  job.record = record
  job.stage = :paused(ends)
  _ = @pauses.put((ends, id), ())
}

// Puts each job whose pause has ended at the back of its line.
pub fn Followed.resume(edit self, now: MonotonicTime, ticket: Int) {
  claim @has_places_of(old self)
  claim every id: Int { identical(@record_of(id), (old self).record_of(id)) }

  while @next_pause_end() is some(ends) and ends <= now {
    pause = @pauses.pop_first() else panic("the pause was just seen")
    @jobs.entries[pause.key.1].stage = :waiting
    @offer(pause.key.1, ticket)
  }
}

// Forgets a job that has no link in any chain. Returns the keys that it holds, and its record
// unless that's lent.
pub fn Followed.remove(edit self, id: JobId) -> (List<K>, J?) {
  claim (old self).has(id) and not @has(id) and @has_others_of(old self, id)
  claim identical(result.1, (old self).record_of(id))
  claim every key: K {
    result.0.count_of(key)
      == Int((old self).has_key(id, key) and (old self).link_of(id, key) is none)
  }

  claim every worker: Int {
    @job_of(worker)
      == if (old self).job_of(worker) == id { none } else { (old self).job_of(worker) }
  }

  Job { record, is_urgent, stage, keys, awaited, .. } =
    @jobs.remove(id) else panic("a job ends only once")
  match stage {
    :waiting => {}
    :ready(rank) => _ = @line.remove(rank)
    :urgent(rank) => _ = @urgent_line.remove(rank)
    :paused(ends) => _ = @pauses.remove((ends, id))
    :running(worker) => _ = @attempts.remove(worker)
  }

  if is_urgent { count_down(edit @urgent_keys, keys) }

  // Otherwise each collection would keep a little room.
  if @size() == 0 { self = Followed { next_rank: @next_rank } }
  (held_keys(keys, awaited), record)
}

fn held_keys<K: Key + Copy + Owned>(keys: Set<K>, awaited: Map<K, Int>) -> List<K> {
  claim every key: K {
    result.count_of(key) == Int(keys.has(key) and not awaited.has(key))
  }

  keys.keys().filter(key => not awaited.has(key))
}

fn count_down<K: Key + Copy + Owned>(edit counts: LeanMap<K, Int>, keys: Set<K>) {
  for key in keys {
    counts.entries[key] -= 1
    if counts.entries[key] == 0 { _ = counts.remove(key) }
  }
}
