// Keeps the jobs that were submitted to be followed, from then until they end.
//
// Other jobs travel in blocks, where none can be found again. A followed job stays here, and the
// chains have only its id. It's never part of a turn or a batch, and its record is lent straight to
// a worker for each attempt.

import sorted { SortedMap }
import ./arena { Moves }
import ./lean_map { LeanMap }
import ./roster { WorkerId }

// How many jobs of any kind were submitted before this one.
pub type JobId = Int

// `ready` holds the job's rank in the line, and `paused` the end of its pause.
type Stage = waiting | ready(Int) | paused(MonotonicTime) | running(WorkerId)

type Job<K: Key + Copy + Owned, J: Owned> {
  // This is none while it's lent.
  record: J?,
  stage: Stage = :waiting,
  // It was withdrawn while it was running.
  is_last_attempt: Bool = false,
  keys: Set<K> = Set(),
  // The keys that it doesn't hold yet, each with the link just ahead of the job's in that chain.
  // Links only lead to later ones, so this is what lets one be taken from the middle. Once the
  // job is first in a chain, the link that's given here is stale.
  awaited: Map<K, Int> = Map(),
}

// A ready job goes just before the turn that has its `ticket`.
data Ready { job: JobId, ticket: Int }

pub type Followed<K: Key + Copy + Owned, J: Owned> {
  jobs: LeanMap<JobId, Job<K, J>> = LeanMap.new(),
  line: SortedMap<Int, Ready> = SortedMap.new(),
  next_rank: Int = 0,
  pauses: SortedMap<(MonotonicTime, JobId), ()> = SortedMap.new(),
  attempts: LeanMap<WorkerId, JobId> = LeanMap.new(),
}

pub fn Followed.new() -> Followed<K, J> { Followed {} }

pub fn Followed.size(self) -> Size { @jobs.entries.size }

pub fn Followed.ready_count(self) -> Size { @line.size }

pub fn Followed.first_ticket(self) -> Int? { @line.first()?.value.ticket }

pub fn Followed.next_pause_end(self) -> MonotonicTime? { @pauses.first()?.key.0 }

pub fn Followed.job_of(self, worker: WorkerId) -> JobId? { @attempts.entries.get(worker) }

pub fn Followed.is_running(self, id: JobId) -> Bool { @jobs.entries[id].stage is :running(_) }

// To add a job, call this, then `add_key` for each of its keys, and then `offer`.
pub fn Followed.add(edit self, id: JobId, take record: J) { @jobs.entries[id] = Job { record } }

pub fn Followed.names(self, id: JobId, key: K) -> Bool { @jobs.entries[id].keys.has(key) }

// `link_ahead` is none if the job holds the key.
pub fn Followed.add_key(edit self, id: JobId, key: K, link_ahead: Int?) {
  edit job = @jobs.entries[id]
  job.keys.add(key)
  if link_ahead is some(link) { job.awaited[key] = link }
}

pub fn Followed.awaited_keys(self, id: JobId) -> List<K> { @jobs.entries[id].awaited.keys() }

pub fn Followed.link_ahead(self, id: JobId, key: K) -> edit Int { @jobs.entries[id].awaited[key] }

pub fn Followed.follow_moves(edit self, moves: Moves) {
  for _, edit job in @jobs.entries {
    for _, edit link in job.awaited { moves.follow(edit link) }
  }
}

pub fn Followed.stop_waiting(edit self, id: JobId, key: K) {
  _ = @jobs.entries[id].awaited.swap_remove(key)
}

// Puts a job at the back of the line, if it holds all of its keys. `ticket` is the one that the
// next ready turn will get.
pub fn Followed.offer(edit self, id: JobId, ticket: Int) {
  edit job = @jobs.entries[id]
  if not job.awaited.is_empty() { return }
  job.stage = :ready(@next_rank)
  _ = @line.put(@next_rank, Ready { job: id, ticket })
  @next_rank += 1
}

// Begins an attempt at the first job in the line.
pub fn Followed.lend(edit self, worker: WorkerId) -> J {
  require @job_of(worker) is none

  id = @line.pop_first()?.value.job else panic("a followed job is ready")
  @attempts.entries[worker] = id
  edit job = @jobs.entries[id]
  job.stage = :running(worker)
  job.record.take() else panic("a ready job has its record")
}

pub fn Followed.forbid_retry(edit self, id: JobId) { @jobs.entries[id].is_last_attempt = true }

pub fn Followed.may_retry(self, worker: WorkerId) -> Bool {
  @job_of(worker) is some(id) and not @jobs.entries[id].is_last_attempt
}

// Takes back the record that was lent, with its handler's edits.
pub fn Followed.pause(edit self, worker: WorkerId, take record: J, ends: MonotonicTime) {
  require @may_retry(worker)

  id = @attempts.remove(worker) else panic("the worker has a followed job")
  edit job = @jobs.entries[id]
  job.record = record
  job.stage = :paused(ends)
  _ = @pauses.put((ends, id), ())
}

// Puts each job whose pause has ended at the back of the line.
pub fn Followed.resume(edit self, now: MonotonicTime, ticket: Int) {
  while @next_pause_end() is some(ends) and ends <= now {
    pause = @pauses.pop_first() else panic("the pause was just seen")
    @offer(pause.key.1, ticket)
  }
}

// Forgets a job that has no link in any chain. Returns the keys that it holds, and its record
// unless that's lent.
pub fn Followed.remove(edit self, id: JobId) -> (List<K>, J?) {
  Job { record, stage, keys, awaited, .. } = @jobs.remove(id) else panic("a job ends only once")
  match stage {
    :waiting => {}
    :ready(rank) => _ = @line.remove(rank)
    :paused(ends) => _ = @pauses.remove((ends, id))
    :running(worker) => _ = @attempts.remove(worker)
  }

  // Otherwise each collection would keep a little room.
  if @size() == 0 { self = Followed {} }
  (keys.keys().filter(key => not awaited.has(key)), record)
}
