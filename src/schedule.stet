// Decides which jobs may run. It has no threads, locks or clock of its own.
//
// Each active key has one holder, which is the oldest unfinished job that names it, and a chain of
// the jobs that wait behind the holder. A job is ready once it holds all of its keys. It joins
// their chains in one step, so it only ever waits for older jobs, and no cycle can form.
//
// Jobs travel by value: a job is in a chain, in `joints`, or in a turn that is ready, paused
// or with a worker. So there's no table of jobs for a burst to leave full of holes.

import ./chain { Chain }
import ./peak { Peak }
import ./turns { Turn, Turns }

// The most jobs that a key runs before the other ready keys get a worker.
pub type TurnSize = Int where it >= 1

// What a worker gives back.
pub data Report<K: Owned, J: Owned> {
  done_count: Int = 0,
  // The keys of the turns whose jobs are all done, in order.
  finished_keys: List<List<K>> = [],
  pauses: List<Pause<K, J>> = [],
  unfinished: List<Turns<K, J>> = [],
}

pub fn Report.add(edit self, take other: Report<K, J>) {
  Report { done_count, finished_keys, pauses, unfinished } = take other
  @done_count += done_count
  @finished_keys.append(finished_keys)
  @pauses.append(pauses)
  @unfinished.append(unfinished)
}

// A job that names several keys, and doesn't hold them all yet.
type Joint<K: Key + Copy + Owned, J: Owned> { keys: List<K>, job: J, missing_count: Int }
type JointId = distinct Int

// A turn whose next job has to be run again later. It keeps its keys, so nothing can pass that job.
pub data Pause<K: Owned, J: Owned> { ends: MonotonicTime, turn: Turn<K, J> }

fn ends_first<K: Owned, J: Owned>(a: Pause<K, J>, b: Pause<K, J>) -> Bool { a.ends < b.ends }

// A place in a chain.
type Link<J: Owned> = single(J) | joint(JointId)

pub unique type Schedule<K: Key + Copy + Owned, J: Owned> {
  turn_size: TurnSize,
  // Has an entry for each key that is held.
  chains: Map<K, Chain<Link<J>>> = Map(),
  chains_peak: Peak = Peak.new(),
  joints: Map<JointId, Joint<K, J>> = Map(),
  joints_peak: Peak = Peak.new(),
  joints_made: Int = 0,
  // The turns that only need a worker. A turn goes behind all that are ready, which is what keeps a
  // busy key from starving the others.
  ready: Turns<K, J> = Turns.new(),
  // The turns that workers gave back unfinished, which go first, in the order of their tickets.
  returned: Deque<Turns<K, J>> = Deque(),
  returned_count: Int = 0,
  pauses: Heap<Pause<K, J>> = Heap(),
  pauses_peak: Peak = Peak.new(),
  pub readonly unfinished_count: Int = 0,
}

pub fn Schedule.new(turn_size: TurnSize) -> Schedule<K, J> { Schedule { turn_size } }

pub fn Schedule.active_key_count(self) -> Int { @chains.size }

pub fn Schedule.ready_count(self) -> Int { @returned_count + @ready.size }

// Puts a job behind every unfinished job that shares a key with it. Keys may repeat.
pub fn Schedule.submit(edit self, keys: [K], take job: J) {
  @unfinished_count += 1
  if keys.size == 1 { @submit_single(keys[0], job) } else { @submit_joint(keys, job) }
}

fn Schedule.submit_single(edit self, key: K, take job: J) {
  held_count = @chains.size
  at = @chains.position_or_insert(key, :empty)
  if at == held_count {
    @ready.add_key(copy key)
    @ready.add_job(job)
    @ready.end_turn(1, 1)
  } else {
    @chains.value_at(at).push(:single(job))
  }
}

fn Schedule.submit_joint(edit self, named: [K], take job: J) {
  id = JointId(@joints_made)
  @joints_made += 1

  // A job that joined one chain twice would wait for itself. The map adds new keys at its end, so a
  // repeat is a key that this call added, or one whose chain already ends with this job.
  held_by_others = @chains.size
  var keys = List<K>(), missing_count = 0
  for key in named {
    held_count = @chains.size
    at = @chains.position_or_insert(key, :empty)
    if at == held_count {
      keys.push(copy key)
    } else if at < held_by_others and not ends_with(@chains.value_at(at), id) {
      keys.push(copy key)
      @chains.value_at(at).push(:joint(id))
      missing_count += 1
    }
  }

  if missing_count == 0 {
    @ready.push(Turn { keys, jobs: [job] })
  } else {
    @joints[id] = Joint { keys, job, missing_count }
  }
}

fn ends_with<J: Owned>(chain: Chain<Link<J>>, id: JointId) -> Bool {
  chain.last() is some(:joint(last)) and last == id
}

// Hands out the turns that have been ready for longest: at least one, and at most `limit`.
pub fn Schedule.deal(edit self, limit: Int) -> Turns<K, J> {
  edit oldest = @returned.first() else return @ready.split_front(limit)
  batch = oldest.split_front(limit)
  if oldest.size == 0 { _ = @returned.pop_front() }
  @returned_count -= batch.size
  batch
}

// Takes back some turns, and passes on the keys of those that are finished.
pub fn Schedule.settle(edit self, take report: Report<K, J>, now: MonotonicTime) {
  Report { done_count, finished_keys, pauses, unfinished } = take report
  @unfinished_count -= done_count
  for turns in take unfinished { @put_back(turns) }
  for pause in take pauses { @pauses.push(pause, ends_first) }
  @resume(now)
  for keys in take finished_keys {
    for key in take keys { @release(key) }
  }
}

fn Schedule.put_back(edit self, take turns: Turns<K, J>) {
  var at = 0
  while at < @returned.size and @returned[at].ticket < turns.ticket { at += 1 }
  @returned_count += turns.size
  @returned.insert(at, turns)
}

pub fn Schedule.next_pause_end(self) -> MonotonicTime? { @pauses.peek()?.ends }

// Makes each turn ready whose pause has ended.
pub fn Schedule.resume(edit self, now: MonotonicTime) {
  while @next_pause_end() is some(ends) and ends <= now {
    pause = @pauses.pop(ends_first) else panic("the pause was just seen")
    if @pauses_peak.has_fallen_to(@pauses.size) { @pauses.shrink_to_fit() }
    @ready.push(take pause.turn)
  }
}

// Gives a key to the first job in its chain, or forgets the key if there's none.
fn Schedule.release(edit self, take key: K) {
  edit chain = @chains.get(key) else panic("a turn's keys are held")
  link = chain.pop() else {
    _ = @chains.swap_remove(key)
    if @chains_peak.has_fallen_to(@chains.size) { @chains.shrink_to_fit() }
    return
  }

  match take link {
    :single(job) => {
      @ready.add_key(key)
      @ready.add_job(job)
      var job_count = 1
      while job_count < @turn_size and chain.first() is some(:single(_)) {
        some(:single(later)) = chain.pop() else panic("the first link was just seen")
        @ready.add_job(later)
        job_count += 1
      }

      @ready.end_turn(1, job_count)
    }
    :joint(id) => @grant_key(id)
  }
}

// Records that a joint job has reached the head of one more chain.
fn Schedule.grant_key(edit self, id: JointId) {
  edit waiting = @joints.get(id) else panic("a joint is kept until it leaves its last chain")
  waiting.missing_count -= 1
  if waiting.missing_count > 0 { return }

  Joint { keys, job, .. } = @joints.swap_remove(id) else panic("the joint was just seen")
  if @joints_peak.has_fallen_to(@joints.size) { @joints.shrink_to_fit() }
  @ready.push(Turn { keys, jobs: [job] })
}
