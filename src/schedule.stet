// Decides which jobs may run. It has no threads, locks or clock of its own.
//
// Each active key has one holder, which is the oldest unfinished job that names it, and a chain of
// the jobs that wait behind the holder. A job is ready once it holds all of its keys. It joins
// their chains in one step, so it only ever waits for older jobs, and no cycle can form.
//
// Jobs travel by value: a job is in a chain, in `joints`, or in a Turn that is ready, paused
// or with a worker. So there's no table of jobs for a burst to leave full of holes.

import ./chain { Chain }
import ./peak { Peak }

// The most jobs that a key runs before the other ready keys get a worker.
pub type TurnSize = Int where it >= 1

// Most jobs name one key, and those allocate no list.
type Keys<K: Key + Copy + Owned> = one(K) | several(List<K>)

// The right to run one job, or some consecutive jobs that all name just the same key. The keys stay
// held until the turn is finished.
pub unique type Turn<K: Key + Copy + Owned, J: Owned> {
  keys: Keys<K>,
  // The job to run now.
  pub job: J,
  // The jobs to run after it, last first.
  later: List<J> = [],
  // How many jobs were done before `job`, and are still counted as unfinished.
  done_count: Int = 0,
  // Counts up in the order that turns became ready.
  ticket: Int = 0,
}

// Moves on to the next job once `job` is done, or returns false if that was the last.
pub fn Turn.advance(edit self) -> Bool {
  @job = @later.pop() else return false
  @done_count += 1
  true
}

// A job that names several keys, and doesn't hold them all yet.
type Joint<K: Key + Copy + Owned, J: Owned> { keys: List<K>, job: J, missing_count: Int }
type JointId = distinct Int

type Pause<K: Key + Copy + Owned, J: Owned> { ends: MonotonicTime, turn: Turn<K, J> }

fn ends_first<K: Key + Copy + Owned, J: Owned>(a: Pause<K, J>, b: Pause<K, J>) -> Bool {
  a.ends < b.ends
}

// A place in a chain.
type Link<J: Owned> = single(J) | joint(JointId)

pub unique type Schedule<K: Key + Copy + Owned, J: Owned> {
  turn_size: TurnSize,
  // Has an entry for each key that is held.
  chains: Map<K, Chain<Link<J>>> = Map(),
  chains_peak: Peak = Peak.new(),
  joints: Map<JointId, Joint<K, J>> = Map(),
  joints_peak: Peak = Peak.new(),
  joints_made: Int = 0,
  // The turns that only need a worker, in the order of their tickets.
  ready: Deque<Turn<K, J>> = Deque(),
  ready_peak: Peak = Peak.new(),
  tickets_issued: Int = 0,
  pauses: Heap<Pause<K, J>> = Heap(),
  pauses_peak: Peak = Peak.new(),
  pub readonly unfinished_count: Int = 0,
}

pub fn Schedule.new(turn_size: TurnSize) -> Schedule<K, J> { Schedule { turn_size } }

pub fn Schedule.active_key_count(self) -> Int { @chains.size }

pub fn Schedule.ready_count(self) -> Int { @ready.size }

// Puts a job behind every unfinished job that shares a key with it. Keys may repeat.
pub fn Schedule.submit(edit self, keys: [K], take job: J) {
  @unfinished_count += 1
  if keys.size == 1 { @submit_single(keys[0], job) } else { @submit_joint(keys, job) }
}

fn Schedule.submit_single(edit self, key: K, take job: J) {
  held_count = @chains.size
  at = @chains.position_or_insert(key, :empty)
  if at == held_count {
    @make_ready(Turn { keys: :one(copy key), job })
  } else {
    @chains.value_at(at).push(:single(job))
  }
}

fn Schedule.submit_joint(edit self, named: [K], take job: J) {
  id = JointId(@joints_made)
  @joints_made += 1

  // A job that joined one chain twice would wait for itself. The map adds new keys at its end, so a
  // repeat is a key that this call added, or one whose chain already ends with this job.
  held_by_others = @chains.size
  var keys = List<K>(), missing_count = 0
  for key in named {
    held_count = @chains.size
    at = @chains.position_or_insert(key, :empty)
    if at == held_count {
      keys.push(copy key)
    } else if at < held_by_others and not ends_with(@chains.value_at(at), id) {
      keys.push(copy key)
      @chains.value_at(at).push(:joint(id))
      missing_count += 1
    }
  }

  if missing_count == 0 {
    @make_ready(Turn { keys: :several(keys), job })
  } else {
    @joints[id] = Joint { keys, job, missing_count }
  }
}

fn ends_with<J: Owned>(chain: Chain<Link<J>>, id: JointId) -> Bool {
  chain.last() is some(:joint(last)) and last == id
}

// A turn goes behind all that are ready, which is what keeps a busy key from starving the others.
fn Schedule.make_ready(edit self, take turn: Turn<K, J>) {
  turn.ticket = @tickets_issued
  @tickets_issued += 1
  @ready.push_back(turn)
}

// Hands out the turn that has been ready for longest.
pub fn Schedule.next_turn(edit self) -> Turn<K, J>? {
  turn = try @ready.pop_front()
  if @ready_peak.has_fallen_to(@ready.size) { @ready.shrink_to_fit() }
  turn
}

// Takes back a turn whose current job has yet to be done. It gets its old place among the ready
// turns, which is near the front.
pub fn Schedule.put_back(edit self, take turn: Turn<K, J>) {
  @unfinished_count -= replace(edit turn.done_count, 0)
  var at = 0
  while at < @ready.size and @ready[at].ticket < turn.ticket { at += 1 }
  @ready.insert(at, turn)
}

// Takes back a turn whose current job has to be run again later. The turn keeps its keys, so
// nothing can pass that job meanwhile.
pub fn Schedule.pause(edit self, take turn: Turn<K, J>, ends: MonotonicTime) {
  @unfinished_count -= replace(edit turn.done_count, 0)
  @pauses.push(Pause { ends, turn }, ends_first)
}

pub fn Schedule.next_pause_end(self) -> MonotonicTime? { @pauses.peek()?.ends }

// Makes each turn ready whose pause has ended.
pub fn Schedule.resume(edit self, now: MonotonicTime) {
  while @next_pause_end() is some(ends) and ends <= now {
    pause = @pauses.pop(ends_first) else panic("the pause was just seen")
    if @pauses_peak.has_fallen_to(@pauses.size) { @pauses.shrink_to_fit() }
    @make_ready(take pause.turn)
  }
}

// Takes back a turn whose jobs are all done, and passes its keys on.
pub fn Schedule.finish(edit self, take turn: Turn<K, J>) {
  require turn.later.is_empty()

  @unfinished_count -= turn.done_count + 1
  match take turn.keys {
    :one(key) => @release(key)
    :several(keys) => for key in take keys { @release(key) }
  }
}

// Gives a key to the first job in its chain, or forgets the key if there's none.
fn Schedule.release(edit self, take key: K) {
  edit chain = @chains.get(key) else panic("a turn's keys are held")
  link = chain.pop() else {
    _ = @chains.swap_remove(key)
    if @chains_peak.has_fallen_to(@chains.size) { @chains.shrink_to_fit() }
    return
  }

  match take link {
    :single(job) => {
      later = pop_singles(edit chain, @turn_size - 1)
      @make_ready(Turn { keys: :one(key), job, later })
    }
    :joint(id) => @grant_key(id)
  }
}

// Takes the single-key jobs from the front of a chain, and returns them last first.
fn pop_singles<J: Owned>(edit chain: Chain<Link<J>>, limit: Int) -> List<J> {
  var jobs = List<J>()
  while jobs.size < limit and chain.first() is some(:single(_)) {
    some(:single(job)) = chain.pop() else panic("the first link was just seen")
    jobs.push(job)
  }

  jobs.reverse()
  jobs
}

// Records that a joint job has reached the head of one more chain.
fn Schedule.grant_key(edit self, id: JointId) {
  edit waiting = @joints.get(id) else panic("a joint is kept until it leaves its last chain")
  waiting.missing_count -= 1
  if waiting.missing_count > 0 { return }

  Joint { keys, job, .. } = @joints.swap_remove(id) else panic("the joint was just seen")
  if @joints_peak.has_fallen_to(@joints.size) { @joints.shrink_to_fit() }
  @make_ready(Turn { keys: :several(keys), job })
}
