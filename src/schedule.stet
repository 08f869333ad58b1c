// Decides which jobs may run. It has no threads, locks or clock of its own.
//
// Each active key has one holder, which is the oldest unfinished job that names it, and a chain of
// the jobs that wait behind the holder. Jobs travel by value: a job is in a chain, or in a Turn
// that is ready or with a worker. So there's no table of jobs for a burst to leave full of holes.

// The most jobs that a key runs before the other ready keys get a worker.
pub type TurnSize = Int where it >= 1

// The right to run some consecutive jobs of one key. The key stays held until the turn is finished.
pub unique type Turn<K: Key + Copy + Owned, J: Owned> {
  key: K,
  // The job to run now.
  pub job: J,
  // The jobs to run after it, last first.
  later: List<J> = [],
  // How many jobs were done before `job`, and are still counted as unfinished.
  done_count: Int = 0,
}

// Moves on to the next job once `job` is done, or returns false if that was the last.
pub fn Turn.advance(edit self) -> Bool {
  @job = @later.pop() else return false
  @done_count += 1
  true
}

pub unique type Schedule<K: Key + Copy + Owned, J: Owned> {
  turn_size: TurnSize,
  // Has an entry for each key that is held. Most have nothing waiting, and so allocate no chain.
  chains: Map<K, Box<Deque<J>>?> = Map(),
  // The turns that only need a worker, in the order that they became ready.
  ready: Deque<Turn<K, J>> = Deque(),
  pub readonly unfinished_count: Int = 0,
}

pub fn Schedule.new(turn_size: TurnSize) -> Schedule<K, J> { Schedule { turn_size } }

pub fn Schedule.active_key_count(self) -> Int { @chains.size }

pub fn Schedule.ready_count(self) -> Int { @ready.size }

pub fn Schedule.submit(edit self, key: K, take job: J) {
  @unfinished_count += 1
  held_count = @chains.size
  at = @chains.position_or_insert(key, none)
  if at == held_count { @ready.push_back(Turn { key: copy key, job }) } else { @wait_at(at, job) }
}

// Adds to the end of the chain that is at a position in `chains`.
fn Schedule.wait_at(edit self, at: Int, take job: J) {
  edit slot = @chains.value_at(at)
  if edit slot is some(chain) { chain.push_back(job) } else { slot = Box.of(Deque.of([job])) }
}

// Hands out the turn that has been ready for longest.
pub fn Schedule.next_turn(edit self) -> Turn<K, J>? { @ready.pop_front() }

// Takes back a turn whose jobs are all done, and passes its key on.
pub fn Schedule.finish(edit self, take turn: Turn<K, J>) {
  require turn.later.is_empty()

  @unfinished_count -= turn.done_count + 1
  @release(take turn.key)
}

// Gives a key to the first job in its chain, or forgets the key if there's none. The new turn goes
// behind all that are ready, which is what keeps a busy key from starving the others.
fn Schedule.release(edit self, take key: K) {
  edit slot = @chains.get(key) else panic("a turn's key is held")
  edit chain = slot else {
    _ = @chains.swap_remove(key)
    return
  }

  job = chain.pop_front() else panic("an empty chain is freed")
  var later = List<J>()
  while later.size + 1 < @turn_size and chain.pop_front() is some(next) { later.push(next) }
  later.reverse()
  if chain.is_empty() { slot = none }
  @ready.push_back(Turn { key, job, later })
}
