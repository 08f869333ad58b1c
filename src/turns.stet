// A queue of turns, which can pass hundreds of them to another queue without touching any.
//
// A turn is the right to run one job, or some consecutive jobs that all name just the same key. Its
// keys stay held until it's finished. Keys and jobs are packed into blocks, so a turn needs no
// allocation of its own, and the queue's memory is freed as it's read.

import ./peak { Peak }

// A block is closed once it has this many jobs.
pub const block_size = 128

// One turn, outside a queue. The job to run next is the last.
pub data Turn<K: Owned, J: Owned> { keys: List<K>, jobs: List<J> }

// How many of a block's keys and jobs belong to one turn. If either count is `full`, the turn has
// the next Shape's too.
data Shape { key_count: u8, job_count: u8 }

const full = 255

// Some consecutive turns. A block is read by reversing it and then popping. That also brings it
// into the cache of the thread that reads it.
pub type Block<K: Owned, J: Owned> {
  pub keys: List<K> = [],
  pub jobs: List<J> = [],
  shapes: List<Shape> = [],
  turn_count: Int = 0,
}

pub type Turns<K: Owned, J: Owned> {
  // Only this one is reversed.
  front: Block<K, J> = Block {},
  middle: Deque<Block<K, J>> = Deque(),
  middle_peak: Peak = Peak.new(),
  back: Block<K, J> = Block {},
  pub readonly size: Int = 0,
  // The first turn's place in line, which counts up from one turn to the next.
  pub readonly ticket: Int,
}

pub fn Turns.new(ticket: Int = 0) -> Turns<K, J> { Turns { ticket } }

// To add a turn, add its keys and its jobs in order, and then call `end_turn` with their counts.
pub inline fn Turns.add_key(edit self, take key: K) { @back.keys.push(key) }

pub inline fn Turns.add_job(edit self, take job: J) { @back.jobs.push(job) }

pub inline fn Turns.end_turn(edit self, key_count: Int, job_count: Int) {
  var keys_left = key_count, jobs_left = job_count
  while keys_left >= full or jobs_left >= full {
    shape = Shape { key_count: u8(min(keys_left, full)), job_count: u8(min(jobs_left, full)) }
    @back.shapes.push(shape)
    keys_left -= shape.key_count
    jobs_left -= shape.job_count
  }

  @back.shapes.push(Shape { key_count: u8(keys_left), job_count: u8(jobs_left) })
  @back.turn_count += 1
  @size += 1
  if @back.jobs.size >= block_size { @close_block() }
}

pub inline fn Turns.push_single(edit self, take key: K, take job: J) {
  @add_key(key)
  @add_job(job)
  @end_turn(1, 1)
}

fn Turns.close_block(edit self) {
  @middle.push_back(replace(edit @back, Block {}))
  @back.keys.reserve_exact(block_size + block_size / 4)
  @back.jobs.reserve_exact(block_size)
  @back.shapes.reserve_exact(block_size)
}

pub fn Turns.push(edit self, take turn: Turn<K, J>) {
  var Turn { keys, jobs } = take turn
  key_count = keys.size
  job_count = jobs.size
  @back.keys.append(keys)
  while jobs.pop() is some(job) { @add_job(job) }
  @end_turn(key_count, job_count)
}

pub fn Turns.key_set<K: Key + Copy + Owned, J>(self) -> Set<K> {
  var keys = Set.of(@front.keys)
  for block in @middle { keys.extend(block.keys) }
  keys.extend(@back.keys)
  keys
}

// Moves the first turn's keys to the end of `keys`, and its jobs into `jobs`, last first.
pub inline fn Turns.pop(edit self, edit keys: List<K>, edit jobs: List<J>) {
  require @size > 0, jobs.is_empty()

  if @front.turn_count == 0 { @open_block() }
  (key_count, job_count) = @front.pop_shape()
  for _ in 0..key_count { keys.push(@front.pop_key()) }
  for _ in 0..job_count { jobs.push(@front.jobs.pop() else panic("a job was counted")) }
  if job_count > 1 { jobs.reverse() }
  @size -= 1
  @ticket += 1
}

// Begins to read a turn, and returns how many keys and jobs to pop for it.
pub inline fn Block.pop_shape(edit self) -> (Int, Int) {
  @turn_count -= 1
  var key_count = 0, job_count = 0
  loop {
    shape = @shapes.pop() else panic("every turn has a shape")
    key_count += shape.key_count
    job_count += shape.job_count
    if shape.key_count < full and shape.job_count < full { return (key_count, job_count) }
  }
}

pub inline fn Block.pop_key(edit self) -> K { @keys.pop() else panic("a key was counted") }

// Removes the first block, reversed, or just its first `limit` turns.
pub fn Turns.take_block(edit self, limit: Int) -> Block<K, J> {
  require @size > 0, limit > 0

  if @front.turn_count == 0 { @open_block() }
  block = if @front.turn_count > limit {
    @front.split_off(limit)
  } else {
    replace(edit @front, Block {})
  }

  @size -= block.turn_count
  @ticket += block.turn_count
  block
}

fn Turns.open_block(edit self) {
  @front = @pop_block()
  @front.keys.reverse()
  @front.jobs.reverse()
  @front.shapes.reverse()
}

// Removes the block after the front one.
fn Turns.pop_block(edit self) -> Block<K, J> {
  block = @middle.pop_front() else return replace(edit @back, Block {})
  if @middle_peak.has_fallen_to(@middle.size) { @middle.shrink_to_fit() }
  block
}

fn Turns.next_block_size(self) -> Int { @middle.first()?.turn_count else @back.turn_count }

// Removes at least one of the first turns, and at most `limit`. If it can, it takes whole blocks.
pub fn Turns.split_front(edit self, limit: Int) -> Turns<K, J> {
  require @size > 0, limit > 0

  var taken = Turns<K, J>.new(@ticket)
  taken.front = @take_block(limit)
  taken.size = taken.front.turn_count
  while @front.turn_count == 0 and 0 < @next_block_size() <= limit - taken.size {
    block = @pop_block()
    @size -= block.turn_count
    @ticket += block.turn_count
    taken.size += block.turn_count
    taken.middle.push_back(block)
  }

  taken
}

// Removes the first turns from a block that is reversed.
fn Block.split_off(edit self, turn_count: Int) -> Block<K, J> {
  var shape_at = @shapes.size, key_at = @keys.size, job_at = @jobs.size, left = turn_count
  while left > 0 {
    shape_at -= 1
    shape = @shapes[shape_at]
    key_at -= shape.key_count
    job_at -= shape.job_count
    if shape.key_count < full and shape.job_count < full { left -= 1 }
  }

  @turn_count -= turn_count
  Block {
    keys: @keys.split_off(key_at),
    jobs: @jobs.split_off(job_at),
    shapes: @shapes.split_off(shape_at),
    turn_count,
  }
}
