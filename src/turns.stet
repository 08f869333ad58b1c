// A queue of turns, which can pass hundreds of them to another queue without touching any.
//
// A turn is the right to run one job, or some consecutive jobs that all name just the same key. Its
// keys stay held until it's finished. Keys and jobs are packed into blocks, so a turn needs no
// allocation of its own, and the queue's memory is freed as it's read.

part proofs/turns

import ./peak { Peak }

// A block is closed once it has this many jobs.
pub const block_size = 128

// One turn, outside a queue. The job to run next is the last.
pub data Turn<K: Owned, J: Owned> { keys: List<K>, jobs: List<J> }

// How many of a block's keys and jobs belong to one turn. If either count is `full`, the turn has
// the next Shape's too.
data Shape { key_count: u8, job_count: u8 }

const full = 255

inline fn Shape.ends_turn(self) -> Bool { @key_count < full and @job_count < full }

// Some consecutive turns. A block is read by reversing it and then popping. That also brings it
// into the cache of the thread that reads it.
pub type Block<K: Owned, J: Owned> {
  pub keys: List<K> = [],
  pub jobs: List<J> = [],
  shapes: List<Shape> = [],
  turn_count: Int = 0,
  pub readonly turns: ProofOnly<List<PlainTurn<K, J>>> = proof_only([]),
}

pub type Turns<K: Owned, J: Owned> {
  // Only this one is reversed.
  front: Block<K, J> = Block {},
  middle: Deque<Block<K, J>> = Deque(),
  middle_peak: Peak = Peak.new(),
  back: Block<K, J> = Block {},
  pub readonly size: Int = 0,
  // The first turn's place in line, which counts up from one turn to the next.
  pub readonly ticket: Int,
  // The turn that is being added.
  pub readonly open: ProofOnly<PlainTurn<K, J>> = proof_only(PlainTurn { keys: [], jobs: [] }),
}

// A turn as the claims see it. Its jobs are in the order that they run.
pub spec data PlainTurn<K: Owned, J: Owned> { keys: List<K>, jobs: List<J> }

pub spec fn Turn.plain(self) -> PlainTurn<K, J> {
  PlainTurn { keys: @keys, jobs: @jobs.reversed() }
}

// The queue's turns, first to last.
pub spec fn Turns.items(self) -> [PlainTurn<K, J>] {
  @front.turns + turns_in(@middle.items()) + @back.turns
}

// The blocks hold just those turns, and no turn is partly added.
pub spec fn Turns.is_sound(self) -> Bool {
  @is_packed() and @open.keys.is_empty() and @open.jobs.is_empty()
}

pub fn Turns.new(ticket: Int = 0) -> Turns<K, J> {
  claim result.is_sound() and result.items().is_empty() and result.ticket == ticket

  Turns { ticket }
}

// The ticket that the next turn to be added will get.
pub fn Turns.next_ticket(self) -> Int { @ticket + @size }

// To add a turn, add its keys and its jobs in order, and then call `end_turn` with their counts.
pub inline fn Turns.add_key(edit self, take key: K) {
  claim if (old self).is_packed() { @is_packed() }
  claim @items() == (old self).items()
  claim @open.keys == old @open.keys + [key] and @open.jobs == old @open.jobs

  @open = proof_only(PlainTurn { keys: @open.keys + [key], jobs: @open.jobs })
  @back.keys.push(key)
}

pub inline fn Turns.add_job(edit self, take job: J) {
  claim if (old self).is_packed() { @is_packed() }
  claim @items() == (old self).items()
  claim @open.keys == old @open.keys and @open.jobs == old @open.jobs + [job]

  @open = proof_only(PlainTurn { keys: @open.keys, jobs: @open.jobs + [job] })
  @back.jobs.push(job)
}

pub inline fn Turns.end_turn(edit self, key_count: Int, job_count: Int) {
  claim @size == old @size + 1
  claim if (old self).is_packed()
      and key_count == old @open.keys.size
      and job_count == old @open.jobs.size {
    @is_sound() and @items() == (old self).items() + [old @open]
  }

  var keys_left = key_count, jobs_left = job_count
  while keys_left >= full or jobs_left >= full {
    invariant @back.shapes + shapes_for(keys_left, jobs_left)
      == old @back.shapes + shapes_for(key_count, job_count)

    shape = Shape { key_count: u8(min(keys_left, full)), job_count: u8(min(jobs_left, full)) }
    @back.shapes.push(shape)
    keys_left -= shape.key_count
    jobs_left -= shape.job_count
  }

  @back.shapes.push(Shape { key_count: u8(keys_left), job_count: u8(jobs_left) })
  @back.turns = proof_only(@back.turns + [@open])
  @open = proof_only(PlainTurn { keys: [], jobs: [] })
  @back.turn_count += 1
  @size += 1
  if @back.jobs.size >= block_size { @close_block() }
}

pub inline fn Turns.push_single(edit self, take key: K, take job: J) {
  claim @size == old @size + 1
  claim if (old self).is_sound() {
    @is_sound() and @items() == (old self).items() + [PlainTurn { keys: [key], jobs: [job] }]
  }

  @add_key(key)
  @add_job(job)
  @end_turn(1, 1)
}

fn Turns.close_block(edit self) {
  claim if (old self).is_sound() and old @back.turn_count > 0 { @is_sound() }
  claim @items() == (old self).items()

  @middle.push_back(replace(edit @back, Block {}))
  @back.keys.reserve_exact(block_size + block_size / 4)
  @back.jobs.reserve_exact(block_size)
  @back.shapes.reserve_exact(block_size)
}

pub fn Turns.push(edit self, take turn: Turn<K, J>) {
  claim @size == old @size + 1
  claim if (old self).is_sound() {
    @is_sound() and @items() == (old self).items() + [(old turn).plain()]
  }

  var Turn { keys, jobs } = take turn
  key_count = keys.size
  job_count = jobs.size
  @open = proof_only(PlainTurn { keys: @open.keys + keys, jobs: @open.jobs })
  @back.keys.append(keys)
  while jobs.pop() is some(job) {
    invariant if (old self).is_sound() { @is_packed() }
    invariant @open.jobs + jobs.reversed() == old @open.jobs + (old turn.jobs).reversed()

    @add_job(job)
  }

  @end_turn(key_count, job_count)
}

// Visits the blocks in order. The first is reversed.
inline fn Turns.each_block(self, visit: fn(Block<K, J>)) {
  visit(@front)
  for block in @middle { visit(block) }
  visit(@back)
}

pub fn Turns.key_set<K: Key + Copy + Owned, J>(self) -> Set<K> {
  var keys = Set<K>()
  @each_block(block => keys.extend(block.keys))
  keys
}

pub fn Turns.copy_keys_to<K: Copy + Owned, J>(self, edit keys: List<K>) {
  @each_block(block => keys.extend(block.keys))
}

pub fn Turns.job_count(self) -> Int {
  var count = 0
  @each_block(block => count += block.jobs.size)
  count
}

// Returns how many turns come before the first with a key that `is_wanted`, if fewer than `limit`
// do.
pub fn Turns.find_by_key(self, limit: Int, is_wanted: pure fn(K) -> Bool) -> Size? {
  var count = 0
  if @front.has_turn_with_key(true, edit count, limit, is_wanted) { return count }
  for block in @middle {
    if count >= limit { return none }
    if block.has_turn_with_key(false, edit count, limit, is_wanted) { return count }
  }

  if @back.has_turn_with_key(false, edit count, limit, is_wanted) { count } else { none }
}

// Adds the turns that it passes to `count`, and gives up when that reaches `limit`.
fn Block.has_turn_with_key(
  self,
  is_reversed: Bool,
  edit count: Int,
  limit: Int,
  is_wanted: pure fn(K) -> Bool,
) -> Bool {
  var keys_read = 0
  for index in 0..@shapes.size {
    if count >= limit { break }
    shape = @shapes[if is_reversed { @shapes.size - 1 - index } else { index }]
    start = if is_reversed { @keys.size - keys_read - shape.key_count } else { keys_read }
    if @keys[start..start + shape.key_count].any(is_wanted) { return true }
    keys_read += shape.key_count
    count += Int(shape.ends_turn())
  }

  false
}

// Moves the first turn's keys to the end of `keys`, and its jobs into `jobs`, last first.
pub inline fn Turns.pop(edit self, edit keys: List<K>, edit jobs: List<J>) {
  require @size > 0, jobs.is_empty()
  claim if (old self).is_sound() {
    first = (old self).items()[0]
    @is_sound()
      and @items() == (old self).items()[1..]
      and keys == old keys + first.keys
      and jobs.reversed() == first.jobs
  }

  if @front.turn_count == 0 { @open_block() }
  spec front = @front
  (key_count, job_count) = @front.pop_shape()
  for _ in 0..key_count { keys.push(@front.pop_key()) }

  for i in 0..job_count {
    invariant jobs + @front.jobs.reversed() == front.jobs.reversed() and jobs.size == i

    jobs.push(@front.jobs.pop() else panic("a job was counted"))
  }

  proof if (old self).is_sound() {
    first = front.turns[0]
    prove keys_in(front.turns) == first.keys + keys_in(@front.turns)
    prove jobs_in(front.turns) == first.jobs + jobs_in(@front.turns)
    same_split(keys, @front.keys.reversed(), old keys + first.keys, keys_in(@front.turns))
  }

  if job_count > 1 { jobs.reverse() }
  @size -= 1
  @ticket += 1
}

// Begins to read a turn, and returns how many keys and jobs to pop for it.
pub inline fn Block.pop_shape(edit self) -> (Int, Int) {
  spec is_proper = (old self).has_shapes() and old @turn_count > 0

  claim if is_proper {
    first = old @turns[0]
    result == (first.keys.size, first.jobs.size) and @turns == old @turns[1..] and @has_shapes()
  }

  claim @keys == old @keys and @jobs == old @jobs

  @turn_count -= 1
  @turns = proof_only(@turns[min(1, @turns.size)..])
  var key_count = 0, job_count = 0
  loop {
    invariant if is_proper {
      first = old @turns[0]
      key_count <= first.keys.size
        and job_count <= first.jobs.size
        and @shapes.reversed()
          == shapes_for(first.keys.size - key_count, first.jobs.size - job_count)
            + shapes_in(@turns)
    }

    shape = @shapes.pop() else panic("every turn has a shape")
    key_count += shape.key_count
    job_count += shape.job_count
    if shape.ends_turn() { return (key_count, job_count) }
  }
}

pub inline fn Block.pop_key(edit self) -> K { @keys.pop() else panic("a key was counted") }

// Removes the first block, reversed, or just its first `limit` turns.
pub fn Turns.take_block(edit self, limit: Int) -> Block<K, J> {
  require @size > 0, limit > 0
  claim if (old self).is_sound() {
    @is_sound()
      and result.is_reversed()
      and result.turns + @items() == (old self).items()
      and 1 <= result.turns.size <= limit
  }

  if @front.turn_count == 0 { @open_block() }
  block = if @front.turn_count > limit {
    @front.split_off(limit)
  } else {
    replace(edit @front, Block {})
  }

  @size -= block.turn_count
  @ticket += block.turn_count
  block
}

fn Turns.open_block(edit self) {
  claim if (old self).is_sound() and old @front.turn_count == 0 and old @size > 0 {
    @is_sound() and @items() == (old self).items() and @front.turn_count > 0
  }

  @front = @pop_block()
  @front.keys.reverse()
  @front.jobs.reverse()
  @front.shapes.reverse()
}

// Removes the block after the front one.
fn Turns.pop_block(edit self) -> Block<K, J> {
  claim if (old self).has_whole_blocks() {
    @has_whole_blocks()
      and result.is_whole()
      and result.turn_count == (old self).next_block_size()
      and result.turns + turns_in(@middle.items()) + @back.turns
        == turns_in((old @middle).items()) + old @back.turns
      and (result.turn_count > 0 or @middle.is_empty() and @back.turn_count == 0)
  }

  block = @middle.pop_front() else return replace(edit @back, Block {})
  if @middle_peak.has_fallen_to(@middle.size) { @middle.shrink_to_fit() }
  block
}

fn Turns.next_block_size(self) -> Int { @middle.first()?.turn_count else @back.turn_count }

// Removes at least one of the first turns, and at most `limit`. If it can, it takes whole blocks.
pub fn Turns.split_front(edit self, limit: Int) -> Turns<K, J> {
  require @size > 0, limit > 0
  claim if (old self).is_sound() {
    @is_sound()
      and result.is_sound()
      and result.items() + @items() == (old self).items()
      and 1 <= result.size <= limit
  }

  claim result.ticket == old @ticket and @ticket == old @ticket + result.size

  var taken = Turns<K, J>.new(@ticket)
  taken.front = @take_block(limit)
  taken.size = taken.front.turn_count
  while @front.turn_count == 0 and 0 < @next_block_size() <= limit - taken.size {
    invariant if (old self).is_sound() {
      @is_sound()
        and taken.is_sound()
        and taken.items() + @items() == (old self).items()
        and 1 <= taken.size <= limit
    }

    block = @pop_block()
    @size -= block.turn_count
    @ticket += block.turn_count
    taken.size += block.turn_count
    taken.middle.push_back(block)
  }

  taken
}

// Removes the first turns from a block that is reversed.
fn Block.split_off(edit self, turn_count: Int) -> Block<K, J> {
  spec is_proper = (old self).is_reversed() and 0 <= turn_count <= old @turn_count

  claim if is_proper {
    @is_reversed()
      and result.is_reversed()
      and result.turns + @turns == old @turns
      and result.turn_count == turn_count
  }

  var shape_at = @shapes.size, key_at = @keys.size, job_at = @jobs.size, left = turn_count
  spec var keys_read = 0, jobs_read = 0
  while left > 0 {
    spec done = turn_count - left

    invariant if is_proper {
      0 <= left <= turn_count
        and key_at == @keys.size - keys_in(@turns[..done]).size - keys_read
        and job_at == @jobs.size - jobs_in(@turns[..done]).size - jobs_read
        and 0 <= shape_at <= @shapes.size
        and if left == 0 {
          keys_read == 0
            and jobs_read == 0
            and @shapes[..shape_at].reversed() == shapes_in(@turns[done..])
        } else {
          turn = @turns[done]
          keys_read <= turn.keys.size
            and jobs_read <= turn.jobs.size
            and @shapes[..shape_at].reversed()
              == shapes_for(turn.keys.size - keys_read, turn.jobs.size - jobs_read)
                + shapes_in(@turns[done + 1..])
        }
    }

    shape_at -= 1
    shape = @shapes[shape_at]
    key_at -= shape.key_count
    job_at -= shape.job_count
    spec keys_read += shape.key_count
    spec jobs_read += shape.job_count
    if shape.ends_turn() {
      left -= 1
      spec keys_read = 0
      spec jobs_read = 0
    }
  }

  spec cut = turn_count.clamp(0, @turns.size)
  spec taken = @turns[..cut]
  @turns = proof_only(@turns[cut..])
  @turn_count -= turn_count
  Block {
    keys: @keys.split_off(key_at),
    jobs: @jobs.split_off(job_at),
    shapes: @shapes.split_off(shape_at),
    turn_count,
    turns: proof_only(taken),
  }
}
