// How turns are laid out in blocks.

part of turns

pub spec fn keys_in<K: Owned, J: Owned>(turns: [PlainTurn<K, J>]) -> [K] {
  turns.flat_map(turn => turn.keys)
}

pub spec fn jobs_in<K: Owned, J: Owned>(turns: [PlainTurn<K, J>]) -> [J] {
  turns.flat_map(turn => turn.jobs)
}

spec fn shapes_in<K: Owned, J: Owned>(turns: [PlainTurn<K, J>]) -> [Shape] {
  turns.flat_map(turn => shapes_for(turn.keys.size, turn.jobs.size))
}

spec fn turns_in<K: Owned, J: Owned>(blocks: [Block<K, J>]) -> [PlainTurn<K, J>] {
  blocks.flat_map(block => block.turns)
}

spec fn shapes_for(key_count: Int, job_count: Int) -> [Shape] {
  decreases max(key_count, 0) + max(job_count, 0)

  shape = Shape { key_count: u8(key_count.clamp(0, full)), job_count: u8(job_count.clamp(0, full)) }
  if key_count < full and job_count < full { return [shape] }
  [shape] + shapes_for(key_count - shape.key_count, job_count - shape.job_count)
}

spec fn Block.is_forward(self, open: PlainTurn<K, J>) -> Bool {
  @turn_count == @turns.size
    and @keys == keys_in(@turns) + open.keys
    and @jobs == jobs_in(@turns) + open.jobs
    and @shapes == shapes_in(@turns)
}

spec fn Block.is_whole(self) -> Bool { @is_forward(PlainTurn { keys: [], jobs: [] }) }

pub spec fn Block.has_shapes(self) -> Bool {
  @turn_count == @turns.size and @shapes.reversed() == shapes_in(@turns)
}

pub spec fn Block.is_reversed(self) -> Bool {
  @has_shapes() and @keys.reversed() == keys_in(@turns) and @jobs.reversed() == jobs_in(@turns)
}

spec fn Turns.has_whole_blocks(self) -> Bool {
  @back.is_whole() and every block in @middle.items() { block.turn_count > 0 and block.is_whole() }
}

pub spec fn Turns.is_packed(self) -> Bool {
  @size == @items().size
    and @front.is_reversed()
    and @back.is_forward(@open)
    and every block in @middle.items() { block.turn_count > 0 and block.is_whole() }
}

pub proof fn same_split<T: Exact>(a: [T], b: [T], c: [T], d: [T]) {
  require a + b == c + d, a.size == c.size
  claim a == c and b == d
}

// What's left of a reversed block, once the keys and the only job of its first turn are popped.
pub proof fn unpacks_first<K: Owned, J: Owned>(turns: [PlainTurn<K, J>], keys: [K], jobs: [J]) {
  spec rest = keys.size - turns[0].keys.size

  require keys.reversed() == keys_in(turns), jobs.reversed() == jobs_in(turns), jobs.size > 0
  require every turn in turns { turn.jobs.size == 1 }

  claim turns.size > 0 and rest >= 0
  claim keys[rest..].reversed() == turns[0].keys and keys[..rest].reversed() == keys_in(turns[1..])
  claim turns[0].jobs == [jobs[jobs.size - 1]]
    and jobs[..jobs.size - 1].reversed() == jobs_in(turns[1..])

  prove keys_in(turns) == turns[0].keys + keys_in(turns[1..])
}
