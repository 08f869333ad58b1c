// These are on both sides of a block's size, and of the most that one Shape can count.
table Count  | n: Int {
  zero       | 0
  one        | 1
  two        | 2
  under_full | 254
  just_full  | 255
  twice_full | 510
  over_full  | 600
}

type Step = push(Count, Count) | push_singles(u8) | pop | split(u8) | find(u8, u8)

fn Turns.pop_turn(edit self) -> Turn<K, J> {
  var turn = Turn<K, J> { keys: [], jobs: [] }
  @pop(edit turn.keys, edit turn.jobs)
  turn
}

fn numbered_turn(first: Int, key_count: Int, job_count: Int) -> Turn<Int, Int> {
  Turn {
    keys: List.filled_by(key_count, i => first + i),
    jobs: List.filled_by(job_count, i => first - i),
  }
}

test "a queue of turns agrees with a plain one" (steps: List<Step>) {
  var turns = Turns<Int, Int>.new(), model = Deque<Turn<Int, Int>>(), pushed_count = 0
  for step in steps {
    match step {
      :push(keys, jobs) => {
        turns.push(numbered_turn(pushed_count, keys.n, jobs.n + 1))
        model.push_back(numbered_turn(pushed_count, keys.n, jobs.n + 1))
        pushed_count += 1
      }
      :push_singles(count) => for _ in 0..count {
        turns.push(numbered_turn(pushed_count, 1, 1))
        model.push_back(numbered_turn(pushed_count, 1, 1))
        pushed_count += 1
      }
      :pop => if model.pop_front() is some(first) { expect turns.pop_turn() == first }
      :find(offset, limit) => {
        key = turns.ticket + offset
        found = model.map(turn => turn.keys.has(key)).first_items(limit).find(true)
        expect turns.find_by_key(limit, each => each == key) == found
      }
      :split(extra) => if not model.is_empty() {
        var taken = turns.split_front(Int(extra) + 1)
        expect 1 <= taken.size <= Int(extra) + 1 and taken.ticket == pushed_count - model.size
        while taken.size > 0 { expect taken.pop_turn() == model.pop_front() }
      }
    }

    expect turns.size == model.size and turns.ticket == pushed_count - model.size
  }

  while model.pop_front() is some(first) { expect turns.pop_turn() == first }
}
