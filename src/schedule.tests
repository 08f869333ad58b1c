type Jobs = Schedule<Char, Int>

fn Schedule.take_turn(edit self) -> Turn<K, J> { @next_turn() else panic("no turn is ready") }

// Runs the next turn to its end, and returns its jobs.
fn Schedule.run_turn<K, J: Copy>(edit self) -> List<J> {
  var turn = @take_turn()
  var jobs: List<J> = [turn.job]
  while turn.advance() { jobs.push(turn.job) }
  @finish(turn)
  jobs
}

// Runs turns until none is ready, and returns the jobs of each.
fn Schedule.run_all<K, J: Copy>(edit self) -> List<List<J>> {
  var turns = List<List<J>>()
  while @ready_count() > 0 { turns.push(@run_turn()) }
  turns
}

test "a job waits for the one before it on its key, and for no other" {
  var jobs = Jobs.new(16)
  jobs.submit('a', 1)
  jobs.submit('a', 2)
  jobs.submit('b', 3)
  first = jobs.take_turn()
  expect first.job == 1 and jobs.run_all() == [[3]]

  jobs.finish(first)
  expect jobs.run_all() == [[2]]
}

test "a busy key goes behind the other ready keys after each turn" {
  var jobs = Jobs.new(3)
  for job in 1..=8 { jobs.submit('a', job) }
  expect jobs.run_turn() == [1]

  jobs.submit('b', 9)
  expect jobs.run_all() == [[2, 3, 4], [9], [5, 6, 7], [8]]
}

test "a key is forgotten when its last job is done" {
  var jobs = Jobs.new(16)
  for job in 1..=3 { jobs.submit('a', job) }
  expect jobs.active_key_count() == 1 and jobs.unfinished_count == 3

  _ = jobs.run_all()
  expect jobs.active_key_count() == 0 and jobs.unfinished_count == 0
}
