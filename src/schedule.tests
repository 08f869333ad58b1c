import ./tray { Ending, Tray }

type Jobs = Schedule<Char, Int>

fn at(second: Int) -> MonotonicTime { MonotonicTime.distant_past() + 1s * second }

// A turn, as a worker holds it.
type Running<K: Owned, J: Owned> { tray: Tray<K, J>, hand: List<J> }

fn Running.job(self) -> read J { @hand[@hand.size - 1] }

// Moves on to the next job once this one is done, or returns false if that was the last.
fn Running.advance(edit self) -> Bool {
  _ = @hand.pop()
  not @hand.is_empty()
}

fn Schedule.ready_now(edit self) -> Int {
  @catch_up()
  @ready_count()
}

fn Schedule.take_turn(edit self) -> Running<K, J> {
  var turn = Running<K, J> { tray: Tray.new(), hand: [] }
  @catch_up()
  turn.tray.fill(@deal(1), edit turn.hand)
  turn
}

fn Schedule.end_turn(edit self, take turn: Running<K, J>, ending: Ending) {
  expect not turn.tray.next(ending, edit turn.hand)
  var report = Report<K, J> {}
  turn.tray.empty(edit report)
  @settle(report, at(0))
}

fn Schedule.finish(edit self, take turn: Running<K, J>) {
  turn.hand.clear()
  @end_turn(turn, :finished)
}

fn Schedule.pause(edit self, take turn: Running<K, J>, ends: MonotonicTime) {
  @end_turn(turn, :paused(ends))
}

// Runs the next turn to its end, and returns its jobs.
fn Schedule.run_turn<K, J: Copy>(edit self) -> List<J> {
  turn = @take_turn()
  jobs = turn.hand.reversed()
  @finish(turn)
  jobs
}

// Returns the first job of each ready turn.
fn Schedule.ready_jobs<K, J: Copy>(self) -> List<J> {
  var queues = @returned.map(turns => copy turns), jobs = List<J>()
  queues.push(@ready)
  for edit turns in queues {
    while turns.size > 0 {
      var keys = List<K>(), hand = List<J>()
      turns.pop(edit keys, edit hand)
      jobs.push(hand[hand.size - 1])
    }
  }

  jobs
}

// Runs turns until none is ready, and returns the jobs of each.
fn Schedule.run_all<K, J: Copy>(edit self) -> List<List<J>> {
  var turns = List<List<J>>()
  while @ready_now() > 0 { turns.push(@run_turn()) }
  turns
}

test "a job waits for the one before it on its key, and for no other" {
  var jobs = Jobs.new(16)
  jobs.submit(['a'], 1)
  jobs.submit(['a'], 2)
  jobs.submit(['b'], 3)
  first = jobs.take_turn()
  expect first.job() == 1 and jobs.run_all() == [[3]]

  jobs.finish(first)
  expect jobs.run_all() == [[2]]
}

test "a busy key goes behind the other ready keys after each turn" {
  var jobs = Jobs.new(3)
  for job in 1..=8 { jobs.submit(['a'], job) }
  expect jobs.run_turn() == [1]

  jobs.submit(['b'], 9)
  expect jobs.run_all() == [[2, 3, 4], [9], [5, 6, 7], [8]]
}

test "a key is forgotten when its last job is done" {
  var jobs = Jobs.new(16)
  for job in 1..=3 { jobs.submit(['a'], job) }
  expect jobs.active_key_count() == 1 and jobs.unfinished_count == 3

  _ = jobs.run_all()
  expect jobs.active_key_count() == 0 and jobs.unfinished_count == 0
}

test "a job with several keys runs on reaching every head, and nothing passes it" {
  var jobs = Jobs.new(16)
  jobs.submit(['a'], 1)
  jobs.submit(['a', 'b'], 2)
  jobs.submit(['b'], 3)
  first = jobs.take_turn()
  expect jobs.ready_now() == 0

  jobs.finish(first)
  expect jobs.run_all() == [[2], [3]]
}

test "keys that are named in opposite orders, or in a ring, don't deadlock" {
  var jobs = Jobs.new(16)
  jobs.submit(['a', 'b'], 1)
  jobs.submit(['b', 'a'], 2)
  jobs.submit(['b', 'c'], 3)
  jobs.submit(['c', 'a'], 4)
  expect jobs.run_all() == [[1], [2], [3], [4]]
}

test "a job that repeats a key doesn't wait for itself" {
  var jobs = Jobs.new(16)
  jobs.submit(['a', 'a'], 1)
  jobs.submit(['a', 'b', 'a', 'b'], 2)
  expect jobs.run_all() == [[1], [2]]
  expect jobs.active_key_count() == 0
}

test "a job with no keys waits for nothing" {
  var jobs = Jobs.new(16)
  jobs.submit([], 1)
  jobs.submit([], 2)
  expect jobs.ready_now() == 2 and jobs.run_all() == [[1], [2]]
}

test "a paused job keeps all of its keys, and other jobs go on" {
  var jobs = Jobs.new(16)
  jobs.submit(['a', 'b'], 1)
  jobs.submit(['a'], 2)
  jobs.submit(['b'], 3)
  jobs.submit(['c'], 4)
  jobs.pause(jobs.take_turn(), at(5))
  jobs.resume(at(4))
  expect jobs.run_all() == [[4]] and jobs.next_pause_end() == at(5)

  jobs.resume(at(5))
  expect jobs.run_all() == [[1], [2], [3]] and jobs.next_pause_end() is none
}

test "a turn that pauses partway goes on from the job that paused" {
  var jobs = Jobs.new(16)
  for job in 1..=4 { jobs.submit(['a'], job) }
  expect jobs.run_turn() == [1]

  var turn = jobs.take_turn()
  expect turn.advance() and turn.job() == 3
  jobs.pause(turn, at(1))
  expect jobs.unfinished_count == 2

  jobs.resume(at(1))
  expect jobs.run_all() == [[3, 4]] and jobs.unfinished_count == 0
}

test "turns that are put back keep their places" {
  var jobs = Jobs.new(16)
  for job, key in ['a', 'b', 'c'] { jobs.submit([key], job) }
  first = jobs.take_turn()
  second = jobs.take_turn()
  jobs.end_turn(first, :canceled)
  jobs.end_turn(second, :canceled)
  expect jobs.run_all() == [[0], [1], [2]]
}

// With only four keys, generated jobs often share one.
type Name = a | b | c | d
type SmallTurnSize = Int where 1 <= it <= 4

// A step that acts on a running turn picks it by a number.
// A turn is put back or paused after some of its jobs, and a pause lasts some seconds.
type Step =
  | submit_one(Name)
  | submit(List<Name>)
  | start
  | finish(u8)
  | put_back(u8, Few)
  | pause(u8, Few, Few)
  | tick

type Few = Int where 0 <= it <= 3

// The plain version, from the spec's words: one list of the unfinished jobs, oldest first.
type Model { jobs: List<ModelJob> = [], submitted_count: Int = 0, now: Int = 0 }
type ModelJob { id: Int, keys: List<Name>, is_running: Bool = false, resumes: Int = 0 }

fn Model.may_run(self, id: Int) -> Bool {
  job = @jobs.first_where(job => job.id == id) else return false
  not @jobs.any(other => other.id < id and other.keys.any(key => job.keys.has(key)))
}

fn Model.job(self, id: Int) -> edit ModelJob {
  @jobs.first_where(job => job.id == id) else panic("job {id} is already done")
}

fn Model.ready_ids(self) -> List<Int> {
  @jobs
    .filter(job => not job.is_running and job.resumes <= @now and @may_run(job.id))
    .map(job => job.id)
}

// Takes each step in a Schedule and in the model.
unique type Trial {
  schedule: Schedule<Name, Int>,
  model: Model = Model {},
  running: List<Running<Name, Int>> = [],
}

fn Trial.submit(edit self, keys: [Name]) {
  id = @model.submitted_count
  @schedule.submit(keys, id)
  @model.jobs.push(ModelJob { id, keys })
  @model.submitted_count += 1
}

fn Trial.start(edit self) {
  if @schedule.ready_now() == 0 { return }
  turn = @schedule.take_turn()
  expect turn.hand.size <= @schedule.chains.turn_size
  @model.job(turn.job()).is_running = true
  @running.push(turn)
}

fn Trial.pick(edit self, number: u8) -> Running<Name, Int>? {
  if @running.is_empty() { none } else { @running.remove(Int(number) % @running.size) }
}

// Does a turn's current job, and returns whether the turn has another.
fn Trial.do_job(edit self, edit turn: Running<Name, Int>) -> Bool {
  expect @model.may_run(turn.job())
  @model.jobs.retain(job => job.id != turn.job())
  turn.advance()
}

fn Trial.finish(edit self, number: u8) {
  var turn = @pick(number) else return
  while @do_job(edit turn) {}
  @schedule.finish(turn)
}

fn Trial.interrupt(edit self, number: u8, done_first: Few) -> Running<Name, Int>? {
  var turn = try @pick(number)
  for _ in 0..min(done_first, turn.hand.size - 1) { _ = @do_job(edit turn) }
  @model.job(turn.job()).is_running = false
  turn
}

fn Trial.pause(edit self, number: u8, done_first: Few, seconds: Few) {
  turn = @interrupt(number, done_first) else return
  resumes = @model.now + seconds
  @model.job(turn.job()).resumes = resumes
  @schedule.pause(turn, at(resumes))
}

fn Trial.take_step(edit self, step: Step) {
  match step {
    :submit_one(key) => @submit([key])
    :submit(keys) => @submit(keys)
    :start => @start()
    :finish(number) => @finish(number)
    :put_back(number, done_first) => {
      @schedule.end_turn(@interrupt(number, done_first) else return, :canceled)
    }
    :pause(number, done_first, seconds) => @pause(number, done_first, seconds)
    :tick => @model.now += 1
  }

  @schedule.resume(at(@model.now))
  @schedule.catch_up()
  expect @schedule.ready_jobs().sorted() == @model.ready_ids()
  expect @schedule.unfinished_count == @model.jobs.size
  expect @schedule.active_key_count() == Set.of(@model.jobs.flat_map(job => job.keys)).size
}

test "just the jobs that the plain version would run are ready" (
  turn_size: SmallTurnSize,
  steps: List<Step>,
) {
  var trial = Trial { schedule: Schedule.new(turn_size) }
  for step in steps { trial.take_step(step) }

  // Whatever was submitted, once the pauses are over each further turn finishes a job.
  for _ in 0..3 { trial.take_step(:tick) }
  for _ in 0..trial.model.jobs.size {
    trial.take_step(:start)
    trial.take_step(:finish(0))
  }

  expect trial.model.jobs.is_empty() and trial.schedule.chains.is_empty()
}

test "a job can be withdrawn from anywhere in a chain, whichever of its neighbors go too" {
  var jobs = Jobs.new(1), left: List<Int> = [0, 1, 2, 3]
  for job in left { _ = jobs.follow(['a'], job) }
  for _ in 0..3 {
    job = left.remove(each(0..4) % left.size)
    expect jobs.withdraw(job) == job
    jobs.catch_up()
  }

  jobs.submit(['a'], 4)
  expect jobs.unfinished_count == 2 and jobs.ready_now() == 1 and jobs.lend_followed(1) == left[0]

  jobs.finish_followed(1)
  expect jobs.run_all() == [[4]] and jobs.chains.is_empty()
}

test "a paused job that's withdrawn leaves no pause behind" {
  var jobs = Jobs.new(16)
  id = jobs.follow(['a', 'b'], 1)
  jobs.submit(['b'], 2)
  jobs.pause_followed(1, -jobs.lend_followed(1), at(5))
  expect jobs.next_pause_end() == at(5) and jobs.ready_now() == 0

  expect jobs.withdraw(id) == -1 and jobs.next_pause_end() is none
  expect jobs.run_all() == [[2]] and jobs.chains.is_empty()
}
