// Has urgent jobs go ahead of a backlog.

import cores
import keyorder { Executor, Outcome }
import sim
import tasks
import ./support/helpers { beside_workers, counts, pass_time }

// A job pauses for `pause` before each of its retries, and each attempt takes `work`.
data Job { name: Text, work: Duration = 0s, retries: Int = 0, pause: Duration = 0s }

locked port Jobs = Executor<Int, Job>

// Records the attempts, in the order that they began. Times count from the start of the test.
locked port Diary = Attempts { record, names, times_of }
type Attempts { start: MonotonicTime, attempts: List<(Text, Duration)> = [] }

fn Attempts.record(edit self, name: Str, now: MonotonicTime) {
  @attempts.push((name, now - @start))
}

fn Attempts.names(self) -> List<Text> { @attempts.map(((name, _)) => name) }

fn Attempts.times_of(self, name: Str) -> List<Duration> {
  @attempts.filter(((each, _)) => each == name).map(((_, time)) => time)
}

with Jobs = keyorder.new<Int, Job>(), Diary = Attempts { start: Clock.monotonic() }

fn handle(edit job: Job) -> Outcome {
  Diary.record(job.name, Clock.monotonic())
  pass_time(job.work)
  if job.retries == 0 { return :done }
  job.retries -= 1
  :retry_after(job.pause)
}

// Submits a job on each key from `first` to `last`, which is named after its key.
fn submit_backlog(first: Int, last: Int, work: Duration = 0s) {
  for key in first..=last { keyorder.submit(Jobs, [key], Job { name: "{key}", work }) }
}

fn numbers(first: Int, last: Int) -> List<Text> {
  List.filled_by(last - first + 1, index => "{first + index}")
}

// The follower leaves at once.
fn submit_urgent(keys: [Int], job: Job) {
  keyorder.follow_urgent(Jobs, keys, job, _ => {})
}

fn finish() {
  keyorder.close(Jobs)
  keyorder.work(Jobs, handle)
}

test "an urgent job runs before a thousand others, which keep their order" {
  submit_backlog(1, 1000)
  keyorder.follow_urgent(Jobs, [5000], Job { name: "U" }, job => {
    finish()
    expect keyorder.wait_for_fate(Jobs, job) == :done(Job { name: "U" })
  })

  expect Diary.names() == ["U"] + numbers(1, 1000)
}

test "urgent jobs go in order, ahead of ordinary jobs and of those that are only followed" {
  keyorder.submit(Jobs, [1], Job { name: "A" })
  keyorder.follow(Jobs, [2], Job { name: "F" }, _ => {
    submit_urgent([3], Job { name: "U" })
    keyorder.submit(Jobs, [4], Job { name: "B" })
    submit_urgent([5, 6], Job { name: "V" })
    submit_urgent([], Job { name: "W" })
    finish()
  })

  expect Diary.names() == ["U", "V", "W", "A", "F", "B"]
}

test "a job stays urgent after a pause" {
  sim.set_max_delay(0ms)
  submit_backlog(1, 1000, 1ms)
  submit_urgent([5000], Job { name: "U", retries: 1, pause: 100ms })
  finish()
  expect Diary.times_of("U") is [first, second] and second - first >= 100ms
  expect Diary.names()[0] == "U" and not Diary.names().last_items(801).has("U")
}

test "an urgent job whose pause has ended goes before one that's submitted later" {
  sim.set_max_delay(0ms)
  submit_urgent([1], Job { name: "U", retries: 1, pause: 1s })
  keyorder.submit(Jobs, [2], Job { name: "S", work: 10s })
  beside_workers(Jobs, handle, 1, () => {
    _ = tasks.sleep(5s)
    submit_urgent([3], Job { name: "V" })
  })

  expect Diary.names() == ["U", "S", "U", "V"]
}

test "an urgent job can be withdrawn, and stays urgent if its follower leaves" {
  keyorder.submit(Jobs, [1], Job { name: "A" })
  keyorder.follow_urgent(Jobs, [2], Job { name: "U" }, u => {
    keyorder.follow_urgent(Jobs, [3], Job { name: "V" }, _ => {
      keyorder.withdraw(Jobs, u)
      expect keyorder.wait_for_fate(Jobs, u) == :withdrawn(Job { name: "U" })
    })
  })

  expect counts(Jobs) == (2, 2)

  finish()
  expect Diary.names() == ["V", "A"]
    and counts(Jobs) == (0, 0)
    and keyorder.abandoned_count(Jobs) == 0
  expect submit_urgent([1], Job { name: "W" }) fails keyorder.Closed {}
}

test "a job stays urgent if its follower is stopped" {
  sim.allow_panics(1)
  keyorder.submit(Jobs, [1], Job { name: "A" })
  tasks.isolated(
    () => keyorder.follow_urgent(Jobs, [2], Job { name: "U" }, _ => panic("a bad request"))
  ) catch tasks.StopReport(_) {}

  finish()
  expect Diary.names() == ["U", "A"] and counts(Jobs) == (0, 0)
}

test "an urgent job never passes an earlier job on its keys" {
  keyorder.submit(Jobs, [1], Job { name: "A", retries: 1, pause: 1s })
  keyorder.submit(Jobs, [2], Job { name: "B" })
  submit_urgent([1, 3], Job { name: "U" })
  keyorder.submit(Jobs, [3], Job { name: "C" })
  finish()
  expect Diary.names() == ["A", "B", "A", "U", "C"]
}

fn repeated(name: Str, count: Int) -> List<Text> { List.filled_by(count, _ => "{name}") }

test "a key that's busy with urgent jobs gives up its worker after each turn's worth" {
  turn_size = each(1, 3, 16)
  with Jobs = keyorder.new<Int, Job>(turn_size) {
    keyorder.submit(Jobs, [1], Job { name: "A" })
    keyorder.follow(Jobs, [2], Job { name: "F" }, _ => {})
    submit_backlog(3, 100)
    for _ in 0..3 * turn_size + 1 { submit_urgent([5000], Job { name: "U" }) }
    finish()
  }

  turn = repeated("U", turn_size)
  expect Diary.names() == turn + ["A"] + turn + ["F"] + turn + ["3", "U"] + numbers(4, 100)
}

test "urgent jobs that keep retrying give up their worker, though each lets the other run" {
  keyorder.submit(Jobs, [1], Job { name: "A" })
  for key in [2, 3] { submit_urgent([key], Job { name: "U", retries: 100 }) }
  finish()
  expect Diary.names().find("A") == 2 * 16
}

test "a caller that follows one urgent job after another can't starve an ordinary one" {
  keyorder.submit(Jobs, [1], Job { name: "A" })
  _ = tasks.all(
    () => {
      for key in 2..100 {
        _ = keyorder.follow_urgent(
          Jobs,
          [key],
          Job { name: "U" },
          job => keyorder.wait_for_fate(Jobs, job),
        )
      }

      keyorder.close(Jobs)
    },
    () => {
      _ = tasks.sleep(1s)  // The first urgent job has to be there already.
      keyorder.work(Jobs, handle)
    },
  )

  expect Diary.names().find("A") == 16
}

test "any number of urgent jobs that are ready together go first, even with the shortest turns"
    with Jobs = keyorder.new<Int, Job>(1) {
  keyorder.submit(Jobs, [0], Job { name: "A" })
  for key in 1..=2000 { submit_urgent([key], Job { name: "{key}" }) }
  finish()
  expect Diary.names() == numbers(1, 2000) + ["A"]
}

test "urgent jobs owe nothing for a time when no ordinary job waited, or to one that's withdrawn" {
  sim.set_max_delay(0ms)
  has_waiter = each(false, true)
  beside_workers(Jobs, handle, 1, () => {
    for _ in 0..16 { submit_urgent([1], Job { name: "U", work: 2s }) }
    if has_waiter {
      keyorder.follow(Jobs, [2], Job { name: "F" }, job => {
        _ = tasks.sleep(31s)
        keyorder.withdraw(Jobs, job)
      })
    } else {
      _ = tasks.sleep(31s)
    }

    keyorder.submit(Jobs, [3], Job { name: "A" })
    submit_urgent([4], Job { name: "V" })
  })

  expect Diary.names() == repeated("U", 16) + ["V", "A"]
}

// Returns how many attempts began between an urgent job's acceptance and its own first.
fn attempts_ahead_of_urgent(keys: [Int]) -> Int {
  keyorder.follow_urgent(Jobs, keys, Job { name: "U" }, job => {
    begun_count = Diary.names().size
    expect keyorder.wait_for_fate(Jobs, job) == :done(Job { name: "U" })
    (Diary.names().find("U") else panic("the job is done")) - begun_count
  })
}

test "beside a hundred busy keys, an urgent job waits for one turn at most" {
  sim.set_max_delay(0ms)
  for key in 1..=100 {
    for index in 0..40 {
      keyorder.submit(Jobs, [key], Job { name: "{key}.{index}", work: 1ms })
    }
  }

  delay = 300ms + 1ms * each(0..17)
  beside_workers(Jobs, handle, 1, () => {
    _ = tasks.sleep(delay)
    expect attempts_ahead_of_urgent([5000]) <= 16
  })

  expect Diary.names().size == Set.of(Diary.names()).size == 4001
}

test "beside three busy workers, an urgent job's fate comes before 50 more jobs begin" {
  sim.set_max_delay(0ms)
  submit_backlog(1, 6000, 1ms)
  beside_workers(Jobs, handle, 3, () => {
    _ = tasks.sleep(100ms)
    begun_count = Diary.names().size
    _ = attempts_ahead_of_urgent([9000])
    expect Diary.names().size - begun_count < 50
  })

  expect Diary.names().size == Set.of(Diary.names()).size == 6001
}

test "an urgent job interrupts no slow job, but goes before the rest of its batch" {
  sim.set_max_delay(0ms)
  keyorder.submit(Jobs, [1], Job { name: "S", work: 1s })
  submit_backlog(2, 11)
  beside_workers(Jobs, handle, 1, () => {
    _ = tasks.sleep(500ms)
    submit_urgent([12], Job { name: "U" })
  })

  expect Diary.names() == ["S", "U"] + numbers(2, 11) and Diary.times_of("U") == [1s]
}

test "an urgent job that a handler submits waits for the rest of that turn alone" {
  for name in ["A", "B", "C"] { keyorder.submit(Jobs, [0], Job { name }) }
  for name in ["D", "E", "F"] { keyorder.submit(Jobs, [1], Job { name }) }
  keyorder.close(Jobs)
  keyorder.work(Jobs, (edit job) => {
    if job.name == "B" {
      submit_urgent([2], Job { name: "U" }) catch _ { panic("refused") }
    }

    handle(edit job)
  })

  expect Diary.names() == ["A", "D", "B", "C", "U", "E", "F"]
}

test "an urgent job that a withdrawal frees doesn't wait for a batch" {
  sim.set_max_delay(0ms)
  submit_backlog(1, 200, 2s)
  beside_workers(Jobs, handle, 1, () => keyorder.follow(Jobs, [5000], Job { name: "F" }, job => {
    submit_urgent([5000], Job { name: "U" })
    _ = tasks.sleep(11s)
    keyorder.withdraw(Jobs, job)
  }))

  expect Diary.times_of("U") == [12s]
}

test "the second of two urgent jobs that are freed together doesn't wait for a batch" {
  sim.set_max_delay(0ms)
  keyorder.follow(Jobs, [5000, 5001], Job { name: "F", work: 11s }, _ => {})
  for key in [5000, 5001] { submit_urgent([key], Job { name: "U", work: 1h }) }
  submit_backlog(1, 200, 2s)
  beside_workers(Jobs, handle, 2, () => {})
  expect Diary.times_of("U") == [11s, 12s]
}

test "an urgent job that's freed by a worker that then leaves doesn't wait for a batch" {
  sim.set_max_delay(0ms)
  keyorder.follow(Jobs, [5000], Job { name: "F", work: 1h }, _ => {})
  submit_urgent([5000], Job { name: "U" })
  submit_backlog(1, 200, 2s)
  cores.each(2, thread => {
    if thread == 0 {
      return tasks.limit_waits(12s, () => keyorder.work(Jobs, handle)) catch :timed_out {}
    }

    _ = tasks.sleep(1s)
    finish()
  })

  expect Diary.times_of("U") == [13s]
}

test "an urgent job runs as soon as the job ahead on its key ends, wherever that is in a batch" {
  sim.set_max_delay(0ms)

  // When the urgent job comes, that one is finished, running, in the batch, or yet to be dealt.
  key = each(1, 6, 7, 30, 64, 65, 100, 129, 300)
  submit_backlog(1, 400, 2s)
  beside_workers(Jobs, handle, 1, () => {
    _ = tasks.sleep(11s)
    submit_urgent([5000, key], Job { name: "U" })
  })

  last = max(key, 6)
  expect Diary.names() == numbers(1, last) + ["U"] + numbers(last + 1, 400)
}

test "an urgent job gets its key from a worker that's on a slow job, when another's turn ends" {
  sim.set_max_delay(0ms)
  keyorder.submit(Jobs, [5000], Job { name: "A" })
  keyorder.submit(Jobs, [5001], Job { name: "S", work: 1h })
  submit_backlog(1, 1000, 2s)
  cores.each(3, thread => {
    _ = tasks.sleep(1s * thread)
    if thread < 2 { return finish() }
    submit_urgent([5000], Job { name: "U" })
  })

  expect Diary.times_of("U") == [3s]
}

test "an urgent job gets its key at once, though streaming callers would delay the report" {
  submit_backlog(1, 1000)
  submit_urgent([10], Job { name: "U" })
  keyorder.close(Jobs)
  keyorder.work(Jobs, (edit job) => {
    if job.name == "5" {
      submit_backlog(1001, 2000) catch _ { panic("refused") }
    }

    handle(edit job)
  })

  expect Diary.names() == numbers(1, 10) + ["U"] + numbers(11, 2000)
}

test "an urgent job waits for no batch, though a limit stops its follower as it's accepted" {
  sim.set_max_delay(0ms)
  sim.allow_panics(1)
  limits = tasks.Limits { cpu: :total(1us * each(1..40)) }
  submit_backlog(1, 10, 2s)
  beside_workers(Jobs, handle, 1, () => {
    _ = tasks.sleep(1s)
    tasks.isolated(limits, f: () => submit_urgent(List.filled_by(50, index => 5000 + index), Job {
      name: "U",
    })) catch tasks.StopReport(_) {}
  })

  expect Diary.times_of("U").all(time => time == 2s)
}

// Leaves key 5,000 finished in the tray of whichever worker starts first, behind a slow job.
fn submit_finished_and_slow(slow: Duration) {
  keyorder.submit(Jobs, [5000], Job { name: "A" })
  keyorder.submit(Jobs, [5001], Job { name: "S", work: slow })
}

test "an urgent job's key is fetched from a tray, though the first worker to come is canceled" {
  sim.set_max_delay(0ms)
  submit_finished_and_slow(25s)
  submit_backlog(1, 2000, 100ms)
  cores.each(4, thread => {
    _ = tasks.sleep(10ms * thread)
    if thread < 2 { return finish() }
    if thread == 2 {
      return tasks.limit_waits(20ms, () => keyorder.work(Jobs, handle)) catch :timed_out {}
    }

    expect attempts_ahead_of_urgent([5000]) <= 2
  })

  expect Diary.times_of("U") == [110ms]
}

// `runs_out` holds a limit on CPU time in microseconds, and the others a time in seconds.
type Exit = stays | is_canceled(Soon) | is_stopped(Soon) | runs_out(Micros)
type Soon = Int where 1 <= it <= 20
type Micros = Int where 1 <= it <= 300
type Exits = List<Exit> where it.size <= 4

fn work_until(exit: Exit) {
  limits = tasks.Limits {
    cpu: if exit is :runs_out(micros) { :total(1us * micros) } else { :unset },
  }

  tasks.isolated(limits, f: () => tasks.cancel_when(finish, () => match exit {
    :is_canceled(seconds) => _ = tasks.sleep(1s * seconds)
    :is_stopped(seconds) => if tasks.sleep(1s * seconds) is :woke { panic("a bad job") }
    else => _ = tasks.sleep(forever)
  })) catch _ {}
}

test "whoever else leaves or is stopped, an urgent job waits for just one staying worker's turn" (
  exits: Exits,
  is_key_in_tray: Bool,
) {
  sim.set_max_delay(0ms)
  sim.allow_panics(exits.size)
  submit_finished_and_slow(1h)
  submit_backlog(1, 400, 10s)

  // The second worker starts at 4 s, and stays. So one of its turns ends at 14 s.
  _ = tasks.limit_waits(30s, () => cores.each(3 + exits.size, thread => {
    _ = tasks.sleep([0s, 4s, 5s].get(thread) else 1s)
    if thread < 2 { return work_until(:stays) }
    if thread > 2 { return work_until(exits[thread - 3]) }
    submit_urgent([if is_key_in_tray { 5000 } else { 6000 }], Job { name: "U" })
  }))

  // Only a limit that strikes as the job is taken can keep it from beginning.
  expect Diary.times_of("U") is [time] and time <= 14s
    or Diary.times_of("U").is_empty() and keyorder.abandoned_count(Jobs) > 0
}
