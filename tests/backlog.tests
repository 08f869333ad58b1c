// Has several callers wait for the backlog, and fill it again as soon as they return.

import keyorder { Executor, Outcome }
import sim
import tasks
import ./support/helpers { beside_workers, pass_time, seconds_since }

// A job pauses once, if it has a pause, and then holds its worker for `work`.
data Job { pause: Duration? = none, work: Duration = 0s }

locked port Jobs = Executor<Int, Job>

with Jobs = keyorder.new<Int, Job>()

fn handle(edit job: Job) -> Outcome {
  if job.pause.take() is some(pause) { return :retry_after(pause) }
  pass_time(job.work)
  :done
}

// A simulated sleep takes at least 1 ms, so these times are ten times those of a real import.
test "four importers on one thread all get on, and keep the backlog at its mark" {
  set_time_limit(120s)
  sim.set_max_delay(0ms)
  start = Clock.monotonic()
  beside_workers(Jobs, handle, 2, () => tasks.each_index(4, importer => {
    var count = 0
    while seconds_since(start) < 30 {
      keyorder.wait_for_backlog(Jobs, 1000)
      keyorder.submit(Jobs, [4 * count + importer], Job { work: 1ms })
      count += 1
      expect keyorder.unfinished_count(Jobs) <= 1004
    }

    expect count >= 100
  }))
}

test "two callers both return at their mark, though the first fills the backlog again" {
  sim.set_max_delay(0ms)
  for key in 1..=3 { keyorder.submit(Jobs, [key], Job { pause: 1s * key }) }
  start = Clock.monotonic()
  beside_workers(Jobs, handle, 1, () => {
    seconds = tasks.map_index(3, caller => {
      keyorder.wait_for_backlog(Jobs, if caller < 2 { 2 } else { 0 })
      if caller < 2 { keyorder.submit(Jobs, [4 + caller], Job { pause: 10s }) }
      seconds_since(start)
    })

    expect seconds == [1, 1, 11]
  })
}

test "a wait returns though it's canceled, if the backlog fell to its mark before it got to run" {
  (is_withdrawn, is_batched) = (each(true, false), each(true, false))
  with Jobs = keyorder.new<Int, Job>(is_batched: is_batched) {
    keyorder.follow(Jobs, [1], Job {}, job => {
      has_returned = tasks.cancel_when(
        () => {
          keyorder.wait_for_backlog(Jobs, 0) catch :by_sibling { return false }
          true
        },
        () => {
          _ = tasks.sleep(10ms)
          if is_withdrawn { keyorder.withdraw(Jobs, job) }
        },
      )

      expect has_returned == is_withdrawn
    })
  }
}

type Few = Int where 0 <= it <= 4

// `submits` holds a job's pause, and `swaps` how long a job is followed before it's withdrawn and
// another takes its place. Times are whole seconds.
type Step = sleeps(Few) | waits(Few) | submits(Few) | swaps(Few)
type Callers = List<List<Step>> where it.size <= 5

// Knows the backlog by its own count, and when each caller's wait was first due to return.
shared port Model = Waits { add, begin, end }
type Waits { backlog: Int = 0, marks: Map<Int, Int> = Map(), due: Map<Int, Int> = Map() }

fn Waits.add(edit self, job_count: Int, second: Int) {
  @backlog += job_count
  for caller, mark in @marks {
    if @backlog <= mark { _ = @due.get_or_insert(caller, second) }
  }
}

fn Waits.begin(edit self, caller: Int, mark: Int, second: Int) {
  @marks[caller] = mark
  @add(0, second)
}

fn Waits.end(edit self, caller: Int) -> Int? {
  _ = @marks.swap_remove(caller)
  @due.swap_remove(caller)
}

fn submit_counted(pause: Duration, start: MonotonicTime) {
  keyorder.submit(Jobs, [], Job { pause })
  Model.add(1, seconds_since(start))
}

fn Step.run(self, caller: Int, start: MonotonicTime) {
  match self {
    :sleeps(seconds) => _ = tasks.sleep(1s * seconds)
    :waits(mark) => {
      Model.begin(caller, mark, seconds_since(start))
      keyorder.wait_for_backlog(Jobs, mark)
      expect Model.end(caller) == seconds_since(start)
    }
    :submits(seconds) => submit_counted(1s * seconds, start)
    :swaps(seconds) => {
      keyorder.follow(Jobs, [], Job { pause: forever }, job => {
        Model.add(1, seconds_since(start))
        _ = tasks.sleep(1s * seconds)
        keyorder.withdraw(Jobs, job)
        Model.add(-1, seconds_since(start))
      })

      submit_counted(1s, start)
    }
  }
}

// These share one thread, so that the model's count changes in the same step as the executor's.
test "a wait returns in the second that the backlog first falls to its mark" (callers: Callers) {
  sim.set_max_delay(0ms)
  start = Clock.monotonic()
  with Model = Waits {} {
    _ = tasks.limit_waits(
      24h,
      () => tasks.all(
        () => {
          tasks.each_index(callers.size, caller => {
            for step in callers[caller] { step.run(caller, start) }
          })

          keyorder.close(Jobs)
        },
        () => keyorder.work(Jobs, (edit job) => {
          if job.pause is none { Model.add(-1, seconds_since(start)) }
          handle(edit job)
        }),
      ),
    )
  }
}

unique type Drain { start: MonotonicTime } cleanup drain(start)

fn drain(start: MonotonicTime) {
  keyorder.wait_for_backlog(Jobs, 0) catch _ { return }
  Console.print("drained at {seconds_since(start)}")
}

test "a stopped request's cleanup can wait for the backlog, and isn't taken to have gone" {
  sim.set_max_delay(0ms)
  sim.allow_panics(2)
  for seconds in 2..=3 { keyorder.submit(Jobs, [], Job { pause: 1s * seconds }) }
  start = Clock.monotonic()

  // The second stop has the board look for callers that have gone.
  beside_workers(Jobs, handle, 1, () => tasks.each_index(2, delay => {
    tasks.isolated(() => {
      _drain = Drain { start }
      _ = tasks.sleep(1s * delay)
      _ = tasks.cancel_when(() => keyorder.wait_for_backlog(Jobs, 0), () => panic("a bad request"))
    }) catch tasks.StopReport(_) {}
  }))

  expect Console.print.calls.map(call => call.args.t) == ["drained at 3", "drained at 3"]
}
