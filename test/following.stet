// Follows and withdraws jobs on real threads, and at full size.

import cores
import keyorder { Outcome }
import random
import runtime
import tasks
import ../tests/support/counter { Counter }

const worker_count = 3
const caller_count = 4

// `counts` takes the document's next number, once its retries are over.
type Job = nothing | pauses_forever | spins | counts(Count)
data Count { retries: Int = 0, attempts: Int = 0, answer: Int? = none }

locked port Jobs = keyorder.Executor<Int, Job>

locked port Document = Counter
locked port FinishedCallers = Counter

locked port Answers = Numbers { add, all }
type Numbers { numbers: List<Int> = [] }

fn Numbers.add(edit self, number: Int) { @numbers.push(number) }

fn Numbers.all(self) -> List<Int> { @numbers }

data TrialIsOver {}

fn spin(time: Duration) {
  ends = Clock.monotonic() + time
  while Clock.monotonic() < ends {}
}

fn handle(edit job: Job) -> Outcome {
  if job is :pauses_forever { return :retry_after(forever) }
  if job is :spins {
    spin(1s)
    _ = Document.add(1)
  }

  if edit job is :counts(count) {
    count.attempts += 1
    if count.attempts <= count.retries { return :retry_after(0s) }
    count.answer = Document.add(1)
  }

  :done
}

// Follows a job on key 1, and returns its answer unless it's withdrawn.
fn ask(retries: Int, withdraws_after: Duration?) -> Int? {
  fate = keyorder.follow(Jobs, [1], :counts(Count { retries }), job => {
    if withdraws_after is some(time) {
      spin(time)
      keyorder.withdraw(Jobs, job)
    }

    keyorder.wait_for_fate(Jobs, job)
  })

  match fate {
    :done(:counts(count)) if count.attempts == retries + 1 => count.answer
    :withdrawn(:counts(count)) if count.answer is none and withdraws_after is not none => none
    else => panic("a fate is wrong")
  }
}

fn stream_until_callers_finish() {
  while FinishedCallers.total() < caller_count {
    keyorder.wait_for_backlog(Jobs, 1000)
    for key in 2..500 { keyorder.submit(Jobs, [key], :nothing) }
  }

  keyorder.close(Jobs)
}

fn ask_many(caller: Int, ask_count: Int, does_withdraw: Bool) {
  var rng = random.new(caller), latest = 0
  for _ in 0..ask_count {
    reply = if does_withdraw { ask(rng.below(3), 1us * rng.below(30)) } else { ask(0, none) }
    answer = reply else continue
    if answer <= replace(edit latest, answer) { panic("a caller's answers fell") }
    Answers.add(answer)
  }

  _ = FinishedCallers.add(1)
}

// No number may be missing, as one would be if a withdrawn job had finished.
fn check_answers(ask_count: Int, does_withdraw: Bool) {
  with Jobs = keyorder.new<Int, Job>(),
      Document = Counter.new(),
      FinishedCallers = Counter.new(),
      Answers = Numbers {} {
    tasks.limit_waits(2m, () => cores.each(caller_count + worker_count + 1, thread => {
      if thread < caller_count { return ask_many(thread, ask_count, does_withdraw) }
      if thread == caller_count {
        stream_until_callers_finish()
      } else {
        keyorder.work(Jobs, handle)
      }
    }))

    Console.print("{Document.total()} of {caller_count * ask_count} followed jobs were done")
    if Answers.all().sorted() != List.filled_by(Document.total(), index => index + 1) {
      panic("an answer is missing or repeated")
    }

    if keyorder.active_key_count(Jobs) != 0 { panic("a key is still held") }
  }
}

// The slow jobs never wait, so the wake has to leave the worker's thread by itself.
fn check_prompt_wake() {
  with Jobs = keyorder.new<Int, Job>(), Document = Counter.new() {
    keyorder.follow(Jobs, [1], :nothing, job => {
      for key in [1, 2] { keyorder.submit(Jobs, [key], :spins) }
      keyorder.close(Jobs)
      cores.each(2, thread => {
        if thread == 1 { return keyorder.work(Jobs, handle) }
        _ = keyorder.wait_for_fate(Jobs, job)
        if Document.total() > 0 { panic("a follower waited for a later job") }
      })
    })
  }
}

fn memory_in_use() -> Int {
  _ = tasks.sleep(200ms)  // The runtime only samples it.
  runtime.read(:memory) else panic("a native program knows its memory")
}

fn withdraw_many(behind_count: Int) {
  before = memory_in_use()
  start = Clock.monotonic()
  for key in 2..100_002 {
    keyorder.follow(Jobs, [1, key], :nothing, job => {
      keyorder.withdraw(Jobs, job)
      if keyorder.wait_for_fate(Jobs, job) is not :withdrawn(_) { panic("a fate is wrong") }
    })
  }

  time = Clock.monotonic() - start
  growth = memory_in_use() - before
  Console.print(
    "behind {behind_count} jobs, 100,000 withdrawals took {time} and kept {growth >> 10} KB"
  )

  // A walk along the long chain for each would take minutes. tests/costs.tests has the exact bound.
  if time > 10s { panic("withdrawing is slow") }
  if growth > 1 << 20 { panic("withdrawn jobs have left memory behind") }
  if keyorder.unfinished_count(Jobs) != behind_count + 1 or keyorder.active_key_count(Jobs) != 1 {
    panic("a count is wrong")
  }
}

fn check_withdrawals_behind(behind_count: Int) {
  with Jobs = keyorder.new<Int, Job>(), Document = Counter.new() {
    keyorder.submit(Jobs, [1], :pauses_forever)
    for _ in 0..behind_count { keyorder.submit(Jobs, [1], :nothing) }
    cores.each(worker_count + 1, thread => {
      if thread > 0 { return keyorder.work(Jobs, handle) }
      withdraw_many(behind_count)
      fail TrialIsOver {}
    }) catch TrialIsOver(_) {}
  }
}

fn main() {
  check_withdrawals_behind(10)
  check_withdrawals_behind(1_000_000)
  check_prompt_wake()
  check_answers(1000, does_withdraw: false)
  check_answers(20_000, does_withdraw: true)
}
