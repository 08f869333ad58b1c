// Runs jobs in submission order for each key, while unrelated jobs run on other threads.
//
//     locked port Edits = keyorder.Executor<DocumentId, Edit>
//
//     with Edits = keyorder.Executor<DocumentId, Edit>.new() {
//       keyorder.run(Edits, 3, apply_edit, () => Edits.submit([from, to], Edit.move_page))
//     }

pub module

import cores
import tasks
import ./src/schedule { Schedule }
import ./src/worker { Order, Report }

// What a handler says of a job. After `retry_after`, the job keeps its keys but not its worker, and
// is run again once that much time has passed, with any changes that the handler made to it.
pub type Outcome = done | retry_after(Duration)

// Holds the unfinished jobs. K is the type of a key, and J is the type of a job record. Make a
// `locked port` from it, so that any thread can submit.
pub port type Executor<K: Key + Copy + Owned, J: Owned> {
  schedule: Schedule<K, J>,
  // Workers sleep on this. A wake is costly, so it's sent only if one has gone to sleep since the
  // last.
  has_news: tasks.Notify,
  has_sleepers: Bool = false,
}

// `turn_size` is the most jobs that a key runs before it goes behind the other ready jobs.
pub fn Executor.new(turn_size: Int = 16) -> Executor<K, J> uses tasks {
  require turn_size >= 1

  Executor { schedule: Schedule.new(turn_size), has_news: tasks.Notify.new() }
}

// Puts a job behind every unfinished job that shares a key with it, in one step. It never waits, so
// a handler can call it too. Keys may repeat, and a job with no keys waits for no other.
pub fn Executor.submit(edit self, keys: [K], take job: J) uses tasks {
  @schedule.submit(keys, job)
  if @schedule.ready_count() > 0 { @wake_workers() }
}

// Counts the jobs that are waiting, running or paused.
pub fn Executor.unfinished_count(self) -> Int { @schedule.unfinished_count }

// Counts the keys that those jobs name.
pub fn Executor.active_key_count(self) -> Int { @schedule.active_key_count() }

// Starts `worker_count` threads that pass jobs to `handle`, and runs `body` on this thread. Returns
// once `body` has returned and every job is done. Only main's own task can start threads.
//
// If `handle` or `body` fails, or the caller is canceled, the workers stop after the calls that
// they are in, and this fails. Every job that isn't done, including one that failed, keeps its
// place in the executor for a later run.
pub fn run<K: Key + Copy + Owned, J: Owned, E: Copy>(
  executor: port Executor<K, J>,
  worker_count: Int,
  handle: concurrent fn(edit J) -> Outcome fails E,
  body: concurrent fn() fails E,
) fails E | tasks.CancelReason uses tasks, Clock {
  require 1 <= worker_count <= cores.most_threads

  with worker.Crew = worker.StopFlag {} {
    cores.each(worker_count + 1, thread => {
      if thread == 0 {
        body()
        worker.stop_when_idle(executor)
      } else {
        worker.work(executor, handle)
      }
    })
  }
}

internal fn Executor.news(self) -> tasks.Notify { @has_news }

// Takes back a worker's last turn, and says what it should do next.
internal fn Executor.exchange(
  edit self,
  take report: Report<K, J>?,
  now: MonotonicTime,
) -> Order<K, J> uses tasks {
  // A job whose pause has ended goes ahead of a busy key's next turn.
  @schedule.resume(now)
  if take report is some(last) { @settle(last, now) }
  turn = @schedule.next_turn() else {
    @has_sleepers = true
    if @schedule.unfinished_count == 0 { return :idle }
    return :wait(@schedule.next_pause_end())
  }

  if @schedule.ready_count() > 0 { @wake_workers() }
  :run(turn)
}

// Takes back the turn of a worker that is stopping early.
internal fn Executor.give_back(edit self, take report: Report<K, J>, now: MonotonicTime)
    uses tasks {
  @settle(report, now)
  @wake_workers()
}

fn Executor.settle(edit self, take report: Report<K, J>, now: MonotonicTime) uses tasks {
  match take report {
    :finished(turn) => @schedule.finish(turn)
    :unfinished(turn) => @schedule.put_back(turn)
    :paused(turn, ends) => {
      // Sleeping workers have set their alarms by the pause that was first.
      if ends < (@schedule.next_pause_end() else MonotonicTime.distant_future()) { @wake_workers() }
      @schedule.pause(turn, ends)
      @schedule.resume(now)
    }
  }
}

fn Executor.wake_workers(edit self) uses tasks {
  if replace(edit @has_sleepers, false) { @has_news.wake_all() }
}
