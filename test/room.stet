// Runs workers that have little memory, on real threads, and starts them again after each stop.
// tests/room.tests does that in simulation, where memory is counted differently.

import cores
import keyorder { Executor, Outcome }
import tasks

data Job { id: Int, sleep: Duration = 0s }

locked port Jobs = Executor<Text, Job>

locked port Diary = Runs { finish, finished }
type Runs { ids: List<Int> = [] }

fn Runs.finish(edit self, id: Int) { @ids.push(id) }

fn Runs.finished(self) -> List<Int> { @ids }

// Keys of 100 bytes, which no other job has.
fn own_keys(id: Int, count: Int) -> List<Text> {
  List.filled_by(count, index => "{id}.{index}".pad_end(100))
}

fn handle(edit job: Job) -> Outcome {
  if job.sleep > 0s { _ = tasks.sleep(job.sleep) }
  Diary.finish(job.id)
  :done
}

fn keep_working(memory: Int, restart_delay: Duration = 0s) {
  loop {
    tasks.isolated(
      tasks.Limits { memory },
      f: () => keyorder.work(Jobs, handle),
    ) catch tasks.StopReport(_) {
      _ = tasks.sleep(restart_delay)
      continue
    }

    return
  }
}

// Returns how many jobs were abandoned.
fn check_all_ended(name: Str, job_count: Int) -> Int {
  ids = Diary.finished()
  abandoned_count = keyorder.abandoned_count(Jobs)
  Console.print("{name}: {ids.size} finished, {abandoned_count} abandoned")
  if Set.of(ids).size != ids.size { panic("a job ran twice") }
  if ids.size + abandoned_count != job_count { panic("the count is wrong") }
  if keyorder.unfinished_count(Jobs) != 0 { panic("a job is unfinished") }
  if keyorder.active_key_count(Jobs) != 0 { panic("a key is still held") }
  abandoned_count
}

fn carry_many_keys(memory: Int) {
  with Jobs = keyorder.new<Text, Job>(), Diary = Runs {} {
    for id in 0..192 {
      keyorder.submit(Jobs, own_keys(id, 80), Job {
        id,
        sleep: if id is 0 | 64 { 300ms } else { 0s },
      })
    }

    tasks.limit_waits(8s, () => cores.each(4, thread => {
      if thread == 3 {
        _ = tasks.sleep(2s)
        keyorder.submit(Jobs, ["other"], Job { id: 192 })
        return keyorder.close(Jobs)
      }

      _ = tasks.sleep(30ms * thread)
      keep_working(memory, restart_delay: 100ms)
    }))

    _ = check_all_ended("many keys in {memory >> 10} KB", 193)
  }
}

fn main() {
  for kilobytes in [256, 512, 1024, 2048] { carry_many_keys(kilobytes << 10) }
}
