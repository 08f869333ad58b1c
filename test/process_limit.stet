// Runs a backlog that takes most of the process's memory, as in a container. The worker has no
// limit of its own, but the process's can stop it.

import keyorder { Executor }
import tasks

const job_count = 1500

data Job { id: Int, text: Text }

locked port Jobs = Executor<Int, Job>

locked port Diary = Runs { finish, finished }
type Runs { ids: List<Int> = [] }

fn Runs.finish(edit self, id: Int) { @ids.push(id) }

fn Runs.finished(self) -> List<Int> { @ids }

fn keep_working() {
  loop {
    tasks.isolated(() => keyorder.work(Jobs, (edit job) => {
      Diary.finish(job.id)
      :done
    })) catch tasks.StopReport(_) {
      continue
    }

    return
  }
}

fn main() {
  tasks.set_process_memory_limit(256 << 20)
  with Jobs = keyorder.new<Int, Job>(is_batched: false), Diary = Runs {} {
    ids = List.filled_by(job_count, id => id)
    for id in ids {
      keyorder.submit(Jobs, [id % 64], Job { id, text: "x".repeat(100 << 10) })
    }

    keyorder.close(Jobs)
    tasks.limit_waits(1m, keep_working)
    abandoned_count = keyorder.abandoned_count(Jobs)
    Console.print("{Diary.finished().size} finished, {abandoned_count} abandoned")
    if Diary.finished().sorted() != ids or abandoned_count > 0 { panic("a good job was lost") }
  }
}
