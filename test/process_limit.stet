// Runs a backlog that takes most of the process's memory, as in a container. The worker has no
// limit of its own, but the process's can stop it.

import keyorder { Executor, Outcome }
import tasks
import ../tests/support/runs { RunLog, Runs, keep_working }

const job_count = 1500

data Job { id: Int, text: Text }

locked port Jobs = Executor<Int, Job>

fn handle(edit job: Job) -> Outcome {
  Runs.finish(job.id)
  :done
}

fn main() {
  tasks.set_process_memory_limit(256 << 20)
  with Jobs = keyorder.new<Int, Job>(is_batched: false), Runs = RunLog.new() {
    ids = List.filled_by(job_count, id => id)
    for id in ids {
      keyorder.submit(Jobs, [id % 64], Job { id, text: "x".repeat(100 << 10) })
    }

    keyorder.close(Jobs)
    tasks.limit_waits(1m, () => keep_working(work: () => keyorder.work(Jobs, handle)))
    abandoned_count = keyorder.abandoned_count(Jobs)
    Console.print("{Runs.finished().size} finished, {abandoned_count} abandoned")
    if Runs.finished().sorted() != ids or abandoned_count > 0 { panic("a good job was lost") }
  }
}
