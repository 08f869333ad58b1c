# keyorder
keyorder is a Stet package that runs jobs in the order of their submission for each key, while unrelated jobs run on other threads. It suits a server with a million documents and a few threads, where each document's events must be handled in order.

Jobs that share a key never overlap or change order, even across retries. A job can name several keys, and no combination of them can deadlock. A key with no unfinished job occupies no memory. The scheduling is proved, and the threads around it are tested, as the [last section](#whats-proved-and-whats-tested) explains.

## Running jobs
Add the package with `stet add DIR acme/keyorder`, where DIR is this folder, and write `may use tasks, Clock` below its entry in your package.stet. Your program starts the threads. In this one, the first thread submits three jobs, and the other three threads are *workers*, which pass jobs to a *handler*.

```stet
import cores
import acme/keyorder { Outcome }

data Edit { text: Text, attempts: Int = 0 }

// The keys are Ints, and the job records are Edits.
locked port Edits = keyorder.Executor<Int, Edit>

fn handle(edit job: Edit) -> Outcome {
  job.attempts += 1
  if job.attempts == 1 { return :retry_after(10ms) }  // As if a save had failed.
  Console.print(job.text)
  :done
}

fn main() {
  with Edits = keyorder.new<Int, Edit>() {
    cores.each(4, thread => {
      if thread > 0 { return keyorder.work(Edits, handle) }
      keyorder.submit(Edits, [7], Edit { text: "write 7" })
      keyorder.submit(Edits, [7, 8], Edit { text: "copy 7 to 8" })
      keyorder.submit(Edits, [8], Edit { text: "publish 8" })
      keyorder.close(Edits)
    })
  }
}
```

`stet run` prints the three texts in that order. demo/main.stet is a slightly larger program.

A *turn* is what a key runs before it gives up its worker and goes behind the other ready jobs. It's one job, or several in a row on that key. A *batch* is up to 1,024 turns that a worker takes at once, which saves it visits to the executor's main lock.

| Call | What it does |
|-|-|
| `new<K, J>(turn_size = 16, is_batched = true)` | Makes an executor whose turns have at most `turn_size` jobs, and never more than 1,024. |
| `submit(port, keys, job)` | Adds a job without waiting, from any thread or handler. Keys may repeat, or be empty. |
| `work(port, handle)` | Makes the caller a worker. |
| `close(port)` | Has the workers return once every job has ended. |
| `wait_for_backlog(port, n)` | Waits until at most n jobs are unfinished, if only for a moment. |
| `unfinished_count`, `active_key_count`, `abandoned_count` | Count the unfinished jobs, their keys, and the jobs that stopped workers have lost. |

- **A handler can't fail.** It returns `:done` or `:retry_after(delay)`, and may edit the job for its next attempt. A paused job keeps its keys but no worker, whereas a handler that waits holds its worker.
- **Only `wait_for_backlog` limits the backlog.** Every waiting caller returns at its mark, so if each then submits a job, the backlog can pass n by one for each. Don't call it in a handler, whose own job counts.
- **Stop your callers before you close.** New jobs are refused with `Closed` only once every job has ended. A job that always retries keeps the workers from returning, and only a followed job can be taken back.
- **A canceled worker starts no more jobs,** and `work` fails. The other jobs keep their places. The cancel also ends the handler's waits, so it should return `:retry_after` if it didn't finish.
- **A record's cleanup can't wait,** or use a locked port. It runs in the worker or caller that drops the record, and a refused job is dropped by the call that's refused. A panic that nothing isolates ends the program, there or in a handler.

## Following a job
`follow` submits a job and follows it for the length of a block, where you can wait for its *fate* or withdraw it. This request gives up at a deadline, and needs `import tasks`.

```stet
// Gives up after two seconds, or when the request is canceled.
fn save(document: Int, text: Text) -> Text {
  fate = keyorder.follow(Edits, [document], Edit { text }, job => {
    tasks.limit_waits(2s, () => keyorder.wait_for_fate(Edits, job)) catch _ {
      keyorder.withdraw(Edits, job)

      // This returns at once, unless the handler is running. Then the edit may still be saved.
      keyorder.wait_for_fate(Edits, job)
    }
  })

  match fate {
    :done(record) => "saved at attempt {record.attempts}"
    :withdrawn(_) => "not saved"
    :abandoned => "may not have been saved"
  }
}
```

A job has *ended* once it's done, withdrawn or abandoned. The first two fates hand back the record, with its handler's edits.

- **A handler mustn't wait for a fate,** since the other job may need its keys or its worker.
- `wait_for_fate` returns as soon as the job ends. It fails if its caller is canceled or past a deadline first, and can then be called again. It panics if it has already returned the fate.
- `withdraw` never waits, and needs no worker. A running handler isn't interrupted, but that attempt is the last, and the job is withdrawn only if it asks for a retry. A job that's waiting, ready or paused is withdrawn at once.
- If the block ends or is stopped without the fate, the job carries on. To follow several jobs at once, nest the blocks or give each a task.
- **A followed job costs much more than an ordinary one,** since it's never in a batch. It takes about 400 bytes and 4 to 6 us, so an executor can answer about 200,000 a second.

## Urgent jobs
Call `follow_urgent` in place of `follow` if someone is waiting, as when a save should go ahead of a bulk import. The job passes the ordinary ones that are waiting for a worker, even those in a batch. It stays urgent after a pause, and if its follower leaves. It can still wait for these:

- **The earlier jobs on its own keys.** It doesn't hurry those, so if one is at the back of the backlog, so is the urgent job.
- **One worker to end its turn,** if all are busy. That's up to `turn_size` jobs, however long they take.
- **The urgent jobs that were ready before it.**
- **One more ordinary turn, if urgent jobs keep coming.** They run in rounds, each of all those that are ready when it begins, and one ordinary turn goes first after `turn_size` rounds in a row. So the backlog never stops, though it can slow to a crawl.
- **The end of a batch, after a pause.** That's up to 1,024 turns, or 64 if jobs have been slow. The same goes for a job that's waiting on a stopped worker's keys, or whose worker is stopped as it comes to take it.
- **The main lock.** That's usually held for under a millisecond, but for longer while a large map grows or shrinks, or when very many pauses end at once.

The median wait was 0.3 ms beside four million empty jobs. The longest was 59 ms beside a million retrying jobs, and 280 ms beside eight million empty ones with a `turn_size` of 1,024.

Each urgent job has every worker give back its batch and fetch it again. A thousand a second made no difference to a backlog of empty jobs, but 27,000 a second halved its speed. With large records, see the next section.

## When a worker is stopped
You can run `work` in `tasks.isolated`, `tasks.workers` or a server's `router.background`, and start it again after a panic or a limit has stopped it.

The job that it was running is *abandoned*. That job never runs again, and its keys pass on once the stopped handler's cleanups have run. The worker's other jobs keep their places, edits and retry times. Another worker sees to all this, so if none is left, the keys, the counts and any follower wait for the next to start.

- **`router.background` restarts a worker after 1 s,** and doubles that up to a minute, so a few bad jobs can hold up every key.
- **An abandoned job may never have begun, or may have finished** or asked for a retry, since a limit can strike just before or after its handler.
- **With batches, a limit can abandon all that a worker is carrying** to or from the main lock, which may be several workers' batches. If no batch fits in a limit on memory, every batch is lost. A limit on CPU time waits about a millisecond for the carrying to end, so it seldom does this, except with large jobs, a long hold of the lock or an overloaded machine. Even then no job changes order or runs twice, every key passes on, and the losses are counted. A followed job is never lost this way.
- **With batches, workers that can be restarted are slow with large records,** even with no limit on memory, since they copy what they carry. On one key, 20,000 records of 10 KB that each retry once took 34 s with a `turn_size` of 1,024, and 0.12 s without batches. With 100 KB records, an urgent job after each 10 ms slowed a backlog from 1.1 to 6.9 s, and it took 0.8 s without batches.

### Turning batches off
Turn batches off if such workers have large records, or if a limit on memory can stop them, whether it's their own or a container's.

```stet
// Runs a worker, and starts it again after each stop.
fn keep_working() {
  limits = tasks.Limits { memory: 512 << 10 }
  loop {
    tasks.isolated(limits, f: () => keyorder.work(Edits, handle)) catch tasks.StopReport(_) {
      continue
    }

    return
  }
}

fn run_edits() {
  with Edits = keyorder.new<Int, Edit>(is_batched: false) {
    keyorder.submit(Edits, [7], Edit { text: "write 7" })
    keyorder.close(Edits)
    cores.each(3, _ => keep_working())
  }
}
```

A worker then holds just the record of the job that it's running, so any stop costs one job at most. Every other rule is the same. **It's about twelve times slower for tiny jobs,** at about 500,000 turns a second however many workers there are. That hardly shows if jobs take 100 us.

### The memory that a worker needs
Give a worker 32 KB for itself, room for what its handler allocates, and this much for jobs:

| Batches | Room | For three workers, and Int jobs with ten keys of 100 bytes |
|-|-|-:|
| Off | Twice the largest record | 32 KB in all |
| On | Twice the largest turn, times 1,024, times the number of workers up to 32 | 9 MB |

- Count a turn's records and keys with all that they own, as the handler leaves them, and add 100 bytes.
- With batches, less room can seem to be enough for a long time, since one worker seldom carries every batch at once. A worker with too little loses jobs, but leaves no key held.
- The process's limit has to hold the backlog and that room for each worker, or twice that room with batches. Past about seven eighths of it, the runtime stops workers however little they hold, which can lose jobs or keep any from running. Use `wait_for_backlog` to stay below that.

## Speed
On four cores, one caller and three workers ran ten million jobs of 200 ns over a million documents in 1.7 s, with 10 MB of memory. [bench/README.md](bench/README.md) has more figures.

- More workers help only if a job takes longer than the executor spends on it, which is 50 to 550 ns. A deep backlog over many keys is the slowest case, and Text keys cost more than Ints, since each is copied in case of a stop.
- Use about as many threads as there are cores. Empty jobs took 7 times as long on 64 threads as on 3, and on 255 they almost stopped.
- For handlers that wait, run several workers as tasks on each thread. Any workers beyond the first 32 work without batches.

## What's proved and what's tested
### Proved
proved.stet runs the real scheduling code through any order of submissions, withdrawals, batches, pauses, cancels, stops and reports, which are how workers say what became of their batches. It has any number of workers, and any job may be followed or urgent. These hold at every moment:
- A job runs only when every earlier job on its keys has ended, even across retries, and never again once it has ended itself.
- No two workers run the same job, or jobs that share a key.
- A turn has at most `turn_size` jobs.
- The count of unfinished jobs misses none.

These hold whenever the scheduling has caught up. That means that every submission and report has taken effect, and that each worker holds just the turn that it's running.
- A job is running, ready or paused once the earlier jobs on its keys have ended. So the scheduling loses no job, and no combination of keys can deadlock.
- The main map of keys has just the keys that unfinished jobs name.
- The count of unfinished jobs is zero if all have ended.

These are proved of single steps:
- A key's next turn goes behind every ready turn, and turns are dealt from the front. No turn goes ahead of them unless a worker gives some back unfinished.
- While the line of urgent jobs isn't empty, ordinary work is handed out one turn or one followed job at a time. Straight after that, it's the urgent line's go, and nothing else is handed out while it is.
- A withdrawal ends its job and takes out that job's own record, unless a worker has the job. It ends no other.
- A worker is told to sleep only if nothing is waiting to be dealt, and every submission and report has taken effect. Those also take effect when a worker leaves.
- `submit`, `follow` and `follow_urgent` refuse a job just when the executor is closed and no job is unfinished. A worker is told to leave just then too, once it has cleared up after any worker or follower that's known to have stopped.
- No step leaves a wait for the backlog open if the count of unfinished jobs is then down to its mark.
- The limit that a worker sets on its next batch is from 64 to 1,024 turns.

The claims are about calls that return. They're proved for Int keys and jobs, and in part for the types that this project's own programs use, but not for yours. Proving them takes about a quarter of an hour on four cores, which a program that uses the package doesn't have to repeat.

### Only tested
The tests compare the schedule with a plain version on generated loads, simulate many orders of callers, workers, cancels and stops, count steps and bytes, and run millions of jobs on real threads. Nothing else checks these:
- **That the code never panics, and that its loops end.**
- **That the threads take the proved steps, and keep taking them.** That covers the locks, waking a sleeper, retrying on time, and taking turns back from a slow worker.
- **That the executor recovers from a stop.** The proofs assume that a stopped worker's batch gets back whole, apart from its running job. They leave out noticing the stop, waiting for cleanups, `abandoned_count`, a batch that's lost as it's carried, what a stop costs without batches, and the room that a worker needs.
- **That an urgent job goes first.** It isn't proved that it joins the urgent line, keeps its place there or has workers leave their batches, that the line keeps its go until a worker comes, or that ordinary jobs get a turn after `turn_size` rounds.
- **That a busy key lets every other job in.** It's proved to go behind the ready turns, but not that a new or paused job joins those in time, or that a followed job keeps its place among them.
- **That a wait for the backlog returns just when it should.** It's proved to be closed at its mark, but not that it's never closed sooner, or that its caller is woken.
- **That each follower is told the right fate,** promptly and once. The same goes for a withdrawal's time, for its making a running attempt the last, and for forgetting followers who have gone.
- **That an idle key occupies no memory.** It's proved to leave the main map, but not that its other copies go, that the memory is given back, or that `active_key_count` is right.

To change the package, begin with the map of the code in [src/README.md](src/README.md) and the rules in [NOTES.md](NOTES.md).
