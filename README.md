# keyorder
An executor that runs jobs in submission order for each key, while unrelated jobs run on other threads. It suits a server with a million documents and a few threads, where each document's events must be handled in order.

- A job can name several keys. It joins all of their chains in one step, so no combination of keys can deadlock.
- A job can pause for a retry. It keeps its keys, so nothing passes it, but it holds no thread.
- A caller can follow its job, to wait for the answer or to take the job back. If it marks the job as urgent, that goes ahead of the backlog.
- A busy key runs a bounded turn, and then goes behind the other jobs that are ready.
- A worker that a panic or a limit stops costs the job that it was running, and the others carry on. A limit can cost a batch of jobs too, unless you turn batches off.
- A key with no unfinished job occupies no memory, and a burst's memory is given back.

## Using it
Add it with `stet add DIR acme/keyorder`, where DIR is this folder, and write `may use tasks, Clock` below its entry in your package.stet. Your program starts the threads.

```stet
import cores
import acme/keyorder { Outcome }

data Edit { text: Text, attempts: Int = 0 }

// The keys are Ints, and the job records are Edits.
locked port Edits = keyorder.Executor<Int, Edit>

fn handle(edit job: Edit) -> Outcome {
  job.attempts += 1
  if job.attempts == 1 { return :retry_after(10ms) }  // As if a save had failed.
  Console.print(job.text)
  :done
}

fn main() {
  with Edits = keyorder.new<Int, Edit>() {
    cores.each(4, thread => {
      if thread > 0 { return keyorder.work(Edits, handle) }
      keyorder.submit(Edits, [7], Edit { text: "write 7" })
      keyorder.submit(Edits, [7, 8], Edit { text: "copy 7 to 8" })
      keyorder.submit(Edits, [8], Edit { text: "publish 8" })
      keyorder.close(Edits)
    })
  }
}
```
It prints the three texts in that order. demo/main.stet is a slightly larger program.

| Call | What it does |
|-|-|
| `new<K, J>(turn_size = 16, is_batched = true)` | Makes the port's provider. A key runs at most `turn_size` jobs in a turn, and never more than 1,024. For `is_batched`, see "Under a limit on memory". |
| `submit(port, keys, job)` | Adds a job, from any thread or from a handler, without waiting. Keys may repeat, or be empty. |
| `follow(port, keys, record, job => …)` | Submits a job, and follows it for the length of the block, whose result it returns. |
| `follow_urgent(port, keys, record, job => …)` | The same, for a job that goes ahead of the ordinary ones that are waiting for a worker. |
| `wait_for_fate(port, job)`, `withdraw(port, job)` | In that block, wait for the job to end, or take it back. |
| `work(port, handle)` | Makes the caller a worker. `handle` returns `:done` or `:retry_after(delay)`, and may edit the job for its next attempt. |
| `close(port)` | Has the workers return once every job is done. Only then do `submit`, `follow` and `follow_urgent` fail with `Closed`, so stop your callers first, or they can keep the workers going. |
| `wait_for_backlog(port, n)` | Waits until at most n jobs are unfinished, if only for a moment. Every caller that's waiting then returns, so if each submits one job, the backlog can pass n by one for each. Nothing else limits the backlog. Don't call it in a handler, whose own job counts. |
| `unfinished_count(port)`, `active_key_count(port)` | Count the unfinished jobs, and their keys. |
| `abandoned_count(port)` | Counts the jobs that have been abandoned because their worker was stopped. |

- A handler can't fail. It catches its own errors, and decides whether to retry.
- A handler may wait, but it holds its worker meanwhile, so prefer `:retry_after`.
- If a worker is canceled, it starts no more jobs, and `work` fails. The other jobs keep their places. The cancel also ends the current handler's waits, so that should return `:retry_after` if it didn't finish.
- A panic that nothing isolates ends the program. A record's cleanup runs in the worker or caller that drops it, and never under a lock, so its panic is like any other. A refused job is dropped by the call that's refused.

## Following a job
This request gives up at a deadline. It needs `import tasks`.

```stet
// Gives up after two seconds, or when the request is canceled.
fn save(document: Int, text: Text) -> Text {
  fate = keyorder.follow(Edits, [document], Edit { text }, job => {
    tasks.limit_waits(2s, () => keyorder.wait_for_fate(Edits, job)) catch _ {
      keyorder.withdraw(Edits, job)

      // This returns at once, unless the handler is running. Then the edit may still be saved.
      keyorder.wait_for_fate(Edits, job)
    }
  })

  match fate {
    :done(record) => "saved at attempt {record.attempts}"
    :withdrawn(_) => "not saved"
    :abandoned => "may not have been saved"
  }
}
```

A job's *fate* is `:done(record)` or `:withdrawn(record)`, with the edits that its handler made, or `:abandoned` if its worker was stopped.

- **A handler mustn't wait for a fate.** It holds its own job's keys and a worker, and the other job may need either, so it could wait forever.
- `wait_for_fate` returns as soon as the fate is settled. It fails if its caller is canceled or past a deadline first, and can then be called again. There's only one record, so it panics if it has already returned the fate.
- `withdraw` never waits, and needs no worker. A job that's waiting, ready or paused is withdrawn at once, and those behind it go on without it. A running handler isn't interrupted, but that attempt is the last, and the job is withdrawn only if it asks for a retry. A withdrawn job counts as finished, and not as abandoned.
- A job's keys never wait for its follower. If the block ends without the fate, or a panic or a limit stops it, the job carries on without it. If a follower is stopped after its job has ended, a worker drops the record, so with no worker it stays until one starts.
- To follow several jobs at once, nest the blocks, or give each job a task.

**A followed job costs much more than an ordinary one,** since it goes through the main lock by itself, and not in a batch. It takes about 400 bytes, and 4 to 6 us if its follower waits on another thread, whether one request is waiting or 10,000. So an executor can answer about 200,000 a second. Following a job and withdrawing it takes about 0.4 us, or 0.6 us with two keys, however long its chains are. bench/following.stet times these with one key, and test/following.stet with two. A program that follows nothing runs about 1% more instructions than it would without all this, in the same memory.

## Urgent jobs
To mark a job as urgent, call `follow_urgent` in place of `follow`.

```stet
// Someone is waiting for this, so it goes ahead of a bulk import.
fn save_now(document: Int, text: Text) -> Bool {
  fate = keyorder.follow_urgent(Edits, [document], Edit { text }, job => {
    keyorder.wait_for_fate(Edits, job)
  })

  fate is :done(_)
}
```

It goes ahead of the ordinary jobs that are waiting for a worker, even those in a worker's batch, and those that are followed but not marked. Urgent jobs start in the order in which they became ready. One stays urgent after a pause, and if its follower leaves or is stopped. Its fate, withdrawing it, the counts and closing are as for any followed job.

**An urgent job can still wait for these:**
- **The earlier jobs on its own keys.** It never passes those, and doesn't make them urgent. If one is at the back of the backlog, so is the urgent job.
- **One worker to end the turn that it's running,** if all are busy. That's up to `turn_size` jobs, however long they take.
- **The urgent jobs that were ready before it.**
- **One more ordinary turn, if urgent jobs keep coming.** They run in rounds, each of all those that are ready when it begins. After `turn_size` rounds in a row, one ordinary turn goes first. So a key that's busy with urgent jobs still gives up its worker, and the backlog never stops, though it can slow to a crawl.
- **After a pause, the end of a batch,** which is up to 1,024 turns, or 64 if jobs have been slow. The same goes for a job that's waiting on a stopped worker's keys, or whose worker is stopped just as it comes to take it.
- **The main lock.** That's usually held for under a millisecond, but for longer while a large map grows or shrinks, or when very many pauses end at once.

bench/urgent.stet follows empty urgent jobs beside three workers. These are the median times until the fate.

| Backlog | Time |
|-|-:|
| 30,000 jobs of 100 us, each on its own key | 0.1 ms |
| 100 busy keys, with jobs of 1 ms | 6 ms |
| Four million empty jobs | 0.3 ms |

Each urgent job has every worker give back its batch and fetch it again. A thousand a second made no difference to those four million jobs, but 27,000 a second halved their speed. A program that marks nothing urgent is as fast as it would be without all this, within the noise of the benchmarks.

## When a worker is stopped
You can run `work` in `tasks.isolated`, `tasks.workers` or a server's `router.background`, and start it again after a panic or a limit has stopped it.

The job that it was running is *abandoned*. That never runs again, and counts as finished. Its keys pass on once the stopped handler's cleanups have run. The worker's other jobs keep their places, and a paused one keeps its edits and its time. The other workers see to this with no call from you. If none is left, it waits for the next one to start, and so do the counts and the job's follower.

A limit that strikes between jobs loses nothing, except at two moments. Even then no job changes order or runs twice, every key passes on, and `abandoned_count` counts what was lost.
- **Just before a handler begins, or just after it returns,** the job is still in the worker's memory, and is abandoned. So an abandoned job may never have begun, or may have asked for a retry, or may really have finished. A limit that's passed during a short handler often strikes as it returns.
- **While a worker carries turns to or from its batch,** they're copied through its memory, and a limit on memory can stop it there. All the unfinished jobs that it carries are then abandoned, which can be a batch of 1,024 turns, or several that it took back from other workers. If no batch fits in the limit, every batch is lost. A limit on CPU time waits for this step to end, but only for about a millisecond of real time. So it can do the same if the step takes longer, as it may with large jobs, behind a long hold of the main lock, or on an overloaded machine. Here that was one stop in about 9,000, with three times as many threads as cores. A followed job is never in a batch, so it isn't lost this way, and nor is any job once batches are turned off.

## Under a limit on memory
If a limit on memory can stop your workers, turn batches off. That goes for a worker's own limit, and for the process's, as in a container.

```stet
// Runs a worker, and starts it again after each stop.
fn keep_working() {
  limits = tasks.Limits { memory: 512 << 10 }
  loop {
    tasks.isolated(limits, f: () => keyorder.work(Edits, handle)) catch tasks.StopReport(_) {
      continue
    }

    return
  }
}

fn run_edits() {
  with Edits = keyorder.new<Int, Edit>(is_batched: false) {
    keyorder.submit(Edits, [7], Edit { text: "write 7" })
    keyorder.close(Edits)
    cores.each(3, _ => keep_working())
  }
}
```

A worker's memory then holds just the record of the job that it's running, and no keys. So a panic or a limit, on memory or CPU time, costs one job at most for each worker that it stops. Every other rule is the same, and the backlog takes the same memory.

**It's about twelve times slower for tiny jobs.** Each turn goes through the main lock by itself, which takes 1 to 3 us. So an executor runs about 500,000 turns a second, however many workers it has. That hardly shows if jobs take 100 us. With large records it can be faster, since a worker that can be stopped copies every record that it carries, and carries the rest of a turn or a batch again after each retry or urgent job.

Give a worker 32 KB for itself, room for what its handler allocates, and this much for jobs:

| Batches | Room | For three workers, and Int jobs with ten keys of 100 bytes |
|-|-|-:|
| Off | Twice the largest record | 32 KB in all |
| On | Twice the largest turn, times 1,024, times the number of workers up to 32 | 9 MB |

- A turn is one record with all of its keys, or up to `turn_size` records with one key. Add 100 bytes to each turn. Count a record or a key with all that it owns, and a record as its handler leaves it.
- With batches, one worker may be carrying every worker's batch back at once. That's seldom, so less room can seem to be enough for a long time. It never carries more than the whole backlog.
- The process's limit has to hold the backlog, and that room for each worker, and with batches as much again for the copy that's being made. Once the process is past about seven eighths of its limit, the runtime stops workers however little they hold. That can lose jobs, or stop each worker as it starts, so that none runs. Use `wait_for_backlog` to stay below that.
- A worker with too little room loses jobs, but leaves no key held. The next one needs no room for those keys to free them.

## Speed
These times are from a virtual machine with four cores, where runs vary by a third or more.

bench/server.stet is a document server's load: ten million jobs of about 200 ns over a million documents, of which a thousand are busy. One job in ten names two, and one in a thousand pauses for 1 ms. To repeat it, run `stet build bench/server.stet -o tmp/server && tmp/server one`.

| Argument | How it's run | Time | Peak memory |
|-|-|-:|-:|
| `one` | One thread submits and three work, with a backlog of about 100,000 at most | 1.7 s | 10 MB |
| `two` | Two submit and two work, with the same limit | 2.2 s | 10 MB |
| `bursts` | Five bursts of two million are submitted, and three workers then run each | 4.1 s | 128 MB |
| `unbatched` | As `one`, with `is_batched: false` | 18 s | 18 MB |

Being ready for a stop costs about 50 ns of a worker's time for each job. That's lost in the noise of `one`, and is about 15% of `two` and 4% of `bursts`. Each key is also copied twice more, so with Text keys the same loads take up to a third longer than they otherwise would.

bench/main.stet has other shapes. These are nanoseconds for each of two million jobs. "Backlog" leaves out the time to submit, and in "live" a fourth thread submits as the workers run.

| Keys | A job's work | Backlog, 1 worker | Backlog, 3 | Live, 1 | Live, 3 |
|-|-|-:|-:|-:|-:|
| 1 | none | 190 | 200 | 280 | 340 |
| 1,000 | none | 110 | 50 | 100 | 140 |
| 1,000 | 800 ns | 960 | 350 | 960 | 350 |
| 1,000,000 | none | 220 | 130 | 150 | 170 |
| 1,000,000 | 800 ns | 1,090 | 420 | 1,190 | 460 |
| 1,000,000, two for each job | none | 510 | 540 | 220 | 310 |
| 1,000,000, two for each job | 800 ns | 1,380 | 590 | 1,500 | 490 |

One main lock guards the chains. While jobs stream in, one of the callers does the scheduling inside `submit`, a few hundred jobs at a time, and workers visit the lock once for each batch of turns. Each also takes a lock of its own twice for each job. More workers only help when a job takes longer than the figure for an empty one. A deep backlog over many keys is the slowest case, since it doesn't fit in the cache, and `wait_for_backlog` can prevent one.

Use about as many threads as there are cores, since a wake reaches every sleeping worker. Here empty jobs took 7 times as long on 64 threads as on 3, and on 255 they almost stopped. For handlers that wait, run several workers as tasks on each thread. Just 32 workers are dealt batches, and any others work as they would with batches off.

## What's proved and what's tested
The scheduling is proved, and the threads around it are tested.

Below, a *turn* is one job, or several in a row on one key. A worker is dealt a *batch* of turns, and later *reports* what became of them. A job has *ended* once it's done, withdrawn or abandoned.

**Proved.** proved.stet runs the real scheduling code through any order of submissions, withdrawals, batches, pauses, cancels, stops and reports. It has any number of workers, and any of the jobs may be followed or urgent. At every moment:
- A job runs only when every earlier job on its keys has ended, even across retries, and never again once it has ended itself.
- No two workers run the same job, or jobs that share a key.
- A turn has at most `turn_size` jobs.
- The count of unfinished jobs misses none.

These hold whenever the scheduling has caught up. That means that every submission and report has taken effect, and that each worker holds just the turn that it's running.
- A job is running, ready or paused once the earlier jobs on its keys have ended. So the scheduling loses no job, and no combination of keys can deadlock.
- The main map of keys has just the keys that unfinished jobs name.
- The count of unfinished jobs is zero if all have ended.

These are proved of single steps:
- A key's next turn goes behind every ready turn, and turns are dealt from the front. No turn goes ahead of them unless a worker gives some back unfinished.
- While the line of urgent jobs isn't empty, ordinary work is handed out one turn or one followed job at a time. Straight after that, it's the urgent line's go, and nothing else is handed out while it is.
- A withdrawal ends its job and takes out that job's own record, unless a worker has the job. It ends no other.
- A worker is told to sleep only if nothing is waiting to be dealt, and every submission and report has taken effect. Those also take effect when a worker leaves.
- `submit`, `follow` and `follow_urgent` refuse a job just when the executor is closed and no job is unfinished. A worker is told to leave just then too, once it has cleared up after any worker or follower that's known to have stopped.
- No step leaves a wait for the backlog open if the count of unfinished jobs is then down to its mark.
- The limit that a worker sets on its next batch is from 64 to 1,024 turns.

**Where the proofs stop.** The claims are about calls that return. The run in proved.stet has Int keys, and numbers for jobs. The claims of the parts are also proved for the types that the demo, the benchmarks and the scripts use, but not for yours. All of these are only tested:
- **That the code never panics, and that its loops end.** Indexes, counters and lookups are checked at run time, and panic if they're wrong.
- **That the threads take the proved steps, and keep taking them.** That covers the locks, waking a sleeper, retrying neither early nor late, and taking turns back from a worker that's on a slow job.
- **Recovering from a stop.** The proofs assume that a stopped worker's batch gets back whole, apart from the job that it was running. So they leave out noticing the stop, waiting for the cleanups and `abandoned_count`. They also leave out a limit that strikes while a batch is carried, which can lose that batch. That no batch is carried with `is_batched: false`, and the room that a worker needs, are only tested too.
- **That an urgent job goes first.** It isn't proved that a marked job joins the urgent line, at first or after a pause, or that the line keeps its go until a worker comes. Nor is it that urgent jobs keep their order, that workers leave their batches for one, or that ordinary jobs still get a turn after `turn_size` rounds.
- **That a busy key lets every other job in.** It's proved to go behind the ready turns. It isn't proved that a new job, or one whose pause has ended, joins those in time, or that a followed job keeps its place among them.
- **That a wait for the backlog returns just when it should.** It's proved to be closed at its mark. It isn't proved that its caller is then woken, or that it's never closed sooner.
- **Fates.** That covers telling each follower the right one, promptly and once, making an attempt the last if it's running at a withdrawal, and forgetting followers who have gone. It also covers the time that a withdrawal takes.
- **That an idle key occupies no memory.** It's proved to leave the main map. It isn't proved that its other copies go, such as the one that's kept for an urgent job, that the memory is given back, or that `active_key_count` is right.

**Tested.**
- Generated submissions, pauses and completions are compared with a plain list, for which jobs may run and which keys are kept.
- tests/plain.tests compares the schedule with a plain version, turn for turn, on a document server's load of 30,000 jobs and on generated bursts, with and without followed, urgent and withdrawn jobs.
- Simulations try many orders of callers and workers, with retries, cancels and callers that stream. Tests on a simulated clock check turns, retry times, the limits on batches and lingering, and that a slow job holds up no unrelated one.
- tests/idle.tests checks on generated loads that no job waits while a worker is idle, or begins early, with slow jobs, retries, withdrawals and workers that come and go. It also counts the ordinary turns that begin while an urgent job is waiting.
- tests/idle.tests, tests/stop_races.tests and test/stops.stet also run with batches turned off.
- tests/costs.tests checks that twice the backlog takes about twice the steps, with retries, cancels and long turns. It also checks that a withdrawal's steps don't grow with its chain, nor a job's with the number of waiting followers, nor an urgent job's wait with the backlog.
- tests/backlog.tests checks that each wait for the backlog returns just when a plain count says, beside callers that fill it again.
- tests/cancels.tests cancels workers in full blocks, in large batches and as they linger.
- tests/stops.tests and tests/stop_races.tests stop workers in their handlers, in many orders, with cleanups that wait. tests/limits_any_moment.tests has limits on CPU time and memory strike at generated moments. tests/limits_freeing_keys.tests checks that workers with room for just one small job free every key that stopped ones held. tests/limits_room_needed.tests checks the room that's given above, with batches and without, and that without them a stop costs one job at most. The tests of costs and memory check that a thousand or more stops leave nothing behind.
- tests/following.tests and tests/leaving.tests check fates, and followers that go without theirs. tests/fate_races.tests races withdrawals with workers and followers that are stopped.
- tests/cleanups.tests has cleanups panic wherever a record can be dropped.
- tests/urgent.tests checks when urgent jobs start, even as workers are canceled or stopped, and that they starve no other. Some of the jobs in tests/fate_races.tests and tests/limits_any_moment.tests are urgent too.
- tests/memory.tests counts bytes, to check that each collection is shrunk and that a key is freed by the time that NOTES.md promises.
- On real threads, test/following.stet races 80,000 withdrawals with the workers and makes 100,000 behind a million jobs, test/urgent.stet counts the jobs that begin ahead of an urgent one, with up to a million waiting, test/stops.stet stops thousands of workers by panics and limits, test/room.stet and test/process_limit.stet give them little memory, test/threads.stet checks the order of two million jobs over a million keys, and test/memory.stet checks that the executor keeps under 2 MB after a million keys. It keeps about 100 KB, and the allocator keeps some freed pages besides.

Proving it all takes about twelve minutes on four cores, the first time. A program that uses the package doesn't have to repeat that.
