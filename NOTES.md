# Notes

## Open questions
None.

## Rules that must always hold
1. Two jobs that share a key never overlap, and they run in the order in which they were submitted, whatever is retried, withdrawn or stopped. A stopped handler's cleanups count as part of its job.
2. Every job finishes just once, unless it's withdrawn or a stop abandons it, and none runs again once it has ended. An abandoned job is counted. A stop costs just the job that its worker was running, except that with batches a limit can lose a batch as it's carried. With `is_batched: false` there's no exception, and a worker needs room for only a few jobs, however large the backlog.
3. No combination of keys can deadlock, and no withdrawal strands a job. Every job that isn't withdrawn gets to run once the earlier jobs on its keys have ended.
4. No key stays held for a worker that's gone, so long as another is working, or a new one has room to run a job.
5. A slow or paused job holds up only the jobs that are behind it on some key. No worker sleeps while a job could run, and a paused job holds no worker.
6. A busy key gives up its worker after a bounded turn whenever another job is ready.
7. Nothing stays in memory for a key with no unfinished job, or for a job that has ended and whose follower has gone.
8. A followed job has just one fate, and it's true, however a withdrawal races with the workers. A done job finished once, and a withdrawn one never finished. Its keys never wait for its follower.
9. An urgent job's wait for a worker doesn't grow with the number of ordinary jobs, apart from the waits that README.md lists under "Urgent jobs". Those that are waiting start in the order in which they became ready, and interrupt no turn. An urgent job is a followed job, so the other rules hold for it too.
10. No caller is passed over when the backlog falls to its mark. Its wait returns if that has happened at any moment since it began, and not otherwise.
11. No record is dropped under a lock, so a cleanup that panics stops just the worker or caller that dropped it.

## Other rules
### Order and turns
- Submissions that overlap in time, from different threads, take effect in some one order, which is the same for every key.
- A turn has several jobs only if each names just that one key, and none was submitted to be followed. It never grows once it's ready, so it may be shorter than `turn_size`.
- A job whose pause has ended goes behind the jobs that are already ready. So a pause of zero or less just lets those go first. An urgent job goes behind just the urgent ones. A sleeping worker's alarm can be a millisecond late.
- A retry takes time in proportion to its job's keys, which is about 5 ms for a million.
- When a worker is canceled or stopped, the rest of its turn goes ahead of the ready turns.

### Batches
- Ready turns are dealt oldest first, and a worker gets at most as many as it lately ran in 200 us, with that limit kept between 64 and 1,024.
- If a turn is stuck behind a slow job in a batch, an idle worker takes it at once. If none is idle, it's taken back after the others have finished twice as many batches as there have been workers at once, or 64 at most. So a busy key may run that many turns meanwhile. The turn that's running is never taken back.
- While callers submit quickly and the workers are ahead, a worker spins for 100 us before it takes a small batch, so a job can start that much later. It doesn't begin to while a caller is waiting for the backlog or a followed job is ready, or after `close`.

### Counts and waits
- A worker reports a batch when it ends, or when another worker takes it back. Until then its finished jobs count as unfinished, and their keys as active. Those of the running turn count until it ends.
- A stopped worker's jobs count as unfinished, and not yet as abandoned, until its handler's cleanups have run and another worker starts, wakes or ends a batch.
- A followed job counts as finished, and its idle keys are freed, in the step that settles its fate. So a withdrawal shows in the counts at once, even with no worker. It doesn't count as abandoned.
- A wait for the backlog returns, and doesn't fail, if its mark was reached before its canceled or late caller got to run. One that needn't wait lets no other task run.

### Followed jobs
- A followed job that isn't urgent waits in the same line as the ready turns, and a batch ends where it stands.
- A followed job counts as running from the moment that a worker takes it until that worker hands it back. So its handler can begin just after a withdrawal has returned, and that attempt is the last.
- After each attempt at a followed job, a worker lets the other tasks on its thread run.
- A withdrawal stands even if its follower then leaves. One that's given to another executor withdraws nothing.
- Following a job, withdrawing one and settling its fate each make the earlier submissions and reports take effect first, so they sometimes spend time on other jobs. That's at most about half a millisecond, since callers and workers leave only some 32 blocks of those pending.

### Urgent jobs
- For an urgent job, each worker gives back the rest of its batch when its running turn ends, unless another takes it back first. Those turns keep their places. A batch's first turn counts as running from the moment that it's dealt.
- A batch ends at any turn that holds a key of an urgent job, so that the key passes on as soon as that turn ends.
- The ordinary work that goes ahead after `turn_size` rounds is the oldest ready turn or followed job, alone.
- An urgent job whose pause has ended is ready from when a worker next ends a batch or a followed job, or wakes, or another urgent job is submitted. One that a withdrawal frees meanwhile goes ahead of it.

### Records and memory
- If a job has no follower when it ends, its worker drops the record before the keys pass on. If a follower leaves a settled fate behind, it drops the record as it leaves. If it's stopped instead, the next worker to start, wake or end a batch does.
- A key's memory is freed soon after its last job is reported, by the next caller or worker that does the scheduling, and always before every worker is asleep or has left. So a call of `submit` sometimes spends tens of microseconds on other jobs.
- An executor with no jobs keeps room for a few hundred. Beyond that, a collection is shrunk when it falls to a quarter of its peak. The room for waiting jobs may stay while it's under an eighth of the number of active keys and followed jobs, or for jobs with several keys, an eighth of the room for all. Growing or shrinking one holds up the other threads, for a time in proportion to its size.
- Unfinished jobs are only in memory, and are dropped with the executor.
