# Notes

## Open questions
None.

## Rules that must always hold
1. Two jobs that share a key never overlap, and they run in the order in which they were submitted, even if the first one pauses to retry.
2. No job is lost unless a stop abandons it, and then it's counted. None runs again once it's done, withdrawn or abandoned.
3. No combination of keys can deadlock. Every job that isn't withdrawn gets to run once the earlier jobs on its keys have ended.
4. A slow or paused job holds up only the jobs that are behind it on some key. No worker sleeps while a job could run, and a paused job holds no worker.
5. A busy key gives up its worker after a bounded turn whenever another job is ready.
6. A key with no unfinished job occupies no memory.
7. A worker that's stopped during a job costs that job alone. Every other job finishes just once, unless it's withdrawn.
8. Rule 1 holds however many workers are stopped, and a stopped handler's cleanups count as part of its job.
9. No key stays held for a worker that's gone, so long as another is working, or a new one has room to run a job.
10. A followed job has just one fate, and it's true, however a withdrawal races with the workers. A done job finished once. A withdrawn job never finished, and never runs again.
11. Withdrawing never makes the other jobs on a key overlap or change order, and never strands one.
12. Nothing stays behind for a job that has ended and whose follower has gone.
13. A job's keys never wait for its follower.
14. An urgent job's wait for a worker doesn't grow with the number of ordinary jobs. It's a followed job, so all of the rules above hold for it too.
15. Urgent jobs that are waiting for a worker start in the order in which they became ready, and interrupt no turn.
16. A program that marks nothing urgent behaves as it would without urgent jobs, and is about as fast.
17. With `is_batched: false`, a stop costs one job at most, and a worker needs room for only a few jobs, however large the backlog. An executor with batches pays nothing for that setting.
18. No caller is passed over when the backlog falls to its mark. Its wait returns if that has happened at any moment since it began, and not otherwise.
19. No record is dropped under a lock, so a cleanup that panics stops just the worker or caller that dropped it.

## Other rules
- A limit on memory, or rarely one on CPU time, can lose a whole batch, whose jobs are then abandoned (README.md, "When a worker is stopped"). That's the one exception to rule 7. It can't happen to a followed job, or with `is_batched: false`.
- Submissions that overlap in time, from different threads, take effect in some one order, which is the same for every key.
- A job whose pause has ended goes behind the jobs that are already ready. So a pause of zero or less just lets those go first. An urgent job goes behind just the urgent ones. A sleeping worker's alarm can be a millisecond late.
- While callers submit quickly and the workers are ahead, a worker spins for 100 us before it takes a small batch, so a job can start that much later. It doesn't begin to while a caller is waiting for the backlog or a followed job is ready, or after `close`.
- A wait for the backlog returns, and doesn't fail, if its mark was reached before its canceled or late caller got to run. One that needn't wait lets no other task run.
- A retry takes time in proportion to its job's keys, which is about 5 ms for a million. With batches, a worker that can be stopped also copies the rest of that turn's records.
- A turn is counted in jobs, and not in time. It has several jobs only if each names just that one key, and none was submitted to be followed. It never grows once it's ready, so it may be shorter than `turn_size`.
- Ready turns are dealt oldest first, and a worker gets at most as many as it lately ran in 200 us, with that limit kept between 64 and 1,024. If one is stuck behind a slow job in such a batch, an idle worker takes it at once. If none is idle, it's taken back after the others have finished twice as many batches as there have been workers at once, or 64 at most. So a busy key may run that many turns meanwhile. With `is_batched: false`, and for any workers beyond the first 32, a batch is one turn.
- A worker reports a batch when it ends, or when another worker takes it back. Until then its finished jobs count as unfinished, and their keys as active. The turn that's running is never taken back, so its finished jobs count until it ends.
- A stopped worker's jobs count as unfinished, and not yet as abandoned, until its handler's cleanups have run and another worker starts, wakes or ends a batch. The rest of its turn then goes ahead of the ready turns, as after a cancel. If a limit on memory stops the worker that's carrying its batch back, those jobs are abandoned, and the next worker frees their keys, for which it needs no room.
- A key's memory is freed soon after that report, by the next caller or worker that does the scheduling, and always before every worker is asleep or has left. So a call of `submit` sometimes spends tens of microseconds on other jobs.
- A followed job that isn't urgent waits in the same line as the ready turns, and a batch ends where it stands. Any followed job counts as finished, and its idle keys are freed, in the step that settles its fate. So a withdrawal shows in the counts at once, even with no worker.
- A followed job counts as running from the moment that a worker takes it until that worker hands it back. So its handler can begin just after a withdrawal has returned, and that attempt is the last.
- After each attempt at a followed job, a worker lets the other tasks on its thread run.
- A withdrawal stands even if its follower then leaves.
- Following a job, withdrawing one and settling its fate each make the earlier submissions and reports take effect first, so they sometimes spend time on other jobs. That's at most about half a millisecond, since callers and workers leave only some 32 blocks of those pending.
- If a job's follower has gone before the job ends, its worker drops the record before the keys pass on. If a follower leaves a settled fate behind, it drops the record as it leaves. If it's stopped instead, the next worker to start, wake or end a batch does.
- An urgent job doesn't hurry the earlier jobs on its keys. So a save still waits for a bulk import if one of the import's jobs is ahead of it on its own document.
- Urgent jobs can't keep the workers for good, so they run in rounds. A round is all those that are ready when it begins, however many, so it has at most one attempt on each key. Once ordinary jobs have waited through `turn_size` rounds in a row, the oldest ready turn or followed job goes next, alone.
- For an urgent job, each worker gives back the rest of its batch when its running turn ends, unless another takes it back first. Those turns keep their places, and a limit can lose them on the way, as with any batch. A batch's first turn counts as running from the moment that it's dealt.
- A batch ends at any turn that holds a key of an urgent job, so that the key passes on as soon as that turn ends.
- An urgent job whose pause has ended is ready from when a worker next ends a batch or a followed job, or wakes, or another urgent job is submitted. One that a withdrawal frees meanwhile goes ahead of it.
- An executor with no jobs keeps room for a few hundred. Beyond that, a collection is shrunk when it falls to a quarter of its peak. The room for waiting jobs may stay while it's under an eighth of the number of active keys and followed jobs, or for jobs with several keys, an eighth of the room for all. Growing or shrinking one holds up the other threads, for a time in proportion to its size.
- Unfinished jobs are only in memory, and are dropped with the executor.
