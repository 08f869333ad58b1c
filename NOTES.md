# Notes

## Open questions
- What should happen to a worker that's stopped, and not canceled? If `work` runs in `tasks.isolated`, `tasks.workers` or `router.background`, a panic or a limit loses the rest of its turn, and those keys stay held for good. That breaks rule 2, and README.md says not to do it. Freeing the keys would let later jobs pass the lost ones, and running those again would need jobs that can be copied.
- Should `close` refuse new jobs at once? It accepts them until none is unfinished, so that a handler can always submit one. So a caller that keeps submitting keeps the workers from ever returning. The alternative is to refuse all but a handler's, which would need a call of its own.
- How many turns may a busy key run while a job is stuck behind a slow one in another worker's batch? If no worker is idle, it's up to 64, and not one (see below). Taking such jobs back sooner would also break up batches that are keeping pace.
- Must it cope with many more threads than cores? The spec says "a few". Every sleeper is woken for each new job, and 255 threads on four cores fell to six jobs a second. Waking one at a time should help, but a bare lock of the runtime's also slows by some 25 times there.
- The spec doesn't say how long a turn is. Here it's counted in jobs and not in time, since a job can't be interrupted: 16 by default, and the caller can choose up to 1,024. A larger choice counts as that, since each retry moves the rest of its turn.
- The spec doesn't limit how many jobs may wait, so the executor doesn't either. A caller that wants a bound can call `wait_for_backlog`.
- The spec doesn't say how soon a ready job must start. While callers submit quickly and the workers are ahead, a worker spins for 100 us before it takes a small batch, so a job can start that much later. It doesn't begin to while a caller is waiting for the backlog, or after `close`.

## Rules that must always hold
1. Two jobs that share a key never overlap, and they run in the order in which they were submitted, even if the first one pauses to retry.
2. No job is lost, and none runs again once it's done.
3. No combination of keys can deadlock. Every job gets to run once the earlier jobs on its keys are done.
4. A slow or paused job holds up only the jobs that are behind it on some key. No worker sleeps while a job could run, and a paused job holds no worker.
5. A busy key gives up its worker after a bounded turn whenever another job is ready.
6. A key with no unfinished job occupies no memory.

## Other rules
- Submissions that overlap in time, from different threads, take effect in some one order, which is the same for every key.
- A job whose pause has ended goes behind the jobs that are already ready. So a pause of zero or less just lets those go first. A sleeping worker's alarm can be a millisecond late.
- A retry takes time in proportion to its job's keys, which is about 5 ms for a million.
- A turn has several jobs only if each names just that one key. It never grows once it's ready, so it may be shorter than `turn_size`.
- Ready turns are dealt oldest first, and a worker gets at most as many as it lately ran in 200 us, with that limit kept between 64 and 1,024. If one is stuck behind a slow job in such a batch, an idle worker takes it at once. If none is idle, it's taken back after the others have finished twice as many batches as there have been workers at once, or 64 at most.
- A worker reports a batch when it ends, or when another worker takes it back. Until then its finished jobs count as unfinished, and their keys as active. The turn that's running is never taken back, so its finished jobs count until it ends.
- A key's memory is freed soon after that report, by the next caller or worker that does the scheduling, and always before every worker is asleep or has left. So a call of `submit` sometimes spends tens of microseconds on other jobs.
- An executor with no jobs keeps room for a few hundred. Beyond that, a collection is shrunk when it falls to a quarter of its peak. The room for waiting jobs may stay while it's under an eighth of the number of active keys, or for jobs with several keys, an eighth of the room for all. Growing or shrinking one holds up the other threads, for a time in proportion to its size.
- Unfinished jobs are only in memory, and are dropped with the executor.
