# Notes

## Open questions
- The spec doesn't say how long a turn is. Here it's counted in jobs and not in time, since a job can't be interrupted: 16 by default, and the caller can choose.
- The spec doesn't limit how many jobs may wait, so the executor doesn't either. A caller that wants a bound can call `wait_for_backlog`.

## Rules that must always hold
1. Two jobs that share a key never overlap, and they run in the order in which they were submitted, even if the first one pauses to retry.
2. No job is lost, and none runs again once it's done.
3. No combination of keys can deadlock. Every job gets to run once the earlier jobs on its keys are done.
4. A slow or paused job holds up only the jobs that are behind it on some key. No worker sleeps while a job could run, and a paused job holds no worker.
5. A busy key gives up its worker after a bounded turn whenever another job is ready.
6. A key with no unfinished job occupies no memory.
