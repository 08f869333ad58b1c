# Reviews
Bugs 1 to 5 have since been fixed. Bugs 6 and 7 stand, for an executor with batches.

## 2027-01-07, at 3a52a8c
Every result here was seen on real threads, unless it says otherwise.

**Tried, and found right:**
- About 160 random loads of 160,000 jobs, with up to 45 workers, retries, withdrawals, urgent jobs, panics and cancels. Order, overlap, fates and counts were checked.
- A million urgent jobs, 100,000 waiting followers, and a job that names a million keys twice. Time grew in proportion, and two million follows in a row left no memory behind.
- Urgent jobs beside streaming callers, and with a follower on a worker's own thread.
- Callers under a limit on memory, following from a stopped request's cleanup, and README.md's examples in a project of their own.
- In simulation, pauses that are negative or last forever.

### Bugs
**1. A limit on memory can freeze the whole executor.**
- Input: an `Executor<Text, Int>` has 192 jobs, each with 80 keys of its own, of 100 bytes. Jobs 0 and 64 sleep for 300 ms. Three workers start 30 ms apart, each on its own thread, in `tasks.isolated` with `memory: 1 << 20`. Each is started again 100 ms after a stop. After 2 s, a job is submitted on the key "other", and the executor is closed.
- Right: at worst some jobs are abandoned and counted, the rest run, and the workers return. README.md says that "every key passes on" even when a limit loses a batch, and so does rule 9. The limit is eight times what README.md advises.
- Seen, on every run: 66 jobs ran, and then each worker was stopped as soon as it started. After 10 s there had been 290 stops, 127 jobs were unfinished, none was counted as abandoned, and 10,081 keys were held. The job on "other" never ran, and no worker returned. With a limit of 4 MB, all 193 run. It also stalls at 16 MB, with 1,300 keys for each job.

**2. Jobs are lost under a limit on memory that README.md calls enough.**
- Input: an `Executor<Text, Int>` has 100,000 jobs, each with ten keys of its own, of 100 bytes. One in 500 sleeps for 5 ms, and no handler allocates. Three workers have `memory: 512 << 10`, and are started again after each stop.
- Right: every job runs. README.md says to "leave room for 1,024 times `turn_size` of your job records", which is 128 KB here.
- Seen: 6,179 jobs were abandoned without having run. One worker with 256 KB, and no sleeps, abandoned 66,400.

**3. An urgent job waits for whole batches if a worker is canceled just after it's submitted.**
- Input: A, on key 5,000, is empty. S, on key 5,001, sleeps for an hour. Then come 2,000 jobs on keys 1 to 2,000, which sleep for 100 ms. Workers start at 0, 10 and 20 ms, on their own threads, and the third is in `tasks.limit_waits(20ms, …)`. At 30 ms, an empty urgent job is followed on key 5,000.
- Right: it runs by 110 ms, when the second worker's turn ends. A ended at the start, so nothing in README.md's list of waits applies, and the ticket says that it "shouldn't have to wait for a whole batch".
- Seen: it waited 19 s, while 191 ordinary jobs began. Without the cancel it waits 80 ms, and one begins. A simulation shows the same.

**4. A refused job whose cleanup panics ends the program, even in `tasks.isolated`.**
- Input: close an empty executor. Then, in `tasks.isolated`, submit a record of a `unique type` whose cleanup panics.
- Right: just that call is stopped. README.md says that it's "a panic that nothing isolates" that ends the program.
- Seen: the process exited with 101.

### For the owner to decide
README.md or NOTES.md allows each of these but the last, and each could hurt a user.
- **A limit on a worker can lose jobs that did nothing wrong.** Only a count says so, and not which they were. test/stops.stet lost 11,242 of 200,000 in 42 stops for memory. In simulation, the test of CPU limits in tests/limits.tests loses 25 jobs in 6 stops with the seed 2935949604. That test allows one for each stop, so it and README.md disagree.
- **An urgent job's wait grows with the number of ordinary jobs that are retrying,** as in an outage, though rule 14 says that it doesn't grow. With 10,000, 100,000 and a million jobs that retry every 100 ms, the longest waits were 3, 29 and 297 ms. The median stayed at 0.1 ms.
- **Steady urgent jobs nearly stop the backlog.** Beside 100 callers that each follow one urgent job of 100 us after another, three workers ran 18 ordinary jobs a second, and not 30,000.
- **A save still waits for an import that names its document.** Behind the last of 30,000 jobs of 100 us, an urgent job took the whole second.
- **A job that always retries keeps the workers from returning after `close`.** Unless it's followed, no call can take it back.
- **Long turns and wide jobs slow urgent ones more than README.md suggests.** An urgent job took up to 62 ms beside 4,000 busy keys of empty jobs with a `turn_size` of 1,024, and up to 29 ms beside jobs of 100 us with 1,000 keys each.

## 2027-01-07, at fdf074c
This looked where the review above didn't. The code hasn't changed, so that one's findings stand. Every result was seen in a built program, on four cores.

**Tried, and found right:**
- Stops whose cleanups panic, spin, run out of memory or wait, in child tasks and in nested `tasks.isolated` calls. The key always passed on, and only after those cleanups.
- Up to 800,000 records with cleanups, under limits, withdrawals and a dropped executor. Each was cleaned up just once.
- Optional, empty, list and tuple types as keys, and optional, empty, `Frozen` and 64 KB types as records.
- Workers in `tasks.workers`, under `:per_slice` limits, past a deadline, inside `as_cleanup`, and as 3,000 tasks.
- 40,000 callers in `wait_for_backlog` at once, waiting there from a stopped request's cleanup, 20,000 followers that were stopped one by one, and 3,000 nested follows that were withdrawn at a deadline.
- Pauses of 200,000 years, forward and back, on the real clock.

### Bugs
**5. `wait_for_backlog` can pass a caller over for seconds, while the backlog falls to its mark again and again.**
- Input: two workers have threads of their own. A third thread has two tasks. One imports 60,000 jobs of 100 us, each on its own key, and calls `wait_for_backlog(Jobs, 1000)` before each `submit`. After 100 ms, the other makes that same call once.
- Right: it returns when the backlog next falls to 1,000. README.md says that it "waits until at most n jobs are unfinished". From a thread of its own, it takes 3 ms.
- Seen: in three runs it waited 0.4, 1.2 and 2.9 s. The last was the whole import, whose own wait for 1,000 returned 57,079 times meanwhile. With four such importers on each of two threads for 3 s, one on each thread submitted about 30,000 jobs. The other six were held for the whole 3 s.

**6. With workers that can be restarted, a retry takes time in proportion to the records behind it on its key.**
- Input: `turn_size` is 1,024. One key has 20,000 jobs, each with a Text of 10 KB. Each returns `:retry_after(0s)` once, and then `:done`. Three workers then start, each in `tasks.isolated` with no limits.
- Right: well under a second. NOTES.md says that "a retry takes time in proportion to its job's keys", and README.md that being ready for a stop "costs about 50 ns" for each job. It takes 0.15 s without `tasks.isolated`, and 0.09 s with that and no retries.
- Seen: 42 and 45 s. A worker in `router.background` is as slow for each job. With the default `turn_size`, 2,000 records of 1 MB took 7.3 s, against 8 ms without `tasks.isolated` and 0.7 s without the retries.

**7. With those workers and large records, a few urgent jobs make the backlog seven times slower, and are slow themselves.**
- Input: `turn_size` is the default. 200 keys each have 100 jobs of 100 us, each with a Text of 100 KB. Three workers then start, each in `tasks.isolated` with no limits. Another thread sleeps for 10 ms, follows an empty urgent job on a key of its own until its fate, and repeats that.
- Right: an urgent job waits for one turn, which is 1.6 ms, since nothing else in README.md's list of waits applies. It also says that a thousand urgent jobs a second "made no difference" to its backlog, and doesn't say that the records' size matters. Without `tasks.isolated`, the median wait is 0.5 ms, the longest is 2 ms, and the backlog takes 0.7 s with or without urgent jobs.
- Seen: the median wait was 11 to 14 ms, and the longest was 90 ms. About 35 urgent jobs a second made the backlog take 7 s, and not 1.1 s.

### For the owner to decide
- **A container's limit on memory loses jobs, though no worker has a limit.** With `STET_MEMORY=256M`, 1,500 records of 100 KB on 64 keys, and one worker in `tasks.isolated` or `router.background`, 1,024 jobs were abandoned without running. A plain worker runs them all. README.md's first advice would have you leave room for 1.6 GB. Its second, to "put the limit on a `tasks.isolated` inside the handler", lost the same 1,024 while the worker could still be restarted.
- **Such workers can't drain a backlog that has nearly filled that memory.** With `STET_MEMORY=700M` and 6,000 records of 100 KB, each was stopped as it started, and no job ran in 40 s. Plain workers run them all in under a second. Only `wait_for_backlog` limits the backlog.
- **In `router.background`, which README.md suggests, a few bad jobs hold up every key.** The server doubles its delay at each restart. With one worker there, six jobs that panic on one key kept 1,000 jobs on other keys from finishing for 63 s, and not 2 ms.
- **An urgent job's longest wait grows with the number of active keys,** as README.md's line on the main lock allows and rule 14 doesn't. While a caller submitted 100,000, a million and ten million jobs on keys of their own, it was 2, 9 and 120 ms.
