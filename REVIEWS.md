# Reviews

## 2027-01-07, at 3a52a8c
Every result here was seen on real threads, unless it says otherwise.

**Tried, and found right:**
- About 160 random loads of 160,000 jobs, with up to 45 workers, retries, withdrawals, urgent jobs, panics and cancels. Order, overlap, fates and counts were checked.
- A million urgent jobs, 100,000 waiting followers, and a job that names a million keys twice. Time grew in proportion, and two million follows in a row left no memory behind.
- Urgent jobs beside streaming callers, and with a follower on a worker's own thread.
- Callers under a limit on memory, following from a stopped request's cleanup, and README.md's examples in a project of their own.
- In simulation, pauses that are negative or last forever.

### Bugs
**1. A limit on memory can freeze the whole executor.**
- Input: an `Executor<Text, Int>` has 192 jobs, each with 80 keys of its own, of 100 bytes. Jobs 0 and 64 sleep for 300 ms. Three workers start 30 ms apart, each on its own thread, in `tasks.isolated` with `memory: 1 << 20`. Each is started again 100 ms after a stop. After 2 s, a job is submitted on the key "other", and the executor is closed.
- Right: at worst some jobs are abandoned and counted, the rest run, and the workers return. README.md says that "every key passes on" even when a limit loses a batch, and so does rule 9. The limit is eight times what README.md advises.
- Seen, on every run: 66 jobs ran, and then each worker was stopped as soon as it started. After 10 s there had been 290 stops, 127 jobs were unfinished, none was counted as abandoned, and 10,081 keys were held. The job on "other" never ran, and no worker returned. With a limit of 4 MB, all 193 run. It also stalls at 16 MB, with 1,300 keys for each job.

**2. Jobs are lost under a limit on memory that README.md calls enough.**
- Input: an `Executor<Text, Int>` has 100,000 jobs, each with ten keys of its own, of 100 bytes. One in 500 sleeps for 5 ms, and no handler allocates. Three workers have `memory: 512 << 10`, and are started again after each stop.
- Right: every job runs. README.md says to "leave room for 1,024 times `turn_size` of your job records", which is 128 KB here.
- Seen: 6,179 jobs were abandoned without having run. One worker with 256 KB, and no sleeps, abandoned 66,400.

**3. An urgent job waits for whole batches if a worker is canceled just after it's submitted.**
- Input: A, on key 5,000, is empty. S, on key 5,001, sleeps for an hour. Then come 2,000 jobs on keys 1 to 2,000, which sleep for 100 ms. Workers start at 0, 10 and 20 ms, on their own threads, and the third is in `tasks.limit_waits(20ms, …)`. At 30 ms, an empty urgent job is followed on key 5,000.
- Right: it runs by 110 ms, when the second worker's turn ends. A ended at the start, so nothing in README.md's list of waits applies, and the ticket says that it "shouldn't have to wait for a whole batch".
- Seen: it waited 19 s, while 191 ordinary jobs began. Without the cancel it waits 80 ms, and one begins. A simulation shows the same.

**4. A refused job whose cleanup panics ends the program, even in `tasks.isolated`.**
- Input: close an empty executor. Then, in `tasks.isolated`, submit a record of a `unique type` whose cleanup panics.
- Right: just that call is stopped. README.md says that it's "a panic that nothing isolates" that ends the program.
- Seen: the process exited with 101.

### For the owner to decide
README.md or NOTES.md allows each of these but the last, and each could hurt a user.
- **A limit on a worker can lose jobs that did nothing wrong.** Only a count says so, and not which they were. test/stops.stet lost 11,242 of 200,000 in 42 stops for memory. In simulation, the test of CPU limits in tests/limits.tests loses 25 jobs in 6 stops with the seed 2935949604. That test allows one for each stop, so it and README.md disagree.
- **An urgent job's wait grows with the number of ordinary jobs that are retrying,** as in an outage, though rule 14 says that it doesn't grow. With 10,000, 100,000 and a million jobs that retry every 100 ms, the longest waits were 3, 29 and 297 ms. The median stayed at 0.1 ms.
- **Steady urgent jobs nearly stop the backlog.** Beside 100 callers that each follow one urgent job of 100 us after another, three workers ran 18 ordinary jobs a second, and not 30,000.
- **A save still waits for an import that names its document.** Behind the last of 30,000 jobs of 100 us, an urgent job took the whole second.
- **A job that always retries keeps the workers from returning after `close`.** Unless it's followed, no call can take it back.
- **Long turns and wide jobs slow urgent ones more than README.md suggests.** An urgent job took up to 62 ms beside 4,000 busy keys of empty jobs with a `turn_size` of 1,024, and up to 29 ms beside jobs of 100 us with 1,000 keys each.
