# Benchmarks
These times are from a virtual machine with four cores, where runs vary by a third or more.

## A document server
bench/server.stet is a document server's load: ten million jobs of about 200 ns over a million documents, of which a thousand are busy. One job in ten names two, and one in a thousand pauses for 1 ms. To repeat it, run `stet build bench/server.stet -o tmp/server && tmp/server one`.

| Argument | How it's run | Time | Peak memory |
|-|-|-:|-:|
| `one` | One thread submits and three work, with a backlog of about 100,000 at most | 1.7 s | 10 MB |
| `two` | Two submit and two work, with the same limit | 2.2 s | 10 MB |
| `bursts` | Five bursts of two million are submitted, and three workers then run each | 4.1 s | 128 MB |
| `unbatched` | As `one`, with `is_batched: false` | 18 s | 18 MB |

Being ready for a stop costs about 50 ns of a worker's time for each job. That's lost in the noise of `one`, and is about 15% of `two` and 4% of `bursts`. Each key is also copied twice more, so with Text keys the same loads take up to a third longer than they otherwise would.

## Other shapes
bench/main.stet has other shapes. These are nanoseconds for each of two million jobs. "Backlog" leaves out the time to submit, and in "live" a fourth thread submits as the workers run.

| Keys | A job's work | Backlog, 1 worker | Backlog, 3 | Live, 1 | Live, 3 |
|-|-|-:|-:|-:|-:|
| 1 | none | 190 | 200 | 280 | 340 |
| 1,000 | none | 110 | 50 | 100 | 140 |
| 1,000 | 800 ns | 960 | 350 | 960 | 350 |
| 1,000,000 | none | 220 | 130 | 150 | 170 |
| 1,000,000 | 800 ns | 1,090 | 420 | 1,190 | 460 |
| 1,000,000, two for each job | none | 510 | 540 | 220 | 310 |
| 1,000,000, two for each job | 800 ns | 1,380 | 590 | 1,500 | 490 |

## Followed and urgent jobs
bench/following.stet times followed jobs with one key, and test/following.stet with two. Following a job and withdrawing it takes about 0.4 us, or 0.6 us with two keys, however long its chains are.

bench/urgent.stet follows empty urgent jobs beside three workers. These are the median times until the fate.

| Backlog | Time |
|-|-:|
| 30,000 jobs of 100 us, each on its own key | 0.1 ms |
| 100 busy keys, with jobs of 1 ms | 6 ms |
| Four million empty jobs | 0.3 ms |
