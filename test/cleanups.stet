// Checks that a record's cleanup ends before the next job on its key begins. A cleanup can't wait,
// so only on real threads can another worker come while one is running.

import cores
import keyorder { Executor }
import tasks

const cleanup_time = 50ms

unique type Export { name: Char } cleanup clean_up(name)

locked port Exports = Executor<Int, Export>

// When each job ran. A record's cleanup can't use a locked port, so it shows only as a delay.
locked port Diary = Starts { add, all }
type Starts { starts: List<(Char, MonotonicTime)> = [] }

fn Starts.add(edit self, name: Char, now: MonotonicTime) { @starts.push((name, now)) }

fn Starts.all(self) -> List<(Char, MonotonicTime)> { @starts }

fn clean_up(name: Char) {
  if name != 'A' { return }
  ends = Clock.monotonic() + cleanup_time
  while Clock.monotonic() < ends {}
}

fn check_order(is_followed: Bool, is_batched: Bool) {
  with Exports = keyorder.new<Int, Export>(1, is_batched), Diary = Starts {} {
    if is_followed {
      keyorder.follow(Exports, [1], Export { name: 'A' }, _ => {})
    } else {
      keyorder.submit(Exports, [1], Export { name: 'A' })
    }

    keyorder.submit(Exports, [1], Export { name: 'B' })
    keyorder.close(Exports)
    cores.each(2, thread => {
      _ = tasks.sleep(10ms * thread)
      keyorder.work(Exports, (edit job) => {
        Diary.add(job.name, Clock.monotonic())
        :done
      })
    })

    [('A', first), ('B', second)] = Diary.all() else panic("the jobs didn't run once, in order")
    Console.print("followed {is_followed}, batched {is_batched}: B began after {second - first}")
    if second - first < cleanup_time { panic("a key passed on before the cleanup had ended") }
  }
}

fn main() {
  for is_followed in [false, true] {
    for is_batched in [true, false] { check_order(is_followed, is_batched) }
  }
}
