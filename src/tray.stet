// Where a worker keeps its batch of turns, so that it needs the board's lock only once a batch.
//
// A tray has a lock of its own, which is cheap because others seldom want it. But they can reach
// it, so a slow job can't strand the turns behind it, or the keys of the turns that are already
// finished.

import ./board { Report }
import ./schedule { Turn }

pub type Tray<K: Key + Copy + Owned, J: Owned> {
  // The turns that haven't begun, last first.
  waiting: List<Turn<K, J>>,
  reports: List<Report<K, J>>,
  // How many batches the other workers have finished since this one was dealt.
  times_passed: Int,
}

// `waiting` is last first.
pub fn Tray.of(take waiting: List<Turn<K, J>>) -> Tray<K, J> {
  Tray { waiting, reports: [], times_passed: 0 }
}

// Keeps the report on one turn, and returns the next turn.
pub fn Tray.next(edit self, take report: Report<K, J>) -> Turn<K, J>? {
  @reports.push(report)
  @waiting.pop()
}

// Returns a report on every turn in the tray. The unfinished ones come last first, since the
// schedule can then put each at the front without a search.
pub fn Tray.empty(edit self) -> List<Report<K, J>> {
  var reports = replace(edit @reports, [])
  waiting = replace(edit @waiting, [])
  for turn in take waiting { reports.push(:unfinished(turn)) }
  reports
}

// Notes that another worker has finished a batch, and empties the tray once that has happened
// `patience` times. Without this, a worker that a busy key never leaves idle would never help.
pub fn Tray.pass(edit self, patience: Int) -> List<Report<K, J>> {
  @times_passed += 1
  if @times_passed >= patience { @empty() } else { [] }
}
