// Starts workers again after their stops, and records what they got done. This isn't a .tests file,
// since the scripts in test/ use it too.

import tasks

// The jobs that finished, in order, and how many workers were stopped.
pub locked port Runs = RunLog { finish, finished, note_stop, stop_count }
pub type RunLog { ids: List<Int> = [], stops: Int = 0 }

pub fn RunLog.new() -> RunLog { RunLog {} }

pub fn RunLog.finish(edit self, id: Int) { @ids.push(id) }

pub fn RunLog.finished(self) -> List<Int> { @ids }

pub fn RunLog.note_stop(edit self) { @stops += 1 }

pub fn RunLog.stop_count(self) -> Int { @stops }

// Calls `work` in a unit of its own. Returns false if that was stopped.
pub fn try_working(limits: tasks.Limits, work: concurrent fn() fails tasks.CancelReason) -> Bool {
  tasks.isolated(limits, f: work) catch tasks.StopReport(_) {
    Runs.note_stop()
    return false
  }

  true
}

// Calls `work` again after each stop, until it returns.
pub fn keep_working(
  limits: tasks.Limits = tasks.Limits {},
  restart_delay: Duration = 0s,
  work: concurrent fn() fails tasks.CancelReason,
) {
  while not try_working(limits, work) {
    if restart_delay > 0s { _ = tasks.sleep(restart_delay) }
  }
}

// Keys of 100 bytes, which no other job has.
pub fn own_keys(id: Int, count: Int) -> List<Text> {
  List.filled_by(count, index => "{id}.{index}".pad_end(100))
}
