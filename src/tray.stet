// Where a worker keeps its batch of turns, so that it needs the board's lock only once a batch.
//
// A tray has a lock of its own, which is cheap because others seldom want it. But they can reach
// it, so a slow job can't strand the turns behind it, or the keys of the turns that are already
// finished. Just the jobs of one turn are taken out, into its desk's `hand`, last first.

import ./schedule { Pause, Report }
import ./tokens { Token }
import ./turns { PlainTurn, Turn, Turns, block_size }

// How a turn ended. `paused` holds the end of the pause.
pub type Ending = finished | paused(MonotonicTime) | canceled

pub type Tray<K: Owned, J: Owned> {
  // The turns that haven't begun.
  waiting: Turns<K, J> = Turns.new(),
  // The keys of the latest finished turns, and then those of the running one.
  keys: List<K> = [],
  running_key_count: Int = 0,
  running_job_count: Int = 0,
  running_ticket: Int = 0,
  report: Report<K, J> = Report {},
  // How many batches the other workers have finished since this one was dealt.
  times_passed: Int = 0,
}

pub spec fn Tray.is_sound(self) -> Bool {
  @waiting.is_sound() and @report.is_sound() and 0 <= @running_key_count <= @keys.size
}

// It has no turn, running or waiting.
pub spec fn Tray.is_idle(self) -> Bool { @waiting.size == 0 and @running_key_count == 0 }

spec fn Tray.finished_key_count(self) -> Int {
  (@keys.size - @running_key_count).clamp(0, @keys.size)
}

// What's left of the running turn, whose jobs are in `hand`.
pub spec fn Tray.running(self, hand: [J]) -> PlainTurn<K, J> {
  PlainTurn { keys: @keys[@finished_key_count()..], jobs: hand.reversed() }
}

// Leaves out the running turn.
pub spec fn Tray.count(self, token: Token<K, J>) -> Int {
  token.in_turns(@waiting.items())
    + token.in_keys(@keys[..@finished_key_count()])
    + @report.count(token)
}

// The running turn, and those of its jobs that are done.
pub spec fn Tray.count_running(self, hand: [J], token: Token<K, J>) -> Int {
  token.in_turns([@running(hand)]) + token.in_done(@running_job_count - hand.size)
}

pub fn Tray.new() -> Tray<K, J> {
  claim result.is_sound() and result.is_idle()
  claim every token: Token<K, J> { result.count(token) == 0 }

  Tray {}
}

// Takes a batch, and begins its first turn before any other worker can take that away.
pub fn Tray.fill(edit self, take batch: Turns<K, J>, edit hand: List<J>) {
  require batch.size > 0
  claim if (old self).is_sound() and (old self).is_idle() and (old batch).is_sound() {
    @is_sound()
      and @running(hand) == (old batch).items()[0]
      and @waiting.items() == (old batch).items()[1..]
      and every token: Token<K, J> {
        @count(token) + @count_running(hand, token)
          == (old self).count(token) + token.in_turns((old batch).items())
      }
  }

  @waiting = batch
  @times_passed = 0
  @begin_turn(edit hand)
}

// Ends the running turn, whose unfinished jobs are in `hand`, and begins the next. Returns false if
// the batch is over.
pub inline fn Tray.next(edit self, ending: Ending, edit hand: List<J>) -> Bool {
  spec was = (old self).running(old hand)

  // The keys are given back only if the turn has finished. Otherwise it keeps them, with its jobs.
  claim if (old self).is_sound() and (old self).count_running(old hand, :done) >= 0 {
    @is_sound() and every token: Token<K, J> {
      ended = if ending is :finished { token.in_keys(was.keys) } else { token.in_turns([was]) }
      @count(token) + (if result { @count_running(hand, token) } else { 0 })
        == (old self).count(token) + ended + token.in_done(old @running_job_count - old hand.size)
    }
  }

  claim if result { @count_running(hand, :done) == 0 }
  claim result == (old @waiting.size != 0 and ending is not :canceled)
  claim if not result {
    @running_key_count == 0 and (ending is :finished or hand.is_empty())
  }

  claim if (old self).is_sound() and result { @running(hand) == (old @waiting).items()[0] }

  @report.ended_count += @running_job_count - hand.size
  if ending is not :finished { @interrupt_turn(ending, edit hand) }
  @running_key_count = 0
  if @waiting.size == 0 or ending is :canceled { return false }
  @begin_turn(edit hand)
  true
}

inline fn Tray.begin_turn(edit self, edit hand: List<J>) {
  claim @running_job_count == hand.size
  claim if (old self).is_sound() and old @running_key_count == 0 {
    @is_sound()
      and @running(hand) == (old @waiting).items()[0]
      and @waiting.items() == (old @waiting).items()[1..]
      and every token: Token<K, J> {
        @count(token) + @count_running(hand, token) == (old self).count(token)
      }
  }

  if @keys.size >= block_size {
    @report.finished_keys.push(@keys.take())
    @keys.reserve_exact(block_size + 1)
  }

  finished_count = @keys.size
  @running_ticket = @waiting.ticket
  @waiting.pop(edit @keys, edit hand)
  @running_key_count = @keys.size - finished_count
  @running_job_count = hand.size
}

fn Tray.interrupt_turn(edit self, ending: Ending, edit hand: List<J>) {
  claim hand.is_empty()
  claim if (old self).is_sound() {
    @report.is_sound()
      and @keys == (old @keys)[..(old self).finished_key_count()]
      and every token: Token<K, J> {
        @report.count(token)
          == (old @report).count(token) + token.in_turns([(old self).running(old hand)])
      }
  }

  turn = Turn { keys: @take_running_keys(), jobs: hand.split_off(0) }
  if ending is :paused(ends) { return @report.pauses.push(Pause { ends, turn }) }
  var rest = Turns<K, J>.new(@running_ticket)
  rest.push(turn)
  @report.unfinished.push(rest)
}

fn Tray.take_running_keys(edit self) -> List<K> { @keys.split_off(@keys.size - @running_key_count) }

// Moves everything but the running turn into a report.
pub fn Tray.empty(edit self, edit report: Report<K, J>) {
  claim if (old self).is_sound() and (old report).is_sound() {
    @is_sound()
      and report.is_sound()
      and @running([]) == (old self).running([])
      and every token: Token<K, J> {
        @count(token) == 0
          and report.count(token) == (old report).count(token) + (old self).count(token)
      }
  }

  claim @waiting.size == 0

  // A list that's handed over takes its room with it, which may be that of a job with many keys.
  if @keys.size > @running_key_count or @keys.is_empty() {
    running_keys = @take_running_keys()
    finished_keys = replace(edit @keys, running_keys)
    if not finished_keys.is_empty() { @report.finished_keys.push(finished_keys) }
  }

  waiting = replace(edit @waiting, Turns.new())
  if waiting.size > 0 { @report.unfinished.push(waiting) }
  report.add(replace(edit @report, Report {}))
}

// Notes that another worker has finished a batch, and empties the tray once that has happened
// `patience` times. Without this, a worker that a busy key never leaves idle would never help.
pub fn Tray.pass(edit self, patience: Int, edit report: Report<K, J>) {
  claim if (old self).is_sound() and (old report).is_sound() {
    @is_sound()
      and report.is_sound()
      and @running([]) == (old self).running([])
      and every token: Token<K, J> {
        @count(token) + report.count(token) == (old self).count(token) + (old report).count(token)
      }
  }

  claim if old @times_passed + 1 >= patience { @waiting.size == 0 }

  @times_passed += 1
  if @times_passed >= patience { @empty(edit report) }
}
