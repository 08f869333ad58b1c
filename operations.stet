// The operations of an Executor's port, each of which runs under its lock.

part of keyorder

internal fn Executor.submit(edit self, keys: [K], take job: J) fails Closed uses tasks {
  @board.submit(keys, job)
}

internal fn Executor.close(edit self) uses tasks { @board.close() }

internal fn Executor.unfinished_count(self) -> Int { @board.schedule.unfinished_count }

internal fn Executor.active_key_count(self) -> Int { @board.schedule.active_key_count() }

internal fn Executor.news(self) -> tasks.Notify { @board.has_news }

internal fn Executor.exchange(
  edit self,
  take report: Report<K, J>?,
  now: MonotonicTime,
) -> Order<K, J> uses tasks {
  @board.exchange(report, now)
}

internal fn Executor.give_back(edit self, take report: Report<K, J>, now: MonotonicTime)
    uses tasks {
  @board.give_back(report, now)
}

internal fn Executor.backlog_news(self) -> tasks.Notify { @board.backlog_fell }

internal fn Executor.check_backlog(edit self, at_most: Size) -> Bool {
  @board.check_backlog(at_most)
}
