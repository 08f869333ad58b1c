// The board's calls for followed jobs. Those that change the chains leave no step pending.
//
// A record that nobody wants is returned and not dropped, so that its cleanup runs outside the
// lock.

part of board

pub fn Board.follow(edit self, keys: [K], take job: J, is_urgent: Bool = false) -> Follower
    fails Refused<J> uses tasks {
  claim fails == (old @is_closing and old @schedule.unfinished_count == 0)
  claim @schedule.unfinished_count == old @schedule.unfinished_count + Int(succeeds)

  if @is_closed() { fail Refused { job } }
  @schedule.catch_up()
  id = @schedule.follow(keys, job, is_urgent)
  @catch_up_and_wake()
  @followers.add(id, @has_news)
}

// An urgent job whose pause ended before `now` became ready first, so it goes ahead of this one.
pub fn Board.follow_urgent(edit self, keys: [K], take job: J, now: MonotonicTime) -> Follower
    fails Refused<J> uses tasks {
  claim fails == (old @is_closing and old @schedule.unfinished_count == 0)
  claim @schedule.unfinished_count == old @schedule.unfinished_count + Int(succeeds)

  @resume(now)
  @schedule.catch_up()
  ready_count = @schedule.urgent_ready_count()
  follower = @follow(keys, job, is_urgent: true)
  if @schedule.urgent_ready_count() == ready_count { @recalls.note_waiter() }
  follower
}

// Returns whether the caller should send a recall.
pub fn Board.withdraw(edit self, follower: Follower) -> Bool uses tasks {
  if @followers.is_unsettled(follower) {
    @schedule.catch_up()
    if @schedule.withdraw(follower.job) is some(job) {
      @followers.settle(follower.job, :withdrawn(job))
    }

    @catch_up_and_wake()
  }

  recalls.is_needed_from_outside(@schedule)
}

pub fn Board.take_news(edit self, follower: Follower) -> News<J> uses tasks {
  @followers.take_news(follower)
}

pub fn Board.stop_following(edit self, follower: Follower) -> News<J> uses tasks {
  @followers.remove(follower)
}

// Returns none if another worker has taken the job since this one was told to run it.
pub fn Board.lend_followed(edit self, worker: WorkerId) -> J? uses tasks {
  if not @schedule.is_followed_next() { return none }
  job = @schedule.lend_followed(worker)
  @wake_if_work_is_left()
  job
}

// Returns a stopped follower's fate, for a worker to drop.
pub fn Board.take_unwanted(edit self) -> Fate<J>? uses tasks {
  @wake_if_work_is_left()
  @followers.take_unwanted()
}

// Takes back a followed job from its handler, which asked for a retry at `retry_at` if that's
// given. If the job has ended and its follower has gone, its fate is returned. The worker then
// drops that, and calls `finish_followed`.
pub fn Board.end_attempt(
  edit self,
  worker: WorkerId,
  take job: J,
  retry_at: MonotonicTime?,
  now: MonotonicTime,
) -> Fate<J>? uses tasks {
  id = @schedule.followed_job_of(worker) else panic("the worker has a followed job")
  if retry_at is some(ends) and @schedule.may_retry_followed(worker) {
    alarm = @schedule.next_pause_end()
    @schedule.pause_followed(worker, job, ends)
    @wake_if_pause_ends_before(alarm)
    return none
  }

  fate: Fate<J> = if retry_at is none { :done(job) } else { :withdrawn(job) }
  @followers.forget_if_stopped(id)
  if not @followers.has_follower(id) { return fate }
  @followers.settle(id, fate)
  @finish_followed(worker, now)
  none
}

pub fn Board.finish_followed(edit self, worker: WorkerId, now: MonotonicTime) uses tasks {
  @resume(now)
  @schedule.finish_followed(worker)
  @catch_up_and_wake()
}

// Gives up any followed job that a stopped worker had. The caller has to take the step that it
// leaves.
fn Board.abandon_followed(edit self, worker: WorkerId) uses tasks {
  id = @schedule.followed_job_of(worker) else return
  @schedule.abandon_followed(worker)
  @followers.forget_if_stopped(id)
  if @followers.has_follower(id) { @followers.settle(id, :abandoned) }
  @end_reached_waits()
}

// Takes the pending steps, and wakes the workers and the waiting callers that can then go on.
fn Board.catch_up_and_wake(edit self) uses tasks {
  @schedule.catch_up()
  if @schedule.ready_count() > 0 or @is_closed() { @wake_workers() }
  @end_reached_waits()
}
