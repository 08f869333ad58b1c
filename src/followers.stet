// Knows who is following each job, and keeps a job's fate until its follower takes it.
//
// A follower that a panic or a limit stops can't say that it has gone. That's found out when its
// job ends, or by a search of the fates if the job had already ended.

import tasks
import ../keyorder { Fate }
import ./end_watch { EndWatch }
import ./followed { JobId }
import ./lean_map { LeanMap }

// Each follower waits on a Notify of its own. No two are equal, even in different executors.
pub data Follower { job: JobId, has_fate: tasks.Notify }

// `unknown` means that the fate has been taken, or that the job is another executor's.
pub type News<J: Owned> = unsettled | settled(Fate<J>) | unknown

type Watched { follower: Follower, watch: EndWatch }
type Settled<J: Owned> { watched: Watched, fate: Fate<J> }

pub type Followers<J: Owned> {
  unsettled: LeanMap<JobId, Watched> = LeanMap.new(),
  settled: LeanMap<JobId, Settled<J>> = LeanMap.new(),
  // The fates of followers that were stopped, which a worker has yet to drop.
  unwanted: LeanMap<JobId, Fate<J>> = LeanMap.new(),
}

pub fn Followers.new() -> Followers<J> { Followers {} }

// Makes the caller a job's follower. If it's stopped, `has_news` is woken.
pub fn Followers.add(edit self, job: JobId, has_news: tasks.Notify) -> Follower uses tasks {
  follower = Follower { job, has_fate: tasks.Notify.new() }
  @unsettled.entries[job] = Watched { follower, watch: EndWatch.new(has_news) }
  follower
}

pub fn Followers.is_unsettled(self, follower: Follower) -> Bool {
  @unsettled.entries.get(follower.job)?.follower == follower
}

// Call this when a job ends, since no search looks at the followers of unfinished jobs.
pub fn Followers.forget_if_stopped(edit self, job: JobId) uses tasks {
  if @unsettled.entries.get(job) is some(watched) and watched.watch.has_ended() { @forget(job) }
}

// Asks about a job whose fate has yet to be settled.
pub fn Followers.has_follower(self, job: JobId) -> Bool { @unsettled.entries.has(job) }

fn Followers.forget(edit self, job: JobId) uses tasks {
  watched = @unsettled.remove(job) else panic("the follower was just seen")
  watched.watch.cancel()
}

// Keeps a job's fate, and wakes its follower.
pub fn Followers.settle(edit self, job: JobId, take fate: Fate<J>) uses tasks {
  watched = @unsettled.remove(job) else panic("a fate is settled once, for a follower")
  @settled.entries[job] = Settled { watched, fate }
  watched.follower.has_fate.wake_all()
}

// A follower that's given its fate is forgotten.
pub fn Followers.take_news(edit self, follower: Follower) -> News<J> uses tasks {
  if @is_unsettled(follower) { return :unsettled }
  if @settled.entries.get(follower.job)?.watched.follower != follower { return :unknown }
  :settled(@take_fate(follower.job))
}

fn Followers.take_fate(edit self, job: JobId) -> Fate<J> uses tasks {
  Settled { watched, fate } = @settled.remove(job) else panic("the fate was just seen")
  watched.watch.cancel()
  fate
}

// Forgets a follower, and returns any fate that it hasn't taken.
pub fn Followers.remove(edit self, follower: Follower) -> News<J> uses tasks {
  if @is_unsettled(follower) { @forget(follower.job) }
  @take_news(follower)
}

pub fn Followers.find_stopped(edit self) uses tasks {
  jobs = @settled.entries.filter_map((job, settled) => {
    if settled.watched.watch.has_ended() { job } else { none }
  })

  for job in jobs {
    fate = @take_fate(job)
    @unwanted.entries[job] = fate
  }
}

pub fn Followers.has_unwanted(self) -> Bool { not @unwanted.entries.is_empty() }

pub fn Followers.take_unwanted(edit self) -> Fate<J>? {
  if not @has_unwanted() { return none }
  @unwanted.remove(@unwanted.entries.key_at(0))
}
