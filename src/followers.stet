// Knows who is following each job, and keeps a job's fate until its follower takes it.

import tasks
import ../keyorder { Fate }
import ./followed { JobId }
import ./lean_map { LeanMap }

// Each follower waits on a Notify of its own. No two are equal, even in different executors.
pub data Follower { job: JobId, has_fate: tasks.Notify }

// `unknown` means that the fate has been taken, or that the job is another executor's.
pub type News<J: Owned> = unsettled | settled(Fate<J>) | unknown

type Settled<J: Owned> { follower: Follower, fate: Fate<J> }

pub type Followers<J: Owned> {
  unsettled: LeanMap<JobId, Follower> = LeanMap.new(),
  settled: LeanMap<JobId, Settled<J>> = LeanMap.new(),
}

pub fn Followers.new() -> Followers<J> { Followers {} }

pub fn Followers.add(edit self, job: JobId) -> Follower uses tasks {
  follower = Follower { job, has_fate: tasks.Notify.new() }
  @unsettled.entries[job] = follower
  follower
}

pub fn Followers.is_unsettled(self, follower: Follower) -> Bool {
  @unsettled.entries.get(follower.job) == follower
}

// Returns false if the job's follower has gone.
pub fn Followers.is_followed(self, job: JobId) -> Bool { @unsettled.entries.has(job) }

// Keeps a job's fate, and wakes its follower.
pub fn Followers.settle(edit self, job: JobId, take fate: Fate<J>) uses tasks {
  follower = @unsettled.remove(job) else panic("a fate is settled once, for a follower")
  @settled.entries[job] = Settled { follower, fate }
  follower.has_fate.wake_all()
}

// A follower that's given its fate is forgotten.
pub fn Followers.take_news(edit self, follower: Follower) -> News<J> {
  if @is_unsettled(follower) { return :unsettled }
  if @settled.entries.get(follower.job)?.follower != follower { return :unknown }
  Settled { fate, .. } = @settled.remove(follower.job) else panic("the fate was just seen")
  :settled(fate)
}

// Forgets a follower, and returns any fate that it hasn't taken.
pub fn Followers.remove(edit self, follower: Follower) -> News<J> {
  if @is_unsettled(follower) { _ = @unsettled.remove(follower.job) }
  @take_news(follower)
}
