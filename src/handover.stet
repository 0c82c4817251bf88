// Follows a handover from one look at the server to the next, and decides how it ended.
import ./history { History, only_grew_after }
import ./processes { Look, ProcessId, Ticks, tick }

// A worker that's found dead any longer than this after its trial may well have outlived it.
const time_to_find_a_death = 500ms / tick

pub type Count = Int where it >= 1, "has to be at least 1"

pub data Goal {
  workers: Count,      // how many new workers have to outlive the trial
  max_workers: Count,  // any more, and some may have been replaced by a reload that we can't see
  trial: Ticks,
  max_deaths: Count,  // at this many deaths within the trial, there's no point in waiting
}

// A generation is crowded if all that's wrong with it is that it has more workers than allowed.
pub type Verdict = complete | stalled | dying | incomplete | crowded

// The history lost a reload, gained one in the past or judged one again, which would change
// workers' generations or their times.
pub data HistoryRewritten {}

// The handover is always to the newest generation. If another reload overlaps ours, our workers
// become old too, and mustn't vouch for the ones that replace them.
pub type Handover {
  pub readonly history: History,
  pub readonly look: Look,
  pub readonly deaths: Size = 0,  // of the newest generation's workers, within their trial
  // At least this many more children came and went between two looks. They may not be workers.
  pub readonly unseen_deaths: Size = 0,
}

pub fn Handover.new(take history: History, take look: Look) -> Handover {
  Handover { history, look }
}

// Both times were rounded down to a tick, so an equal age could be just short of the trial.
pub fn has_outlived(worker: ProcessId, trial: Ticks, at: Ticks) -> Bool {
  at - worker.started > trial
}

// Returns whether the newest reload has a worker that's running past the trial.
pub fn has_taken(history: History, look: Look, trial: Ticks) -> Bool {
  claim result == has_any_survivor(history, look, trial)

  look.children.any((child, state) => {
    state == :working and not history.is_old(child.started) and has_outlived(child, trial, look.at)
  })
}

pub fn Handover.old_workers(self) -> List<ProcessId> {
  claim every child: ProcessId {
    result.has(child) == (@look.has_worker(child) and @history.is_old(child.started))
  }

  @look.workers().filter(worker => @history.is_old(worker.started))
}

// Includes those that are stopped.
pub fn Handover.new_workers(self) -> List<ProcessId> {
  claim result.size == newcomer_count(self)

  @look.children.keys().filter(child => {
    @look.has_live_worker(child) and not @history.is_old(child.started)
  })
}

pub fn Handover.running(self) -> Size {
  claim result == running_count(self)

  @look.children.keys().count(child => {
    @look.is_working(child) and not @history.is_old(child.started)
  })
}

pub fn Handover.survivors(self, trial: Ticks) -> Size {
  claim result == survivor_count(self, trial)

  @look.children.keys().count(child => {
    @look.is_working(child)
      and not @history.is_old(child.started)
      and has_outlived(child, trial, @look.at)
  })
}

pub fn Handover.has_drained(self) -> Bool {
  claim result == no_old_worker_is_left(self)

  not @look.children.any((child, state) => {
    state is :working | :stopped | :exiting | :renamed and @history.is_old(child.started)
  })
}

// Returns whether the new workers meet the goal, so that only old ones can prevent success.
pub fn Handover.can_spare_old_workers(self, goal: Goal) -> Bool {
  claim result == (has_enough_survivors(self, goal) and fits(self, goal))

  @survivors(goal.trial) >= goal.workers and @new_workers().size <= goal.max_workers
}

// Returns how the same generation stands at a later look, but without the deaths since this one.
pub fn Handover.as_of(self, take look: Look) -> Handover { Handover { ..self, look } }

// Moves on to a later look, and to the history as it was after that look.
pub fn Handover.observe(edit self, take look: Look, take history: History, trial: Ticks) {
  // No worker that has been seen changes its generation.
  claim every worker, _ in old @look.children {
    @history.generation_of(worker.started) == (old @history).generation_of(worker.started)
  }

  claim if succeeds { identical(@look, old look) and @history == old history }

  // An overlapping reload is never refused.
  claim succeeds == only_grew_after(old history, old @history, old @look.at)

  // Each generation starts without deaths, and gains just those since the last look.
  claim if succeeds {
    carried = if @history.reloads.size == old @history.reloads.size { old @deaths } else { 0 }
    @deaths == carried + death_count(old @look, @look, @history, trial)
  }

  // After a long gap, a child that was never seen may have outlived its trial.
  claim if succeeds and not is_found_in_time(old @look.at, @look, trial) {
    @unseen_deaths <= old @unseen_deaths + first_seen_dead(old @look, @look, @history, trial)
  }

  if not history.continues(@history, @look.at) { fail HistoryRewritten {} }
  if history.newest_generation() > @history.newest_generation() {
    @deaths = 0
    @unseen_deaths = 0
  }

  @history = history
  @deaths += @deaths_by(look, trial)
  if look.may_have_helpers { @unseen_deaths += @dead_on_arrival(look, trial) }
  if has_unseen_death(@look, look, trial) { @unseen_deaths += 1 }
  @look = look
}

// Returns whether a worker that this look found dead can be taken to have died within its trial.
fn is_soon_enough(started: Ticks, look: Look, trial: Ticks) -> Bool {
  look.ended - started - trial <= time_to_find_a_death
}

// A worker that crashes as it starts may never be seen. But if the master has reaped somebody, and
// everybody that we knew of is still there, then there was such a child. It may have started
// as early as the earlier look.
fn has_unseen_death(earlier: Look, later: Look, trial: Ticks) -> Bool {
  later.reaped_before != earlier.reaped_after
    and is_soon_enough(earlier.at, later, trial)
    and earlier.children.all((child, _) => later.children.has(child))
}

// Counts the new workers that are dead by `later`, and were never seen to outlive the trial. A
// helper looks like a worker until it has set its command line, and hasn't died when it does.
fn Handover.deaths_by(self, later: Look, trial: Ticks) -> Size {
  claim result == death_count(@look, later, @history, trial)

  lost = @new_workers().count(worker => {
    later.children.get(worker) is none | some(:exiting | :exited)
      and not has_outlived(worker, trial, @look.at)
      and is_soon_enough(worker.started, later, trial)
  })

  // A dead child has no command line, so it can't be told from a helper.
  if later.may_have_helpers { lost } else { lost + @dead_on_arrival(later, trial) }
}

fn Handover.dead_on_arrival(self, later: Look, trial: Ticks) -> Size {
  claim result == first_seen_dead(@look, later, @history, trial)

  later.children.count((child, state) => {
    state is :exiting | :exited
      and not @look.children.has(child)
      and not @history.is_old(child.started)
      and is_soon_enough(child.started, later, trial)
  })
}

// Returns none while it's too early to say.
pub fn Handover.verdict(self, goal: Goal, is_out_of_time: Bool) -> Verdict? {
  // Each of these is exact, so in every other case it's :incomplete.
  claim (result == :complete)
    == (no_old_worker_is_left(self) and has_enough_survivors(self, goal) and fits(self, goal))

  // The wait only ends early for as many deaths as the user allows.
  claim (result == :dying)
    == (not has_enough_survivors(self, goal)
      and (@deaths >= goal.max_deaths or (is_out_of_time and @deaths + @unseen_deaths >= 2)))

  claim (result is none) == (not is_out_of_time and result != :complete and result != :dying)
  claim (result == :crowded)
    == (is_out_of_time
      and no_old_worker_is_left(self)
      and has_enough_survivors(self, goal)
      and not fits(self, goal))

  // Old workers aren't blamed unless there are enough new ones to replace them.
  claim (result == :stalled)
    == (is_out_of_time
      and result != :dying
      and not no_old_worker_is_left(self)
      and running_count(self) >= goal.workers)

  has_drained = @has_drained()
  has_passed_trial = @survivors(goal.trial) >= goal.workers
  if has_drained and has_passed_trial {
    if @new_workers().size <= goal.max_workers { return :complete }
    return if is_out_of_time { :crowded } else { none }
  }

  if not has_passed_trial and @deaths >= goal.max_deaths { return :dying }
  if not is_out_of_time { return none }

  // One death is bad luck, and a second is a pattern. Unseen ones only count now, because a healthy
  // master may run a few brief commands before it starts its workers.
  if not has_passed_trial and @deaths + @unseen_deaths >= 2 { return :dying }

  // If the master never started a new generation, its old workers aren't draining at all.
  has_new_generation = has_passed_trial or @running() >= goal.workers
  if not has_drained and has_new_generation { :stalled } else { :incomplete }
}

// The rest define the terms in the claims. They use none of the code above, so that one slip can't
// change both. The first three are the conditions of success.
pub spec fn no_old_worker_is_left(handover: Handover) -> Bool {
  every child, state in handover.look.children {
    state is :helping | :exited or every sent in handover.history.reloads { sent <= child.started }
  }
}

pub spec fn has_enough_survivors(handover: Handover, goal: Goal) -> Bool {
  survivor_count(handover, goal.trial) >= goal.workers
}

pub spec fn fits(handover: Handover, goal: Goal) -> Bool {
  newcomer_count(handover) <= goal.max_workers
}

// A survivor is a new worker that's running past its trial.
pub spec fn survivor_count(handover: Handover, trial: Int) -> Int {
  handover.look.children.keys().count(child => {
    handover.look.children.get(child) == :working
      and handover.history.reloads.all(sent => sent <= child.started)
      and child.started + trial < handover.look.at
  })
}

pub spec fn has_any_survivor(history: History, look: Look, trial: Int) -> Bool {
  any child, state in look.children {
    state == :working and is_newest(child, history) and child.started + trial < look.at
  }
}

pub spec fn running_count(handover: Handover) -> Int {
  handover.look.children.keys().count(child => {
    handover.look.children.get(child) == :working and is_newest(child, handover.history)
  })
}

pub spec fn newcomer_count(handover: Handover) -> Int {
  handover.look.children.keys().count(child => {
    handover.look.children.get(child) is some(:working | :stopped)
      and is_newest(child, handover.history)
  })
}

// A death is a new worker that was last seen within its trial, or that's first seen dead where
// there are no helpers. Either has to be found in time.
pub spec fn death_count(earlier: Look, later: Look, history: History, trial: Int) -> Int {
  last_seen_on_trial = earlier.children.keys().count(child => {
    earlier.children.get(child) is some(:working | :stopped)
      and is_newest(child, history)
      and earlier.at <= child.started + trial
      and (later.children.get(child) else :exited) is :exiting | :exited
      and is_found_in_time(child.started, later, trial)
  })

  last_seen_on_trial
    + if later.may_have_helpers { 0 } else { first_seen_dead(earlier, later, history, trial) }
}

pub spec fn first_seen_dead(earlier: Look, later: Look, history: History, trial: Int) -> Int {
  later.children.count((child, state) => {
    state is :exiting | :exited
      and is_newest(child, history)
      and not earlier.children.has(child)
      and is_found_in_time(child.started, later, trial)
  })
}

// That's no later than half a second, or 50 ticks, after its trial would have ended.
pub spec fn is_found_in_time(started: Int, look: Look, trial: Int) -> Bool {
  look.ended <= started + trial + 50
}

pub spec fn is_newest(child: ProcessId, history: History) -> Bool {
  history.reloads.all(sent => sent <= child.started)
}
