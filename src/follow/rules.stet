// Defines the terms in run's claims. Most are about the calls that a run has made so far.
part of follow

// ---- Verdicts

spec fn is_last_verdict(verdict: Verdict, goal: Goal) -> Bool {
  last Handover.verdict(_, used, _) returned some(reached) and reached == verdict and used == goal
}

// That's either just as it was found, or with the evicted workers marked.
spec fn is_latest_look(look: Look) -> Bool {
  last procfs.look returned some(found)
    and (identical(look, found)
      or (last Look.with_renamed(given, _) returned marked
        and identical(given, found)
        and identical(look, marked)))
}

// A history from before the look could miss a reload, whose old workers would then pass for new.
spec fn was_read_after_the_look(history: History) -> Bool {
  (after procfs.look returned _ { Server.history returned _ })
    and last Server.history returned latest
    and history == latest
}

// The timeout runs from the first look, or from any later reload.
spec fn deadline(began: Int, reloads: [Ticks], timeout: Int) -> Int {
  max(began, reloads.max() else began) + timeout
}

spec fn evicted_are_gone() -> Bool {
  last procfs.look returned some(look)
    and every Evictions.send(_, worker, _, _) returned answer {
      answer != :done or look.children.get(worker) is none | some(:exited)
    }
}

// The master was found running after the last count.
spec fn is_still_running(master: ProcessId) -> Bool {
  procfs.was_found_running(master)
    and after take_census returned _ { procfs.live_thread returned _ }
}

// ---- Signals to workers. `judged` is the handover that was last asked for a verdict.

spec fn is_due_now(worker: ProcessId, judged: Handover, plan: Plan) -> Bool {
  plan.eviction is some(policy)
    and (is_due_by_time(worker, judged, policy)
      or (policy.evicts_idle and was_just_found_idle(worker)))
}

// No request is cut off on the strength of an old count, or one that was made for others.
spec fn was_just_found_idle(worker: ProcessId) -> Bool {
  (after look_at returned _ { take_census returned _ })
    and last take_census(_, _, counted) returned census
    and counted == [worker]
    and is_idle(worker, census)
}

// The record was read again after the worker's count, and hadn't changed.
spec fn is_record_unchanged(judged: Handover) -> Bool {
  last Server.history returned latest
    and latest == judged.history
    and after take_census returned _ { Server.history returned _ }
}

// The very last look found that the old workers can be spared, and began under a second ago. Times
// are rounded down to a tick, so 100 ticks could be over a second.
spec fn was_just_confirmed(judged: Handover, goal: Goal) -> Bool {
  last Handover.can_spare_old_workers(seen, used) returned true
    and used == goal
    and seen.history.reloads == judged.history.reloads
    and last procfs.now returned now
    and now - seen.look.at < 100
}

spec fn has_time_left(judged: Handover, timeout: Int) -> Bool {
  last begin(_, _, first) returned _
    and last procfs.now returned now
    and now < deadline(first.at, judged.history.reloads, timeout)
}

spec fn has_judged_each_regular_look() -> Bool {
  after look_at returned _ { Handover.verdict returned _ }
}

spec fn has_checked_the_goal_since_looking() -> Bool {
  after procfs.look returned _ { Handover.can_spare_old_workers returned _ }
}

// Nothing that could hold the run up has come since the last reading of the clock.
spec fn has_just_read_the_clock() -> Bool {
  (after procfs.read_if_present returned _ { procfs.now returned _ })
    and (after io.lock returned _ { procfs.now returned _ })
    and after print_progress returned _ { procfs.now returned _ }
}

spec fn has_just_checked_for_interruption() -> Bool {
  after procfs.is_live_worker returned _ { Catcher.stop_if_interrupted returned _ }
}

spec fn was_never_sent(worker: ProcessId, signal: SignalKind) -> Bool {
  every Evictions.send(_, other, sent, _) returned answer {
    answer != :done or other != worker or sent != signal
  }
}

// ---- What a run remembers

spec fn records_all(evictions: Evictions) -> Bool {
  every Evictions.send(_, worker, signal, _) returned answer {
    answer != :done or (evictions.terminated.has(worker) and has_sent(evictions, worker, signal))
  }
}

spec fn records_only(worker: ProcessId, evictions: Evictions, earlier: Evictions) -> Bool {
  records_all(evictions)
    and has_kept(evictions, earlier)
    and every other, _ in evictions.terminated { other == worker or earlier.terminated.has(other) }
}

spec fn are_all_old(evictions: Evictions, handover: Handover) -> Bool {
  every worker, _ in evictions.terminated {
    any sent in handover.history.reloads { worker.started < sent }
  }
}

spec fn remembers_all(shared: SharedSockets) -> Bool {
  every SharedSockets.remember(_, inodes) returned _ {
    every socket in inodes { shared.inodes.has(socket) }
  }
}

spec fn has_only_grown(shared: SharedSockets, earlier: SharedSockets) -> Bool {
  remembers_all(shared) and every socket in earlier.inodes { shared.inodes.has(socket) }
}
