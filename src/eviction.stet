// Decides which old workers are ended and when, and keeps a record of what each was sent.
import system { FsError }
import unix { SignalKind }
import ./census { Census, connections_of }
import ./handover { Goal, Handover, fits, has_enough_survivors, is_newest }
import ./processes { Look, ProcessId, Ticks }
import ./procfs

pub data Policy {
  after: Ticks?,              // from the reload that a worker's time counts from until it's due
  evicts_idle: Bool = false,  // whether it's also due while it has no connections
  kill_after: Ticks,          // from its SIGTERM to its SIGKILL
  gap: Ticks,                 // from one worker's SIGTERM to the next one's
}

pub data Sigterm {
  at: Ticks,
  connections: Size?,  // none if they couldn't be counted
}

// What this run has done. It knows nothing of other runs.
pub type Evictions {
  pub readonly terminated: Map<ProcessId, Sigterm> = Map(),
  pub readonly killed: Set<ProcessId> = Set(),
  pub readonly refused: Map<ProcessId, FsError> = Map(),
  adopted: Set<ProcessId> = Set(),
}

pub fn Evictions.new() -> Evictions { Evictions {} }

// A master that's a subreaper, or a container's pid 1, inherits the children of a worker that
// exits. They give themselves away by having started before a look that didn't find them.
pub fn Evictions.note_adoptions(edit self, earlier: Look, later: Look) {
  for child, _ in later.children {
    if child.started < earlier.at and not earlier.children.has(child) { @adopted.add(child) }
  }
}

// Returns what to send a due worker that was still there at this time, if anything. Times are
// rounded down to a tick, so an equal wait could be just short.
pub fn Evictions.next_signal(self, worker: ProcessId, policy: Policy, at: Ticks) -> SignalKind? {
  if @refused.has(worker) or @killed.has(worker) or @adopted.has(worker) { return none }
  if @terminated.get(worker) is some(sigterm) {
    return if at - sigterm.at > policy.kill_after { :kill } else { none }
  }

  is_clear = policy.gap == 0 or @terminated.all((_, earlier) => at - earlier.at > policy.gap)
  if is_clear { :term } else { none }
}

// Nothing can fail between the signal and its record. A worker that has exited needs none.
pub fn Evictions.send(
  edit self,
  worker: ProcessId,
  signal: SignalKind,
  connections: Size?,
) -> ProcessControl.signal_exact {
  claim before ProcessControl.signal_exact(pid, started, sent) {
    pid == worker.pid and started == worker.started and sent == signal
  }

  claim ProcessControl.signal_exact.calls.size <= 1
  claim ProcessControl.signal_exact returned result
  claim has_kept(self, old self)
  claim if result == :done { has_sent(self, worker, signal) }
  claim every other, _ in @terminated { other == worker or (old @terminated).has(other) }

  answer = ProcessControl.signal_exact(worker.pid, worker.started, signal)
  match answer {
    :done if signal == :kill => @killed.add(worker)
    :done => @terminated[worker] = Sigterm { at: procfs.now(), connections }
    :failed(:missing) => {}
    :failed(reason) => @refused[worker] = reason
  }

  answer
}

// Includes those that are already exiting.
pub fn due_workers(handover: Handover, policy: Policy, census: Census) -> List<ProcessId> {
  claim every child: ProcessId {
    result.has(child)
      == (handover.look.has_worker(child) and is_due(child, handover, policy, census))
  }

  in_turn(handover.look.workers().filter(worker => {
    has_had_its_time(worker, handover, policy)
      or (policy.evicts_idle
        and connections_of(worker, census) == 0
        and handover.history.is_old(worker.started))
  }))
}

pub fn has_had_its_time(worker: ProcessId, handover: Handover, policy: Policy) -> Bool {
  claim result == is_due_by_time(worker, handover, policy)

  policy.after is some(after)
    and handover.history.replaced_at(worker.started) is some(replaced)
    and handover.look.at - replaced >= after
}

pub fn in_turn(workers: [ProcessId]) -> List<ProcessId> {
  claim every worker: ProcessId { result.has(worker) == workers.has(worker) }

  workers.sorted_by(worker => (worker.started, worker.pid))
}

pub spec fn has_sent(evictions: Evictions, worker: ProcessId, signal: SignalKind) -> Bool {
  if signal == :kill { evictions.killed.has(worker) } else { evictions.terminated.has(worker) }
}

pub spec fn has_kept(evictions: Evictions, earlier: Evictions) -> Bool {
  (every worker, _ in earlier.terminated { evictions.terminated.has(worker) })
    and every worker in earlier.killed { evictions.killed.has(worker) }
}

// The rest say who may be evicted, as README.md does. They use none of the code above, so that one
// slip can't change both.
spec fn is_due(worker: ProcessId, handover: Handover, policy: Policy, census: Census) -> Bool {
  is_due_by_time(worker, handover, policy)
    or (policy.evicts_idle and not is_newest(worker, handover.history) and is_idle(worker, census))
}

pub spec fn is_idle(worker: ProcessId, census: Census) -> Bool {
  census.get(worker) is some(:found(count)) and count.connections.is_empty()
}

pub spec fn is_due_by_time(worker: ProcessId, handover: Handover, policy: Policy) -> Bool {
  after = policy.after else return false
  history = handover.history
  any at in 0..history.reloads.size {
    worker.started < history.reloads[at]
      and not history.skipped.has(at + 1)
      and history.reloads[at] + after <= handover.look.at
  }
}

pub spec fn can_be_spared(worker: ProcessId, handover: Handover, goal: Goal) -> Bool {
  handover.look.children.get(worker) is some(:working | :stopped)
    and not is_newest(worker, handover.history)
    and has_enough_survivors(handover, goal)
    and fits(handover, goal)
}
