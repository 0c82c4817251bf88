// Decides which old workers are ended, and when.
import ./handover { Handover }
import ./processes { ProcessId, Ticks }

pub data Policy {
  after: Ticks,  // from the reload that replaced a worker until it's due
}

// Includes those that are already exiting.
pub fn due_workers(handover: Handover, policy: Policy) -> List<ProcessId> {
  in_turn(handover.look.workers().filter(worker => {
    handover.history.replaced_at(worker.started) is some(replaced)
      and handover.look.at - replaced >= policy.after
  }))
}

pub fn in_turn(workers: [ProcessId]) -> List<ProcessId> {
  workers.sorted_by(worker => (worker.started, worker.pid))
}
