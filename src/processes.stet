// How processes are named and timed, and what one look at a server finds.

// Linux gives a process's start in hundredths of a second since boot. Every time here is on that
// clock, which doesn't jump when the date is set.
pub const tick = 10ms
pub type Ticks = Size

pub type Pid = Int where it > 0

// Pids are reused, so it takes the start time too to name a process.
pub data ProcessId { pid: Pid, started: Ticks }

// A worker that's stopped, by a signal or a debugger, serves nobody until it continues. One that's
// exiting will serve nobody again, but keeps its sockets while it dumps core or frees its memory,
// which can take seconds. A child that has exited is listed until the master reaps it, but holds
// nothing open. A helper is one that the user has said isn't a worker, such as a cache manager.
pub type ChildState = working | stopped | exiting | helping | exited

// A master's children. Each had started by `at`, and was in that state at some time from then until
// `ended`.
pub data Look {
  at: Ticks,
  ended: Ticks,
  children: Map<ProcessId, ChildState>,
  may_have_helpers: Bool = false,
  // The page faults of all the children that the master has reaped, before and after the look.
  // Every child has some, so this changes whenever one is reaped, however briefly it lived.
  reaped_before: Int = 0,
  reaped_after: Int = 0,
} where every child, _ in children { child.started <= at }

pub fn Look.is_working(self, child: ProcessId) -> Bool { @children.get(child) == :working }

pub fn Look.has_live_worker(self, child: ProcessId) -> Bool {
  @children.get(child) is some(:working | :stopped)
}

pub fn Look.has_worker(self, child: ProcessId) -> Bool {
  @children.get(child) is some(:working | :stopped | :exiting)
}

pub fn Look.workers(self) -> List<ProcessId> {
  @children.keys().filter(child => @has_worker(child))
}
