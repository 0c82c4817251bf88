// How processes are named and timed, and what one look at a server finds.

// Linux gives a process's start in hundredths of a second since boot. Every time here is on that
// clock, which doesn't jump when the date is set.
pub const tick = 10ms
pub type Ticks = Size

pub type Pid = Int where it > 0

// Pids are reused, so it takes the start time too to name a process.
pub data ProcessId { pid: Pid, started: Ticks }

pub type ChildState =
  | working
  // It's stopped by a signal or a debugger, and serves nobody until it continues.
  | stopped
  // It will serve nobody again, but keeps its sockets while it dumps core or frees its memory,
  // which can take seconds.
  | exiting
  // The user has said that it isn't a worker. It may be a cache manager, for example.
  | helping
  // It was evicted, and now has a helper's command line. It's still there, but is sent nothing
  // more.
  | renamed
  // It's listed until the master reaps it, but holds nothing open.
  | exited

// A master's children. Each had started by `at`, and was in that state at some time from then until
// `ended`.
pub data Look {
  at: Ticks,
  ended: Ticks,
  children: Map<ProcessId, ChildState>,
  may_have_helpers: Bool = false,
  // The page faults of all the children that the master has reaped, before and after the look.
  // Every child has some, so this changes whenever one is reaped, however briefly it lived.
  reaped_before: Int = 0,
  reaped_after: Int = 0,
} where every child, _ in children { child.started <= at }

pub fn Look.is_working(self, child: ProcessId) -> Bool { @children.get(child) == :working }

pub fn Look.has_live_worker(self, child: ProcessId) -> Bool {
  @children.get(child) is some(:working | :stopped)
}

pub fn Look.has_worker(self, child: ProcessId) -> Bool {
  @children.get(child) is some(:working | :stopped | :exiting | :renamed)
}

pub fn Look.workers(self) -> List<ProcessId> {
  @children.keys().filter(child => @has_worker(child))
}

// An evicted worker can't get away by passing for a helper.
pub fn Look.with_renamed(take self, evicted: [ProcessId]) -> Look {
  claim identical(result, Look { ..old self, children: result.children })
  claim result.children.keys() == (old self).children.keys()
  claim every child, state in (old self).children {
    result.children.get(child)
      == if state == :helping and evicted.has(child) { ChildState.renamed } else { state }
  }

  for child, edit state in @children {
    if state == :helping and evicted.has(child) { state = :renamed }
  }

  self
}
