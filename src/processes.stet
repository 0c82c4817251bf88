// How processes are named and timed, and what one look at a server finds.

// Linux gives a process's start in hundredths of a second since boot. Every time here is on that
// clock, which doesn't jump when the date is set.
pub const tick = 10ms
pub type Ticks = Size

pub type Pid = Int where it > 0

// Pids are reused, so it takes the start time too to name a process.
pub data ProcessId { pid: Pid, started: Ticks }
