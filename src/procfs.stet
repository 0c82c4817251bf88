// Reads processes from /proc. A process is still there until it has exited, but a worker or a
// thread is only live until it begins to exit.
import io
import unix { SignalKind }
import ./processes { ChildState, Look, Pid, ProcessId, Ticks, tick }

// The fields of /proc/PID/stat that matter here.
pub data Status {
  id: ProcessId,
  parent: Int,
  // A process's own file gives these two for its main thread.
  is_thread_exiting: Bool,
  is_thread_stopped: Bool,
  has_exited: Bool,
  reaped_faults: Int,
}

// The kernel's PF_EXITING and PF_SIGNALED. A thread that crashes has just the second of them until
// its core is dumped.
const exit_flags = 0x4 | 0x400

pub fn now() -> Ticks { since_boot() / tick }

pub fn since_boot() -> Duration { Process.read_clock(:since_boot) / 1000 * 1us }

// Linux doesn't keep this, so it moves whenever the date is set.
pub fn start_date(process: ProcessId) -> Moment {
  Clock.now() - (since_boot() - tick * process.started)
}

pub fn boot_id() -> Text { io.read_text("/proc/sys/kernel/random/boot_id").trim() }

// Returns none if there's no such process.
pub fn status(pid: Pid) -> Status? {
  claim if succeeds { (result is none) == (read_if_present returned none) }
  claim if succeeds { read_if_present never failed }

  path: Path = "/proc/{pid}/stat"
  line = try read_if_present(path)
  parse_status(pid, line) else fail io.error(path, :invalid)
}

// Returns none once that process has exited, even if another now has its pid.
pub fn status_if_still_there(process: ProcessId) -> Status? {
  found = try status(process.pid)
  if found.id == process and not found.has_exited { found } else { none }
}

// Returns none as soon as it's exiting or dumping core, since it will never run again.
pub fn running_status(process: ProcessId) -> Status? {
  found = try status_if_still_there(process)
  if live_thread(found) is none { none } else { found }
}

// Returns none if the master isn't running. A child is a helper if its command line contains one of
// `helpers`, or if it was one in the `earlier` look and no longer has a command line.
//
// It reads every process, because /proc/PID/task/TID/children may leave out a live child while its
// siblings are exiting, and an old worker that's left out would pass for gone.
pub fn look(master: ProcessId, helpers: [Text] = [], earlier: read Look? = none) -> Look? {
  // The time is taken first, so whoever had started by then is listed. It's taken again last.
  claim before io.list_names(_) { now returned _ and now.calls.size == 1 }
  claim before status(_) { now.calls.size == 1 }
  claim if succeeds and result is some(seen) {
    now.calls.map(call => call.result) == [seen.at, seen.ended]
  }

  // Every process that's listed is read, and a read that fails isn't skipped.
  claim if succeeds and result is not none {
    last list_pids returned pids and every pid in pids { status(pid) returned _ }
  }

  claim if succeeds { status never failed and state_of never failed }

  // No child of the master is left out, and nobody else is let in.
  claim if succeeds and result is some(seen) {
    every status returned found {
      if found is some(child) and is_child(child, master, seen.at) { seen.children.has(child.id) }
    }
  }

  claim if succeeds and result is some(seen) {
    every id, _ in seen.children {
      any status returned some(child) { child.id == id and child.parent == master.pid }
    }
  }

  claim if succeeds and result is some(seen) {
    every id, state in seen.children {
      any state_of(child, given) returned found {
        child.id == id and given == helpers and state == found
      }
    }
  }

  claim if succeeds and result is some(seen) { seen.may_have_helpers == (helpers.size > 0) }

  // The master was still running after all of that.
  claim if succeeds and result is not none {
    last status returned some(found) and found.id == master and not found.has_exited
  }

  claim if succeeds and result is not none {
    was_found_running(master) and after list_pids returned _ { live_thread returned _ }
  }

  at = now()
  before = try running_status(master)
  var children = Map<ProcessId, ChildState>()
  for pid in list_pids() {
    child = status(pid) else continue
    if child.parent != master.pid or child.id.started > at { continue }
    was_helper = earlier is some(seen) and seen.children.get(child.id) == :helping
    children[child.id] = state_of(child, helpers, was_helper)
  }

  // A master that exited during the scan has lost its children to another parent.
  after = try running_status(master)
  Look {
    at,
    ended: now(),
    children,
    may_have_helpers: not helpers.is_empty(),
    reaped_before: before.reaped_faults,
    reaped_after: after.reaped_faults,
  }
}

// Returns whether a worker is still the master's, and has neither begun to exit nor turned out to
// be a helper since it was seen.
pub fn is_live_worker(worker: ProcessId, master: ProcessId, helpers: [Text]) -> Bool {
  child = status_if_still_there(worker) else return false
  child.parent == master.pid and state_of(child, helpers, was_helper: false) is :working | :stopped
}

// The last process whose threads were read was this one, and one of them wasn't exiting.
pub spec fn was_found_running(process: ProcessId) -> Bool {
  last live_thread(found) returned some(_) and found.id == process and not found.has_exited
}

spec fn is_child(process: Status, master: ProcessId, at: Int) -> Bool {
  process.parent == master.pid and process.id != master and process.id.started <= at
}

fn list_pids() -> List<Pid> {
  claim if succeeds {
    last io.list_names returned names and result == pids_in(names)
  }

  pids_in(io.list_names("/proc"))
}

fn pids_in(names: [Text]) -> List<Pid> {
  claim every name in names {
    if name.to_int() is some(number) and number > 0 { result.has(number) }
  }

  names.filter_map(name => Pid.of(try name.to_int())).sorted()
}

// Returns whether a process has a handler for a signal, or blocks it so as to read it later. Each
// thread has its own mask, and the signal goes to any that's still there and doesn't block it.
pub fn expects_signal(pid: Pid, signal: SignalKind) -> Bool {
  path: Path = "/proc/{pid}/status"
  lines = read_if_present(path) else return false
  is_caught = has_signal(lines, "SigCgt:", signal) else fail io.error(path, :invalid)
  if is_caught { return true }

  var is_blocked = false
  for thread in list_if_present("/proc/{pid}/task") {
    thread_path: Path = "/proc/{pid}/task/{thread}/status"
    thread_lines = read_if_present(thread_path) else continue
    if labeled_value(thread_lines, "State:") is some(['Z' | 'X', ..]) { continue }
    is_blocked =
      has_signal(thread_lines, "SigBlk:", signal) else fail io.error(thread_path, :invalid)
    if not is_blocked { return false }
  }

  is_blocked
}

fn has_signal(lines: [u8], label: Str, signal: SignalKind) -> Bool? {
  has_bit(try labeled_value(lines, label), signal.number - 1)
}

// A whole mask may not fit in an Int, so this reads just one of its digits.
fn has_bit(hex: [u8], bit: Size) -> Bool? {
  digit = try (try hex.get(hex.size - 1 - bit / 4)).to_digit(16)
  (digit >> (bit % 4)) % 2 == 1
}

// Finds a line such as "ino:\t4891", and returns what follows the label.
pub fn labeled_value(lines: [u8], label: Str) -> [u8]? {
  from lines

  line = try lines.split('\n').first_where(each => each.starts_with(label))
  line[label.size..].trim()
}

fn state_of(child: Status, helpers: [Text], was_helper: Bool) -> ChildState {
  claim if succeeds {
    (result == :exited) == (child.has_exited or command_line returned none)
  }

  claim if succeeds { read_if_present never failed }
  claim if succeeds { result != :renamed }
  claim if helpers.is_empty() and succeeds { result != :helping }
  claim if helpers.is_empty() and not child.is_thread_exiting { succeeds }
  claim if succeeds and result is :working | :stopped | :exiting {
    last live_thread(child) returned thread
      and (result == :exiting) == (thread is none)
      and (result == :stopped) == (thread?.is_thread_stopped == true)
  }

  if child.has_exited { return :exited }
  as_worker: ChildState = match live_thread(child) {
    some(thread) => if thread.is_thread_stopped { :stopped } else { :working }
    none => :exiting
  }

  if helpers.is_empty() { return as_worker }
  command = command_line(child.id.pid) else return :exited

  // A process that's exiting loses its command line first, and may take a while to become a zombie.
  if command.is_empty() and was_helper { return :helping }
  if helpers.any(text => command.contains(text)) { :helping } else { as_worker }
}

fn command_line(pid: Pid) -> List<u8>? {
  claim if succeeds { (result is none) == (read_if_present returned none) }

  (try read_if_present("/proc/{pid}/cmdline")).replace([0], " ")
}

// Returns the main thread, or another if the process has outlived that one. With none, it's
// exiting.
fn live_thread(process: Status) -> Status? {
  claim if succeeds and result is some(thread) { not thread.is_thread_exiting }
  claim if succeeds {
    list_if_present never failed and read_if_present never failed
  }

  if not process.is_thread_exiting { return process }
  folder: Path = "/proc/{process.id.pid}/task"
  var threads = list_if_present(folder)
  loop {
    for name in threads {
      path: Path = "{folder}/{name}/stat"
      line = read_if_present(path) else continue
      thread = parse_status(process.id.pid, line) else fail io.error(path, :invalid)
      if not thread.is_thread_exiting { return thread }
    }

    // One of them may have started another before it exited.
    later = list_if_present(folder)
    if later == threads { return none }
    threads = later
  }
}

// Returns none if its process, thread or descriptor has gone.
pub fn read_if_present(path: Path) -> List<u8>? {
  // No other failure is taken for an exit.
  claim if succeeds and result is none { io.read failed io.Error { reason: :missing, .. } }

  past_exits(() => io.read(path)) catch io.Error { reason: :missing, .. } { none }
}

// A process that has exited has no threads or descriptors to list.
pub fn list_if_present(folder: Path) -> List<Text> {
  claim if succeeds {
    io.list_names returned result or io.list_names failed io.Error { reason: :missing, .. }
  }

  past_exits(() => io.list_names(folder)) catch io.Error { reason: :missing, .. } { [] }
}

// If a thread or a process is reaped during a call, that fails with ESRCH, which looks like any
// other error. The next try finds it missing, unless its process is reaped just then, so it takes
// three to tell.
fn past_exits<T>(call: fn() -> T fails io.Error) -> T {
  for _ in 0..2 {
    return call() catch io.Error { reason: :other, .. } { continue }
  }

  call()
}

// A process chooses its own name, which may hold spaces and parentheses, so the other fields begin
// after the last parenthesis.
fn parse_status(pid: Pid, line: [u8]) -> Status? {
  (_, some(rest)) = line.cut_last(')') else return none
  fields = rest.words().list()
  state = try fields.first()
  is_dead = state is ['Z'] | ['X']
  Status {
    id: ProcessId { pid, started: try Ticks.of(try number_at(fields, 22)) },
    parent: try number_at(fields, 4),
    is_thread_exiting: ((try number_at(fields, 9)) & exit_flags) != 0,
    is_thread_stopped: state is ['T'] | ['t'],
    // The state is the main thread's, and other threads may outlive that one.
    has_exited: is_dead and (try number_at(fields, 20)) <= 1,
    reaped_faults: try number_at(fields, 11),
  }
}

// Fields are numbered as in proc(5), where the one after the name is 3.
fn number_at(fields: [[u8]], number: Int) -> Int? { (try fields.get(number - 3)).to_int() }
