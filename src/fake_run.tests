// Runs the real main while a test plays a server, whose old workers stay until they're ended.
import io
import system { FakeDisk, FakeEnv, FakeStdout }
import tasks
import unix { FakeProcess }
import ./fake_proc { close_socket, master, open_sockets, printed, then, use_exact_times }
import ./faults { Fault }
import ./main { run_main }
import ./processes { Pid, Ticks }
import ./reload { Server }

// The helpers work on the fakes of the test that calls them. This only gives their types.
with Process, ProcessControl = FakeProcess.new(),
  Fs, Disk, FileInfo, FileControl = FakeDisk.new(),
  Env = FakeEnv.new(),
  Stdout, Console = FakeStdout.new()

// The signals are those that workers got, as in "1.1s term 12".
pub data Outcome { code: Int, took: Text, signals: List<Text> = [] }

pub fn set_arguments(arguments: Str) {
  Env.arguments = arguments.words().map(word => copy word)
  Env.trusts_arguments = true  // A damaged --timeout could have it wait for years.
}

// Runs main on master 10 with `-w 2`, and a trial of 1s unless the options give one. A worker dies
// at its first signal, unless it's stubborn and that's SIGTERM.
pub fn run_while(
  options: Str,
  server: concurrent fn() fails io.Error,
  stubborn: [Pid] = [],
  fault: Fault = :nothing,
) -> Outcome {
  use_exact_times()
  trial = if options.contains("--trial") { "" } else { "--trial 1s" }
  set_arguments("10 -w 2 {trial} {options}")
  Stdout.out = []
  began = Clock.monotonic()
  tasks.all(() => {
    (code, signals) = tasks.race(
      () => {
        with Fs = fault { run_main() }
      },
      () => deliver_signals(stubborn, began),
    )

    Outcome { code, took: time_since(began), signals }
  }, server).0
}

pub fn deliver_signals(stubborn: [Pid], began: MonotonicTime) -> List<Text> {
  var delivered = List<Text>(), seen = ProcessControl.sent_signals.size
  while not tasks.is_canceled() {
    _ = tasks.sleep(10ms)
    for sent in copy ProcessControl.sent_signals[seen..] {
      seen += 1
      if sent.pid == 10 { continue }
      delivered.push("{time_since(began)} {sent.what.name} {sent.pid}")
      if sent.what == :kill or not stubborn.has(sent.pid) {
        _ = Fs.files.swap_remove("/proc/{sent.pid}/stat")
      }
    }
  }

  delivered
}

fn time_since(began: MonotonicTime) -> Text {
  "{(Clock.monotonic() - began).float_seconds().to_fixed(1)}s"
}

// The master answers the reload, and these old workers leave.
pub fn reload(leaving: [Pid] = []) { then(50ms, start: [21, 22], stop: leaving) }

pub fn reload_from_another_run(trial: Ticks = 100) {
  _ = Server.open(master, "/run/handover").reload(:hup, trial) catch e {
    panic("it wasn't sent: {e}")
  }
}

pub fn due_line(pid: Int, generation: Int = 0) -> Text {
  "  worker {pid} (generation {generation}) is due for eviction, but was sent nothing"
}

pub fn sent_line(pid: Int, open: Str = "0 connections") -> Text {
  "  worker {pid} (generation 0) was sent SIGTERM with {open} open"
}

pub fn eviction_lines() -> List<Text> {
  printed().filter(line => ["was sent", "be signaled"].any(words => line.contains(words)))
}

// What the run may be waiting for: a look, a worker's connections, or a suspended run's lock.
pub type Holdup = nothing | look | count | lock

// `counted` is a descriptor that the count reads. The test takes the lock itself.
pub fn Holdup.fault(self, counted: Str) -> Fault {
  match self {
    :look => :slow_file("/proc/22/stat", 1s)
    :count => :slow_file(counted, 1s)
    :nothing | :lock => :nothing
  }
}

// Workers 11 and 12 have one connection each, beside the master's listener.
pub fn connect_both() {
  open_sockets(10, [80])
  for pid in [11, 12] { open_sockets(pid, [80, 900 + pid]) }
}

// Worker 11's connection closes this long into the run, and worker 12's stays open.
pub fn reload_and_hang_up(at: Duration = 2s) {
  reload()
  then(at - 50ms)
  close_socket(11, 911)
}
