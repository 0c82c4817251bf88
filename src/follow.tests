// These tests play a server by changing a fake /proc, in simulated time.
import error
import fake_net { Network }
import io
import system { FakeStdout }
import unix { FakeProcess }
import ./fake_proc {
  FakeStatus, begin_exit, descriptor_path, disk_with_server, exiting_flags, leave_zombie, master,
  open_sockets, printed, set_command_line, set_state, signal_status, then, use_exact_times,
}
import ./faults { Fault }
import ./handover { HistoryRewritten }
import ./processes { Pid }
import ./reload { MasterGone }

const plan = Plan {
  goal: Goal { workers: 2, max_workers: 2, trial: 100, max_deaths: 6 },
  signal: :hup,
  timeout: 500,
}

with Process, ProcessControl = FakeProcess {
  live_pids: [10],
  start_times: Map.of_pairs([(10, 0)]),
},
  Network = fake_net.new_fake_network(fake_net.no_faults),
  Net = fake_net.FakeNet {},
  Sockets = fake_net.FakeSockets {},
  Fs, Disk, FileInfo, FileControl = disk_with_server(),
  Stdout, Console = FakeStdout.new()

fn follow(chosen: Plan = plan) -> Verdict { run(Server.open(master, "state"), chosen) }

fn follow_while(server: concurrent fn() fails io.Error) -> Verdict {
  tasks.all(() => follow(), server).0
}

fn wait_for_second_reload() {
  while ProcessControl.sent_signals.size < 2 and tasks.sleep(10ms) is :woke {}
}

test "a clean handover" {
  use_exact_times()
  open_sockets(10, [80])
  open_sockets(12, [80, 901])
  expect follow_while(() => {
    then(50ms, start: [21, 22], stop: [11])
    then(500ms, stop: [12])
  }) == :complete

  expect printed() == [
    "  0.0s  sent SIGHUP to master 10, which has 2 workers: generation 1 begins",
    "  0.1s  worker 21 (generation 1) started",
    "  0.1s  worker 22 (generation 1) started",
    "  0.1s  worker 11 (generation 0) is gone",
    "  0.1s  worker 12 (generation 0) is finishing 1 connection",
    "  0.6s  worker 12 (generation 0) is gone",
    "complete: generation 1 has taken over, and every old worker is gone",
    "  generation 1: 2 running, 2 of 2 past the 1s trial, 0 died in it",
  ]
}

test "a worker that lingers for weeks keeps its generation, and stalls each later reload" {
  expect follow_while(() => then(50ms, start: [21, 22], stop: [11])) == :stalled
  _ = tasks.sleep(24h * 20)
  expect follow_while(() => {
    wait_for_second_reload()
    then(0s, start: [31, 32], stop: [21, 22])
  }) == :stalled

  expect printed().last_items(4) == [
    "stalled drain: 1 worker from before the reload won't leave",
    "  generation 2: 2 running, 2 of 2 past the 1s trial, 0 died in it",
    "  worker 12 (generation 0) is still there 20d 0h after its reload",
    "    no connections, and 0 sockets shared with the master",
  ]
}

test "a stalled drain can be followed again without another reload" {
  again = Plan { ..plan, signal: none, timeout: 0 }
  expect follow(again) fails error.Error { .. }
  expect follow_while(() => then(50ms, start: [21, 22], stop: [11])) == :stalled
  expect follow(again) == :stalled
  then(1h, stop: [12])
  expect follow(again) == :complete
  expect ProcessControl.sent_signals.size == 1
}

test "a drain is counted down, without the listener that the reload closed" {
  use_exact_times()
  open_sockets(10, [80, 443])
  open_sockets(12, [80, 443, 901, 902, 903, 904, 905, 906, 907])
  expect follow_while(() => {
    then(50ms, start: [21, 22], stop: [11])
    io.remove("/proc/10/task/10/fdinfo/80", durable: false)
    then(2s)
    io.remove("/proc/12/task/12/fdinfo/902", durable: false)
  }) == :stalled

  expect printed().filter(line => line.contains("connection")) == [
    "  0.1s  worker 12 (generation 0) is finishing 7 connections",
    "  2.1s  worker 12 (generation 0) is finishing 6 connections",
    "    6 connections (ino:901 ino:903 ino:904 ino:905 ino:906 ...), "
      + "and 2 sockets shared with the master",
  ]
}

test "a socket that the master opens later is shared, even after it's closed again" {
  open_sockets(12, [901])
  expect follow_while(() => {
    then(50ms, start: [21, 22], stop: [11])
    for pid in [10, 12] { open_sockets(pid, [443]) }
    then(2s)
    io.remove("/proc/10/task/10/fdinfo/443", durable: false)
  }) == :stalled

  expect printed().count(line => line.contains("is finishing")) == 1
  expect printed().last() == "    1 connection (ino:901), and 1 socket shared with the master"
}

test "a socket that the master hands out, or closes, in the middle of a census is shared" {
  is_closed = each(false, true)
  open_sockets(11, [900])
  open_sockets(12, [901])

  // The one census is at the end, and spends about 5s to 6s on worker 11.
  quiet = Plan { ..plan, is_quiet: true }
  _ = tasks.all(
    () => with Fs = Fault.slow_file(descriptor_path(11, 900), 1s) { follow(quiet) },
    () => {
      then(if is_closed { 1s } else { 5.6s })
      for pid in [10, 12] { open_sockets(pid, [443]) }
      if is_closed {
        then(4.6s)
        io.remove("/proc/10/task/10/fdinfo/443", durable: false)
      }
    },
  )

  expect printed().last() == "    1 connection (ino:901), and 1 socket shared with the master"
}

test "if either list can't be read, no connections are counted, and the verdict stands" {
  open_sockets(10, [80])
  open_sockets(12, [80])
  hidden = descriptor_path(each(10, 12), 80)
  Fs.denied = [hidden]
  expect follow_while(() => then(50ms, start: [21, 22], stop: [11])) == :stalled
  expect printed().filter(line => line.contains("connection"))
    == ["    its connections are unknown: \"{hidden}\": access is denied"]
}

// The one census is at the end, and lasts from about 5s to 6s.
fn exit_during_last_census(leaver: Pid) -> Verdict {
  open_sockets(12, [901])
  quiet = Plan { ..plan, is_quiet: true }
  tasks.all(
    () => with Fs = Fault.slow_file(descriptor_path(12, 901), 1s) { follow(quiet) },
    () => then(5.6s, stop: [leaver]),
  ).0
}

test "a worker that exits during the last census isn't said to hold nothing" {
  _ = exit_during_last_census(12)
  expect printed().last() == "    it has just exited"
}

test "a master that exits during the last census leaves no verdict" {
  expect exit_during_last_census(10) fails MasterGone {}
  expect printed().is_empty()
}

test "a generation that keeps dying is reported with its deaths" {
  expect follow_while(() => {
    then(50ms, start: [20, 21], stop: [11, 12])
    for pid in 22..40 by 2 { then(300ms, start: [pid, pid + 1], stop: [pid - 2, pid - 1]) }
  }) == :dying

  expect printed().last() == "  generation 1: 2 running, 0 of 2 past the 1s trial, 6 died in it"
}

test "a helper that's exiting, and has lost its command line, doesn't stand in for a worker" {
  set_command_line([11, 12, 21], "server")
  set_command_line([22], "loader")
  (verdict, _) = tasks.all(
    () => follow(Plan { ..plan, helpers: ["loader"] }),
    () => {
      then(50ms, start: [21, 22], stop: [11, 12])
      then(2s)
      set_command_line([22], "")
      then(300ms, stop: [22])
    },
  )

  expect verdict == :incomplete
  expect not printed().any(line => line.contains("22"))
}

test "a worker that crashes within its trial doesn't outlive it by dumping core" {
  flags = each(exiting_flags)
  expect follow_while(() => {
    then(50ms, start: [21, 22], stop: [11, 12])
    then(500ms)
    begin_exit(22, flags)
    then(2s, stop: [22])
  }) == :incomplete

  expect printed().last() == "  generation 1: 1 running, 1 of 2 past the 1s trial, 1 died in it"
}

test "an old worker isn't gone until it has finished exiting" {
  open_sockets(12, [901])
  expect follow_while(() => {
    then(50ms, start: [21, 22], stop: [11])
    begin_exit(12, exiting_flags[1])
  }) == :stalled

  expect printed().count(line => line.contains("worker 12 ")) == 2
  expect printed().last() == "    1 connection (ino:901), and 0 sockets shared with the master"
}

test "stopped new workers are listed before old ones, and a stopped old one is still there" {
  use_exact_times()
  expect follow_while(() => {
    then(50ms, start: [21, 22], stop: [11])
    then(2s)
    for pid in [12, 21, 22] { set_state(pid, "T") }
  }) == :incomplete

  expect printed().last_items(7) == [
    "  0.1s  worker 12 (generation 0) is finishing 0 connections",
    "incomplete: too few workers of generation 1 outlived their trial in time",
    "  generation 1: 0 running, 0 of 2 past the 1s trial, 0 died in it",
    "  worker 21 (generation 1) is stopped",
    "  worker 22 (generation 1) is stopped",
    "  worker 12 (generation 0) is still there 5s after its reload",
    "    no connections, and 0 sockets shared with the master",
  ]
}

test "a stopped worker counts toward the number allowed" {
  expect follow_while(() => {
    then(50ms, start: [21, 22, 23], stop: [11, 12])
    set_state(23, "T")
  }) == :crowded

  expect printed().last_items(4) is [headline, standing, causes, stopped]
    and headline == "incomplete: generation 1 has 3 workers, more than the 2 allowed"
    and standing.contains("2 running, 2 of 2 past")
    and causes.contains("likely causes")
    and stopped == "  worker 23 (generation 1) is stopped"
}

test "a stopped worker that's killed is a death only within its trial" {
  (wait, deaths) = each((300ms, 1), (2s, 0))
  expect follow_while(() => {
    then(50ms, start: [21, 22], stop: [11, 12])
    set_state(22, "T")
    then(wait, stop: [22])
  }) == :incomplete

  expect printed().last() is some(line) and line.ends_with("trial, {deaths} died in it")
}

test "a helper that's already exiting at the first look doesn't stand in for a worker" {
  reload_after(0s)
  then(50ms, start: [21, 22], stop: [11, 12])
  then(1h)
  begin_exit(22, exiting_flags[0])
  set_command_line([21], "server")
  set_command_line([22], "")
  expect follow(Plan { ..plan, signal: none, timeout: 0, helpers: ["loader"] }) == :incomplete
}

test "brief helpers that are only seen as zombies don't make a healthy generation dying" {
  set_command_line([11, 12, 21, 22], "server")
  (verdict, _) = tasks.all(
    () => follow(Plan { ..plan, helpers: ["health check"] }),
    () => {
      then(50ms, start: [21, 22], stop: [11, 12])
      for pid in 31..38 {
        then(100ms, start: [pid])
        leave_zombie(pid)
      }
    },
  )

  expect verdict == :complete
}

test "a reload that the master ignores is incomplete once the time is up" {
  use_exact_times()
  began = Clock.monotonic()
  expect follow() == :incomplete
  expect 5s <= Clock.monotonic() - began <= 5.2s
}

test "a process without children is only signaled if it's ready for the signal" {
  then(0s, stop: [11, 12])
  (blocked, caught) =
    each(("0", "0"), ("0", "fffffffffffffffe"), ("1", "0"), ("0", "8000000000004003"))
  for path in ["/proc/10/status", "/proc/10/task/10/status"] {
    Fs.files[path] = concat(["Name:\tx\nSigBlk:\t{blocked}\nSigCgt:\t{caught}\n"])
  }

  if blocked == "1" or caught.ends_with("3") {
    expect follow() == :incomplete and ProcessControl.sent_signals.size == 1
  } else {
    expect follow() fails error.Error { .. }
    expect ProcessControl.sent_signals.is_empty()
  }
}

data Thread { does_block: Bool, has_exited: Bool }
type Threads = List<Thread> where 1 <= it.size <= 3

// The kernel hands a signal to any live thread that doesn't block it, and without a handler, that
// can end the whole process.
test "a signal is sent, and recorded, exactly if it would be caught or left waiting" (
  signal: SignalKind,
  is_caught: Bool,
  threads: Threads,
  other_signals: u64,
  has_children: Bool,
) {
  if not has_children { then(0s, stop: [11, 12]) }
  bit = u64(1) << (signal.number - 1)
  mask_without = other_signals & ~bit
  for at, thread in threads {
    status = signal_status(
      if thread.does_block { mask_without | bit } else { mask_without },
      if is_caught { mask_without | bit } else { mask_without },
      if thread.has_exited { "Z (zombie)" } else { "S (sleeping)" },
    )

    if at == 0 { Fs.files["/proc/10/status"] = status }
    Fs.files["/proc/10/task/{10 + 100 * at}/status"] = status
  }

  live = threads.filter(thread => not thread.has_exited)
  is_ready = is_caught or (not live.is_empty() and live.all(thread => thread.does_block))
  brief = Plan { ..plan, signal, timeout: 0 }
  if is_ready {
    expect follow(brief) == :incomplete
  } else {
    expect follow(brief) fails error.Error { .. }
  }

  expect ProcessControl.sent_signals.size == if is_ready { 1 } else { 0 }
  expect Fs.files.has("state/boot-10-0.json") == is_ready
}

test "a master that drops its handler while we wait for another run isn't signaled" {
  Fs.files["/proc/10/status"] = signal_status(0, 1)
  io.make_folders("state")
  _ = tasks.all(
    () => {
      _lock = io.lock("state/")
      then(2s)
      Fs.files["/proc/10/status"] = signal_status(0, 0)
    },
    () => {
      then(1s)
      expect follow() fails error.Error { .. }
    },
  )

  expect ProcessControl.sent_signals.is_empty()
}

test "a master that exits leaves no verdict" {
  expect follow_while(() => then(50ms, stop: [10, 11, 12])) fails MasterGone {}
}

test "a history that's removed during a run leaves no verdict" {
  expect follow_while(() => {
    then(250ms)
    io.remove("state/boot-10-0.json")
  }) fails HistoryRewritten {}
}

test "overlapping runs agree on every generation, and both wait for the second handover" (
  overlap_ms: u8,
  does_linger: Bool,
) {
  overlap = 200ms + 3ms * overlap_ms
  (first, second, _) = tasks.all(
    () => follow(),
    () => {
      then(overlap)
      follow()
    },
    () => {
      then(50ms, start: [21, 22], stop: [11, 12])
      wait_for_second_reload()
      then(0s, start: [31, 32], stop: [21])
      if not does_linger { then(3s, stop: [22]) }
    },
  )

  expect first == second and first == if does_linger { :stalled } else { :complete }
  expect printed().count(line => line.contains("now following generation 2")) == 1
  for line in printed() {
    for pid in [11, 12, 21, 22, 31, 32] {
      if line.contains("worker {pid} ") { expect line.contains("(generation {pid / 10 - 1})") }
    }
  }
}

test "workers that a slow master starts for the first of two reloads don't complete the second" {
  (first, second, _) = tasks.all(
    () => follow(),
    () => {
      then(300ms)
      follow()
    },
    () => {
      then(600ms, start: [21, 22], stop: [11, 12])
      then(600ms, start: [31, 32])
    },
  )

  expect first == :crowded and second == :crowded
}

// Reloads the server as another run would.
fn reload_after(pause: Duration) {
  _ = tasks.sleep(pause)
  _ = Server.open(master, "state").reload(:hup, plan.goal.trial)
}

test "a reload in the middle of a look makes that look's workers old" {
  // The look that would have been complete lasts from about 1.2s to 2.2s.
  (verdict, _, _) = tasks.all(
    () => with Fs = Fault.slow_file("/proc/22/stat", 1s) { follow() },
    () => then(50ms, start: [21, 22], stop: [11, 12]),
    () => reload_after(1.7s),
  )

  expect verdict == :incomplete
  expect printed().has("  generation 2: 0 running, 0 of 2 past the 1s trial, 0 died in it")
}

test "an overlapping reload restarts the timeout" {
  does_linger = each(false, true)
  began = Clock.monotonic()
  (verdict, _, _) = tasks.all(
    () => follow(),
    () => reload_after(4.5s),
    () => then(4.7s, start: [31, 32], stop: if does_linger { [11] } else { [11, 12] }),
  )

  (expected, wait) = if does_linger { (Verdict.stalled, 9.5s) } else { (Verdict.complete, 5.7s) }
  expect verdict == expected
  expect wait <= Clock.monotonic() - began < wait + 300ms
}

test "following an old reload again takes a whole timeout too" {
  reload_after(0s)
  then(1h)
  began = Clock.monotonic()
  expect follow(Plan { ..plan, signal: none }) == :incomplete
  expect 5s - tick <= Clock.monotonic() - began <= 5.2s
}

// The master replaces both new workers every 2s, and the run sees nothing from 0.5s to 4.6s.
test "workers that were recycled after their trial, while a run wasn't looking, haven't died" {
  use_exact_times()
  suspension = Fault.suspension("/proc/10/stat", 4.1s, from: Clock.monotonic() + 500ms)
  (verdict, _) = tasks.all(
    () => with Fs = suspension { follow(Plan { ..plan, timeout: 450, is_quiet: true }) },
    () => {
      then(50ms, start: [21, 22])
      for pid in [23, 25] { then(2s, start: [pid, pid + 1], stop: [pid - 2, pid - 1]) }
    },
  )

  expect verdict == :stalled
  expect printed()[1] == "  generation 1: 2 running, 0 of 2 past the 1s trial, 0 died in it"
}

test "a slow count of the old workers doesn't make recycled ones dying, with or without -q" {
  open_sockets(12, [901])
  slow_count = Fault.slow_file(descriptor_path(12, 901), 3s)
  (life, expected) = each((1200ms, Verdict.complete), (200ms, Verdict.dying))
  goal = Goal { ..plan.goal, trial: 50 }
  chosen = Plan { ..plan, goal, timeout: 6000, is_quiet: each(false, true) }
  (verdict, _, _) = tasks.all(
    () => with Fs = slow_count { follow(chosen) },
    () => {
      then(50ms, start: [21, 22])
      for pid in 23..83 by 2 { then(life, start: [pid, pid + 1], stop: [pid - 2, pid - 1]) }
    },
    () => then(25s, stop: [11, 12]),
  )

  expect verdict == expected
  expect printed().any(line => line.ends_with(", 0 died in it")) == (verdict == :complete)
}

// These are in tenths of a second. The trial takes 5.
type LongLife = Int where 11 <= it <= 20
type Pause = Int where 0 <= it <= 40

// One worker runs at a time. The slow file holds up every look, every count, or the time between.
test "however seldom a run looks, workers that live half a second past their trial haven't died" (
  life: LongLife,
  as_zombie: Pause,
  between_workers: Pause,
  delay: Pause,
  has_helpers: Bool,
) {
  use_exact_times()
  open_sockets(12, [901])
  path = each("/proc/11/stat", "state/boot-10-0.json", descriptor_path(12, 901))
  for pid in 11..41 { set_command_line([pid], "server") }
  goal = Goal { workers: 2, max_workers: 2, trial: 50, max_deaths: 1 }
  chosen = Plan { ..plan, goal, timeout: 1500, helpers: if has_helpers { ["logger"] } else { [] } }
  (verdict, _) = tasks.all(
    () => with Fs = Fault.slow_file(path, 100ms * delay) { follow(chosen) },
    () => {
      while ProcessControl.sent_signals.is_empty() { then(10ms) }
      for pid in 21..41 {
        then(100ms * between_workers, start: [pid])
        then(100ms * life)
        leave_zombie(pid)
        then(100ms * as_zombie, stop: [pid])
        Fs.files["/proc/10/stat"] = FakeStatus { id: master, parent: 1, reaped_faults: pid }.line()
      }
    },
  )

  expect verdict == :incomplete and printed().any(line => line.ends_with(", 0 died in it"))
}
