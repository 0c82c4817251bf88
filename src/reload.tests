import file_details
import unix { FakeProcess, SentSignal }
import ./fake_proc { FakeStatus, disk_with_server, signal_status, then, use_exact_times }
import ./faults { Fault }

const master = ProcessId { pid: 10, started: 0 }
const trial = 100

with Process, ProcessControl = FakeProcess {
  live_pids: [10],
  start_times: Map.of_pairs([(10, 0)]),
},
  Fs, Disk, FileInfo, FileControl = disk_with_server()

fn server() -> Server { Server.open(master, "state") }

test "a reload is sent once its generation has begun, and later runs know of it" {
  _ = tasks.sleep(3ms)
  before = procfs.now()
  history = server().reload(:usr1, trial)
  expect ProcessControl.sent_signals == [SentSignal { pid: 10, what: :usr1, group: false }]
  expect history.is_old(before) and not history.is_old(procfs.now())
  expect server().history() == history
}

test "a worker that starts while the signal is held up is old" {
  use_exact_times()
  _ = tasks.sleep(3ms)
  saved_at = procfs.now() + 100
  history = simulate(replay: "slow(Disk.publish, 1, 1s)", () => server().reload(:hup, trial))
  expect history.is_old(saved_at) and not history.is_old(saved_at + 1)
  expect server().history() == history and history.newest_generation() == 1
}

test "reloads at the same time each get a generation" {
  generations = simulate(only: [], () => {
    tasks.map_index(3, _ => server().reload(:hup, trial).newest_generation())
  })

  expect generations.sorted() == [1, 2, 3]
  expect server().history().newest_generation() == 3 and ProcessControl.sent_signals.size == 3
  expect server().history().skipped == Set.of([1, 2])
}

test "whatever the disk does, no reload is sent without being recorded" {
  _ = simulate(() => server().reload(:hup, trial) catch _ { History.new() })
  expect server().history().newest_generation() >= ProcessControl.sent_signals.size
}

test "a stranger with the master's pid isn't signaled" {
  ProcessControl.start_times[10] = 77
  expect server().reload(:hup, trial) fails MasterGone {}
  expect ProcessControl.sent_signals.is_empty() and server().history() == History.new()
}

test "a master that has exited is said to be gone, and not to lack a handler" {
  successor = each(none, some(FakeStatus { id: ProcessId { pid: 10, started: 77 }, parent: 1 }))
  io.remove_tree("/proc/10")
  if successor is some(stranger) {
    Fs.files[stranger.path()] = stranger.line()
    Fs.files["/proc/10/status"] = signal_status(0, 0)
  }

  expect server().reload(:hup, trial) fails MasterGone {}
}

test "a master whose masks can't be read isn't signaled" {
  Fs.files["/proc/10/status"] = signal_status(1, 0)
  for thread in [10, 13] {
    Fs.files["/proc/10/task/{thread}/status"] = signal_status(1, 0)
  }

  path = each("/proc/10/status", "/proc/10/task/13/status")
  if each(false, true) { Fs.denied = [path] } else { Fs.files[path] = [] }
  expect server().reload(:hup, trial) fails io.Error { .. }
  expect ProcessControl.sent_signals.is_empty()
}

test "nobody sees a reload that couldn't be sent" {
  ProcessControl.signal_exact.answer_next(:failed(:denied))
  (_, seen) = tasks.all(
    () => { expect server().reload(:hup, trial) fails error.Error { .. } },
    () => {
      _ = tasks.sleep(1ms)
      server().history()
    },
  )

  expect seen == History.new()
}

test "no reload is recorded while another run is reading the history" {
  (seen, _) = tasks.all(
    () => with Fs = Fault.slow_file("state/boot-10-0.json", 1s) { server().history() },
    () => {
      _ = tasks.sleep(500ms)
      server().reload(:hup, trial)
    },
  )

  expect seen == History.new() and server().history().newest_generation() == 1
}

test "a run that was killed just before its signal leaves a record that others can read" {
  use_exact_times()
  server().save(History.new().with_reload_after(procfs.now()))
  expect server().history().newest_generation() == 1
  server().save(History.new().with_reload_after(procfs.now() + 1))
  expect server().history() fails error.Error { .. }
}

test "other users can't forge a record in the folder that a run makes" {
  _ = server()
  expect file_details.metadata("state", true)?.mode == 0o700
}

test "a damaged history is left alone, and nothing is sent" {
  damaged = each(
    "",
    `{}`,
    `{"reloads":[-1]}`,
    `{"reloads":[999999999999]}`,
    `{"reloads":[0],"skipped":[1]}`,
    `{"reloads":[0,0],"skipped":[0]}`,
  )
  Fs.files["state/boot-10-0.json"] = copy damaged.bytes
  expect server().reload(:hup, trial) fails error.Error { .. }
  expect ProcessControl.sent_signals.is_empty() and io.read_text("state/boot-10-0.json") == damaged
}

test "a history that can't be read isn't taken for an empty one" {
  _ = server().reload(:hup, trial)
  Fs.denied = ["state/boot-10-0.json"]
  expect server().history() fails io.Error { reason: :denied, .. }
  expect server().reload(:hup, trial) fails io.Error { reason: :denied, .. }
  expect ProcessControl.sent_signals.size == 1
}

test "a run that's suspended with the lock doesn't hold up the others for ever" {
  held = server()
  _lock = io.lock("state/")
  began = Clock.monotonic()
  expect held.history() fails io.Error { reason: :busy, .. }
  expect held.reload(:hup, trial) fails io.Error { reason: :busy, .. }
  expect Clock.monotonic() - began < 21s and ProcessControl.sent_signals.is_empty()
}

test "pid 1 is refused, and nothing is recorded" {
  init = Server.open(ProcessId { pid: 1, started: 0 }, "state")
  expect init.reload(:hup, trial) fails error.Error { .. }
  expect init.history() == History.new()
}

test "another master, or another boot, has its own history" {
  _ = server().reload(:hup, trial)
  expect Server.open(ProcessId { pid: 10, started: 5 }, "state").history() == History.new()
  Fs.files["/proc/sys/kernel/random/boot_id"] = copy "later\n".bytes
  expect server().history() == History.new()
}

test "an older version's record is read, and only its newest reload is judged" {
  then(10s)
  Fs.files["state/boot-10-0.json"] = copy `{"reloads":[100,200,300]}`.bytes
  expect server().history().skipped.is_empty()
  history = server().reload(:hup, trial)
  expect history.skipped.keys() == [3] and history.replaced_at(0) == 100
  expect server().history() == history
}

test "the last reload is judged as things stand after the wait for the lock" {
  _ = server().reload(:hup, trial)
  then(0s, start: [21])
  does_die = each(false, true)
  (_, history) = tasks.all(
    () => {
      _lock = io.lock("state/")
      then(3s, stop: if does_die { [21] } else { [] })
    },
    () => {
      then(500ms)
      server().reload(:hup, trial)
    },
  )

  expect history.skipped.has(1) == does_die
}

test "a worker that can't be read isn't taken for gone, and no reload is judged or sent" {
  history = server().reload(:hup, trial)
  then(0s, start: [21])
  then(2s)
  Fs.denied = ["/proc/21/stat"]
  expect server().reload(:hup, trial) fails io.Error { reason: :denied, .. }
  expect server().history() == history and ProcessControl.sent_signals.size == 1
}
