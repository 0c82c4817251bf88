import tasks
import unix { FakeProcess }
import ./fake_proc { FakeStatus, disk_with, exiting_flags, running_flags, set_command_line }
import ./faults { Fault }

const master = ProcessId { pid: 10, started: 0 }
const worker = ProcessId { pid: 11, started: 0 }
const zombie = ProcessId { pid: 100, started: 0 }

with Process = FakeProcess.new(),
  Fs, Disk, FileInfo, FileControl = disk_with([
    FakeStatus { id: master, parent: 1 },
    FakeStatus { id: worker, parent: 10 },
    FakeStatus { id: zombie, parent: 10, state: "Z" },
    FakeStatus { id: ProcessId { pid: 13, started: 0 }, parent: 11 },
  ])

test "a line from a real kernel" {
  line = concat([
    "2297 (python3) S 2289 2289 1422 0 -1 4194304 2965 6624 1 0 6 0 4 2 20 0 1 0 11425 17178624 ",
    "3485 18446744073709551615 94388477526016 94388477526357 140720574250736 0 0 0 0 16781318 3 1 ",
    "0 0 17 2 0 0 0 0 0 94388477537712 94388477538328 94388560392192 140720574253020 0 0 0 0\n",
  ])

  expect parse_status(2297, line) == Status {
    id: ProcessId { pid: 2297, started: 11425 },
    parent: 2289,
    is_thread_exiting: false,
    is_thread_stopped: false,
    has_exited: false,
    reaped_faults: 6624,
  }
}

test "a process's name can't pose as its other fields" (name: Text) {
  line = FakeStatus { id: worker, parent: 10, name: "{name}) Z 1 (\n{name}" }.line()
  expect parse_status(11, line) == Status {
    id: worker,
    parent: 10,
    is_thread_exiting: false,
    is_thread_stopped: false,
    has_exited: false,
    reaped_faults: 0,
  }
}

test "damaged lines don't panic" (line: List<u8>) { _ = parse_status(1, line) }

test "a process lives on after its main thread" {
  line = FakeStatus { id: worker, parent: 10, state: "Z", threads: each(2, 3) }.line()
  expect parse_status(11, line)?.has_exited == false
}

test "a process is only exiting once all of its threads are" {
  main_thread = FakeStatus {
    id: worker,
    parent: 10,
    state: "Z",
    flags: exiting_flags[0],
    threads: 2,
  }

  flags = each([running_flags] + exiting_flags)
  Fs.files["/proc/11/stat"] = main_thread.line()
  Fs.files["/proc/11/task/11/stat"] = main_thread.line()
  Fs.files["/proc/11/task/12/stat"] = FakeStatus { ..main_thread, state: "S", flags }.line()
  expected: ChildState = if flags == running_flags { :working } else { :exiting }
  expect look(master)?.children.get(worker) == expected
}

test "a process that's stopped or stuck is still there, and only a dead one has exited" {
  state = each("R", "S", "D", "T", "t", "I", "P", "Z", "X")
  line = FakeStatus { id: worker, parent: 10, state }.line()
  expect parse_status(11, line)?.has_exited == (state == "Z" or state == "X")
}

test "a live worker is working unless it's stopped, even if it has outlived its main thread" {
  thread = FakeStatus { id: worker, parent: 10, state: each("R", "S", "D", "T", "t"), threads: 2 }
  main_thread = each(thread, FakeStatus { ..thread, state: "Z", flags: exiting_flags[0] })
  Fs.files["/proc/11/stat"] = main_thread.line()
  Fs.files["/proc/11/task/11/stat"] = main_thread.line()
  Fs.files["/proc/11/task/12/stat"] = thread.line()
  seen = look(master) else panic("the master is running")
  expect seen.has_worker(worker)
  expect seen.is_working(worker) == (thread.state is not "T" | "t")
}

test "the clock counts time asleep, as a process's start does" {
  before = now()
  Process.time_asleep = 1h
  expect now() - before == 360_000
}

test "a look notes what the master had reaped before it and after it" {
  Fs.files["/proc/10/stat"] = FakeStatus { id: master, parent: 1, reaped_faults: 3 }.line()
  (seen, _) = tasks.all(
    () => with Fs = Fault.slow_file("/proc/11/stat", 1s) { look(master) },
    () => {
      _ = tasks.sleep(500ms)
      Fs.files["/proc/10/stat"] = FakeStatus { id: master, parent: 1, reaped_faults: 8 }.line()
    },
  )

  expect seen?.reaped_before == 3 and seen?.reaped_after == 8
}

test "a look finds the master's own children" {
  expect look(master)?.children.entry_list().map(entry => (entry.key, entry.value))
    == [(worker, ChildState.working), (zombie, ChildState.exited)]
}

test "a child that's younger than the look waits for the next one" {
  late = FakeStatus { id: ProcessId { pid: 14, started: now() + 1 }, parent: 10 }
  Fs.files[late.path()] = late.line()
  expect look(master)?.is_working(late.id) == false
  _ = tasks.sleep(tick)
  expect look(master)?.is_working(late.id) == true
}

test "a master is gone if it's missing, a zombie or replaced" {
  expect look(each(ProcessId { pid: 9, started: 0 }, zombie, ProcessId { pid: 10, started: 5 }))
    is none
}

test "a master that has outlived its main thread is running, even if its threads take turns" {
  main_thread = FakeStatus {
    id: master,
    parent: 1,
    state: "Z",
    flags: exiting_flags[0],
    threads: 2,
  }

  Fs.files["/proc/10/stat"] = main_thread.line()
  Fs.files["/proc/10/task/10/stat"] = main_thread.line()
  Fs.files["/proc/10/task/14/stat"] = FakeStatus { id: master, parent: 1 }.line()
  flags = each([running_flags] + exiting_flags)
  (seen, _) = tasks.all(
    () => with Fs = Fault.slow_file("/proc/10/task/14/stat", 1s) { look(master) },
    () => {
      _ = tasks.sleep(500ms)
      Fs.files["/proc/10/task/15/stat"] = FakeStatus { id: master, parent: 1, flags }.line()
      io.remove_tree("/proc/10/task/14")
    },
  )

  expect (seen is not none) == (flags == running_flags)
}

test "a worker that can't be read isn't taken for gone" {
  Fs.denied = ["/proc/11/stat"]
  expect look(master) fails io.Error { reason: :denied, .. }
}

test "a worker whose files make no sense, or keep failing, isn't taken for gone" {
  set_command_line([11], "")
  Fs.denied = ["/proc/11/cmdline"]
  expect look(master, ["logger"]) fails io.Error { reason: :denied, .. }

  Fs.files["/proc/11/stat"] = copy each("", "11 (server) S 10").bytes
  expect look(master) fails io.Error { reason: :invalid, .. }

  for _ in 0..3 { Fs.read.answer_next(:failed(:other)) }
  expect status(10) fails io.Error { reason: :other, .. }
}

test "the children of a master that exits during a look aren't taken for gone" {
  successor = each(
    FakeStatus { id: master, parent: 1, state: "Z" },
    FakeStatus { id: ProcessId { pid: 10, started: 50 }, parent: 1 },
    FakeStatus { id: ProcessId { pid: 9, started: 50 }, parent: 1 },
  )

  (seen, _) = tasks.all(
    () => with Fs = Fault.slow_file("/proc/11/stat", 1s) { look(master) },
    () => {
      _ = tasks.sleep(500ms)
      _ = Fs.files.swap_remove("/proc/10/stat")
      for process in [successor, FakeStatus { id: worker, parent: 1 }] {
        Fs.files[process.path()] = process.line()
      }
    },
  )

  expect seen is none
}

test "a process may exit while it's being read" {
  Fs.read.answer_next(:failed(:other))
  expect status(9) is none
}

test "a process may exit while its threads are being listed" {
  Fs.files["/proc/11/stat"] = FakeStatus { id: worker, parent: 10, flags: exiting_flags[0] }.line()
  Fs.list.answer_next(:failed(:other))
  expect not is_live_worker(worker, master, [])
}

test "a helper is known by its command line" {
  set_command_line([11], "server\0--cache\0")
  expect look(master, ["logger", "server --cache"])?.children.get(worker) == :helping
  expect look(master, ["cache"])?.children.get(worker) == :helping
  expect look(master, ["logger"])?.children.get(worker) == :working
}

test "a helper that's stopped is still a helper" {
  Fs.files["/proc/11/stat"] = FakeStatus { id: worker, parent: 10, state: "T" }.line()
  set_command_line([11], "logger")
  expect look(master, ["logger"])?.children.get(worker) == :helping
}

test "a child without a command line stays what it was" {
  set_command_line([11], "logger")
  as_helper = look(master, ["logger"]) else panic("the master is running")
  set_command_line([11], "server")
  as_worker = look(master, ["logger"], as_helper) else panic("the master is running")
  expect as_worker.is_working(worker)

  set_command_line([11], "")
  expect look(master, ["logger"], as_helper)?.children.get(worker) == :helping
  expect look(master, ["logger"], as_worker)?.children.get(worker) == :working
}

test "a handler for one signal doesn't vouch for another" {
  Fs.files["/proc/10/status"] = concat(["SigBlk:\t0000000000000000\nSigCgt:\t0000000000000800\n"])
  expect SignalKind.all.filter(signal => expects_signal(10, signal)) == [SignalKind.usr2]
}

test "each bit of a signal mask is found" (mask: u64) {
  for bit in 0..64 {
    expect has_bit(mask.hex(16), bit) == ((mask >> bit) % 2 == 1)
  }
}
