// These tests have a worker exit at each moment while it's being read.
import fake_net { Network }
import io
import system { FsError }
import tasks
import unix { FakeProcess }
import ./census { Finding, take_census }
import ./descriptors { SharedSockets, SocketCount }
import ./fake_proc {
  FakeStatus, disk_with_server, exiting_flags, master, set_command_line, socket_info,
  use_exact_times,
}
import ./faults { Fault }
import ./processes { ProcessId }
import ./procfs

const worker = ProcessId { pid: 11, started: 0 }

with Process = FakeProcess.new(),
  Network = fake_net.new_fake_network(fake_net.no_faults),
  Net = fake_net.FakeNet {},
  Sockets = fake_net.FakeSockets {},
  Fs, Disk, FileInfo, FileControl = disk_with_server()

// The worker has outlived its main thread, and thread 111 holds a connection.
fn start_worker() {
  use_exact_times()
  thread = FakeStatus { id: worker, parent: 10, threads: 2 }
  for path in ["/proc/11/stat", "/proc/11/task/11/stat"] {
    Fs.files[path] = FakeStatus { ..thread, state: "Z", flags: exiting_flags[0] }.line()
  }

  set_command_line([11], "server")
  Fs.files["/proc/11/task/111/stat"] = thread.line()
  Fs.files["/proc/11/task/111/fdinfo/3"] = socket_info(903)
}

// The thread is reaped during one call, and the process that many calls later.
fn reap(call: Int, lag: Int) {
  _ = tasks.sleep(5ms + 10ms * call)
  io.remove_tree("/proc/11/task/111")
  if lag > 0 { _ = tasks.sleep(10ms * lag) }
  io.remove_tree("/proc/11")
}

// Call 3 reads the thread's state, and call 4 the process's command line.
fn is_read_in_time(call: Int, lag: Int) -> Bool { call > 3 and call + lag > 4 }

fn count() -> Finding<SocketCount> {
  var shared = SharedSockets.new()
  take_census(edit shared, master, [worker])[worker]
}

test "whenever a worker exits, a look doesn't fail, and still finds the other workers" {
  start_worker()
  set_command_line([12], "server")
  (call, lag) = (each(0..8), each(0..4))
  (seen, _) = tasks.all(
    () => with Fs = Fault.racing_exit(:other) { procfs.look(master, ["logger"]) },
    () => reap(call, lag),
  )

  expect seen?.is_working(ProcessId { pid: 12, started: 0 }) == true
  expect seen?.is_working(worker) == is_read_in_time(call, lag)
}

test "whenever a worker exits, the last check before its signal doesn't fail" {
  start_worker()
  (call, lag) = (each(0..8), each(0..4))
  (is_live, _) = tasks.all(
    () => with Fs = Fault.racing_exit(:other) { procfs.is_live_worker(worker, master, ["logger"]) },
    () => reap(call, lag),
  )

  expect is_live == is_read_in_time(call, lag)
}

// A process that's exiting may also stop being the user's own.
test "a count says that a worker has just exited, whatever error that caused" {
  start_worker()
  (call, error) = (each(0..6), each(FsError.other, :denied))
  (finding, _) =
    tasks.all(() => with Fs = Fault.racing_exit(error) { count() }, () => reap(call, 0))
  expect finding == :just_exited
}

test "a worker that's still there, but keeps failing, isn't taken for gone" {
  start_worker()
  path = each("/proc/11/stat", "/proc/11/cmdline", "/proc/11/task", "/proc/11/task/111/stat")
  with Fs = Fault.broken(path, each(FsError.other, :denied, :too_many)) {
    expect procfs.look(master, ["logger"]) fails io.Error { .. }
  }
}

test "a worker that's still there, but keeps failing, isn't taken for idle" {
  start_worker()
  path = each("stat", "task", "task/111/fdinfo", "task/111/fdinfo/3")
  with Fs = Fault.broken("/proc/11/{path}", each(FsError.other, :denied, :too_many)) {
    expect count() is :unknown(_)
  }
}
