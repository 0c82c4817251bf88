// These tests have a worker exit at each moment while it's being read.
import fake_net { Network }
import io
import system { FsError }
import tasks
import unix { FakeProcess }
import ./census { Finding, take_census }
import ./descriptors { SharedSockets, SocketCount }
import ./fake_proc {
  FakeStatus, disk_with_server, exiting_flags, master, set_command_line, socket_info,
  use_exact_times,
}
import ./processes { ProcessId }
import ./procfs

const worker = ProcessId { pid: 11, started: 0 }

with Process = FakeProcess.new(),
  Network = fake_net.new_fake_network(fake_net.no_faults),
  Net = fake_net.FakeNet {},
  Sockets = fake_net.FakeSockets {},
  Fs, Disk, FileInfo, FileControl = disk_with_server()

// Each call on the worker takes 10ms. As in Linux, it fails if a process or a thread in its path is
// reaped meanwhile, and only a later call finds that missing.
data RacingProc { error: FsError }

fn is_overtaken(at: system.At) -> Bool {
  :path(path) = at else return false
  name = path.display()
  if not name.starts_with("/proc/11/") { return false }
  folders: List<Path> = if name.starts_with("/proc/11/task/111/") {
    ["/proc/11", "/proc/11/task/111"]
  } else {
    ["/proc/11"]
  }

  before = folders.count(folder => Fs.stat_path(:path(folder)) is :ok(_))
  _ = tasks.sleep(10ms)
  folders.count(folder => Fs.stat_path(:path(folder)) is :ok(_)) < before
}

RacingProc is Fs {
  fn read(self, at: system.At, max_bytes: Int) -> Fs.read {
    if is_overtaken(at) { :failed(@error) } else { Fs.read(at, max_bytes) }
  }

  fn list(self, at: system.At) -> Fs.list {
    if is_overtaken(at) { :failed(@error) } else { Fs.list(at) }
  }

  forward begin, write, list_with_stat, stat_path, prefetch, mkdir, mkdir_above, rename, remove
}

// The worker has outlived its main thread, and thread 111 holds a connection.
fn start_worker() {
  use_exact_times()
  thread = FakeStatus { id: worker, parent: 10, threads: 2 }
  for path in ["/proc/11/stat", "/proc/11/task/11/stat"] {
    Fs.files[path] = FakeStatus { ..thread, state: "Z", flags: exiting_flags[0] }.line()
  }

  set_command_line([11], "server")
  Fs.files["/proc/11/task/111/stat"] = thread.line()
  Fs.files["/proc/11/task/111/fdinfo/3"] = socket_info(903)
}

// The thread is reaped during one call, and the process that many calls later.
fn reap(call: Int, lag: Int) {
  _ = tasks.sleep(5ms + 10ms * call)
  io.remove_tree("/proc/11/task/111")
  if lag > 0 { _ = tasks.sleep(10ms * lag) }
  io.remove_tree("/proc/11")
}

// Call 3 reads the thread's state, and call 4 the process's command line.
fn is_read_in_time(call: Int, lag: Int) -> Bool { call > 3 and call + lag > 4 }

fn count() -> Finding<SocketCount> {
  var shared = SharedSockets.new()
  take_census(edit shared, master, [worker])[worker]
}

test "whenever a worker exits, a look doesn't fail, and still finds the other workers" {
  start_worker()
  set_command_line([12], "server")
  (call, lag) = (each(0..8), each(0..4))
  (seen, _) = tasks.all(
    () => with Fs = (RacingProc { error: :other }) { procfs.look(master, ["logger"]) },
    () => reap(call, lag),
  )

  expect seen?.is_working(ProcessId { pid: 12, started: 0 }) == true
  expect seen?.is_working(worker) == is_read_in_time(call, lag)
}

test "nor does the last check before its signal" {
  start_worker()
  (call, lag) = (each(0..8), each(0..4))
  (is_live, _) = tasks.all(
    () => with Fs = (RacingProc { error: :other }) {
      procfs.is_live_worker(worker, master, ["logger"])
    },
    () => reap(call, lag),
  )

  expect is_live == is_read_in_time(call, lag)
}

// A process that's exiting may also stop being the user's own.
test "a count says that it has just exited, whatever error that caused" {
  start_worker()
  (call, error) = (each(0..6), each(FsError.other, :denied))
  (finding, _) = tasks.all(() => with Fs = (RacingProc { error }) { count() }, () => reap(call, 0))
  expect finding == :just_exited
}

data BrokenProc { path: Text, error: FsError }

fn BrokenProc.is_broken(self, at: system.At) -> Bool {
  at is :path(path) and path.display() == @path
}

BrokenProc is Fs {
  fn read(self, at: system.At, max_bytes: Int) -> Fs.read {
    if @is_broken(at) { :failed(@error) } else { Fs.read(at, max_bytes) }
  }

  fn list(self, at: system.At) -> Fs.list {
    if @is_broken(at) { :failed(@error) } else { Fs.list(at) }
  }

  forward begin, write, list_with_stat, stat_path, prefetch, mkdir, mkdir_above, rename, remove
}

test "a worker that's still there, but keeps failing, isn't taken for gone" {
  start_worker()
  path = each("/proc/11/stat", "/proc/11/cmdline", "/proc/11/task", "/proc/11/task/111/stat")
  with Fs = (BrokenProc { path, error: each(FsError.other, :denied, :too_many) }) {
    expect procfs.look(master, ["logger"]) fails io.Error { .. }
  }
}

test "nor for idle" {
  start_worker()
  path = each("stat", "task", "task/111/fdinfo", "task/111/fdinfo/3")
  with Fs =
      (BrokenProc { path: "/proc/11/{path}", error: each(FsError.other, :denied, :too_many) }) {
    expect count() is :unknown(_)
  }
}
