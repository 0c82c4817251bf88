// Makes some reads and listings of the fake /proc slow, or makes them fail, as in
// `with Fs = Fault.slow_file("/proc/11/stat", 1s) { … }`.
import system { FsError }
import tasks

pub type Fault =
  | nothing
  // Each read of the file is slow, so a test can change the server in the middle of a scan.
  | slow_file(path: Text, delay: Duration)
  // So is each call on the folder, or on anything in it.
  | slow_folder(path: Text, delay: Duration)
  // Just one read is slow, as if the run were suspended there.
  | suspension(path: Text, delay: Duration, from: MonotonicTime)
  // Each call on that very path fails.
  | broken(path: Text, error: FsError)
  // Each call on worker 11 takes 10ms. As in Linux, it fails if the worker, or its thread 111 if
  // that's in the path, is reaped meanwhile. Only a later call finds that missing.
  | racing_exit(error: FsError)

pub Fault is Fs {
  fn read(self, at: system.At, max_bytes: Int) -> Fs.read {
    if @strike(at) is some(error) { :failed(error) } else { Fs.read(at, max_bytes) }
  }

  fn list(self, at: system.At) -> Fs.list {
    if @strike(at) is some(error) { :failed(error) } else { Fs.list(at) }
  }

  forward begin, write, list_with_stat, stat_path, prefetch, mkdir, mkdir_above, rename, remove
}

// Holds a call up if it's to be slow, and returns its error if it's to fail.
fn Fault.strike(self, at: system.At) -> FsError? {
  :path(target) = at else return none
  name = target.display()
  match self {
    :nothing => {}
    :slow_file(path, delay) => if name == path { _ = tasks.sleep(delay) }
    :slow_folder(path, delay) => if name.starts_with(path) { _ = tasks.sleep(delay) }
    :suspension(path, delay, from) => {
      if name == path and from <= Clock.monotonic() < from + delay { _ = tasks.sleep(delay) }
    }
    :broken(path, error) => if name == path { return error }
    :racing_exit(error) => if is_overtaken(name) { return error }
  }

  none
}

fn is_overtaken(name: Str) -> Bool {
  if not name.starts_with("/proc/11/") { return false }
  folders: List<Path> = if name.starts_with("/proc/11/task/111/") {
    ["/proc/11", "/proc/11/task/111"]
  } else {
    ["/proc/11"]
  }

  before = folders.count(folder => Fs.stat_path(:path(folder)) is :ok(_))
  _ = tasks.sleep(10ms)
  folders.count(folder => Fs.stat_path(:path(folder)) is :ok(_)) < before
}
