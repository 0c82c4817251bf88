// Puts processes in a FakeDisk's /proc, and has the other helpers that most tests share.
import io
import sim
import system { FakeDisk, FakeStdout }
import tasks
import ./processes { Pid, ProcessId }
import ./procfs

// The helpers work on the fakes of the test that calls them. This only gives their types.
with Fs, Disk, FileInfo, FileControl = FakeDisk.new(), Stdout, Console = FakeStdout.new()

// A real kernel gave these flags for a process that was running, one that was freeing its memory
// after exit(), one that was dumping core, and one that was waiting for another thread's dump.
pub const running_flags = 0x400040
pub const exiting_flags: List<Int> = [0x40000c, 0xc00640, 0x400448]

pub data FakeStatus {
  id: ProcessId,
  parent: Int,
  name: Text = "server",
  state: Text = "S",
  flags: Int = running_flags,
  threads: Int = 1,
  reaped_faults: Int = 0,
}

pub fn FakeStatus.path(self) -> Text { "/proc/{@id.pid}/stat" }

pub fn FakeStatus.line(self) -> List<u8> {
  concat([
    "{@id.pid} ({@name}) {@state} {@parent} 7 7 0 -1 {@flags} 2965 {@reaped_faults} 1 0 6 0 4 2 ",
    "20 0 {@threads} 0 {@id.started} ",
    "17178624 3485 18446744073709551615 1 1 1 0 0 0 0 0 1 0 0 17 2 0 0 0 0 0\n",
  ])
}

// What /proc/PID/status says about signals, where signal 1 is a mask's lowest bit.
pub fn signal_status(blocked: u64, caught: u64, state: Str = "S (sleeping)") -> List<u8> {
  concat([
    "Name:\tserver\nState:\t{state}\nSigBlk:\t{blocked.hex(16)}\nSigCgt:\t{caught.hex(16)}\n",
  ])
}

const own_pid = 4242  // This is FakeProcess's.

pub fn descriptor_path(pid: Int, number: Int) -> Text { "/proc/{pid}/task/{pid}/fdinfo/{number}" }

pub fn descriptor_info(mount: Int, inode: Int) -> List<u8> {
  concat(["pos:\t0\nflags:\t02000002\nmnt_id:\t{mount}\nino:\t{inode}\n"])
}

pub fn socket_info(inode: Int) -> List<u8> { descriptor_info(14, inode) }

pub fn disk_with(processes: [FakeStatus]) -> FakeDisk {
  var disk = FakeDisk.new()
  disk.files["/proc/sys/kernel/random/boot_id"] = copy "boot\n".bytes
  disk.files[descriptor_path(own_pid, 3)] = concat([socket_info(1), "scm_fds: 0\n"])
  for process in processes { disk.files[process.path()] = process.line() }
  disk
}

pub const master = ProcessId { pid: 10, started: 0 }

// The master has the workers 11 and 12, and catches HUP, USR1 and USR2.
pub fn disk_with_server() -> FakeDisk {
  var disk = disk_with([
    FakeStatus { id: master, parent: 1 },
    FakeStatus { id: ProcessId { pid: 11, started: 0 }, parent: 10 },
    FakeStatus { id: ProcessId { pid: 12, started: 0 }, parent: 10 },
  ])

  disk.files["/proc/10/status"] = signal_status(0, 0xa01)
  disk
}

// Waits, and then starts some workers and stops others.
pub fn then(pause: Duration, start: [Pid] = [], stop: [Pid] = []) {
  _ = tasks.sleep(pause)
  for pid in start {
    worker = FakeStatus { id: ProcessId { pid, started: procfs.now() }, parent: 10 }
    io.make_folders("/proc/{pid}", durable: false)
    io.save("/proc/{pid}/stat", worker.line(), durable: false)
  }

  for pid in stop { io.remove("/proc/{pid}/stat", durable: false) }
}

// The process will run no more of its code, but isn't a zombie yet.
pub fn begin_exit(pid: Pid, flags: Int) {
  process = procfs.status(pid) else return
  if process.has_exited { return }
  line = FakeStatus { id: process.id, parent: process.parent, flags }.line()
  io.save("/proc/{pid}/stat", line, durable: false)
}

// The state is "T" for a stop by a signal, "t" for one by a debugger, and "S" to continue.
pub fn set_state(pid: Pid, state: Str) {
  child = procfs.status(pid) else return
  if child.has_exited or child.is_thread_exiting { return }
  line = FakeStatus { id: child.id, parent: 10, state }.line()
  io.save("/proc/{pid}/stat", line, durable: false)
}

// The child has exited, and the master hasn't reaped it yet.
pub fn leave_zombie(pid: Pid) {
  child = procfs.status(pid) else return
  line = FakeStatus { id: child.id, parent: 10, state: "Z" }.line()
  io.save("/proc/{pid}/stat", line, durable: false)
}

pub fn set_command_line(pids: [Pid], command: Str) {
  for pid in pids { Fs.files["/proc/{pid}/cmdline"] = copy command.bytes }
}

// Each socket's inode serves as its descriptor too.
pub fn open_sockets(pid: Pid, inodes: [Int]) {
  for inode in inodes { Fs.files[descriptor_path(pid, inode)] = socket_info(inode) }
}

pub fn close_socket(pid: Pid, inode: Int) { _ = Fs.files.swap_remove(descriptor_path(pid, inode)) }

pub fn printed() -> List<Text> { Stdout.out.utf8_lossy().lines().map(line => copy line) }

// Otherwise a task may resume a little late, and a test couldn't say just when something happens.
pub fn use_exact_times() { sim.set_max_delay(0ms) }
