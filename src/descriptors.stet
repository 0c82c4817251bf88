// Tells the connections that a worker is finishing from the sockets that it shares with the master.
// It goes by /proc/PID/fdinfo alone, so it works for any protocol, and in any network namespace.
import error
import io
import sockets
import unix
import ./processes { Pid, ProcessId }
import ./procfs

// A socket is named by its inode, which is the same in every process and descriptor that holds it.
pub type Inode = u64

pub data Holdings { connections: List<Inode>, shared: Size }

// Every socket that the master has been seen to hold. They're remembered because a reload may close
// the master's copy of a listener, which doesn't turn an old worker's copy into a request.
pub type SharedSockets { pub readonly inodes: Set<Inode> = Set() }

pub fn SharedSockets.new() -> SharedSockets { SharedSockets {} }

pub fn SharedSockets.remember(edit self, master_sockets: [Inode]) {
  claim every socket: Inode {
    @inodes.has(socket) == ((old @inodes).has(socket) or master_sockets.has(socket))
  }

  @inodes.extend(master_sockets)
}

pub fn SharedSockets.sort_out(self, worker_sockets: [Inode]) -> Holdings {
  claim every socket: Inode {
    result.connections.has(socket) == (worker_sockets.has(socket) and not @inodes.has(socket))
  }

  claim result.connections.size + result.shared == worker_sockets.size

  Holdings {
    connections: worker_sockets.filter(socket => not @inodes.has(socket)),
    shared: worker_sockets.count(socket => @inodes.has(socket)),
  }
}

// A process's sockets, each once. Descriptors are read one at a time, so unless they were steady, a
// socket may have been missed even though the process always had one.
pub data Held {
  sockets: List<Inode>,
  is_steady: Bool = true,  // No descriptor was seen to come or go.
}

// Returns none if the process has exited.
pub fn sockets_of(process: ProcessId) -> Held? {
  mount = socket_mount()
  (found, is_steady) = descriptors_of(process.pid) catch e {
    _ = try procfs.live_status(process)  // Its exit may have been the cause.
    fail e
  }

  inodes = found.filter(each => each.mount == mount).map(each => each.inode)

  // Otherwise the list may be cut short, or be that of a stranger who has taken the pid.
  _ = try procfs.live_status(process)
  Held { sockets: Set.of(inodes).keys().sorted(), is_steady }
}

data Descriptor { mount: u64, inode: Inode, is_unix_socket: Bool }

// All sockets are on one internal mount, which isn't listed anywhere. But a Unix socket can be
// recognized by itself, so we make one and see where it is.
fn socket_mount() -> u64 {
  :ok(_one, _other) = Sockets.pair() else fail error.other("no socket could be opened")
  (found, _) = descriptors_of(Process.pid())
  own = found.first_where(each => each.is_unix_socket)?.mount
  own else fail error.other("this kernel doesn't describe sockets in fdinfo")
}

// Returns a process's descriptors, and whether they were steady.
//
// Threads share their descriptors, but a thread that has exited lists none, even if it's the main
// one. That one is tried first, since it usually lasts longest.
fn descriptors_of(pid: Pid) -> (List<Descriptor>, Bool) {
  threads = procfs.list_if_present("/proc/{pid}/task")
  var were_any_listed = false
  for thread in threads.sorted_by(name => name.to_int() != pid) {
    folder: Path = "/proc/{pid}/task/{thread}/fdinfo"
    numbers = procfs.list_if_present(folder)
    var found = List<Descriptor>()
    for number in numbers {
      info = procfs.read_if_present("{folder}/{number}") else continue  // It was just closed.
      found.push(parse_descriptor(info) else fail error.other("that takes Linux 5.14 or later"))
    }

    // If the thread exited meanwhile, the rest of its descriptors only seemed to be closed.
    later = procfs.list_if_present(folder)
    is_steady = found.size == numbers.size and later == numbers
    if not later.is_empty() { return (found, is_steady) }
    if not numbers.is_empty() { were_any_listed = true }
  }

  // They may all have been left to a thread that has started since.
  ([], not were_any_listed and procfs.list_if_present("/proc/{pid}/task") == threads)
}

fn parse_descriptor(info: [u8]) -> Descriptor? {
  Descriptor {
    mount: try field(info, "mnt_id:"),
    inode: try field(info, "ino:"),
    is_unix_socket: field(info, "scm_fds:") is not none,
  }
}

fn field(info: [u8], label: Str) -> u64? { (try procfs.labeled_value(info, label)).to_u64() }
