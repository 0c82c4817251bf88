// Tells the connections that a worker is finishing from the sockets that it shares with the master.
// It goes by /proc/PID/fdinfo alone, so it works for any protocol, and in any network namespace.
import error
import io
import sockets
import unix
import ./processes { Pid, ProcessId }
import ./procfs

// A socket is named by its inode, which is the same in every process and descriptor that holds it.
pub type Inode = u64

// What a process was found to have open. Descriptors are read one at a time, so unless they were
// steady, a socket may have been missed even though the process always had one.
pub data Listing<T> {
  items: List<T>,
  is_steady: Bool = true,  // No descriptor was seen to come or go.
}

// A worker's sockets, split into its own and those that it shares with the master.
pub data SocketCount { connections: List<Inode>, shared: Size }

// Every socket that the master has been seen to hold. They're remembered because a reload may close
// the master's copy of a listener, which doesn't turn an old worker's copy into a request.
pub type SharedSockets { pub readonly inodes: Set<Inode> = Set() }

pub fn SharedSockets.new() -> SharedSockets { SharedSockets {} }

pub fn SharedSockets.remember(edit self, master_sockets: [Inode]) {
  claim every socket: Inode {
    @inodes.has(socket) == ((old @inodes).has(socket) or master_sockets.has(socket))
  }

  @inodes.extend(master_sockets)
}

pub fn SharedSockets.sort_out(self, worker_sockets: [Inode]) -> SocketCount {
  claim every socket: Inode {
    result.connections.has(socket) == (worker_sockets.has(socket) and not @inodes.has(socket))
  }

  claim result.connections.size + result.shared == worker_sockets.size

  SocketCount {
    connections: worker_sockets.filter(socket => not @inodes.has(socket)),
    shared: worker_sockets.count(socket => @inodes.has(socket)),
  }
}

// Lists each socket once. Returns none if the process has exited.
pub fn sockets_of(process: ProcessId) -> Listing<Inode>? {
  mount = socket_mount()
  descriptors = descriptors_of(process.pid) catch e {
    _ = try procfs.status_if_still_there(process)  // Its exit may have been the cause.
    fail e
  }

  inodes = descriptors.items.filter(each => each.mount == mount).map(each => each.inode)

  // Otherwise the list may be cut short, or be that of a stranger who has taken the pid.
  _ = try procfs.status_if_still_there(process)
  Listing { items: Set.of(inodes).keys().sorted(), is_steady: descriptors.is_steady }
}

data Descriptor { mount: u64, inode: Inode, is_unix_socket: Bool }

// All sockets are on one internal mount, which isn't listed anywhere. But a Unix socket can be
// recognized by itself, so we make one and see where it is.
fn socket_mount() -> u64 {
  :ok(_one, _other) = Sockets.pair() else fail error.other("no socket could be opened")
  own = descriptors_of(Process.pid()).items.first_where(each => each.is_unix_socket)?.mount
  own else fail error.other("this kernel doesn't describe sockets in fdinfo")
}

// Threads share their descriptors, but a thread that has exited lists none, even if it's the main
// one. So this goes by the first thread that has any, and starts with the main one, which usually
// lasts longest.
fn descriptors_of(pid: Pid) -> Listing<Descriptor> {
  task_folder: Path = "/proc/{pid}/task"
  threads = procfs.list_if_present(task_folder)
  var did_any_vanish = false
  for thread in threads.sorted_by(name => name.to_int() != pid) {
    folder: Path = "{task_folder}/{thread}/fdinfo"
    numbers = procfs.list_if_present(folder)
    if read_descriptors(folder, numbers) is some(listing) { return listing }
    if not numbers.is_empty() { did_any_vanish = true }
  }

  // Either the process has none, or they were left to a thread that has started since.
  may_have_moved = did_any_vanish or procfs.list_if_present(task_folder) != threads
  Listing { items: [], is_steady: not may_have_moved }
}

// Reads the descriptors that were listed in one thread's folder, and lists it again to see whether
// they were steady. Returns none if it's then empty: the thread may have exited, and then its
// descriptors only seemed to be closed.
fn read_descriptors(folder: Path, numbers: [Text]) -> Listing<Descriptor>? {
  var items = List<Descriptor>()
  for number in numbers {
    info = procfs.read_if_present("{folder}/{number}") else continue  // It was just closed.
    items.push(parse_descriptor(info) else fail error.other("that takes Linux 5.14 or later"))
  }

  later = procfs.list_if_present(folder)
  if later.is_empty() { return none }
  is_steady = items.size == numbers.size and later == numbers
  Listing { items, is_steady }
}

fn parse_descriptor(info: [u8]) -> Descriptor? {
  Descriptor {
    mount: try field(info, "mnt_id:"),
    inode: try field(info, "ino:"),
    is_unix_socket: field(info, "scm_fds:") is not none,
  }
}

fn field(info: [u8], label: Str) -> u64? { (try procfs.labeled_value(info, label)).to_u64() }
