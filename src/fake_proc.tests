// Puts processes in a FakeDisk's /proc.
import system { FakeDisk }
import ./processes { ProcessId }

pub data FakeStatus {
  id: ProcessId,
  parent: Int,
  name: Text = "server",
  state: Text = "S",
  threads: Int = 1,
}

pub fn FakeStatus.path(self) -> Text { "/proc/{@id.pid}/stat" }

pub fn FakeStatus.line(self) -> List<u8> {
  concat([
    "{@id.pid} ({@name}) {@state} {@parent} 7 7 0 -1 4194304 2965 0 1 0 6 0 4 2 20 0 {@threads} 0 ",
    "{@id.started} 17178624 3485 18446744073709551615 1 1 1 0 0 0 0 0 1 0 0 17 2 0 0 0 0 0\n",
  ])
}

const own_pid = 4242  // This is FakeProcess's.

pub fn descriptor_path(pid: Int, number: Int) -> Text { "/proc/{pid}/task/{pid}/fdinfo/{number}" }

pub fn descriptor_info(mount: Int, inode: Int) -> List<u8> {
  concat(["pos:\t0\nflags:\t02000002\nmnt_id:\t{mount}\nino:\t{inode}\n"])
}

pub fn socket_info(inode: Int) -> List<u8> { descriptor_info(14, inode) }

pub fn disk_with(processes: [FakeStatus]) -> FakeDisk {
  var disk = FakeDisk.new()
  disk.files["/proc/sys/kernel/random/boot_id"] = copy "boot\n".bytes
  disk.files[descriptor_path(own_pid, 3)] = concat([socket_info(1), "scm_fds: 0\n"])
  for process in processes { disk.files[process.path()] = process.line() }
  disk
}
