// Puts processes in a FakeDisk's /proc.
import system { FakeDisk }
import ./processes { ProcessId }

pub data FakeStatus {
  id: ProcessId,
  parent: Int,
  name: Text = "server",
  state: Text = "S",
  threads: Int = 1,
}

pub fn FakeStatus.path(self) -> Text { "/proc/{@id.pid}/stat" }

pub fn FakeStatus.line(self) -> List<u8> {
  concat([
    "{@id.pid} ({@name}) {@state} {@parent} 7 7 0 -1 4194304 2965 0 1 0 6 0 4 2 20 0 {@threads} 0 ",
    "{@id.started} 17178624 3485 18446744073709551615 1 1 1 0 0 0 0 0 1 0 0 17 2 0 0 0 0 0\n",
  ])
}

pub fn disk_with(processes: [FakeStatus]) -> FakeDisk {
  var disk = FakeDisk.new()
  disk.files["/proc/sys/kernel/random/boot_id"] = copy "boot\n".bytes
  for process in processes { disk.files[process.path()] = process.line() }
  disk
}
