import fake_net { Network }
import tasks
import unix { FakeProcess }
import ./fake_proc { FakeStatus, descriptor_info, descriptor_path, disk_with, socket_info }
import ./faults { Fault }

const worker = ProcessId { pid: 11, started: 0 }

with Process = FakeProcess.new(),
  Network = fake_net.new_fake_network(fake_net.no_faults),
  Net = fake_net.FakeNet {},
  Sockets = fake_net.FakeSockets {},
  Fs, Disk, FileInfo, FileControl = disk_with([FakeStatus { id: worker, parent: 10 }])

test "only sockets are listed, and each of them once" {
  Fs.files[descriptor_path(11, 0)] = descriptor_info(32, 700)
  Fs.files[descriptor_path(11, 3)] = socket_info(900)
  Fs.files[descriptor_path(11, 4)] = socket_info(800)
  Fs.files[descriptor_path(11, 5)] = socket_info(900)

  // An epoll descriptor also names the inodes that it watches.
  watched = "tfd:        3 events:       19 data: 3  pos:0 ino:384 sdev:8\n"
  Fs.files[descriptor_path(11, 6)] = concat([descriptor_info(15, 1057), watched])
  expect sockets_of(worker) == Listing { items: [800, 900] }
}

test "every socket is listed, however many there are" {
  inodes = List.filled_by(6000, at => Inode(10_000 + at))
  for at, inode in inodes {
    Fs.files[descriptor_path(11, 3 + at)] = socket_info(Int(inode))
  }

  listing = sockets_of(worker) else panic("the worker is running")
  expect listing.items.size == 6000 and listing == Listing { items: inodes }
}

test "a file's inode may take all 64 bits" {
  inode = each("9223372036854775808", "18446744073709551615")
  Fs.files[descriptor_path(11, 2)] = concat(["pos:\t0\nflags:\t02\nmnt_id:\t32\nino:\t{inode}\n"])
  Fs.files[descriptor_path(11, 3)] = socket_info(900)
  expect sockets_of(worker) == Listing { items: [900] }
}

test "a process whose main thread has exited still has its sockets" {
  io.make_folders("/proc/11/task/11/fdinfo")
  Fs.files["/proc/11/task/12/fdinfo/3"] = socket_info(900)
  expect sockets_of(worker) == Listing { items: [900] }
}

test "a stranger's sockets aren't taken for a worker's" {
  Fs.files[descriptor_path(11, 3)] = socket_info(900)
  expect sockets_of(ProcessId { pid: 11, started: 5 }) is none
}

test "a list that can't be read isn't taken for an empty one" {
  Fs.files[descriptor_path(11, 3)] = copy "pos:\t0\nflags:\t02\nmnt_id:\t14\n".bytes
  expect sockets_of(worker) fails error.Error { .. }
  Fs.denied = [descriptor_path(11, 3)]
  expect sockets_of(worker) fails io.Error { reason: :denied, .. }
}

test "a folder of descriptors that can't be listed isn't taken for an empty one" {
  Fs.files[descriptor_path(11, 3)] = socket_info(900)
  Fs.denied = [each("/proc/11/task", "/proc/11/task/11/fdinfo")]
  expect sockets_of(worker) fails io.Error { reason: :denied, .. }
}

test "a descriptor that's closed as it's read doesn't cut the list short" {
  for number in 3..6 {
    Fs.files[descriptor_path(11, number)] = socket_info(900 + number)
  }

  (listing, _) = tasks.all(
    () => with Fs = Fault.slow_file(descriptor_path(11, 4), 1s) { sockets_of(worker) },
    () => {
      _ = tasks.sleep(500ms)
      _ = Fs.files.swap_remove(descriptor_path(11, 4))
    },
  )

  expect listing == Listing { items: [903, 905], is_steady: false }
}

test "a listing isn't steady if a descriptor was missing, even if its number is then used again" {
  for number in 3..5 {
    Fs.files[descriptor_path(11, number)] = socket_info(900 + number)
  }

  (listing, _) = tasks.all(
    () => with Fs = Fault.slow_file(descriptor_path(11, 4), 1s) { sockets_of(worker) },
    () => {
      _ = tasks.sleep(500ms)
      Fs.read.answer_next(:failed(:missing))
    },
  )

  expect listing == Listing { items: [903], is_steady: false }
}

test "a thread that exits as its list is read doesn't cut it short" {
  // The pids have wrapped around, so that this thread is listed before the main one.
  for thread in [11, 100] {
    for number in 3..6 {
      Fs.files["/proc/11/task/{thread}/fdinfo/{number}"] = socket_info(900 + number)
    }
  }

  (listing, _) = tasks.all(
    () => with Fs = Fault.slow_file("/proc/11/task/100/fdinfo/4", 1s) { sockets_of(worker) },
    () => {
      _ = tasks.sleep(500ms)
      io.remove_tree("/proc/11/task/100")
    },
  )

  expect listing == Listing { items: [903, 904, 905] }
}

test "every socket is listed as long as one thread is left, whenever the others exit" {
  threads = [11, 100, 12]
  for thread in threads {
    for number in 3..6 {
      Fs.files["/proc/11/task/{thread}/fdinfo/{number}"] = socket_info(900 + number)
    }
  }

  survivor = each(threads)
  slow = Fault.slow_file("/proc/11/task/{each(threads)}/fdinfo/{each(3..6)}", 1s)
  (listing, _) = tasks.all(
    () => with Fs = slow { sockets_of(worker) },
    () => {
      _ = tasks.sleep(500ms)
      for thread in threads.filter(other => other != survivor) {
        io.remove_tree("/proc/11/task/{thread}")

        // The main thread stays as a zombie, without any descriptors.
        if thread == 11 { io.make_folders("/proc/11/task/11/fdinfo") }
      }
    },
  )

  expect listing == Listing { items: [903, 904, 905] }
}

test "our own files don't pass for the socket that we compare with" {
  Fs.files[descriptor_path(Process.pid(), 0)] = descriptor_info(32, 5)
  Fs.files[descriptor_path(11, 0)] = descriptor_info(32, 700)
  Fs.files[descriptor_path(11, 3)] = socket_info(900)
  expect sockets_of(worker) == Listing { items: [900] }

  _ = Fs.files.swap_remove(descriptor_path(Process.pid(), 3))
  expect sockets_of(worker) fails error.Error { .. }
}

test "a listener stays shared after the master has closed it" {
  var shared = SharedSockets.new()
  shared.remember([1, 2])
  shared.remember([2, 3])
  expect shared.sort_out([1, 2, 3, 4]) == SocketCount { connections: [4], shared: 3 }
}
