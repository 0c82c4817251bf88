// Finds out what each old worker is still finishing. No verdict depends on it, so a descriptor list
// that can't be read is reported, and doesn't stop the run.
import ./descriptors { Inode, Listing, SharedSockets, SocketCount, sockets_of }
import ./processes { ProcessId }

// What came of reading a worker. Its sockets are first listed, and then counted.
pub type Finding<T> = found(T) | just_exited | unknown(reason: Text)

pub type Census = Map<ProcessId, Finding<SocketCount>>

// The master's list is read both before and after the workers', since in between it may close a
// socket, or open one and hand it out, as nginx does for each worker that it starts.
pub fn take_census(edit shared: SharedSockets, master: ProcessId, workers: [ProcessId]) -> Census {
  claim before read_master(_, process) { process == master }
  claim before list_sockets(_) { read_master returned _ }
  claim after list_sockets returned _ { read_master returned _ }

  // No socket is forgotten, and none is shared unless the master was seen to hold it.
  claim never uses SharedSockets.remember except [read_master]
  claim every socket: Inode {
    shared.inodes.has(socket) == ((old shared.inodes).has(socket) or was_seen_in_master(socket))
  }

  // Every worker is reported. Its connections are its sockets that aren't shared, and it's only
  // said to have none if its descriptors were steady.
  claim every worker in workers { result.has(worker) }
  claim every worker, finding in result {
    if finding is :found(count) {
      any list_sockets(process) returned :found(listing) {
        process == worker and are_connections(count.connections, listing, shared)
      }
    }
  }

  // Without the master's list, its listeners would pass for connections.
  claim if read_master returned some(_) {
    every _, finding in result { finding is :unknown(_) }
  }

  problem_before = read_master(edit shared, master)
  var listings = Map<ProcessId, Finding<Listing<Inode>>>()
  for at, worker in workers {
    invariant every listed in workers[..at] { listings.has(listed) }
    invariant every listed, finding in listings {
      any list_sockets(process) returned answer { process == listed and answer == finding }
    }

    listings[worker] = list_sockets(worker)
  }

  problem = read_master(edit shared, master) else problem_before
  var census = Census()
  for worker, listed in listings {
    invariant every other, _ in listings { _rest.has(other) or census.has(other) }
    invariant every counted, finding in census {
      if finding is :found(count) {
        listings.get(counted) is some(:found(listing))
          and are_connections(count.connections, listing, shared)
      }
    }

    census[worker] = if problem is some(reason) {
      :unknown(reason)
    } else {
      count_sockets(listed, shared)
    }
  }

  census
}

// Returns none if they couldn't be counted.
pub fn connections_of(worker: ProcessId, census: Census) -> Size? {
  if census.get(worker) is some(:found(count)) { count.connections.size } else { none }
}

spec fn was_seen_in_master(socket: Inode) -> Bool {
  any SharedSockets.remember(_, inodes) returned _ { inodes.has(socket) }
}

spec fn are_connections(
  connections: [Inode],
  listing: Listing<Inode>,
  shared: SharedSockets,
) -> Bool {
  (listing.is_steady or not connections.is_empty()) and every socket: Inode {
    connections.has(socket) == (listing.items.has(socket) and not shared.inodes.has(socket))
  }
}

// Returns the reason if the master's sockets couldn't be read.
pub fn read_master(edit shared: SharedSockets, master: ProcessId) -> Text? {
  claim before sockets_of(process) { process == master }
  claim (result is none) == (sockets_of returned some(_))
  claim every socket: Inode {
    shared.inodes.has(socket)
      == ((old shared.inodes).has(socket)
        or any sockets_of returned some(listing) { listing.items.has(socket) })
  }

  listing = sockets_of(master) catch e { return "{e}" }
  shared.remember((listing else return "the master has exited").items)
  none
}

fn list_sockets(worker: ProcessId) -> Finding<Listing<Inode>> {
  claim if result is :found(listing) { sockets_of(worker) returned some(listing) }
  claim (result is :just_exited) == (sockets_of(worker) returned none)

  listing = sockets_of(worker) catch e { return :unknown("{e}") }
  :found(listing else return :just_exited)
}

fn count_sockets(listed: Finding<Listing<Inode>>, shared: SharedSockets) -> Finding<SocketCount> {
  claim (result is :found(_))
    == (listed is :found(listing)
      and (listing.is_steady or any socket in listing.items { not shared.inodes.has(socket) }))

  claim if result is :found(count) and listed is :found(listing) {
    are_connections(count.connections, listing, shared)
  }

  match listed {
    :found(listing) => {
      count = shared.sort_out(listing.items)
      if listing.is_steady or not count.connections.is_empty() { return :found(count) }
      :unknown("its descriptors changed while they were being counted")
    }
    :just_exited => :just_exited
    :unknown(reason) => :unknown(reason)
  }
}
