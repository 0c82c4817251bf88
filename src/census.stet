// Finds out what each old worker is still finishing. No verdict depends on it, so a descriptor list
// that can't be read is reported, and doesn't stop the run.
import ./descriptors { Held, Holdings, Inode, SharedSockets, sockets_of }
import ./processes { ProcessId }

pub type Finding = holds(Holdings) | just_exited | unknown(reason: Text)
pub type Census = Map<ProcessId, Finding>

type Listing = held(Held) | exited | unreadable(reason: Text)

// The master's list is read both before and after the workers', since in between it may close a
// socket, or open one and hand it out, as nginx does for each worker that it starts.
pub fn take_census(edit shared: SharedSockets, master: ProcessId, workers: [ProcessId]) -> Census {
  claim before read_master(_, process) { process == master }
  claim before list_sockets(_) { read_master returned _ }
  claim after list_sockets returned _ { read_master returned _ }

  // No socket is forgotten, and none is shared unless the master was seen to hold it.
  claim never uses SharedSockets.remember except [read_master]
  claim every socket: Inode {
    shared.inodes.has(socket) == ((old shared.inodes).has(socket) or was_seen_in_master(socket))
  }

  // Every worker is reported. Its connections are its sockets that aren't shared, and it's only
  // said to have none if its descriptors were steady.
  claim every worker in workers { result.has(worker) }
  claim every worker, finding in result {
    if finding is :holds(holdings) {
      any list_sockets(process) returned :held(held) {
        process == worker and are_connections(holdings.connections, held, shared)
      }
    }
  }

  // Without the master's list, its listeners would pass for connections.
  claim if read_master returned some(_) {
    every _, finding in result { finding is :unknown(_) }
  }

  problem_before = read_master(edit shared, master)
  var listings = Map<ProcessId, Listing>()
  for at, worker in workers {
    invariant every listed in workers[..at] { listings.has(listed) }
    invariant every listed, listing in listings {
      any list_sockets(process) returned found { process == listed and found == listing }
    }

    listings[worker] = list_sockets(worker)
  }

  problem = read_master(edit shared, master) else problem_before
  var census = Census()
  for worker, listing in listings {
    invariant every listed, _ in listings { _rest.has(listed) or census.has(listed) }
    invariant every judged, finding in census {
      if finding is :holds(holdings) {
        listings.get(judged) is some(:held(held))
          and are_connections(holdings.connections, held, shared)
      }
    }

    census[worker] = if problem is some(reason) { :unknown(reason) } else { judge(listing, shared) }
  }

  census
}

// Returns none if they couldn't be counted.
pub fn connections_of(worker: ProcessId, census: Census) -> Size? {
  if census.get(worker) is some(:holds(holdings)) { holdings.connections.size } else { none }
}

spec fn was_seen_in_master(socket: Inode) -> Bool {
  any SharedSockets.remember(_, held) returned _ { held.has(socket) }
}

spec fn are_connections(connections: [Inode], held: Held, shared: SharedSockets) -> Bool {
  (held.is_steady or not connections.is_empty()) and every socket: Inode {
    connections.has(socket) == (held.sockets.has(socket) and not shared.inodes.has(socket))
  }
}

// Returns the reason if the master's sockets couldn't be read.
pub fn read_master(edit shared: SharedSockets, master: ProcessId) -> Text? {
  claim before sockets_of(process) { process == master }
  claim (result is none) == (sockets_of returned some(_))
  claim every socket: Inode {
    shared.inodes.has(socket)
      == ((old shared.inodes).has(socket)
        or any sockets_of returned some(held) { held.sockets.has(socket) })
  }

  held = sockets_of(master) catch e { return "{e}" }
  shared.remember((held else return "the master has exited").sockets)
  none
}

fn list_sockets(worker: ProcessId) -> Listing {
  claim if result is :held(held) { sockets_of(worker) returned some(held) }
  claim (result is :exited) == (sockets_of(worker) returned none)

  held = sockets_of(worker) catch e { return :unreadable("{e}") }
  :held(held else return :exited)
}

fn judge(listing: Listing, shared: SharedSockets) -> Finding {
  claim (result is :holds(_))
    == (listing is :held(held)
      and (held.is_steady or any socket in held.sockets { not shared.inodes.has(socket) }))

  claim if result is :holds(holdings) and listing is :held(held) {
    are_connections(holdings.connections, held, shared)
  }

  match listing {
    :held(held) => {
      holdings = shared.sort_out(held.sockets)
      if held.is_steady or not holdings.connections.is_empty() { return :holds(holdings) }
      :unknown("its descriptors changed while they were being counted")
    }
    :exited => :just_exited
    :unreadable(reason) => :unknown(reason)
  }
}
