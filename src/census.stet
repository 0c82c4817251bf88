// Finds out what each old worker is still finishing. It only explains a drain, so a descriptor list
// that can't be read is reported, and doesn't stop the run.
import ./descriptors { Holdings, SharedSockets, sockets_of }
import ./processes { ProcessId }

pub type Finding = holds(Holdings) | just_exited | unknown(reason: Text)
pub type Census = Map<ProcessId, Finding>

pub fn take_census(edit shared: SharedSockets, master: ProcessId, workers: [ProcessId]) -> Census {
  // Without the master's list, its listeners would pass for connections.
  problem = read_master(edit shared, master)
  var census = Census()
  for worker in workers {
    census[worker] = if problem is some(reason) {
      :unknown(reason)
    } else {
      inspect(worker, shared)
    }
  }

  census
}

// Returns the reason if the master's sockets couldn't be read.
pub fn read_master(edit shared: SharedSockets, master: ProcessId) -> Text? {
  held = sockets_of(master) catch e { return "{e}" }
  shared.remember(held else return "the master has exited")
  none
}

fn inspect(worker: ProcessId, shared: SharedSockets) -> Finding {
  held = sockets_of(worker) catch e { return :unknown("{e}") }
  :holds(shared.sort_out(held else return :just_exited))
}
