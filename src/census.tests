// These tests change a worker's descriptors while they're being counted.
import fake_net { Network }
import io
import tasks
import unix { FakeProcess }
import ./fake_proc {
  descriptor_info, descriptor_path, disk_with_server, master, socket_info, use_exact_times,
}
import ./faults { Fault }

const worker = ProcessId { pid: 11, started: 0 }
const listener = 80

with Process = FakeProcess.new(),
  Network = fake_net.new_fake_network(fake_net.no_faults),
  Net = fake_net.FakeNet {},
  Sockets = fake_net.FakeSockets {},
  Fs, Disk, FileInfo, FileControl = disk_with_server()

type Kind = file | listener | connection

// To reopen is to open another of the same kind, and only then close this one. To hand over is for
// the worker's one live thread to start another, and exit.
type Step = wait | open(Kind) | close(Kind) | reopen(Kind) | hand_over
type Steps = List<Step> where it.size <= 8
type Kinds = List<Kind> where it.size <= 3

// No descriptor's number is used twice, so every change shows in the list.
data Table { thread: Int = 11, held: List<(Int, Kind)> = [], next_number: Int = 3 }

fn Table.apply(edit self, step: Step) {
  found = if step is :close(kind) | :reopen(kind) {
    @held.find_where(each => each.1 == kind)
  } else {
    none
  }

  if step is :reopen(_) and found is none { return }
  if step is :open(kind) | :reopen(kind) {
    @held.push((@next_number, kind))
    @next_number += 1
  }

  if found is some(at) { _ = @held.remove(at) }
  if step is :hand_over { @thread += 100 }
}

fn Table.connections(self) -> Size { @held.count(each => each.1 == :connection) }

// The main thread stays listed after it has exited, without any descriptors.
fn Table.show(self) {
  io.remove_tree("/proc/11/task")
  io.make_folders("/proc/11/task/11/fdinfo")
  io.make_folders("/proc/11/task/{@thread}/fdinfo")
  for (number, kind) in @held {
    Fs.files["/proc/11/task/{@thread}/fdinfo/{number}"] = match kind {
      :file => descriptor_info(32, 700)
      :listener => socket_info(listener)
      :connection => socket_info(900 + number)
    }
  }
}

fn count_now() -> Size? {
  var shared = SharedSockets.new()
  connections_of(worker, take_census(edit shared, master, [worker]))
}

// Returns the count, and the worker's table before and after each step. The steps are 10ms apart,
// and so are the count's calls on the worker's threads and descriptors.
fn count_during(kinds: [Kind], steps: [Step]) -> (Size?, List<Table>) {
  use_exact_times()
  Fs.files[descriptor_path(master.pid, 3)] = socket_info(listener)
  var current = Table {}
  for kind in kinds { current.apply(:open(kind)) }
  current.show()
  var tables: List<Table> = [current]
  (_, count) = tasks.all(
    () => for at, step in steps {
      _ = tasks.sleep(if at == 0 { 5ms } else { 10ms })
      current.apply(step)
      current.show()
      tables.push(current)
    },
    () => with Fs = Fault.slow_folder("/proc/11/task", 10ms) { count_now() },
  )

  (count, tables)
}

test "whatever a worker does meanwhile, a count is only zero if it was ever without a connection" (
  kinds: Kinds,
  steps: Steps,
) {
  (count, tables) = count_during(kinds + [Kind.connection], steps)
  if count == 0 { expect tables.any(each => each.connections() == 0) }
  if tables.all(each => each == tables[0]) { expect count == tables[0].connections() }
}

test "a count isn't zero if each thread exits before its descriptors have been read" {
  expect count_during([:connection], List.filled(20, Step.hand_over)).0 is none
}

// The change comes just after the descriptors were listed.
test "a count that sees any descriptor come or go is unknown, unless it finds a connection" (
  kinds: Kinds,
  step: Step,
) {
  (count, tables) = count_during(kinds, [:wait, :wait, step])
  (before, after) = (tables[0], tables[3])
  kept = before.held.count(each => each.1 == :connection and after.held.has(each))
  if step is :hand_over { return }
  expect count == if kept == 0 and before != after { none } else { some(kept) }
}
