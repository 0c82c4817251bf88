// These tests play a server whose old workers stay, while the real main evicts them.
import fake_net { Network }
import io
import sim
import system { FakeEnv, FakeLog, FakeStdout }
import tasks
import unix { FakeProcess }
import ./fake_proc { disk_with_server, then }
import ./main { run_main }

with Process, ProcessControl = FakeProcess { live_pids: [10, 11, 12, 13, 21, 22, 23, 31, 32] },
  Network = fake_net.new_fake_network(fake_net.no_faults),
  Net = fake_net.FakeNet {},
  Sockets = fake_net.FakeSockets {},
  Fs, Disk, FileInfo, FileControl = disk_with_server(),
  Env = FakeEnv.new(),
  Stdout, Console = FakeStdout.new(),
  Log = FakeLog.new()

// Returns the exit code.
fn run_while(options: Str, server: concurrent fn() fails io.Error) -> u8 {
  sim.set_max_delay(0ms)  // The times are exact, so the fakes mustn't take any.
  Env.arguments = "10 -w 2 --trial 1s {options}".words().map(word => copy word)
  Env.trusts_arguments = true
  Stdout.out = []
  tasks.all(() => run_main(), server).0
}

fn printed() -> List<Text> { Stdout.out.utf8_lossy().lines().map(line => copy line) }

fn due_line(pid: Int, generation: Int = 0) -> Text {
  "  worker {pid} (generation {generation}) is due for eviction, but was sent nothing"
}

test "after a rejected, crashing or crowded reload, due workers are only reported" {
  (started, does_crash, code) = each((0, false, 5), (1, false, 5), (2, true, 4), (3, false, 3))

  expect run_while("--evict-after 0s --timeout 3s", () => {
    then(50ms, start: List.filled_by(started, n => 21 + n))
    if does_crash {
      for _ in 0..9 { then(300ms, start: [21, 22]) }
    }
  }) == code

  expect ProcessControl.sent_signals.map(sent => sent.pid) == [10]
  expect printed().last_items(2) == [due_line(11), due_line(12)]
}

test "a worker's time runs from the first reload after its start, and a preview sends nothing" {
  expect run_while("--timeout 2s", () => then(50ms, start: [21, 22], stop: [11])) == 3
  then(24h * 7)
  expect run_while("--timeout 2s", () => then(50ms, start: [31, 32], stop: [21])) == 3
  (after, due) = each(("8d", 0), ("7d", 1), ("3s", 1), ("2s", 2))
  expect run_while("--no-signal --timeout 0s --evict-after {after}", () => {}) == 3
  expect printed().filter(line => line.contains("evict")) == [due_line(12), due_line(22, 1)][..due]
  expect ProcessControl.sent_signals.map(sent => sent.pid) == [10, 10]
}

test "the earliest started comes first, and on a tie the lowest pid" {
  then(1s, start: [22, 21])
  then(1s, start: [11])
  expect run_while("--evict-after 0s --timeout 2s", () => {}) == 5
  expect printed().last_items(4) == [12, 21, 22, 11].map(pid => due_line(pid))
}
