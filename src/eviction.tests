// These tests play a server whose old workers stay, while the real main evicts them.
import fake_net { Network }
import io
import sockets { FakeSignals }
import system { FakeEnv, FakeLog, FakeStdout }
import tasks
import unix { FakeProcess, SignalKind }
import ./fake_proc {
  FakeStatus, begin_exit, close_socket, descriptor_info, descriptor_path, disk_with_server,
  exiting_flags, leave_zombie, master, open_sockets, printed, set_command_line, set_state,
  signal_status, then, use_exact_times,
}
import ./faults { Fault }
import ./main { run_main }
import ./processes { Pid, ProcessId, Ticks }
import ./reload { Server }

with Process, ProcessControl = FakeProcess { live_pids: [10, 11, 12, 13, 21, 22, 23, 31, 32] },
  Network = fake_net.new_fake_network(fake_net.no_faults),
  Net = fake_net.FakeNet {},
  Sockets = fake_net.FakeSockets {},
  Fs, Disk, FileInfo, FileControl = disk_with_server(),
  Signals = FakeSignals.new(),
  Env = FakeEnv.new(),
  Stdout, Console = FakeStdout.new(),
  Log = FakeLog.new()

// The signals are those that workers got, as in "1.1s term 12".
data Outcome { code: Int, took: Text, signals: List<Text> = [] }

// Runs main on master 10 with `-w 2`, and a trial of 1s unless the options give one. A worker dies
// at its first signal, unless it's stubborn and that's SIGTERM.
fn run_while(
  options: Str,
  server: concurrent fn() fails io.Error,
  stubborn: [Pid] = [],
  fault: Fault = :nothing,
) -> Outcome {
  use_exact_times()
  trial = if options.contains("--trial") { "" } else { "--trial 1s" }
  Env.arguments = "10 -w 2 {trial} {options}".words().map(word => copy word)
  Env.trusts_arguments = true
  Stdout.out = []
  began = Clock.monotonic()
  tasks.all(() => {
    (code, signals) = tasks.race(
      () => {
        with Fs = fault { run_main() }
      },
      () => deliver_signals(stubborn, began),
    )

    Outcome { code, took: time_since(began), signals }
  }, server).0
}

fn deliver_signals(stubborn: [Pid], began: MonotonicTime) -> List<Text> {
  var delivered = List<Text>(), seen = ProcessControl.sent_signals.size
  while not tasks.is_canceled() {
    _ = tasks.sleep(10ms)
    for sent in copy ProcessControl.sent_signals[seen..] {
      seen += 1
      if sent.pid == 10 { continue }
      delivered.push("{time_since(began)} {sent.what.name} {sent.pid}")
      if sent.what == :kill or not stubborn.has(sent.pid) {
        _ = Fs.files.swap_remove("/proc/{sent.pid}/stat")
      }
    }
  }

  delivered
}

fn time_since(began: MonotonicTime) -> Text {
  "{(Clock.monotonic() - began).float_seconds().to_fixed(1)}s"
}

// The master answers the reload, and these old workers leave.
fn reload(leaving: [Pid] = []) { then(50ms, start: [21, 22], stop: leaving) }

fn reload_from_another_run(trial: Ticks = 100) {
  _ = Server.open(master, "/run/handover").reload(:hup, trial) catch e {
    panic("it wasn't sent: {e}")
  }
}

fn due_line(pid: Int, generation: Int = 0) -> Text {
  "  worker {pid} (generation {generation}) is due for eviction, but was sent nothing"
}

fn sent_line(pid: Int, open: Str = "0 connections") -> Text {
  "  worker {pid} (generation 0) was sent SIGTERM with {open} open"
}

test "after a rejected, crashing or crowded reload, due workers are only reported" {
  (started, does_crash, code) = each((0, false, 5), (1, false, 5), (2, true, 4), (3, false, 3))

  expect run_while("{each("--evict-after 0s", "--evict-idle")} --timeout 3s", () => {
    then(50ms, start: List.filled_by(started, n => 21 + n))
    if does_crash {
      for _ in 0..9 { then(300ms, start: [21, 22]) }
    }
  }).code == code

  expect ProcessControl.sent_signals.map(sent => sent.pid) == [10]
  expect printed().last_items(2) == [due_line(11), due_line(12)]
}

test "a worker's time runs from the first reload after its start, and a preview sends nothing" {
  expect run_while("--timeout 2s", () => then(50ms, start: [21, 22], stop: [11])).code == 3
  then(24h * 7)
  expect run_while("--timeout 2s", () => then(50ms, start: [31, 32], stop: [21])).code == 3
  (after, due) = each(("8d", 0), ("7d", 1), ("3s", 1), ("2s", 2))
  expect run_while("--no-signal --timeout 0s --evict-after {after}", () => {}).code == 3
  expect printed().filter(line => line.contains("evict")) == [due_line(12), due_line(22, 1)][..due]
  expect ProcessControl.sent_signals.map(sent => sent.pid) == [10, 10]
}

test "the earliest started comes first, and on a tie the lowest pid" {
  then(1s, start: [22, 21])
  then(1s, start: [11])
  expect run_while("--evict-after 0s --timeout 2s", () => {}).code == 5
  expect printed().last_items(4) == [12, 21, 22, 11].map(pid => due_line(pid))
}

test "a worker that stays gets SIGTERM once it's due and the new ones have passed their trial" {
  open_sockets(10, [80])
  open_sockets(12, [80, 901, 902, 903])
  (after, sent, took) = each(("2s", "2.0s", "2.1s"), ("0s", "1.1s", "1.2s"))
  expect run_while("--evict-after {after} --timeout 9s -q", () => reload(leaving: [11]))
    == Outcome { code: 0, took, signals: ["{sent} term 12"] }

  expect printed() == [
    "complete: generation 1 has taken over, and every old worker is gone",
    "  generation 1: 2 running, 2 of 2 past the 1s trial, 0 died in it",
    "  worker 12 (generation 0) was sent SIGTERM with 3 connections open",
  ]
}

test "without --evict-after, or with one that's longer than the timeout, it gets nothing" {
  option = each("", "--evict-after 10s", "--evict-after 9999999d")
  expect run_while("{option} --timeout 9s", () => reload(leaving: [11]))
    == Outcome { code: 3, took: "9.0s" }

  expect not printed().any(line => line.contains("evict"))
}

test "an earlier reload's lingerer is due at once, and a nightly job clears this one's" {
  expect run_while("--timeout 2s", () => reload(leaving: [11])).code == 3
  then(3s)
  expect run_while("--evict-after 4s --timeout 3s", () => then(50ms, [31, 32], stop: [21]))
    == Outcome { code: 3, took: "3.0s", signals: ["1.1s term 12"] }

  expect printed().has("  1.1s  sent SIGTERM to worker 12 (generation 0)")
  expect printed().last() == sent_line(12) and not printed().has(due_line(22, 1))

  nightly = "--no-signal --evict-after 0s"
  expect run_while("{nightly} --timeout 0s", () => {}) == Outcome { code: 3, took: "0.1s" }
  expect printed().last() == due_line(22, 1)
  expect run_while("{nightly} --timeout 3s", () => {})
    == Outcome { code: 0, took: "0.2s", signals: ["0.1s term 22"] }

  expect ProcessControl.sent_signals.count(sent => sent.pid == 10) == 2
}

test "a worker that can't be signaled is left alone, and the run goes on" {
  expect run_while("--evict-after 0s --timeout 3s", () => {
    reload()
    ProcessControl.signal_exact.answer_next(:failed(:denied))
  }) == Outcome { code: 3, took: "3.0s", signals: ["1.1s term 12"] }

  expect printed()
    .has("  1.1s  couldn't send SIGTERM to worker 11 (generation 0): access is denied")
  expect printed().last_items(2)
    == ["  worker 11 (generation 0) couldn't be signaled: access is denied", sent_line(12)]
}

test "a worker whose connections can't be counted is evicted all the same" {
  for pid in [10, 12] { open_sockets(pid, [80]) }
  Fs.denied = [descriptor_path(each(10, 12), 80)]
  expect run_while("--evict-after 0s", () => reload(leaving: [11])).code == 0
  expect printed().last() == sent_line(12, "an unknown number of connections")
}

test "a worker that's already exiting is sent nothing" {
  begin_exit(12, each(exiting_flags))
  expect run_while("--evict-after 0s --timeout 3s", () => reload(leaving: [11]))
    == Outcome { code: 3, took: "3.0s" }

  expect printed().last() == due_line(12)
}

test "a run that loses its master or its record still says whom it signaled" {
  (lost, code) = each(("/proc/10/stat", 6), ("/run/handover/boot-10-0.json", 1))
  begin_exit(11, exiting_flags[0])
  expect run_while("--evict-after 2s -q", stubborn: [12], server: () => {
    reload()
    then(2.5s)
    _ = Fs.files.swap_remove(lost)
  }) == Outcome { code, took: "2.6s", signals: ["2.0s term 12"] }

  expect printed() == [sent_line(12)]
}

test "a worker that outlasts SIGTERM gets SIGKILL, even if it's stopped" {
  open_sockets(12, [901])
  set_state(12, each("S", "T", "t"))
  (option, killed, took) = each(
    ("--kill-after 1s", "3.1s", "3.2s"),
    ("--kill-after 0s", "2.1s", "2.2s"),
    ("", "7.1s", "7.2s"),
  )

  expect run_while("--evict-after 2s {option} --timeout 9s", () => reload([11]), stubborn: [12])
    == Outcome { code: 0, took, signals: ["2.0s term 12", "{killed} kill 12"] }

  expect printed().has("  {killed}  sent SIGKILL to worker 12 (generation 0)")
  expect printed().last() == "{sent_line(12, "1 connection")}, and then SIGKILL"
}

test "but not once the time is up" {
  options = "--evict-after 2s --kill-after 1s --timeout 2500ms"
  expect run_while(options, () => reload([11]), stubborn: [12])
    == Outcome { code: 3, took: "2.5s", signals: ["2.0s term 12"] }

  expect printed().last() == sent_line(12)
}

test "nor while it dumps core, which holds up success" {
  expect run_while("--evict-after 0s --kill-after 1s", stubborn: [12], server: () => {
    reload([11])
    then(1.5s)
    begin_exit(12, exiting_flags[1])
    then(3s, stop: [12])
  }) == Outcome { code: 0, took: "4.6s", signals: ["1.1s term 12"] }
}

test "SIGKILL waits while a new worker is stopped, and its time runs on" {
  expect run_while("--evict-after 0s --kill-after 2s --timeout 9s", stubborn: [12], server: () => {
    reload([11])
    then(2s)
    set_state(22, "T")
    then(2.9s)
    set_state(22, "S")
  }) == Outcome { code: 0, took: "5.1s", signals: ["1.1s term 12", "5.0s kill 12"] }
}

test "it also waits for the trial of an overlapping reload, or of a replacement" {
  does_overlap = each(true, false)
  expect run_while("--evict-after 0s --kill-after 2s --timeout 9s", stubborn: [12], server: () => {
    reload([11])
    then(2.4s)
    if does_overlap { reload_from_another_run() }
    then(0s, start: [31, 32], stop: [21, 22])
  }) == Outcome { code: 0, took: "3.6s", signals: ["1.1s term 12", "3.5s kill 12"] }
}

test "a SIGKILL that can't be sent isn't tried again, and the SIGTERM is still reported" {
  expect run_while("--evict-after 0s --kill-after 1s --timeout 4s", stubborn: [12], server: () => {
    reload([11])
    then(1.5s)
    ProcessControl.signal_exact.answer_next(:failed(:denied))
  }) == Outcome { code: 3, took: "4.0s", signals: ["1.1s term 12"] }

  expect printed().last() == "{sent_line(12)}, and then couldn't be signaled: access is denied"
}

test "SIGTERMs are a gap apart, with the earliest started first, and a helper gets nothing" {
  then(0s, start: [13])
  then(1s, start: [11])
  set_command_line([11, 12, 21, 22], "server")
  set_command_line([13], "logger")
  (option, second, took) = each(("--evict-gap 2s", "3.2s", "3.3s"), ("", "1.1s", "1.2s"))
  expect run_while("--evict-after 0s {option} --timeout 9s --ignore logger", () => reload())
    == Outcome { code: 0, took, signals: ["1.1s term 12", "{second} term 11"] }

  expect printed().last_items(2) == [sent_line(12), sent_line(11)]
}

test "the gap doesn't delay SIGKILL, and SIGKILL doesn't start one" {
  then(0s, start: [13])
  options = "--evict-after 0s --evict-gap 2s --kill-after 1s --timeout 5s"
  expect run_while(options, () => reload(), stubborn: [11, 12]).signals
    == ["1.1s term 11", "2.2s kill 11", "3.2s term 12", "4.3s kill 12"]

  expect printed().last_items(3)
    == ["{sent_line(11)}, and then SIGKILL", "{sent_line(12)}, and then SIGKILL", due_line(13)]
}

test "nor does a SIGTERM that couldn't be sent" {
  expect run_while("--evict-after 0s --evict-gap 2s --timeout 3s", () => {
    reload()
    ProcessControl.signal_exact.answer_next(:failed(:denied))
  }).signals == ["1.1s term 12"]
}

// The count of worker 11's connections begins at 1.1s, and lasts for `delay`.
fn count_slowly(
  options: Str,
  at_one_and_a_half: concurrent fn() fails io.Error,
  delay: Duration = 1s,
) -> List<Text> {
  open_sockets(11, [901])
  slow_count = Fault.slow_file(descriptor_path(11, 901), delay)
  run_while("--evict-after 0s -q {options}", fault: slow_count, server: () => {
    reload()
    then(1450ms)
    at_one_and_a_half()
  }).signals
}

test "nothing is sent if the time runs out during a count" {
  expect count_slowly("--timeout 2s", () => {}).is_empty()
  expect printed().last_items(2) == [due_line(11), due_line(12)]
}

test "the gap runs from the signal, and not from the look before its count" {
  expect count_slowly("--evict-gap 1s", () => {}) == ["2.1s term 11", "3.2s term 12"]
}

test "after a slow count, the next worker waits for another look, and after a second, both do" {
  (delay, signals) = each((500ms, "1.6s term 11"), (1s, ""))
  expect count_slowly("--timeout 4s", () => then(0s, stop: [22]), delay).join(", ") == signals
}

type Change = exits | is_reaped | dumps_core | loses_its_pid | is_orphaned | becomes_a_helper

test "a worker that changes during its count is sent nothing" {
  set_command_line([11, 12, 21, 22], "server")
  change = each(Change.all)
  orphan = FakeStatus { id: ProcessId { pid: 11, started: 0 }, parent: 1 }
  signals = count_slowly("--timeout 4s --max-workers 3 --ignore logger", () => {
    match change {
      :exits => leave_zombie(11)
      :is_reaped => then(0s, stop: [11])
      :dumps_core => begin_exit(11, exiting_flags[1])
      :loses_its_pid => then(0s, start: [11])
      :is_orphaned => Fs.files[orphan.path()] = orphan.line()
      :becomes_a_helper => set_command_line([11], "logger")
    }
  })

  expect signals == ["2.1s term 12"]
}

test "a stranger that takes the pid at the last moment gets nothing, and isn't reported" {
  ProcessControl.start_times[12] = 77
  expect run_while("--evict-after 0s", () => {
    reload([11])
    then(1.1s, stop: [12])
  }) == Outcome { code: 0, took: "1.2s" }

  expect printed().last() == "  generation 1: 2 running, 2 of 2 past the 1s trial, 0 died in it"
}

test "an evicted worker that renames itself to match --ignore is still there" {
  set_command_line([11, 12, 21, 22], "server")
  options = "--evict-after 0s --kill-after 1s --timeout 4s --ignore cleanup"
  expect run_while(options, stubborn: [12], server: () => {
    reload([11])
    then(1.5s)
    set_command_line([12], "cleanup")
  }) == Outcome { code: 3, took: "4.0s", signals: ["1.1s term 12"] }

  expect printed().has("stalled drain: 1 worker from before the reload won't leave")
  expect printed().last() == sent_line(12)
}

test "a worker's own child is sent nothing, even once the master has adopted it" {
  child = FakeStatus { id: ProcessId { pid: 13, started: 0 }, parent: 12 }
  Fs.files[child.path()] = child.line()
  (adopter, code, took) = each((1, 0, "1.2s"), (10, 3, "4.0s"))
  expect run_while("--evict-after 0s --timeout 4s", () => {
    reload([11])
    then(1.1s)
    Fs.files[child.path()] = FakeStatus { ..child, parent: adopter }.line()
  }) == Outcome { code, took, signals: ["1.1s term 12"] }
}

test "a run that the master started doesn't evict itself" {
  ProcessControl.live_pids.push(Process.pid())
  then(0s, start: [Process.pid()])
  expect run_while("--evict-after 0s --timeout 2s", () => reload([11])).signals == ["1.1s term 12"]
}

test "two runs that evict at the same time each send their own signals, and both succeed" {
  expect run_while("--timeout 2s", () => reload([11])).code == 3
  Env.arguments += ["--no-signal", "--evict-after=0s", "--kill-after=1s", "-q"]
  Stdout.out = []
  began = Clock.monotonic()
  (signals, codes) = tasks.race(
    () => deliver_signals([12], began),
    () => tasks.map_index(2, n => {
      _ = tasks.sleep(500ms * n)
      run_main()
    }),
  )

  expect codes == [0, 0] and signals == ["0.1s term 12", "0.6s term 12", "1.2s kill 12"]
  expect printed().filter(line => line.contains("was sent")).sorted()
    == [sent_line(12), "{sent_line(12)}, and then SIGKILL"]
}

type Mishap = rejection | two_rejections | crash_loop | overtaking

// Leaves the old workers 11 and 12 running, after a reload that didn't take.
fn suffer(mishap: Mishap) {
  match mishap {
    :rejection | :two_rejections => for _ in 0..(if mishap == :rejection { 1 } else { 2 }) {
      expect run_while("--timeout 3s --trial 500ms", () => {}).code == 5
    }
    :crash_loop => expect run_while("--timeout 3s --trial 500ms", () => {
      reload()
      for _ in 0..3 { then(300ms, start: [21, 22]) }
    }).code == 4
    :overtaking => {
      reload_from_another_run()
      reload()
      then(400ms)
    }
  }
}

test "after a reload that didn't take, the old workers get their full time" {
  suffer(each(Mishap.all))
  do_stay = each(false, true)
  outcome = run_while("--evict-after 2s --timeout 5s --trial 500ms", () => {
    then(50ms, start: [31, 32], stop: [21, 22])
    if not do_stay { then(1450ms, stop: [11, 12]) }
  })

  expect outcome.signals == if do_stay { ["2.0s term 11", "2.0s term 12"] } else { [] }
  expect outcome.code == 0 and printed().any(line => line.contains(" was sent ")) == do_stay
}

test "a run that doesn't evict judges the last reload too, and a nightly job agrees" {
  suffer(:rejection)
  expect run_while("--timeout 1s --trial 500ms", () => reload()).code == 3
  for pid in [11, 12] {
    expect printed().has("  worker {pid} (generation 0) is still there 1s after its reload")
  }

  nightly = "--no-signal --evict-after 3s"
  expect run_while("{nightly} --timeout 0s --trial 500ms", () => {}).code == 3
  expect not printed().any(line => line.contains("is due"))

  // This one begins 1.1s after the reload.
  expect run_while("{nightly} --timeout 5s --trial 500ms", () => {})
    == Outcome { code: 0, took: "2.0s", signals: ["1.9s term 11", "1.9s term 12"] }
}

test "a rejection neither hastens the serving workers' eviction, nor delays a lingerer's" {
  expect run_while("--timeout 2s --trial 500ms", () => reload(leaving: [11])).code == 3
  then(1s)
  expect run_while("--timeout 2s --trial 500ms", () => {}).code == 5
  then(1s)
  expect run_while("--evict-after 4s --timeout 9s -q --trial 500ms", () => {
    then(50ms, start: [31, 32], stop: [21])
  }) == Outcome { code: 0, took: "4.1s", signals: ["0.6s term 12", "4.0s term 22"] }

  expect printed() == [
    "complete: generation 3 has taken over, and every old worker is gone",
    "  generation 3: 2 running, 2 of 2 past the 500ms trial, 0 died in it",
    sent_line(12),
    "  worker 22 (generation 1) was sent SIGTERM with 0 connections open",
  ]
}

type Attempt = sent | refused | unsendable
type Newcomer = nobody | worker | stopped | exiting | zombie | helper

// A round lasts 10s. It begins with a run, and the master starts its newcomer 1s or 8s into it.
data Round {
  attempt: Attempt,
  has_long_trial: Bool,
  ignores_helpers: Bool,
  newcomer: Newcomer,
  is_late: Bool,
}

type Rounds = List<Round> where it.size <= 5

fn Round.trial(self) -> Int {
  if @has_long_trial { 3 } else { 1 }
}

fn Round.delay(self) -> Int {
  if @is_late { 8 } else { 1 }
}

fn Round.play(self, pid: Pid) {
  end = Clock.monotonic() + 10s
  Fs.files["/proc/10/status"] = signal_status(0, if @attempt == :refused { 0 } else { 1 })
  if @attempt == :unsendable { ProcessControl.signal_exact.answer_next(:failed(:denied)) }
  options = if @ignores_helpers { "--timeout 4s --ignore logger" } else { "--timeout 4s" }
  _ = run_while("{options} --trial {@trial()}s", () => {
    if @newcomer == :nobody { return }
    command = if @newcomer == :helper { "logger" } else { "server" }
    set_command_line([pid], command)
    then(1s * @delay(), start: [pid])
    match @newcomer {
      :stopped => set_state(pid, "T")
      :exiting => begin_exit(pid, exiting_flags[1])
      :zombie => leave_zombie(pid)
      :nobody | :worker | :helper => {}
    }
  })

  then(end - Clock.monotonic())
}

// The times are in seconds. `waits_since` is the reload that the child's time counts from.
data Child { pid: Int, kind: Newcomer, born: Int, generation: Int, waits_since: Int? = none }

// Nobody leaves. When a reload turns out not to have taken, those that it replaced start again.
fn children_after(rounds: [Round]) -> List<Child> {
  var children = [11, 12].map(pid => Child { pid, kind: :worker, born: 0, generation: 0 })
  var generation = 0, last_sent = -1
  for number, round in rounds {
    now = 10 * number
    if round.attempt == :sent {
      did_take = children.any(child => {
        child.generation == generation
          and (child.kind == :worker or (child.kind == :helper and not round.ignores_helpers))
          and now - child.born > round.trial()
      })

      for edit child in children {
        if child.waits_since is none or (child.waits_since == last_sent and not did_take) {
          child.waits_since = now
        }
      }

      (generation, last_sent) = (generation + 1, now)
    }

    if round.newcomer is :nobody | :zombie { continue }
    born = now + round.delay()
    children.push(Child { pid: 21 + number, kind: round.newcomer, born, generation })
  }

  children
}

test "whatever became of each reload, a worker's time counts from the first that took" (
  rounds: Rounds,
) {
  set_command_line([11, 12], "server")
  for number, round in rounds { round.play(21 + number) }
  _ = run_while("--no-signal --timeout 0s --evict-after 15s", () => {})

  // A reload is sent 10ms into its round, and the preview looks 100ms after the last round.
  var lingering = List<Text>(), due = List<Text>()
  for child in children_after(rounds) {
    waited = 10 * rounds.size - (child.waits_since else continue)
    title = "  worker {child.pid} (generation {child.generation})"
    lingering.push("{title} is still there {waited}.09s after its reload")
    if waited >= 15 { due.push(due_line(child.pid, child.generation)) }
  }

  expect printed().filter(line => line.contains("is still there")) == lingering
  expect printed().filter(line => line.contains("is due")) == due
}

// The first reload is a good one, but the next run has a longer trial, and so skips it.
test "a worker that's no longer due gets no SIGKILL until it's due again" {
  expect run_while("--evict-after 3s --kill-after 2s --timeout 9s", stubborn: [12], server: () => {
    reload([11])
    then(3400ms)
    reload_from_another_run(trial: 1000)
    then(0s, start: [31, 32], stop: [21, 22])
  }) == Outcome { code: 0, took: "6.6s", signals: ["3.0s term 12", "6.5s kill 12"] }
}

test "nor does one get SIGTERM if it stops being due during its count" {
  open_sockets(12, [901])
  options = "--evict-after 3s --timeout 9s -q"
  expect run_while(options, fault: :slow_file(descriptor_path(12, 901), 1s), server: () => {
    reload([11])
    then(3400ms)
    reload_from_another_run(trial: 1000)
    then(0s, start: [31, 32], stop: [21, 22])
  }).signals == ["7.5s term 12"]
}

test "no reload is sent between the last check of a worker and its signal" {
  set_command_line([11, 12, 21, 22], "server")

  // Each look takes 0.3s, and the check of worker 12 lasts from 3.9s to 4.2s.
  options = "--evict-after 3s --timeout 9s --ignore logger"
  _ = run_while(options, fault: :slow_file("/proc/12/cmdline", 300ms), server: () => {
    then(350ms, start: [21, 22], stop: [11])
    then(3700ms)
    expect ProcessControl.sent_signals.size == 1
    reload_from_another_run(trial: 1000)
  })

  expect ProcessControl.sent_signals.map(sent => sent.pid) == [10, 12, 10]
}

test "an interrupted run sends nothing more, and says just whom it signaled" {
  for pid in [11, 12] { open_sockets(pid, [900 + pid]) }
  signal = each(SignalKind.int, :term, :hup)
  (option, trial, count) = each(("", "500ms", 2), ("--evict-gap 5s", "500ms", 1), ("", "5s", 0))
  Signals.after(2s, signal)
  options = "-q --evict-after 0s --kill-after 3s --timeout 9s --trial {trial} {option}"
  outcome = run_while(options, () => reload(), stubborn: [11, 12])
  expect printed() == [11, 12][..count].map(pid => sent_line(pid, "1 connection"))
  expect outcome.signals == [11, 12][..count].map(pid => "0.6s term {pid}")
  expect outcome.took == "2.0s" and Signals.exit_signal == signal and Log.lines.is_empty()
}

test "an interruption during the last count leaves no verdict" {
  open_sockets(12, [901])
  Signals.after(2.5s, :int)
  options = "-q --evict-after 0s --evict-gap 5s --timeout 2s"
  expect run_while(options, () => reload(), fault: :slow_file(descriptor_path(12, 901), 1s)).took
    == "2.5s"
  expect printed() == [sent_line(11)] and Signals.exit_signal == :int
}

// What the run may be waiting for: a look, a worker's connections, or a suspended run's lock.
type Holdup = nothing | look | count | lock

// `counted` is a descriptor that the count reads. The test takes the lock itself.
fn Holdup.fault(self, counted: Str) -> Fault {
  match self {
    :look => :slow_file("/proc/22/stat", 1s)
    :count => :slow_file(counted, 1s)
    :nothing | :lock => :nothing
  }
}

test "whenever a run is interrupted, it stops at once and reports each signal that it sent" (
  moment: u8,
  holdup: Holdup,
  has_gap: Bool,
  is_quiet: Bool,
) {
  open_sockets(12, [901])
  fault = holdup.fault(counted: descriptor_path(12, 901))

  // It comes after the reload, and never in the same instant as anything that the run does.
  at = 15ms + 20ms * moment
  Signals.after(at, :int)
  options =
    "--evict-after 0s --kill-after 1s --timeout 4s --evict-gap {if has_gap { 2 } else { 0 }}s"
  (outcome, (sent_before, printed_before)) = tasks.all(
    () => run_while("{options} {if is_quiet { "-q" } else { "" }}", () => {
      reload()
      if holdup != :lock { return }
      then(1.5s)
      _lock = io.lock("/run/handover/")
      then(5s)
    }, stubborn: [11, 12], fault: fault),
    () => {
      _ = tasks.sleep(at)
      (copy ProcessControl.sent_signals, printed())
    },
  )

  expect ProcessControl.sent_signals == sent_before
  lines = sent_before.filter(sent => sent.what == :term).map(sent => {
    line = sent_line(sent.pid, if sent.pid == 12 { "1 connection" } else { "0 connections" })
    is_killed = sent_before.any(other => other.pid == sent.pid and other.what == :kill)
    if is_killed { "{line}, and then SIGKILL" } else { line }
  })

  expect printed().filter(line => line.contains(" was sent SIGTERM")) == lines
  had_ended = printed_before.any(line => line.contains("past the 1s trial"))
  expect printed() == if had_ended { printed_before } else { printed_before + lines }
  if not had_ended {
    expect outcome.took == "{at.float_seconds().to_fixed(1)}s"
    expect Signals.exit_signal == :int and Log.lines.is_empty()
  }
}

// Workers 11 and 12 have one connection each, beside the master's listener.
fn connect_both() {
  open_sockets(10, [80])
  for pid in [11, 12] { open_sockets(pid, [80, 900 + pid]) }
}

// Worker 11's connection closes this long into the run, and worker 12's stays open.
fn reload_and_hang_up(at: Duration = 2s) {
  reload()
  then(at - 50ms)
  close_socket(11, 911)
}

fn eviction_lines() -> List<Text> {
  printed().filter(line => ["was sent", "be signaled"].any(words => line.contains(words)))
}

test "a preview lists the old workers that are idle, or have had their time" {
  connect_both()
  expect run_while("--timeout 3s --trial 500ms", () => reload_and_hang_up()).code == 3
  (options, due) = each(
    ("--evict-idle", 1),
    ("--evict-idle --evict-after 1h", 1),
    ("--evict-idle --evict-after 3s", 2),
    ("--evict-after 1h", 0),
  )

  expect run_while("--no-signal {options} --timeout 0s --trial 500ms", () => {})
    == Outcome { code: 3, took: "0.1s" }

  expect eviction_lines() == [due_line(11), due_line(12)][..due]
}

test "a worker is evicted once its last connection has closed, and a busy one is left alone" {
  connect_both()
  options = "--evict-idle --timeout 5s {each("", "-q")} --trial 500ms"
  expect run_while(options, () => reload_and_hang_up())
    == Outcome { code: 3, took: "5.0s", signals: ["2.2s term 11"] }

  expect eviction_lines() == [sent_line(11)]
}

test "whenever it closes, that's noticed within a second" (moment: u8, is_quiet: Bool) {
  connect_both()
  at = 1005ms + 10ms * moment
  options = "--evict-idle --timeout 5s {if is_quiet { "-q" } else { "" }}"
  _ = run_while(options, () => {
    reload_and_hang_up(at)
    expect ProcessControl.sent_signals.size == 1
    then(1s)
    expect ProcessControl.sent_signals.map(sent => sent.pid) == [10, 11]
  })
}

test "with --evict-after too, either reason is enough" {
  connect_both()
  options = "--evict-idle --evict-after 4s --timeout 9s --trial 500ms"
  expect run_while(options, () => reload_and_hang_up())
    == Outcome { code: 0, took: "4.1s", signals: ["2.2s term 11", "4.0s term 12"] }

  expect eviction_lines() == [sent_line(11), sent_line(12, "1 connection")]
}

test "a nightly job evicts an idle lingerer, and not a busy one, however old" {
  connect_both()
  expect run_while("--timeout 3s --trial 500ms", () => reload_and_hang_up()).code == 3
  then(each(0s, 24h * 400))
  expect run_while("--no-signal --evict-idle --timeout 3s --trial 500ms", () => {})
    == Outcome { code: 3, took: "3.0s", signals: ["0.2s term 11"] }

  expect eviction_lines() == [sent_line(11)]
}

test "idle workers wait for the trial and the gap, and are reported earliest started first" {
  connect_both()
  then(0s, start: [13])
  close_socket(12, 912)
  expect run_while("--evict-idle --evict-gap 2s --timeout 9s", () => reload_and_hang_up())
    == Outcome { code: 0, took: "5.4s", signals: ["1.1s term 12", "3.2s term 11", "5.3s term 13"] }

  expect eviction_lines() == [11, 12, 13].map(pid => sent_line(pid))
}

test "a worker whose connections can't be counted isn't idle" {
  connect_both()
  Fs.denied = [descriptor_path(each(10, 11), 80)]
  expect run_while("--evict-idle --timeout 5s", () => reload_and_hang_up())
    == Outcome { code: 3, took: "5.0s" }

  expect eviction_lines().is_empty()
}

test "nor is one that has opened a connection since the last census" {
  connect_both()
  expect run_while("--evict-idle --timeout 5s", () => {
    reload_and_hang_up()
    then(150ms)
    open_sockets(11, [999])
  }) == Outcome { code: 3, took: "5.0s" }

  expect printed().has("  2.1s  worker 11 (generation 0) is finishing 0 connections")
  expect eviction_lines().is_empty()
}

test "after a slow count that finds one, the next worker waits for another look" {
  options = "--evict-idle --timeout 5s"
  expect run_while(options, fault: :slow_file(descriptor_path(11, 999), 1s), server: () => {
    reload()
    then(700ms)
    open_sockets(11, [999])  // The last census was at 0.6s, and the next count is at 1.1s.
    then(750ms, stop: [22])
  }).signals.is_empty()
}

test "an idle worker that outlasts SIGTERM gets SIGKILL" {
  connect_both()
  options = "--evict-idle --kill-after 2s --timeout 7s --trial 500ms"
  expect run_while(options, () => reload_and_hang_up(), stubborn: [11])
    == Outcome { code: 3, took: "7.0s", signals: ["2.2s term 11", "4.3s kill 11"] }

  expect eviction_lines() == ["{sent_line(11)}, and then SIGKILL"]
}

// The later time is between the last census and the look that would send SIGKILL.
test "but not if it opens a connection, until it's idle again or has had its time" {
  connect_both()
  opened = each(2250ms, 4250ms)
  (option, does_close, later) = each(
    ("", false, ""),
    ("", true, "5.2s kill 11"),
    ("--evict-after 6s", false, "6.0s kill 11, 6.0s term 12"),
  )

  outcome = run_while(
    "--evict-idle --kill-after 2s {option} --timeout 7s --trial 500ms",
    () => {
      reload_and_hang_up()
      then(opened - 2s)
      open_sockets(11, [999])
      then(5s - opened)
      if does_close { close_socket(11, 999) }
    },
    stubborn: [11],
  )

  expect outcome.signals[0] == "2.2s term 11" and outcome.signals[1..].join(", ") == later
  expect outcome.code == if option == "" { 3 } else { 0 }
  expect eviction_lines()[0]
    == sent_line(11) + if later.is_empty() { "" } else { ", and then SIGKILL" }
}

test "a run that only evicts idle workers reports them if it's interrupted" {
  connect_both()
  Signals.after(3s, :int)
  expect run_while("-q --evict-idle", () => reload_and_hang_up()).took == "3.0s"
  expect printed() == [sent_line(11)] and Signals.exit_signal == :int
}

// Worker 11 is counted from 1.1s to 1.6s, and then the run waits for another's lock until 2s.
test "a count that a wait has made stale is taken again" {
  connect_both()
  close_socket(11, 911)
  does_connect = each(false, true)
  signals = run_while(
    "--evict-idle --timeout 9s",
    fault: :suspension(descriptor_path(11, 80), 500ms, from: Clock.monotonic() + 1s),
    server: () => {
      reload()
      then(1450ms)
      _lock = io.lock("/run/handover/")
      then(300ms)
      if does_connect { open_sockets(11, [911]) }
      then(200ms)
    },
  ).signals

  expect signals == if does_connect { [] } else { ["2.1s term 11"] }
}

// These times are in tenths of a second. A worker starts with a connection, and at each of its
// moments closes it or opens another, just before that look.
type Tenths = Int where 1 <= it <= 60
type Moments = List<Tenths> where it.size <= 8

fn is_busy(moments: [Tenths], at: Int) -> Bool { moments.count(moment => moment <= at) % 2 == 0 }

fn time_of(signals: [Text], signal: Str) -> Int? {
  line = try signals.first_where(each => each.ends_with(signal))
  line[..3].replace(".", "").to_int()
}

test "however connections come and go, no busy worker is cut off early, and no idle one is kept" (
  first: Moments,
  second: Moments,
  after: Tenths?,
  kill_after: Tenths,
  is_quiet: Bool,
) {
  connect_both()
  workers = [(11, first), (12, second)]
  options = "--evict-idle --kill-after {100 * kill_after}ms --timeout 7s"
    + (after.map(wait => " --evict-after {100 * wait}ms") else "")
    + if is_quiet { " -q" } else { "" }
  signals = run_while(options, stubborn: [11, 12], server: () => {
    reload()
    for at in 1..=60 {
      for (pid, moments) in workers {
        if is_busy(moments, at) {
          open_sockets(pid, [900 + pid])
        } else {
          close_socket(pid, 900 + pid)
        }
      }

      then(100ms)
    }
  }).signals

  for (pid, moments) in workers {
    var earliest = 11  // The trial is over.
    for signal in ["term", "kill"] {
      sent = time_of(signals, "{signal} {pid}")

      // Until then, it hadn't had its time, nor been idle for a whole second.
      for at in earliest..(sent else 70) {
        expect not (after is some(wait) and at >= wait)
        expect List.filled_by(10, ago => is_busy(moments, at - ago)).has(true)
      }

      at = sent else break
      expect at >= earliest
      expect not is_busy(moments, at) or (after is some(wait) and at >= wait)
      earliest = at + kill_after + 1
    }
  }
}

test "a run whose master crashes evicts nobody, and isn't complete" {
  (option, leaving) = each(("--evict-after 0s", List<Pid>()), ("", [11, 12]))
  flags = each(exiting_flags)
  expect run_while("-q {option} --trial 5s", () => {
    reload(leaving)
    then(4700ms)
    begin_exit(10, flags)
  }) == Outcome { code: 6, took: "4.8s" }

  expect printed().is_empty() and Log.lines == ["handover: the master isn't running"]
}

test "a preview or a run that starts after the crash sends nothing, and records nothing" {
  expect run_while("", () => reload([11, 12])).code == 0
  record = copy Fs.files["/run/handover/boot-10-0.json"]
  begin_exit(10, each(exiting_flags))
  expect run_while(each("--no-signal --timeout 0s", "", "--signal-anyway"), () => {}).code == 6
  expect ProcessControl.sent_signals.size == 1
  expect Fs.files["/run/handover/boot-10-0.json"] == record
}

test "whenever the master crashes, a run sends nothing more, and gives no verdict" (
  moment: u8,
  holdup: Holdup,
  does_evict: Bool,
  does_insist: Bool,
) {
  open_sockets(10, [80])
  fault = holdup.fault(counted: descriptor_path(10, 80))

  flags = each(exiting_flags)
  options = "-q --timeout 9s"
    + (if does_evict { " --evict-after 0s --kill-after 1s" } else { "" })
    + if does_insist { " --signal-anyway" } else { "" }
  io.make_folders("/run/handover")
  (_, outcome, (sent_before, had_record, printed_before)) = tasks.all(
    () => if holdup == :lock {
      _lock = io.lock("/run/handover/")
      then(1s)
    },
    () => run_while(options, stubborn: [11, 12], fault: fault, server: () => {
      then(1050ms, start: [21, 22], stop: if does_evict { [] } else { [11, 12] })
    }),
    () => {
      then(15ms + 60ms * moment)  // That's never in the same instant as anything that the run does.
      begin_exit(10, flags)
      (copy ProcessControl.sent_signals, Fs.files.has("/run/handover/boot-10-0.json"), printed())
    },
  )

  expect ProcessControl.sent_signals == sent_before
  expect Fs.files.has("/run/handover/boot-10-0.json") == had_record
  if printed_before.is_empty() {
    expect outcome.code == 6 and printed() == eviction_lines()
    expect printed().size == sent_before.count(sent => sent.what == :term)
  }
}

// The look at 1.1s allows eviction, and the run then waits until 4.1s to read the record.
test "a run that was held up evicts nobody if the new workers have died meanwhile" {
  do_die = each(true, false)
  expect run_while("--evict-after 0s --timeout 8s", () => {
    reload([11])
    then(1s)
    _lock = io.lock("/run/handover/")
    then(2s, stop: if do_die { [21, 22] } else { [] })
    then(1050ms)
  })
    == if do_die {
      Outcome { code: 5, took: "8.1s" }
    } else {
      Outcome { code: 0, took: "4.3s", signals: ["4.2s term 12"] }
    }
}

test "nor after a slow count of a worker that then exits" {
  expect count_slowly("--timeout 4s", () => then(0s, stop: [11, 22])).is_empty()
}

// Each of these leaves the new workers short of the goal.
type Setback = one_dies | one_is_stopped | one_too_many

table Step              | path: Str {
  scanning_a_new_worker | "/proc/22/stat"
  checking_the_master   | "/proc/10/stat"
  checking_the_worker   | "/proc/11/stat"
  reading_the_record    | "/run/handover/boot-10-0.json"
  counting_the_master   | "/proc/10/task/10/fdinfo/80"
  counting_the_worker   | "/proc/11/task/11/fdinfo/80"
}

// These are in tenths of a second. If nothing goes wrong, the signals come from 1.1s to 2.8s.
type DuringEvictions = Int where 10 <= it <= 28
type Lag = Int where -2 <= it <= 10

test "wherever a run is held up, it evicts unless there's a setback, and not a second after one" (
  step: Step,
  held_from: DuringEvictions,
  held_for: Tenths,
  setback: Setback?,
  setback_lag: Lag,
  waits_for_idleness: Bool,
) {
  for pid in [10, 11, 12] { open_sockets(pid, [80]) }
  reason = if waits_for_idleness { "--evict-idle" } else { "--evict-after 0s" }
  outcome = run_while(
    "-q {reason} --kill-after 1s --evict-gap 500ms --timeout 12s",
    stubborn: [11, 12],
    fault: :suspension(step.path, 100ms * held_for, from: Clock.monotonic() + 100ms * held_from),
    server: () => {
      reload()
      then(100ms * (held_from + setback_lag))
      match (setback else return) {
        :one_dies => then(0s, stop: [21])
        :one_is_stopped => set_state(21, "T")
        :one_too_many => then(0s, start: [23])
      }

      then(1s)
      sent = ProcessControl.sent_signals.size
      then(20s)
      expect ProcessControl.sent_signals.size == sent
    },
  )

  if setback is none { expect outcome.code == 0 and outcome.signals.size == 4 }
}

test "a worker is evicted, however long each of its counts takes" (hundredths: u8) {
  for pid in [10, 11] { open_sockets(pid, [80]) }
  expect run_while(
    "-q {each("--evict-idle", "--evict-after 0s")} --kill-after 1s",
    () => {
      while ProcessControl.sent_signals.is_empty() { then(10ms) }
      reload([12])
    },
    stubborn: [11],
    fault: :slow_file(descriptor_path(each(10, 11), 80), 10ms * hundredths),
  ).code == 0

  expect eviction_lines() == ["{sent_line(11)}, and then SIGKILL"]
}

// Each count takes 80ms to get past descriptor 500, and by then the socket that it listed has gone.
fn keep_reconnecting(options: Str) -> Outcome {
  Fs.files[descriptor_path(11, 500)] = descriptor_info(32, 700)
  open_sockets(11, [600])
  run_while("-q {options}", fault: :slow_file(descriptor_path(11, 500), 80ms), server: () => {
    reload([12])
    for inode in 601..700 {
      open_sockets(11, [inode])
      close_socket(11, inode - 1)
      then(50ms)
    }
  })
}

test "a worker that keeps replacing its connection isn't idle, and its count is unknown" {
  outcome = keep_reconnecting("--evict-idle --timeout 4s")
  expect outcome.code == 3 and outcome.signals.is_empty() and eviction_lines().is_empty()
  expect printed().last()
    == "    its connections are unknown: its descriptors changed while they were being counted"
}

test "it's still evicted once it has had its time" {
  expect keep_reconnecting("--evict-idle --evict-after 2s --timeout 4s").code == 0
  expect eviction_lines() == [sent_line(11, "an unknown number of connections")]
}
