// These tests evict workers that have had their time.
import tasks
import ./fake_proc {
  FakeStatus, begin_exit, descriptor_path, exiting_flags, open_sockets, printed, set_command_line,
  set_state, then,
}
import ./fake_run {
  Outcome, deliver_signals, due_line, reload, reload_from_another_run, run_while, sent_line,
}
import ./main { run_main }
import ./processes { ProcessId }

with fake_run

// ---- Who is due, and when

test "a worker that stays gets SIGTERM once it's due and the new ones have passed their trial" {
  open_sockets(10, [80])
  open_sockets(12, [80, 901, 902, 903])
  (after, sent, took) = each(("2s", "2.0s", "2.1s"), ("0s", "1.1s", "1.2s"))
  expect run_while("--evict-after {after} --timeout 9s -q", () => reload(leaving: [11]))
    == Outcome { code: 0, took, signals: ["{sent} term 12"] }

  expect printed() == [
    "complete: generation 1 has taken over, and every old worker is gone",
    "  generation 1: 2 running, 2 of 2 past the 1s trial, 0 died in it",
    "  worker 12 (generation 0) was sent SIGTERM with 3 connections open",
  ]
}

test "a worker gets nothing without --evict-after, or with one that's longer than the timeout" {
  option = each("", "--evict-after 10s", "--evict-after 9999999d")
  expect run_while("{option} --timeout 9s", () => reload(leaving: [11]))
    == Outcome { code: 3, took: "9.0s" }

  expect not printed().any(line => line.contains("evict"))
}

test "an earlier reload's lingerer is due at once, and a nightly job clears this one's" {
  expect run_while("--timeout 2s", () => reload(leaving: [11])).code == 3
  then(3s)
  expect run_while("--evict-after 4s --timeout 3s", () => then(50ms, [31, 32], stop: [21]))
    == Outcome { code: 3, took: "3.0s", signals: ["1.1s term 12"] }

  expect printed().has("  1.1s  sent SIGTERM to worker 12 (generation 0)")
  expect printed().last() == sent_line(12) and not printed().has(due_line(22, 1))

  nightly = "--no-signal --evict-after 0s"
  expect run_while("{nightly} --timeout 0s", () => {}) == Outcome { code: 3, took: "0.1s" }
  expect printed().last() == due_line(22, 1)
  expect run_while("{nightly} --timeout 3s", () => {})
    == Outcome { code: 0, took: "0.2s", signals: ["0.1s term 22"] }

  expect ProcessControl.sent_signals.count(sent => sent.pid == 10) == 2
}

test "a worker's time runs from the first reload after its start, and a preview sends nothing" {
  expect run_while("--timeout 2s", () => then(50ms, start: [21, 22], stop: [11])).code == 3
  then(24h * 7)
  expect run_while("--timeout 2s", () => then(50ms, start: [31, 32], stop: [21])).code == 3
  (after, due) = each(("8d", 0), ("7d", 1), ("3s", 1), ("2s", 2))
  expect run_while("--no-signal --timeout 0s --evict-after {after}", () => {}).code == 3
  expect printed().filter(line => line.contains("evict")) == [due_line(12), due_line(22, 1)][..due]
  expect ProcessControl.sent_signals.map(sent => sent.pid) == [10, 10]
}

test "the earliest started worker is listed first, and on a tie the lowest pid" {
  then(1s, start: [22, 21])
  then(1s, start: [11])
  expect run_while("--evict-after 0s --timeout 2s", () => {}).code == 5
  expect printed().last_items(4) == [12, 21, 22, 11].map(pid => due_line(pid))
}

test "a worker whose connections can't be counted is evicted all the same" {
  for pid in [10, 12] { open_sockets(pid, [80]) }
  Fs.denied = [descriptor_path(each(10, 12), 80)]
  expect run_while("--evict-after 0s", () => reload(leaving: [11])).code == 0
  expect printed().last() == sent_line(12, "an unknown number of connections")
}

// ---- Who is spared

test "after a rejected, crashing or crowded reload, due workers are only reported" {
  (started, does_crash, code) = each((0, false, 5), (1, false, 5), (2, true, 4), (3, false, 3))

  expect run_while("{each("--evict-after 0s", "--evict-idle")} --timeout 3s", () => {
    then(50ms, start: List.filled_by(started, n => 21 + n))
    if does_crash {
      for _ in 0..9 { then(300ms, start: [21, 22]) }
    }
  }).code == code

  expect ProcessControl.sent_signals.map(sent => sent.pid) == [10]
  expect printed().last_items(2) == [due_line(11), due_line(12)]
}

test "a worker that's already exiting is sent nothing" {
  begin_exit(12, each(exiting_flags))
  expect run_while("--evict-after 0s --timeout 3s", () => reload(leaving: [11]))
    == Outcome { code: 3, took: "3.0s" }

  expect printed().last() == due_line(12)
}

test "a stranger that takes the pid at the last moment gets nothing, and isn't reported" {
  ProcessControl.start_times[12] = 77
  expect run_while("--evict-after 0s", () => {
    reload([11])
    then(1.1s, stop: [12])
  }) == Outcome { code: 0, took: "1.2s" }

  expect printed().last() == "  generation 1: 2 running, 2 of 2 past the 1s trial, 0 died in it"
}

test "a worker's own child is sent nothing, even once the master has adopted it" {
  child = FakeStatus { id: ProcessId { pid: 13, started: 0 }, parent: 12 }
  Fs.files[child.path()] = child.line()
  (adopter, code, took) = each((1, 0, "1.2s"), (10, 3, "4.0s"))
  expect run_while("--evict-after 0s --timeout 4s", () => {
    reload([11])
    then(1.1s)
    Fs.files[child.path()] = FakeStatus { ..child, parent: adopter }.line()
  }) == Outcome { code, took, signals: ["1.1s term 12"] }
}

test "a run that the master started doesn't evict itself" {
  ProcessControl.live_pids.push(Process.pid())
  then(0s, start: [Process.pid()])
  expect run_while("--evict-after 0s --timeout 2s", () => reload([11])).signals == ["1.1s term 12"]
}

// ---- SIGKILL

test "a worker that outlasts SIGTERM gets SIGKILL, even if it's stopped" {
  open_sockets(12, [901])
  set_state(12, each("S", "T", "t"))
  (option, killed, took) = each(
    ("--kill-after 1s", "3.1s", "3.2s"),
    ("--kill-after 0s", "2.1s", "2.2s"),
    ("", "7.1s", "7.2s"),
  )

  expect run_while("--evict-after 2s {option} --timeout 9s", () => reload([11]), stubborn: [12])
    == Outcome { code: 0, took, signals: ["2.0s term 12", "{killed} kill 12"] }

  expect printed().has("  {killed}  sent SIGKILL to worker 12 (generation 0)")
  expect printed().last() == "{sent_line(12, "1 connection")}, and then SIGKILL"
}

test "no SIGKILL is sent once the time is up" {
  options = "--evict-after 2s --kill-after 1s --timeout 2500ms"
  expect run_while(options, () => reload([11]), stubborn: [12])
    == Outcome { code: 3, took: "2.5s", signals: ["2.0s term 12"] }

  expect printed().last() == sent_line(12)
}

test "a worker that's dumping core gets no SIGKILL, and holds up success" {
  expect run_while("--evict-after 0s --kill-after 1s", stubborn: [12], server: () => {
    reload([11])
    then(1.5s)
    begin_exit(12, exiting_flags[1])
    then(3s, stop: [12])
  }) == Outcome { code: 0, took: "4.6s", signals: ["1.1s term 12"] }
}

test "SIGKILL waits while a new worker is stopped, and its time runs on" {
  expect run_while("--evict-after 0s --kill-after 2s --timeout 9s", stubborn: [12], server: () => {
    reload([11])
    then(2s)
    set_state(22, "T")
    then(2.9s)
    set_state(22, "S")
  }) == Outcome { code: 0, took: "5.1s", signals: ["1.1s term 12", "5.0s kill 12"] }
}

test "SIGKILL waits for the trial of an overlapping reload, or of a replacement" {
  does_overlap = each(true, false)
  expect run_while("--evict-after 0s --kill-after 2s --timeout 9s", stubborn: [12], server: () => {
    reload([11])
    then(2.4s)
    if does_overlap { reload_from_another_run() }
    then(0s, start: [31, 32], stop: [21, 22])
  }) == Outcome { code: 0, took: "3.6s", signals: ["1.1s term 12", "3.5s kill 12"] }
}

test "an evicted worker that renames itself to match --ignore is still there" {
  set_command_line([11, 12, 21, 22], "server")
  options = "--evict-after 0s --kill-after 1s --timeout 4s --ignore cleanup"
  expect run_while(options, stubborn: [12], server: () => {
    reload([11])
    then(1.5s)
    set_command_line([12], "cleanup")
  }) == Outcome { code: 3, took: "4.0s", signals: ["1.1s term 12"] }

  expect printed().has("stalled drain: 1 worker from before the reload won't leave")
  expect printed().last() == sent_line(12)
}

// ---- The gap between SIGTERMs

test "SIGTERMs are a gap apart, with the earliest started first, and a helper gets nothing" {
  then(0s, start: [13])
  then(1s, start: [11])
  set_command_line([11, 12, 21, 22], "server")
  set_command_line([13], "logger")
  (option, second, took) = each(("--evict-gap 2s", "3.2s", "3.3s"), ("", "1.1s", "1.2s"))
  expect run_while("--evict-after 0s {option} --timeout 9s --ignore logger", () => reload())
    == Outcome { code: 0, took, signals: ["1.1s term 12", "{second} term 11"] }

  expect printed().last_items(2) == [sent_line(12), sent_line(11)]
}

test "the gap doesn't delay SIGKILL, and SIGKILL doesn't start one" {
  then(0s, start: [13])
  options = "--evict-after 0s --evict-gap 2s --kill-after 1s --timeout 5s"
  expect run_while(options, () => reload(), stubborn: [11, 12]).signals
    == ["1.1s term 11", "2.2s kill 11", "3.2s term 12", "4.3s kill 12"]

  expect printed().last_items(3)
    == ["{sent_line(11)}, and then SIGKILL", "{sent_line(12)}, and then SIGKILL", due_line(13)]
}

test "a SIGTERM that couldn't be sent starts no gap" {
  expect run_while("--evict-after 0s --evict-gap 2s --timeout 3s", () => {
    reload()
    ProcessControl.signal_exact.answer_next(:failed(:denied))
  }).signals == ["1.1s term 12"]
}

// ---- Failures, and other runs

test "a worker that can't be signaled is left alone, and the run goes on" {
  expect run_while("--evict-after 0s --timeout 3s", () => {
    reload()
    ProcessControl.signal_exact.answer_next(:failed(:denied))
  }) == Outcome { code: 3, took: "3.0s", signals: ["1.1s term 12"] }

  expect printed()
    .has("  1.1s  couldn't send SIGTERM to worker 11 (generation 0): access is denied")
  expect printed().last_items(2)
    == ["  worker 11 (generation 0) couldn't be signaled: access is denied", sent_line(12)]
}

test "a SIGKILL that can't be sent isn't tried again, and the SIGTERM is still reported" {
  expect run_while("--evict-after 0s --kill-after 1s --timeout 4s", stubborn: [12], server: () => {
    reload([11])
    then(1.5s)
    ProcessControl.signal_exact.answer_next(:failed(:denied))
  }) == Outcome { code: 3, took: "4.0s", signals: ["1.1s term 12"] }

  expect printed().last() == "{sent_line(12)}, and then couldn't be signaled: access is denied"
}

test "a run that loses its master or its record still says whom it signaled" {
  (lost, code) = each(("/proc/10/stat", 6), ("/run/handover/boot-10-0.json", 1))
  begin_exit(11, exiting_flags[0])
  expect run_while("--evict-after 2s -q", stubborn: [12], server: () => {
    reload()
    then(2.5s)
    _ = Fs.files.swap_remove(lost)
  }) == Outcome { code, took: "2.6s", signals: ["2.0s term 12"] }

  expect printed() == [sent_line(12)]
}

test "two runs that evict at the same time each send their own signals, and both succeed" {
  expect run_while("--timeout 2s", () => reload([11])).code == 3
  Env.arguments += ["--no-signal", "--evict-after=0s", "--kill-after=1s", "-q"]
  Stdout.out = []
  began = Clock.monotonic()
  (signals, codes) = tasks.race(
    () => deliver_signals([12], began),
    () => tasks.map_index(2, n => {
      _ = tasks.sleep(500ms * n)
      run_main()
    }),
  )

  expect codes == [0, 0] and signals == ["0.1s term 12", "0.6s term 12", "1.2s kill 12"]
  expect printed().filter(line => line.contains("was sent")).sorted()
    == [sent_line(12), "{sent_line(12)}, and then SIGKILL"]
}
