// These tests play a server by changing a fake /proc, while the real main follows its reload.
import io
import tasks
import unix { SentSignal, SignalKind }
import ./fake_proc {
  FakeStatus, printed, set_command_line, set_state, signal_status, then, use_exact_times,
}
import ./fake_run { set_arguments }
import ./main { run_main }
import ./processes { ProcessId }
import ./procfs

with fake_run

// Runs main with just these arguments, while `server` plays the server.
fn exit_code_of(arguments: Str, server: concurrent fn() fails io.Error) -> u8 {
  set_arguments(arguments)
  tasks.all(() => run_main(), server).0
}

test "success takes as many new workers as -w asks for, and no more than are allowed" {
  (options, expected) = each(
    ("-w 3", 5),
    ("-w 4", 0),
    ("-w 5", 5),
    ("-w 2 --max-workers 3", 5),
    ("-w 3 --max-workers 4", 0),
    ("-w 3 --max-workers 50", 0),
    ("-w 5 --max-workers 50", 5),
  )

  code = exit_code_of("10 {options} --trial 1s --timeout 2s", () => {
    then(50ms, start: [21, 22, 23, 24], stop: [11, 12])
  })

  expect code == expected
}

test "workers that were replaced by somebody else's reload don't pass for new ones" {
  expect exit_code_of("10 -w 2 --trial 1s", () => then(50ms, [21, 22], [11, 12])) == 0
  then(1h, start: [31, 32])
  then(2s)
  again = "10 -w 2 --trial 1s --no-signal"
  for (option, allowed) in [("", 2), ("--max-workers 3", 3)] {
    expect exit_code_of("{again} --timeout 0s {option}", () => {}) == 5
    expect printed().last_items(3) == [
      "incomplete: generation 1 has 4 workers, more than the {allowed} allowed",
      "  generation 1: 4 running, 4 of 2 past the 1s trial, 0 died in it",
      "  likely causes: another reload, a helper that needs --ignore, "
        + "or a pool that needs --max-workers",
    ]
  }

  expect exit_code_of("{again} --timeout 0s --max-workers 4", () => {}) == 0

  began = Clock.monotonic()
  expect exit_code_of("{again} --timeout 5s", () => {
    then(1s, stop: [21])
    then(1s, stop: [22])
  }) == 0

  expect 2s <= Clock.monotonic() - began < 2.3s
}

test "workers whose trial is interrupted by somebody else's reload don't pass for new ones" {
  expect exit_code_of("10 -w 2 --trial 1s --timeout 3s", () => {
    then(50ms, start: [21, 22], stop: [11, 12])
    then(400ms, start: [31, 32])
  }) == 5
}

test "a new worker that's stopped isn't running, until it continues" {
  (state, does_continue) = (each("T", "t"), each(false, true))
  began = Clock.monotonic()
  code = exit_code_of("10 -w 2 --trial 1s --timeout 3s -q", () => {
    then(50ms, start: [21, 22], stop: [11, 12])
    then(350ms)
    set_state(22, state)
    then(1.6s)
    if does_continue { set_state(22, "S") }
  })

  waited = Clock.monotonic() - began
  if does_continue {
    expect code == 0 and 2s <= waited < 2.3s and printed().size == 2
  } else {
    expect code == 5 and 3s - 10ms <= waited < 3.3s
    expect printed() == [
      "incomplete: too few workers of generation 1 outlived their trial in time",
      "  generation 1: 1 running, 1 of 2 past the 1s trial, 0 died in it",
      "  worker 22 (generation 1) is stopped",
    ]
  }
}

test "the signal is HUP, or the one that -s names" {
  (option, signal) = each(("", SignalKind.hup), ("-s USR2", :usr2), ("--signal sigusr1", :usr1))
  expect exit_code_of("10 -w 1 --trial 0s {option}", () => then(50ms, [21], [11, 12])) == 0
  expect ProcessControl.sent_signals == [SentSignal { pid: 10, what: signal, group: false }]
}

test "a signal that would kill a master with workers is neither sent nor recorded" {
  Fs.files["/proc/10/status"] = signal_status(0, 1)
  expect exit_code_of("10 -w 2 -s USR2", () => {}) == 1
  expect Log.lines is [line] and line.contains("SIGUSR2") and line.contains("--signal-anyway")
  expect ProcessControl.sent_signals.is_empty() and not Fs.files.has("/run/handover/boot-10-0.json")

  expect exit_code_of("10 -w 2 --trial 1s -q", () => then(50ms, [21, 22], [11, 12])) == 0
  expect printed().first() is some(headline) and headline.starts_with("complete: generation 1 ")
}

test "--signal-anyway sends it once, with or without children, but not with --no-signal" {
  Fs.files["/proc/10/status"] = signal_status(0, 0)
  then(0s, stop: if each(false, true) { [11, 12] } else { [] })
  command = "10 -w 1 --trial 0s --signal-anyway"
  expect exit_code_of(command, () => then(50ms, [21], [11, 12])) == 0
  expect exit_code_of("{command} --no-signal", () => {}) == 0
  expect ProcessControl.sent_signals == [SentSignal { pid: 10, what: :hup, group: false }]
}

test "a run gives up at --max-deaths, or at three deaths for each worker" {
  (option, deaths) = each(("-w 1", 3), ("-w 2", 6), ("-w 2 --max-deaths 1", 1))
  code = exit_code_of("10 {option}", () => {
    then(50ms, start: [20], stop: [11, 12])
    for pid in 21..30 { then(300ms, start: [pid], stop: [pid - 1]) }
  })

  expect code == 4
  expect printed().last() is some(line) and line.ends_with("trial, {deaths} died in it")
}

test "the trial takes 5s and the timeout is 60s, unless they're given" {
  (options, does_linger, wait) =
    each(("", false, 5s), ("", true, 60s), ("--trial 2s", false, 2s), ("--timeout 7s", true, 7s))

  began = Clock.monotonic()
  code = exit_code_of("10 -w 1 -q {options}", () => {
    then(50ms, start: [21], stop: if does_linger { [11] } else { [11, 12] })
  })

  expect code == if does_linger { 3 } else { 0 }
  expect wait <= Clock.monotonic() - began < wait + 500ms
  expect printed().first() is some(line)
    and line.starts_with(if does_linger { "stalled drain: " } else { "complete: " })
}

test "--ignore leaves out a helper, and --no-signal follows the same reload again" {
  set_command_line([12], "logger\0")
  expect exit_code_of("10 -w 1 --trial 1s --timeout 2s", () => then(50ms, [21], [11])) == 3
  set_command_line([21], "server\0")
  expect exit_code_of("10 -w 1 --trial 1s --timeout 0s --no-signal", () => {}) == 3
  expect exit_code_of("10 -w 1 --trial 1s --timeout 0s --no-signal --ignore log", () => {}) == 0
  expect ProcessControl.sent_signals.size == 1
}

test "the master is the first line of the pid file" {
  Fs.files["pid"] = copy " 10\r\n11\n".bytes
  expect exit_code_of("--pid-file pid -w 1 --trial 0s", () => then(50ms, [21], [11, 12])) == 0
  expect ProcessControl.sent_signals.map(sent => sent.pid) == [10]
}

// However much a process looks like a server, it can't have written a file before it started.
test "a process is signaled unless its pid file was written over a minute before it started" (
  started_after_seconds: u8,
  uptime_hours: u16,
  has_children: Bool,
  insists: Bool,
) {
  use_exact_times()
  Fs.files["pid"] = copy "10\n".bytes
  Fs.files["/proc/10/status"] = concat(["SigBlk:\t0\nSigCgt:\t1\n"])
  gap = 1s * started_after_seconds + 500ms
  then(gap, stop: [11, 12])
  process = FakeStatus { id: ProcessId { pid: 10, started: procfs.now() }, parent: 1 }
  Fs.files[process.path()] = process.line()
  then(1h * uptime_hours, start: if has_children { [11] } else { [] })

  option = if insists { "--signal-anyway" } else { "" }
  code = exit_code_of("--pid-file pid -w 1 --trial 0s --timeout 100ms {option}", () => {})
  expect (code, ProcessControl.sent_signals.size) == if gap > 1m { (1, 0) } else { (5, 1) }
}

test "runs find each other's record in the folders that README.md names" {
  (user, option, has_xdg, folder) = each(
    (0, "--state /tmp/mine", true, "/tmp/mine"),
    (0, "", true, "/run/handover"),
    (1000, "", true, "/xdg/handover"),
    (1000, "", false, "/home/ann/.local/state/handover"),
  )

  Process.own_user = user
  Env.vars["HOME"] = "/home/ann"
  if has_xdg { Env.vars["XDG_STATE_HOME"] = "/xdg" }
  expect exit_code_of("10 -w 1 --trial 0s {option}", () => then(50ms, [21], [11, 12])) == 0
  expect Fs.files.has("{folder}/boot-10-0.json")
}

test "a run that loses its master or its record gives no verdict" {
  (lost, code, message) = each(
    ("/proc/10/stat", 6, "the master isn't running"),
    ("/run/handover/boot-10-0.json", 1, "the record of reloads was removed or rewritten"),
  )

  expect exit_code_of("10 -w 1 -q", () => {
    then(50ms, start: [21], stop: [11, 12])
    _ = Fs.files.swap_remove(lost)
  }) == code

  expect printed().is_empty() and Log.lines == ["handover: {message}"]
}
