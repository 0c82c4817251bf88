// These tests interrupt runs that are evicting workers.
import io
import tasks
import unix { SignalKind }
import ./fake_proc { descriptor_path, open_sockets, printed, then }
import ./fake_run { Holdup, connect_both, reload, reload_and_hang_up, run_while, sent_line }

with fake_run

test "an interrupted run sends nothing more, and says just whom it signaled" {
  for pid in [11, 12] { open_sockets(pid, [900 + pid]) }
  signal = each(SignalKind.int, :term, :hup)
  (option, trial, count) = each(("", "500ms", 2), ("--evict-gap 5s", "500ms", 1), ("", "5s", 0))
  Signals.after(2s, signal)
  options = "-q --evict-after 0s --kill-after 3s --timeout 9s --trial {trial} {option}"
  outcome = run_while(options, () => reload(), stubborn: [11, 12])
  expect printed() == [11, 12][..count].map(pid => sent_line(pid, "1 connection"))
  expect outcome.signals == [11, 12][..count].map(pid => "0.6s term {pid}")
  expect outcome.took == "2.0s" and Signals.exit_signal == signal and Log.lines.is_empty()
}

test "an interruption during the last count leaves no verdict" {
  open_sockets(12, [901])
  Signals.after(2.5s, :int)
  options = "-q --evict-after 0s --evict-gap 5s --timeout 2s"
  expect run_while(options, () => reload(), fault: :slow_file(descriptor_path(12, 901), 1s)).took
    == "2.5s"
  expect printed() == [sent_line(11)] and Signals.exit_signal == :int
}

test "whenever a run is interrupted, it stops at once and reports each signal that it sent" (
  moment: u8,
  holdup: Holdup,
  has_gap: Bool,
  is_quiet: Bool,
) {
  open_sockets(12, [901])
  fault = holdup.fault(counted: descriptor_path(12, 901))

  // It comes after the reload, and never in the same instant as anything that the run does.
  at = 15ms + 20ms * moment
  Signals.after(at, :int)
  options =
    "--evict-after 0s --kill-after 1s --timeout 4s --evict-gap {if has_gap { 2 } else { 0 }}s"
  (outcome, (sent_before, printed_before)) = tasks.all(
    () => run_while("{options} {if is_quiet { "-q" } else { "" }}", () => {
      reload()
      if holdup != :lock { return }
      then(1.5s)
      _lock = io.lock("/run/handover/")
      then(5s)
    }, stubborn: [11, 12], fault: fault),
    () => {
      _ = tasks.sleep(at)
      (copy ProcessControl.sent_signals, printed())
    },
  )

  expect ProcessControl.sent_signals == sent_before
  lines = sent_before.filter(sent => sent.what == :term).map(sent => {
    line = sent_line(sent.pid, if sent.pid == 12 { "1 connection" } else { "0 connections" })
    is_killed = sent_before.any(other => other.pid == sent.pid and other.what == :kill)
    if is_killed { "{line}, and then SIGKILL" } else { line }
  })

  expect printed().filter(line => line.contains(" was sent SIGTERM")) == lines
  had_ended = printed_before.any(line => line.contains("past the 1s trial"))
  expect printed() == if had_ended { printed_before } else { printed_before + lines }
  if not had_ended {
    expect outcome.took == "{at.float_seconds().to_fixed(1)}s"
    expect Signals.exit_signal == :int and Log.lines.is_empty()
  }
}

test "a run that only evicts idle workers reports them if it's interrupted" {
  connect_both()
  Signals.after(3s, :int)
  expect run_while("-q --evict-idle", () => reload_and_hang_up()).took == "3.0s"
  expect printed() == [sent_line(11)] and Signals.exit_signal == :int
}
