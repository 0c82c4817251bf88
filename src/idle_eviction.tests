// These tests evict workers with --evict-idle, while their connections come and go.
import io
import ./fake_proc { close_socket, descriptor_info, descriptor_path, open_sockets, printed, then }
import ./fake_run {
  Outcome, connect_both, due_line, eviction_lines, reload, reload_and_hang_up, run_while, sent_line,
}

with fake_run

test "a preview lists the old workers that are idle, or have had their time" {
  connect_both()
  expect run_while("--timeout 3s --trial 500ms", () => reload_and_hang_up()).code == 3
  (options, due) = each(
    ("--evict-idle", 1),
    ("--evict-idle --evict-after 1h", 1),
    ("--evict-idle --evict-after 3s", 2),
    ("--evict-after 1h", 0),
  )

  expect run_while("--no-signal {options} --timeout 0s --trial 500ms", () => {})
    == Outcome { code: 3, took: "0.1s" }

  expect eviction_lines() == [due_line(11), due_line(12)][..due]
}

test "a worker is evicted once its last connection has closed, and a busy one is left alone" {
  connect_both()
  options = "--evict-idle --timeout 5s {each("", "-q")} --trial 500ms"
  expect run_while(options, () => reload_and_hang_up())
    == Outcome { code: 3, took: "5.0s", signals: ["2.2s term 11"] }

  expect eviction_lines() == [sent_line(11)]
}

test "a last connection's end is noticed within a second" (moment: u8, is_quiet: Bool) {
  connect_both()
  at = 1005ms + 10ms * moment
  options = "--evict-idle --timeout 5s {if is_quiet { "-q" } else { "" }}"
  _ = run_while(options, () => {
    reload_and_hang_up(at)
    expect ProcessControl.sent_signals.size == 1
    then(1s)
    expect ProcessControl.sent_signals.map(sent => sent.pid) == [10, 11]
  })
}

test "with both --evict-idle and --evict-after, either reason is enough" {
  connect_both()
  options = "--evict-idle --evict-after 4s --timeout 9s --trial 500ms"
  expect run_while(options, () => reload_and_hang_up())
    == Outcome { code: 0, took: "4.1s", signals: ["2.2s term 11", "4.0s term 12"] }

  expect eviction_lines() == [sent_line(11), sent_line(12, "1 connection")]
}

test "a nightly job evicts an idle lingerer, and not a busy one, however old" {
  connect_both()
  expect run_while("--timeout 3s --trial 500ms", () => reload_and_hang_up()).code == 3
  then(each(0s, 24h * 400))
  expect run_while("--no-signal --evict-idle --timeout 3s --trial 500ms", () => {})
    == Outcome { code: 3, took: "3.0s", signals: ["0.2s term 11"] }

  expect eviction_lines() == [sent_line(11)]
}

test "idle workers wait for the trial and the gap, and are reported earliest started first" {
  connect_both()
  then(0s, start: [13])
  close_socket(12, 912)
  expect run_while("--evict-idle --evict-gap 2s --timeout 9s", () => reload_and_hang_up())
    == Outcome { code: 0, took: "5.4s", signals: ["1.1s term 12", "3.2s term 11", "5.3s term 13"] }

  expect eviction_lines() == [11, 12, 13].map(pid => sent_line(pid))
}

test "a worker whose connections can't be counted isn't idle" {
  connect_both()
  Fs.denied = [descriptor_path(each(10, 11), 80)]
  expect run_while("--evict-idle --timeout 5s", () => reload_and_hang_up())
    == Outcome { code: 3, took: "5.0s" }

  expect eviction_lines().is_empty()
}

test "a worker that has opened a connection since the last census isn't idle" {
  connect_both()
  expect run_while("--evict-idle --timeout 5s", () => {
    reload_and_hang_up()
    then(150ms)
    open_sockets(11, [999])
  }) == Outcome { code: 3, took: "5.0s" }

  expect printed().has("  2.1s  worker 11 (generation 0) is finishing 0 connections")
  expect eviction_lines().is_empty()
}

test "after a slow count that finds a connection, the next worker waits for another look" {
  options = "--evict-idle --timeout 5s"
  expect run_while(options, fault: :slow_file(descriptor_path(11, 999), 1s), server: () => {
    reload()
    then(700ms)
    open_sockets(11, [999])  // The last census was at 0.6s, and the next count is at 1.1s.
    then(750ms, stop: [22])
  }).signals.is_empty()
}

test "an idle worker that outlasts SIGTERM gets SIGKILL" {
  connect_both()
  options = "--evict-idle --kill-after 2s --timeout 7s --trial 500ms"
  expect run_while(options, () => reload_and_hang_up(), stubborn: [11])
    == Outcome { code: 3, took: "7.0s", signals: ["2.2s term 11", "4.3s kill 11"] }

  expect eviction_lines() == ["{sent_line(11)}, and then SIGKILL"]
}

// The later time is between the last census and the look that would send SIGKILL.
test "a worker that connects after SIGTERM gets no SIGKILL until it's idle or has had its time" {
  connect_both()
  opened = each(2250ms, 4250ms)
  (option, does_close, later) = each(
    ("", false, ""),
    ("", true, "5.2s kill 11"),
    ("--evict-after 6s", false, "6.0s kill 11, 6.0s term 12"),
  )

  outcome = run_while(
    "--evict-idle --kill-after 2s {option} --timeout 7s --trial 500ms",
    () => {
      reload_and_hang_up()
      then(opened - 2s)
      open_sockets(11, [999])
      then(5s - opened)
      if does_close { close_socket(11, 999) }
    },
    stubborn: [11],
  )

  expect outcome.signals[0] == "2.2s term 11" and outcome.signals[1..].join(", ") == later
  expect outcome.code == if option == "" { 3 } else { 0 }
  expect eviction_lines()[0]
    == sent_line(11) + if later.is_empty() { "" } else { ", and then SIGKILL" }
}

// Worker 11 is counted from 1.1s to 1.6s, and then the run waits for another's lock until 2s.
test "a count that a wait has made stale is taken again" {
  connect_both()
  close_socket(11, 911)
  does_connect = each(false, true)
  signals = run_while(
    "--evict-idle --timeout 9s",
    fault: :suspension(descriptor_path(11, 80), 500ms, from: Clock.monotonic() + 1s),
    server: () => {
      reload()
      then(1450ms)
      _lock = io.lock("/run/handover/")
      then(300ms)
      if does_connect { open_sockets(11, [911]) }
      then(200ms)
    },
  ).signals

  expect signals == if does_connect { [] } else { ["2.1s term 11"] }
}

// These times are in tenths of a second. A worker starts with a connection, and at each of its
// moments closes it or opens another, just before that look.
type Tenths = Int where 1 <= it <= 60
type Moments = List<Tenths> where it.size <= 8

fn is_busy(moments: [Tenths], at: Int) -> Bool { moments.count(moment => moment <= at) % 2 == 0 }

fn time_of(signals: [Text], signal: Str) -> Int? {
  line = try signals.first_where(each => each.ends_with(signal))
  line[..3].replace(".", "").to_int()
}

test "however connections come and go, no busy worker is cut off early, and no idle one is kept" (
  first: Moments,
  second: Moments,
  after: Tenths?,
  kill_after: Tenths,
  is_quiet: Bool,
) {
  connect_both()
  workers = [(11, first), (12, second)]
  options = "--evict-idle --kill-after {100 * kill_after}ms --timeout 7s"
    + (after.map(wait => " --evict-after {100 * wait}ms") else "")
    + if is_quiet { " -q" } else { "" }
  signals = run_while(options, stubborn: [11, 12], server: () => {
    reload()
    for at in 1..=60 {
      for (pid, moments) in workers {
        if is_busy(moments, at) {
          open_sockets(pid, [900 + pid])
        } else {
          close_socket(pid, 900 + pid)
        }
      }

      then(100ms)
    }
  }).signals

  for (pid, moments) in workers {
    var earliest = 11  // The trial is over.
    for signal in ["term", "kill"] {
      sent = time_of(signals, "{signal} {pid}")

      // Until then, it hadn't had its time, nor been idle for a whole second.
      for at in earliest..(sent else 70) {
        expect not (after is some(wait) and at >= wait)
        expect List.filled_by(10, ago => is_busy(moments, at - ago)).has(true)
      }

      at = sent else break
      expect at >= earliest
      expect not is_busy(moments, at) or (after is some(wait) and at >= wait)
      earliest = at + kill_after + 1
    }
  }
}

// Each count takes 80ms to get past descriptor 500, and by then the socket that it listed has gone.
fn keep_reconnecting(options: Str) -> Outcome {
  Fs.files[descriptor_path(11, 500)] = descriptor_info(32, 700)
  open_sockets(11, [600])
  run_while("-q {options}", fault: :slow_file(descriptor_path(11, 500), 80ms), server: () => {
    reload([12])
    for inode in 601..700 {
      open_sockets(11, [inode])
      close_socket(11, inode - 1)
      then(50ms)
    }
  })
}

test "a worker that keeps replacing its connection isn't idle, and its count is unknown" {
  outcome = keep_reconnecting("--evict-idle --timeout 4s")
  expect outcome.code == 3 and outcome.signals.is_empty() and eviction_lines().is_empty()
  expect printed().last()
    == "    its connections are unknown: its descriptors changed while they were being counted"
}

test "a worker that keeps replacing its connection is evicted once it has had its time" {
  expect keep_reconnecting("--evict-idle --evict-after 2s --timeout 4s").code == 0
  expect eviction_lines() == [sent_line(11, "an unknown number of connections")]
}
