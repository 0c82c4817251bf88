// These tests hold a run up between a look and a signal, by a slow count, a lock or a suspension.
import io
import ./fake_proc {
  FakeStatus, begin_exit, descriptor_path, exiting_flags, leave_zombie, open_sockets, printed,
  set_command_line, set_state, then,
}
import ./fake_run {
  Outcome, due_line, eviction_lines, reload, reload_from_another_run, run_while, sent_line,
}
import ./faults { Fault }
import ./processes { ProcessId }

with fake_run

// The count of worker 11's connections begins at 1.1s, and lasts for `delay`.
fn count_slowly(
  options: Str,
  at_one_and_a_half: concurrent fn() fails io.Error,
  delay: Duration = 1s,
) -> List<Text> {
  open_sockets(11, [901])
  slow_count = Fault.slow_file(descriptor_path(11, 901), delay)
  run_while("--evict-after 0s -q {options}", fault: slow_count, server: () => {
    reload()
    then(1450ms)
    at_one_and_a_half()
  }).signals
}

test "nothing is sent if the time runs out during a count" {
  expect count_slowly("--timeout 2s", () => {}).is_empty()
  expect printed().last_items(2) == [due_line(11), due_line(12)]
}

test "the gap runs from the signal, and not from the look before its count" {
  expect count_slowly("--evict-gap 1s", () => {}) == ["2.1s term 11", "3.2s term 12"]
}

test "after a slow count, the next worker waits for another look, and after a second, both do" {
  (delay, signals) = each((500ms, "1.6s term 11"), (1s, ""))
  expect count_slowly("--timeout 4s", () => then(0s, stop: [22]), delay).join(", ") == signals
}

test "nobody is evicted if a new worker dies during the slow count of an old one that exits" {
  expect count_slowly("--timeout 4s", () => then(0s, stop: [11, 22])).is_empty()
}

type Change = exits | is_reaped | dumps_core | loses_its_pid | is_orphaned | becomes_a_helper

test "a worker that changes during its count is sent nothing" {
  set_command_line([11, 12, 21, 22], "server")
  change = each(Change.all)
  orphan = FakeStatus { id: ProcessId { pid: 11, started: 0 }, parent: 1 }
  signals = count_slowly("--timeout 4s --max-workers 3 --ignore logger", () => {
    match change {
      :exits => leave_zombie(11)
      :is_reaped => then(0s, stop: [11])
      :dumps_core => begin_exit(11, exiting_flags[1])
      :loses_its_pid => then(0s, start: [11])
      :is_orphaned => Fs.files[orphan.path()] = orphan.line()
      :becomes_a_helper => set_command_line([11], "logger")
    }
  })

  expect signals == ["2.1s term 12"]
}

test "no reload is sent between the last check of a worker and its signal" {
  set_command_line([11, 12, 21, 22], "server")

  // Each look takes 0.3s, and the check of worker 12 lasts from 3.9s to 4.2s.
  options = "--evict-after 3s --timeout 9s --ignore logger"
  _ = run_while(options, fault: :slow_file("/proc/12/cmdline", 300ms), server: () => {
    then(350ms, start: [21, 22], stop: [11])
    then(3700ms)
    expect ProcessControl.sent_signals.size == 1
    reload_from_another_run(trial: 1000)
  })

  expect ProcessControl.sent_signals.map(sent => sent.pid) == [10, 12, 10]
}

// The look at 1.1s allows eviction, and the run then waits until 4.1s to read the record.
test "a run that was held up evicts nobody if the new workers have died meanwhile" {
  do_die = each(true, false)
  expect run_while("--evict-after 0s --timeout 8s", () => {
    reload([11])
    then(1s)
    _lock = io.lock("/run/handover/")
    then(2s, stop: if do_die { [21, 22] } else { [] })
    then(1050ms)
  })
    == if do_die {
      Outcome { code: 5, took: "8.1s" }
    } else {
      Outcome { code: 0, took: "4.3s", signals: ["4.2s term 12"] }
    }
}

// Each of these leaves the new workers short of the goal.
type Setback = one_dies | one_is_stopped | one_too_many

table Step              | path: Str {
  scanning_a_new_worker | "/proc/22/stat"
  checking_the_master   | "/proc/10/stat"
  checking_the_worker   | "/proc/11/stat"
  reading_the_record    | "/run/handover/boot-10-0.json"
  counting_the_master   | "/proc/10/task/10/fdinfo/80"
  counting_the_worker   | "/proc/11/task/11/fdinfo/80"
}

// These are in tenths of a second. If nothing goes wrong, the signals come from 1.1s to 2.8s.
type Tenths = Int where 1 <= it <= 60
type DuringEvictions = Int where 10 <= it <= 28
type Lag = Int where -2 <= it <= 10

test "wherever a run is held up, it evicts unless there's a setback, and not a second after one" (
  step: Step,
  held_from: DuringEvictions,
  held_for: Tenths,
  setback: Setback?,
  setback_lag: Lag,
  waits_for_idleness: Bool,
) {
  for pid in [10, 11, 12] { open_sockets(pid, [80]) }
  reason = if waits_for_idleness { "--evict-idle" } else { "--evict-after 0s" }
  outcome = run_while(
    "-q {reason} --kill-after 1s --evict-gap 500ms --timeout 12s",
    stubborn: [11, 12],
    fault: :suspension(step.path, 100ms * held_for, from: Clock.monotonic() + 100ms * held_from),
    server: () => {
      reload()
      then(100ms * (held_from + setback_lag))
      match (setback else return) {
        :one_dies => then(0s, stop: [21])
        :one_is_stopped => set_state(21, "T")
        :one_too_many => then(0s, start: [23])
      }

      then(1s)
      sent = ProcessControl.sent_signals.size
      then(20s)
      expect ProcessControl.sent_signals.size == sent
    },
  )

  if setback is none { expect outcome.code == 0 and outcome.signals.size == 4 }
}

test "a worker is evicted, however long each of its counts takes" (hundredths: u8) {
  for pid in [10, 11] { open_sockets(pid, [80]) }
  expect run_while(
    "-q {each("--evict-idle", "--evict-after 0s")} --kill-after 1s",
    () => {
      while ProcessControl.sent_signals.is_empty() { then(10ms) }
      reload([12])
    },
    stubborn: [11],
    fault: :slow_file(descriptor_path(each(10, 11), 80), 10ms * hundredths),
  ).code == 0

  expect eviction_lines() == ["{sent_line(11)}, and then SIGKILL"]
}
