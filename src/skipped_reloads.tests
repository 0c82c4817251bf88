// These tests check a worker's time after reloads that didn't take.
import ./fake_proc {
  begin_exit, descriptor_path, exiting_flags, leave_zombie, open_sockets, printed, set_command_line,
  set_state, signal_status, then,
}
import ./fake_run { Outcome, due_line, reload, reload_from_another_run, run_while, sent_line }
import ./processes { Pid }

with fake_run

type Mishap = rejection | two_rejections | crash_loop | overtaking

// Leaves the old workers 11 and 12 running, after a reload that didn't take.
fn suffer(mishap: Mishap) {
  match mishap {
    :rejection | :two_rejections => for _ in 0..(if mishap == :rejection { 1 } else { 2 }) {
      expect run_while("--timeout 3s --trial 500ms", () => {}).code == 5
    }
    :crash_loop => expect run_while("--timeout 3s --trial 500ms", () => {
      reload()
      for _ in 0..3 { then(300ms, start: [21, 22]) }
    }).code == 4
    :overtaking => {
      reload_from_another_run()
      reload()
      then(400ms)
    }
  }
}

test "after a reload that didn't take, the old workers get their full time" {
  suffer(each(Mishap.all))
  do_stay = each(false, true)
  outcome = run_while("--evict-after 2s --timeout 5s --trial 500ms", () => {
    then(50ms, start: [31, 32], stop: [21, 22])
    if not do_stay { then(1450ms, stop: [11, 12]) }
  })

  expect outcome.signals == if do_stay { ["2.0s term 11", "2.0s term 12"] } else { [] }
  expect outcome.code == 0 and printed().any(line => line.contains(" was sent ")) == do_stay
}

test "a run that doesn't evict judges the last reload too, and a nightly job agrees" {
  suffer(:rejection)
  expect run_while("--timeout 1s --trial 500ms", () => reload()).code == 3
  for pid in [11, 12] {
    expect printed().has("  worker {pid} (generation 0) is still there 1s after its reload")
  }

  nightly = "--no-signal --evict-after 3s"
  expect run_while("{nightly} --timeout 0s --trial 500ms", () => {}).code == 3
  expect not printed().any(line => line.contains("is due"))

  // This one begins 1.1s after the reload.
  expect run_while("{nightly} --timeout 5s --trial 500ms", () => {})
    == Outcome { code: 0, took: "2.0s", signals: ["1.9s term 11", "1.9s term 12"] }
}

test "a rejection neither hastens the serving workers' eviction, nor delays a lingerer's" {
  expect run_while("--timeout 2s --trial 500ms", () => reload(leaving: [11])).code == 3
  then(1s)
  expect run_while("--timeout 2s --trial 500ms", () => {}).code == 5
  then(1s)
  expect run_while("--evict-after 4s --timeout 9s -q --trial 500ms", () => {
    then(50ms, start: [31, 32], stop: [21])
  }) == Outcome { code: 0, took: "4.1s", signals: ["0.6s term 12", "4.0s term 22"] }

  expect printed() == [
    "complete: generation 3 has taken over, and every old worker is gone",
    "  generation 3: 2 running, 2 of 2 past the 500ms trial, 0 died in it",
    sent_line(12),
    "  worker 22 (generation 1) was sent SIGTERM with 0 connections open",
  ]
}

type Attempt = sent | refused | unsendable
type Newcomer = nobody | worker | stopped | exiting | zombie | helper

// A round lasts 10s. It begins with a run, and the master starts its newcomer 1s or 8s into it.
data Round {
  attempt: Attempt,
  has_long_trial: Bool,
  ignores_helpers: Bool,
  newcomer: Newcomer,
  is_late: Bool,
}

type Rounds = List<Round> where it.size <= 5

fn Round.trial(self) -> Int {
  if @has_long_trial { 3 } else { 1 }
}

fn Round.delay(self) -> Int {
  if @is_late { 8 } else { 1 }
}

fn Round.play(self, pid: Pid) {
  end = Clock.monotonic() + 10s
  Fs.files["/proc/10/status"] = signal_status(0, if @attempt == :refused { 0 } else { 1 })
  if @attempt == :unsendable { ProcessControl.signal_exact.answer_next(:failed(:denied)) }
  options = if @ignores_helpers { "--timeout 4s --ignore logger" } else { "--timeout 4s" }
  _ = run_while("{options} --trial {@trial()}s", () => {
    if @newcomer == :nobody { return }
    command = if @newcomer == :helper { "logger" } else { "server" }
    set_command_line([pid], command)
    then(1s * @delay(), start: [pid])
    match @newcomer {
      :stopped => set_state(pid, "T")
      :exiting => begin_exit(pid, exiting_flags[1])
      :zombie => leave_zombie(pid)
      :nobody | :worker | :helper => {}
    }
  })

  then(end - Clock.monotonic())
}

// The times are in seconds. `waits_since` is the reload that the child's time counts from.
data Child { pid: Int, kind: Newcomer, born: Int, generation: Int, waits_since: Int? = none }

// Nobody leaves. When a reload turns out not to have taken, those that it replaced start again.
fn children_after(rounds: [Round]) -> List<Child> {
  var children = [11, 12].map(pid => Child { pid, kind: :worker, born: 0, generation: 0 })
  var generation = 0, last_sent = -1
  for number, round in rounds {
    now = 10 * number
    if round.attempt == :sent {
      did_take = children.any(child => {
        child.generation == generation
          and (child.kind == :worker or (child.kind == :helper and not round.ignores_helpers))
          and now - child.born > round.trial()
      })

      for edit child in children {
        if child.waits_since is none or (child.waits_since == last_sent and not did_take) {
          child.waits_since = now
        }
      }

      (generation, last_sent) = (generation + 1, now)
    }

    if round.newcomer is :nobody | :zombie { continue }
    born = now + round.delay()
    children.push(Child { pid: 21 + number, kind: round.newcomer, born, generation })
  }

  children
}

test "whatever became of each reload, a worker's time counts from the first that took" (
  rounds: Rounds,
) {
  set_command_line([11, 12], "server")
  for number, round in rounds { round.play(21 + number) }
  _ = run_while("--no-signal --timeout 0s --evict-after 15s", () => {})

  // A reload is sent 10ms into its round, and the preview looks 100ms after the last round.
  var lingering = List<Text>(), due = List<Text>()
  for child in children_after(rounds) {
    waited = 10 * rounds.size - (child.waits_since else continue)
    title = "  worker {child.pid} (generation {child.generation})"
    lingering.push("{title} is still there {waited}.09s after its reload")
    if waited >= 15 { due.push(due_line(child.pid, child.generation)) }
  }

  expect printed().filter(line => line.contains("is still there")) == lingering
  expect printed().filter(line => line.contains("is due")) == due
}

// The first reload is a good one, but the next run has a longer trial, and so skips it.
test "a worker that's no longer due gets no SIGKILL until it's due again" {
  expect run_while("--evict-after 3s --kill-after 2s --timeout 9s", stubborn: [12], server: () => {
    reload([11])
    then(3400ms)
    reload_from_another_run(trial: 1000)
    then(0s, start: [31, 32], stop: [21, 22])
  }) == Outcome { code: 0, took: "6.6s", signals: ["3.0s term 12", "6.5s kill 12"] }
}

test "a worker that stops being due during its count gets no SIGTERM until it's due again" {
  open_sockets(12, [901])
  options = "--evict-after 3s --timeout 9s -q"
  expect run_while(options, fault: :slow_file(descriptor_path(12, 901), 1s), server: () => {
    reload([11])
    then(3400ms)
    reload_from_another_run(trial: 1000)
    then(0s, start: [31, 32], stop: [21, 22])
  }).signals == ["7.5s term 12"]
}
