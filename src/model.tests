// Plays generated stories on a fake /proc, and compares each whole run with a plain model. The
// model knows what really happened, and numbers generations by counting, without any clock.
import fake_net { Network }
import sockets { FakeSignals }
import system { FakeStdout }
import tasks
import unix { FakeProcess }
import ./eviction { Policy }
import ./fake_proc {
  begin_exit, descriptor_path, disk_with_server, exiting_flags, leave_zombie, master, printed,
  set_command_line, set_state, socket_info, then, use_exact_times,
}
import ./follow { Plan }
import ./handover { Goal, Verdict }
import ./processes { Pid, tick }
import ./reload { Server }

with Process, ProcessControl = FakeProcess { live_pids: [10, 11, 12, 13] },
  Network = fake_net.new_fake_network(fake_net.no_faults),
  Net = fake_net.FakeNet {},
  Sockets = fake_net.FakeSockets {},
  Signals = FakeSignals.new(),
  Stdout, Console = FakeStdout.new(),
  Fs, Disk, FileInfo, FileControl = disk_with_server()

// There are only three pids, so they're often reused.
table Slot | pid: Int {
  a        | 11
  b        | 12
  c        | 13
}

// To start a worker ends the one that had its pid. One that exits stays as a zombie. One that
// crashes is dead from then on, but is still there until it exits. One that's stopped serves nobody
// until it resumes, but is alive, and goes on aging.
type Step = start(Slot) | crash(Slot) | exit(Slot) | stop(Slot) | resume(Slot) | reload | wait
type Story = List<Step> where it.size <= 12
type Few = Int where 1 <= it <= 3
type Spare = Int where 0 <= it <= 2

// Each step comes between two looks, and lasts for three.
const step_length = 300ms
const trial_steps = 2
const timeout_steps = 13

data Worker { generation: Int, born: Int, has_crashed: Bool = false, is_stopped: Bool = false }
data Ending { verdict: Verdict, step: Int, standing: Text, stopped: Int }

// A worker is named by the step in which it was born, and its pid.
type Name = (Int, Int)

// The times are in steps. A signal has no effect here, since the story says when a worker exits.
data Evictor {
  after: Int?,
  evicts_idle: Bool,
  kill_after: Int,
  gap: Int,
  busy: Set<Slot>,            // Whoever has one of these pids has a connection.
  reloads: List<Int?> = [0],  // with none in place of each that didn't take
  terminated: Map<Name, Int> = Map(),
  killed: Set<Name> = Set(),
  signals: List<Text> = [],
  report: Map<Name, Text> = Map(),
}

// A worker that was born a whole trial ago is only past it by this step's first look.
fn Evictor.note_reload(edit self, step: Int, running: Map<Slot, Worker>) {
  did_take = running.values().any(worker => {
    worker.generation == @reloads.size
      and not worker.has_crashed
      and not worker.is_stopped
      and step - worker.born > trial_steps
  })

  if not did_take { @reloads[@reloads.size - 1] = none }
  @reloads.push(step)
}

fn Evictor.take_turn(edit self, step: Int, running: Map<Slot, Worker>, may_signal: Bool) {
  @report.retain((name, _) => @terminated.has(name))
  for entry in running.entry_list().sorted_by(each => (each.value.born, each.key.pid)) {
    worker = entry.value
    name = (worker.born, entry.key.pid)
    replaced = @reloads[worker.generation..].filter_map(sent => sent).first() else continue
    is_busy = @busy.has(entry.key)
    has_had_its_time = @after is some(after) and step >= replaced + after
    if not has_had_its_time and (is_busy or not @evicts_idle) { continue }
    title = "worker {entry.key.pid} (generation {worker.generation})"
    _ = @report.get_or_insert(name, "  {title} is due for eviction, but was sent nothing")
    if not may_signal or worker.has_crashed or @killed.has(name) { continue }

    time = (step_length * step + 100ms).float_seconds().to_fixed(1).pad_start(5)
    if @terminated.get(name) is some(terminated) {
      if step < terminated + @kill_after { continue }
      @killed.add(name)
      @signals.push("{time}s  sent SIGKILL to {title}")
      @report[name] += ", and then SIGKILL"
    } else if @terminated.values().all(earlier => step >= earlier + @gap) {
      @terminated[name] = step
      @signals.push("{time}s  sent SIGTERM to {title}")
      open = if is_busy { "1 connection" } else { "0 connections" }
      @report[name] = "  {title} was sent SIGTERM with {open} open"
    }
  }
}

fn expected_ending(
  story: [Step],
  wanted: Int,
  allowed: Int,
  max_deaths: Int,
  edit evictor: Evictor?,
) -> Ending {
  original = Worker { generation: 0, born: -1 }
  var running = Map.of_pairs([(Slot.a, original), (Slot.b, original)])
  var generation = 1, deaths = 0, last_step = timeout_steps - 1, step = 0
  loop {
    action = story.get(step) else :wait
    if action is :start(slot) | :crash(slot) | :exit(slot)
        and running.swap_remove(slot) is some(ended) {
      is_on_trial = ended.generation == generation and step - ended.born <= trial_steps
      if is_on_trial and not ended.has_crashed { deaths += 1 }
      if action is :crash(_) { running[slot] = Worker { ..ended, has_crashed: true } }
    }

    if action is :start(slot) { running[slot] = Worker { generation, born: step } }
    if action is :stop(slot) | :resume(slot) and running.get(slot) is some(worker) {
      running[slot] = Worker { ..worker, is_stopped: action is :stop(_) }
    }

    if action is :reload {
      (generation, deaths, last_step) = (generation + 1, 0, step + timeout_steps)
    }

    newest =
      running.values().filter(worker => worker.generation == generation and not worker.has_crashed)
    serving = newest.filter(worker => not worker.is_stopped)
    survivors = serving.count(worker => step - worker.born >= trial_steps)
    is_up = survivors >= wanted
    is_drained = running.values().all(worker => worker.generation == generation)
    standing = "  generation {generation}: {serving.size} running, "
      + "{survivors} of {wanted} past the 600ms trial, {deaths} died in it"
    stopped = newest.size - serving.size
    if edit evictor is some(active) {
      if action is :reload { active.note_reload(step, running) }

      // The first reload's time runs out at the end of a step, and a later one's at the start.
      is_late = step == last_step and generation > 1
      active.take_turn(step, running, is_up and newest.size <= allowed and not is_late)
    }

    if is_up and is_drained and newest.size <= allowed {
      return Ending { verdict: :complete, step, standing, stopped }
    }

    if not is_up and deaths >= max_deaths {
      return Ending { verdict: :dying, step, standing, stopped }
    }

    if step == last_step {
      verdict: Verdict = if not is_up and deaths >= 2 {
        :dying
      } else if is_up and is_drained {
        :crowded
      } else if serving.size >= wanted and not is_drained {
        :stalled
      } else {
        :incomplete
      }

      return Ending { verdict, step, standing, stopped }
    }

    step += 1
  }
}

fn play(story: [Step], began: MonotonicTime) {
  for step, action in story {
    _ = tasks.sleep(began + step_length * step - Clock.monotonic())
    match action {
      :start(slot) => then(0s, start: [slot.pid])
      :crash(slot) => begin_exit(slot.pid, exiting_flags[step % exiting_flags.size])
      :exit(slot) => leave_zombie(slot.pid)
      :stop(slot) => set_state(slot.pid, if step % 2 == 0 { "T" } else { "t" })
      :resume(slot) => set_state(slot.pid, "S")
      :reload => _ = Server.open(master, "state").reload(:hup, step_length * trial_steps / tick)
      :wait => {}
    }
  }
}

test "a run ends when the model does, and in the same way" (
  story: Story,
  workers: Few,
  spare: Spare,
  max_deaths: Few,
) {
  use_exact_times()
  max_workers = workers + spare
  goal = Goal { workers, max_workers, trial: step_length * trial_steps / tick, max_deaths }
  plan = Plan { goal, signal: :hup, timeout: step_length * timeout_steps / tick, is_quiet: true }
  began = Clock.monotonic() + 50ms
  ((verdict, ended), _) = tasks.all(
    () => (follow.run(Server.open(master, "state"), plan), Clock.monotonic()),
    () => play(story, began),
  )

  var evictor: Evictor? = none
  expected = expected_ending(story, workers, max_workers, max_deaths, edit evictor)
  expect ProcessControl.sent_signals.all(sent => sent.pid == master.pid)
  expect verdict == expected.verdict and (ended - began) / step_length == expected.step
  expect printed()[1] == expected.standing
  expect printed().count(line => line.ends_with(" is stopped")) == expected.stopped
}

type Steps = Int where 0 <= it <= 5

// Takes "SIGTERM to worker 11" from a progress line, since a signal has no time or generation.
fn signal_and_worker(line: Str) -> Text { line.words().list()[2..6].join(" ") }

fn compare_evictions(rest: Story, max_workers: Few, take model: Evictor) {
  use_exact_times()
  story = [Step.start(:c)] + rest  // Few stories would get as far as an eviction without this.
  step = step_length / tick

  // Each time is a little off a whole step, so that it runs out just before a step's first look.
  eviction = Policy {
    after: model.after.map(after => Size(step * after + 2)),
    evicts_idle: model.evicts_idle,
    kill_after: step * model.kill_after - 5,
    gap: if model.gap == 0 { 0 } else { step * model.gap - 5 },
  }

  for slot in model.busy {
    Fs.files[descriptor_path(slot.pid, 3)] = socket_info(900 + slot.pid)
  }

  goal = Goal { workers: 1, max_workers, trial: step * trial_steps, max_deaths: 3 }
  plan = Plan { goal, signal: :hup, timeout: step * timeout_steps, eviction }
  began = Clock.monotonic() + 50ms
  (verdict, _) =
    tasks.all(() => follow.run(Server.open(master, "state"), plan), () => play(story, began))

  var evictor: Evictor? = model
  expect verdict == expected_ending(story, 1, max_workers, 3, edit evictor).verdict
  expected = evictor else panic("it's still there")
  expect printed().filter(line => line.contains(" to worker ")) == expected.signals
  expect ProcessControl.sent_signals
      .filter(sent => sent.pid != master.pid)
      .map(sent => { "SIG{sent.what.name.upper_ascii()} to worker {sent.pid}" })
    == expected.signals.map(line => signal_and_worker(line))

  report = expected.report.keys().sorted().map(name => copy expected.report[name])
  expect printed().last_items(report.size) == report
  expect printed().count(line => line.contains(" was sent ")) == report.size
}

test "a run evicts the workers that the model does, at the same times, and reports them" (
  rest: Story,
  max_workers: Few,
  after: Steps,
  kill_after: Few,
  gap: Steps,
  busy: Set<Slot>,
) {
  compare_evictions(rest, max_workers, Evictor { after, evicts_idle: false, kill_after, gap, busy })
}

test "a run evicts the idle workers that the model does, with or without --evict-after" (
  rest: Story,
  max_workers: Few,
  after: Steps?,
  kill_after: Few,
  gap: Steps,
  busy: Set<Slot>,
) {
  compare_evictions(rest, max_workers, Evictor { after, evicts_idle: true, kill_after, gap, busy })
}

type HelperStep = start(Slot) | crash(Slot) | exit(Slot) | reap(Slot)
type HelperStory = List<HelperStep> where it.size <= 20

// Two or three steps come between two looks, so a helper may first be seen at any stage.
fn play_helpers(story: HelperStory) {
  for action in story {
    _ = tasks.sleep(40ms)
    if action is :start(slot) | :crash(slot) | :exit(slot) {
      command = if action is :start(_) { "helper" } else { "" }
      set_command_line([slot.pid], command)
    }

    match action {
      :start(slot) => then(0s, start: [slot.pid])
      :crash(slot) => begin_exit(slot.pid, exiting_flags[0])
      :exit(slot) => leave_zombie(slot.pid)
      :reap(slot) => then(0s, stop: [slot.pid])
    }
  }
}

test "whatever its helpers do, a reload takes as long, and no worker is said to have died" (
  story: HelperStory,
  is_one_short: Bool,
) {
  use_exact_times()
  set_command_line([11, 12, 21], "server")
  workers = if is_one_short { 2 } else { 1 }
  goal = Goal { workers, max_workers: workers, trial: 100, max_deaths: 1 }
  plan = Plan { goal, signal: :hup, timeout: 300, helpers: ["helper"], is_quiet: true }
  began = Clock.monotonic()
  ((verdict, ended), _) = tasks.all(
    () => (follow.run(Server.open(master, "state"), plan), Clock.monotonic()),
    () => {
      then(55ms, start: [21], stop: [11, 12])
      play_helpers(story)
    },
  )

  // Once the time is up, children that nobody could identify may explain the missing worker.
  expect if is_one_short { verdict is :incomplete | :dying } else { verdict == :complete }
  expect (ended - began) / 100ms == if is_one_short { 30 } else { 11 }
  expect printed()[1].contains("1 running, 1 of {goal.workers} past the 1s trial, 0 died")
}

const brief = Plan {
  goal: Goal { workers: 1, max_workers: 1, trial: 1, max_deaths: 3 },
  signal: :hup,
  timeout: 1,
}

// Leaves the new worker 21 past its trial, beside the old ones that aren't leaving.
fn stall_a_drain(leaving: [Pid] = []) {
  expect follow.run(Server.open(master, "state"), brief) == :incomplete
  then(0s, start: [21], stop: leaving)
  then(1s)
}

// Returns none if the run fails.
fn follow_under_faults(plan: Plan) -> Verdict? {
  simulate(() => some(follow.run(Server.open(master, "state"), plan)) catch _ { none })
}

test "whatever fails, a run that has an old worker left never succeeds" {
  stall_a_drain(leaving: [11])
  again = Plan { ..brief, signal: none, timeout: 0 }
  expect follow.run(Server.open(master, "state"), again) == :stalled
  expect follow_under_faults(again) is none | some(:stalled)
}

test "whatever fails, a run reports every worker that it signaled, and doesn't succeed" {
  stall_a_drain()
  eviction = Policy { after: 0, kill_after: 0, gap: 0 }
  nightly = Plan { ..brief, signal: none, timeout: 30, eviction, is_quiet: true }
  expect follow_under_faults(nightly) is none | some(:stalled)
  for sent in ProcessControl.sent_signals[1..] {
    expect sent.pid is 11 | 12 and ProcessControl.sent_signals.count(each => each == sent) == 1
    expect printed().any(line => {
      line.starts_with("  worker {sent.pid} (generation 0) was sent SIGTERM")
        and (sent.what == :term or line.ends_with(", and then SIGKILL"))
    })
  }
}

test "whatever fails, a worker that has a connection doesn't pass for idle" {
  Fs.files[descriptor_path(12, 3)] = socket_info(912)
  stall_a_drain()
  eviction = Policy { after: none, evicts_idle: true, kill_after: 0, gap: 0 }
  nightly = Plan { ..brief, signal: none, timeout: 40, eviction, is_quiet: true }
  expect follow_under_faults(nightly) is none | some(:stalled)
  expect ProcessControl.sent_signals[1..].all(sent => sent.pid == 11)
}
