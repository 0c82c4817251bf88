// Reloads a server, and watches it until there's a verdict.
import error
import io
import tasks
import unix { SignalKind }
import ./census { Census, connections_of, read_master, take_census }
import ./descriptors { SharedSockets }
import ./eviction {
  Evictions, Policy, can_be_spared, due_workers, has_had_its_time, has_kept, has_sent,
  is_due_by_time, is_idle,
}
import ./handover { Goal, Handover, Verdict }
import ./history { History }
import ./interruption { Catcher }
import ./processes { Look, ProcessId, Ticks, tick }
import ./procfs
import ./reload { Server, signal_name }
import ./report

part follow/evict, follow/rules

const pause_between_looks = 100ms

// A census reads a file for each connection, so it's taken less often. An idle worker has to be
// noticed within about a second, which includes the census itself and the look after it.
const pause_between_censuses = 1s / tick
const pause_between_idle_censuses = 500ms / tick

pub data Plan {
  goal: Goal,
  signal: SignalKind?,           // With none, it follows the last reload that was recorded.
  signals_anyway: Bool = false,  // even if the master doesn't seem to expect it
  timeout: Ticks,
  eviction: Policy? = none,
  helpers: List<Text> = [],
  is_quiet: Bool = false,
}

// What stays the same while a run watches.
type Follower { server: Server, plan: Plan, began: Ticks, catcher: Catcher }

// What a run has seen and done so far.
type RunState { handover: Handover, shared: SharedSockets, evictions: Evictions }

// The terms in these claims are defined in follow/rules.stet.
pub fn run(server: Server, plan: Plan) -> Verdict {
  // ---- The verdict

  // The answer is the verdict on the user's own goal.
  claim if succeeds { is_last_verdict(result, plan.goal) }

  // That's what is printed, unless the master has gone or the run has been interrupted.
  claim before report.summary(_, goal, verdict, _) {
    goal == plan.goal
      and is_last_verdict(verdict, goal)
      and is_still_running(server.master)
      and after take_census returned _ { Catcher.stop_if_interrupted returned _ }
  }

  // Each verdict is on the latest look, and says truly whether the time is up.
  claim before Handover.verdict(handover, _, is_late) {
    is_latest_look(handover.look)
      and was_read_after_the_look(handover.history)
      and last begin(_, _, first) returned _
      and is_late
        == (handover.look.at >= deadline(first.at, handover.history.reloads, plan.timeout))
  }

  // Every regular look after the first is judged, and the first verdict ends the run.
  claim never uses procfs.look except [look_at, Follower.look_again, Server.reload]
  claim before look_at(_, _) {
    look_at.calls.size <= Handover.verdict.calls.size + 1
      and every Handover.verdict returned verdict { verdict is none }
  }

  // No run is complete while a worker that it evicted is still there.
  claim if succeeds and result == :complete { evicted_are_gone() }

  // ---- The reload

  // A run sends at most one, as the user asked. Server.reload says what that does.
  claim Server.reload.calls.size <= 1
  claim before Server.reload(target, signal, trial, helpers, anyway) {
    target.master == server.master
      and plan.signal == signal
      and trial == plan.goal.trial
      and helpers == plan.helpers
      and anyway == plan.signals_anyway
  }

  // It comes before any verdict, which could otherwise be on an earlier reload's workers.
  claim before Handover.verdict(_, _, _) { plan.signal is none or Server.reload returned _ }

  // ---- Eviction

  // A worker is only signaled if it's due and can be spared, and that's still so at the last check.
  claim before Evictions.send(_, worker, _, _) {
    last Handover.verdict(judged, _, _) returned none
      and is_due_now(worker, judged, plan)
      and can_be_spared(worker, judged, plan.goal)
      and has_time_left(judged, plan.timeout)
      and is_record_unchanged(judged)
      and was_just_confirmed(judged, plan.goal)
  }

  // None of the checks is left out, or made too soon. Joined into one claim, these aren't proved.
  claim before Evictions.send(_, _, _, _) { has_judged_each_regular_look() }
  claim before Evictions.send(_, _, _, _) { has_checked_the_goal_since_looking() }
  claim before Evictions.send(_, _, _, _) { is_still_running(server.master) }
  claim before Evictions.send(_, _, _, _) { has_just_checked_for_interruption() }
  claim before Evictions.send(_, _, _, _) { has_just_read_the_clock() }

  // A worker gets each signal at most once, and SIGKILL only after SIGTERM.
  claim before Evictions.send(evictions, worker, signal, _) {
    (signal == :term or (signal == :kill and evictions.terminated.has(worker)))
      and was_never_sent(worker, signal)
  }

  // Every signal reaches the report, even if the run fails or is interrupted.
  claim Evictions.send never called
    or (last report.eviction_lines(_, recorded, listed) returned _
      and records_all(recorded)
      and every worker, _ in recorded.terminated { listed.has(worker) })

  // ---- Connections

  // The master's sockets are read before the signal, and none of them is ever forgotten.
  claim before ProcessControl.signal_exact(_, _, _) { read_master returned _ }
  claim before read_master(_, master) { master == server.master }
  claim before take_census(shared, master, _) { master == server.master and remembers_all(shared) }

  // ---- The looks, on which all of those rest

  // They're of this master, and the newest is the one that says who can be spared.
  claim before procfs.look(master, helpers) { master == server.master and helpers == plan.helpers }
  claim before Handover.can_spare_old_workers(seen, _) { is_latest_look(seen.look) }

  // The run begins with the first, and carries generations and deaths from each to the next.
  claim before begin(_, _, first) {
    procfs.look.calls.size == 1 and last procfs.look returned some(look) and look.at == first.at
  }

  claim Handover.new.calls.size <= 1
  claim before Handover.observe(_, _, _, trial) { trial == plan.goal.trial }

  // A process may exit during any call, so its files are only read by the two that allow for that.
  claim never uses files except [
    procfs.read_if_present,
    procfs.list_if_present,
    procfs.list_pids,
    Server.load,
    Server.save,
    io.lock,
  ]

  first = look_at(server, plan)
  began = first.at

  // The reload may close some of the master's listeners. If they can't be read, each census says
  // so.
  var shared = SharedSockets.new()
  _ = read_master(edit shared, server.master)

  var state = RunState { handover: begin(server, plan, first), shared, evictions: Evictions.new() }

  // A run that can't have signaled a worker has nothing to report, so a signal just ends it.
  catcher = Catcher.new(is_needed: plan.eviction is not none)
  follower = Follower { server, plan, began, catcher }
  (verdict, census) = tasks.cancel_when(
    () => {
      verdict = follower.watch(edit state)
      census = take_census(edit state.shared, server.master, state.handover.old_workers())
      server.check_master()
      follower.catcher.stop_if_interrupted()
      (verdict, census)
    },
    () => follower.catcher.wait(),
  ) catch e {
    state.print_evictions(state.evictions.terminated.keys())
    follower.catcher.stop_if_interrupted()  // If so, `e` may only be a read that was canceled.
    fail e
  }

  print_lines(report.summary(state.handover, plan.goal, verdict, census))
  if plan.eviction is some(policy) {
    tried = state.evictions.terminated.keys() + state.evictions.refused.keys()
    state.print_evictions(tried + due_workers(state.handover, policy, census))
  }

  verdict
}

fn Follower.watch(self, edit state: RunState) -> Verdict {
  proved require are_all_old(state.evictions, state.handover)
  claim records_all(state.evictions)
  claim if @plan.eviction is none { Evictions.send never called }
  claim if succeeds and result == :complete { evicted_are_gone() }

  evicts_idle = @plan.eviction?.evicts_idle == true
  census_pause = if evicts_idle { pause_between_idle_censuses } else { pause_between_censuses }
  var census = Census(), next_census = @began
  loop {
    invariant has_only_grown(state.shared, old state.shared)
    invariant records_all(state.evictions) and are_all_old(state.evictions, state.handover)

    _ = tasks.sleep(pause_between_looks)
    @catcher.stop_if_interrupted()
    before = copy state.handover
    later = look_at(@server, @plan, before.look, state.evictions.terminated.keys())
    state.handover.observe(later, @server.history(), @plan.goal.trial)
    looked_at = state.handover.look.at
    for line in report.changes(before, state.handover) { @print_at(looked_at, line) }

    is_late = is_out_of_time(state.handover, looked_at, @began, @plan.timeout)
    if state.handover.verdict(@plan.goal, is_late) is some(verdict) { return verdict }
    state.evictions.note_adoptions(before.look, state.handover.look)
    @evict(census, edit state)
    prove has_only_grown(state.shared, old state.shared)

    if (evicts_idle or not @plan.is_quiet) and looked_at >= next_census {
      latest = take_census(edit state.shared, @server.master, state.handover.old_workers())
      for line in report.drain_changes(state.handover, census, latest) {
        @print_at(looked_at, line)
      }

      census = latest
      next_census = procfs.now() + census_pause
    }
  }
}

// The workers in `first` were recorded before the signal, so they're all old.
fn begin(server: Server, plan: Plan, take first: Look) -> Handover {
  master = "master {server.master.pid}, which has {report.workers(first.workers().size)}"
  signal = plan.signal else {
    history = server.history()
    if history.reloads.is_empty() {
      fail error.other("no reload of this master has been recorded")
    }

    print_progress(plan, 0, "following generation {history.newest_generation()} of {master}")
    return Handover.new(history, first)
  }

  history = server.reload(signal, plan.goal.trial, plan.helpers, plan.signals_anyway)
  sent = "sent {signal_name(signal)} to {master}"
  print_progress(plan, 0, "{sent}: generation {history.newest_generation()} begins")
  Handover.new(history, first)
}

// Takes a regular look.
fn look_at(
  server: Server,
  plan: Plan,
  earlier: read Look? = none,
  evicted: [ProcessId] = [],
) -> Look {
  server.look(plan.helpers, earlier).with_renamed(evicted)
}

// An overlapping reload restarts the clock, since its workers need time for their own trial.
fn is_out_of_time(handover: Handover, at: Ticks, began: Ticks, timeout: Ticks) -> Bool {
  claim result == (at >= deadline(began, handover.history.reloads, timeout))

  at - began >= timeout and handover.history.reloads.all(sent => at - sent >= timeout)
}

fn RunState.print_evictions(self, workers: [ProcessId]) {
  print_lines(report.eviction_lines(@handover, @evictions, workers))
}

fn print_lines(lines: [Text]) {
  for line in lines { Console.print(line) }
}

fn Follower.print_at(self, at: Ticks, line: Str) { print_progress(@plan, at - @began, line) }

fn print_progress(plan: Plan, elapsed: Int, line: Str) {
  if plan.is_quiet { return }
  Console.print("{(tick * elapsed).float_seconds().to_fixed(1).pad_start(5)}s  {line}")
}
