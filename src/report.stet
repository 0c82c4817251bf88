// Words what has happened for the person who's waiting.
import unix { SignalKind }
import ./census { Census, Finding }
import ./descriptors { SocketCount }
import ./eviction { Evictions, in_turn }
import ./handover { Goal, Handover, Verdict }
import ./processes { ProcessId, Ticks, tick }
import ./reload { signal_name }

const max_sockets_named = 5

const causes_of_crowding = "likely causes: another reload, a helper that needs --ignore, "
  + "or a pool that needs --max-workers"

// Returns a line for each thing that happened between two looks.
pub fn changes(before: Handover, after: Handover) -> List<Text> {
  var lines = List<Text>()
  newest = after.history.newest_generation()
  if newest > before.history.newest_generation() {
    lines.push("another reload was sent: now following generation {newest}")
  }

  for worker in after.look.workers() {
    if not before.look.has_worker(worker) { lines.push("{name(after, worker)} started") }
  }

  for worker in before.look.workers() {
    match after.look.children.get(worker) {
      some(:working | :stopped | :exiting | :renamed) => {}
      some(:helping) => lines.push("process {worker.pid} is a helper, and not a worker")
      some(:exited) | none => lines.push("{name(after, worker)} is gone")
    }
  }

  lines
}

// Returns a line for each old worker whose number of connections has changed.
pub fn drain_changes(handover: Handover, before: Census, after: Census) -> List<Text> {
  var lines = List<Text>()
  for worker, finding in after {
    :found(now) = finding else continue
    count = now.connections.size
    if before.get(worker) is some(:found(was)) and was.connections.size == count { continue }
    lines.push("{name(handover, worker)} is finishing {connections(count)}")
  }

  lines
}

// Returns the verdict, how the new generation stands, and what each old worker is still doing.
pub fn summary(handover: Handover, goal: Goal, verdict: Verdict, census: Census) -> List<Text> {
  newest = handover.history.newest_generation()
  old_workers = handover.old_workers()
  headline = match verdict {
    :complete => "complete: generation {newest} has taken over, and every old worker is gone"
    :stalled => "stalled drain: {workers(old_workers.size)} from before the reload won't leave"
    :dying => "dying: the workers of generation {newest} keep dying within their trial"
    :incomplete => "incomplete: too few workers of generation {newest} outlived their trial in time"
    :crowded => "incomplete: generation {newest} has {workers(handover.new_workers().size)}, "
      + "more than the {goal.max_workers} allowed"
  }

  unseen = if verdict == :dying and handover.unseen_deaths > 0 {
    ", and at least {handover.unseen_deaths} too quickly to be seen"
  } else {
    ""
  }

  standing = "  generation {newest}: {handover.running()} running, "
    + "{handover.survivors(goal.trial)} of {goal.workers} past the {span(goal.trial)} trial, "
    + "{handover.deaths} died in it{unseen}"
  var lines: List<Text> = [headline, standing]
  if verdict == :crowded { lines.push("  {causes_of_crowding}") }
  for worker in handover.new_workers() {
    if not handover.look.is_working(worker) { lines.push("  {name(handover, worker)} is stopped") }
  }

  for worker, finding in census {
    lines.push("  {lingering(handover, worker)}")
    lines.push("    {describe(finding)}")
  }

  lines
}

// Returns a line for each of these workers, even if it's listed twice.
pub fn eviction_lines(handover: Handover, evictions: Evictions, listed: [ProcessId]) -> List<Text> {
  in_turn(Set.of(listed).keys())
    .map(worker => "  {name(handover, worker)} {fate(evictions, worker)}")
}

fn fate(evictions: Evictions, worker: ProcessId) -> Text {
  refusal = evictions.refused.get(worker).map(reason => "couldn't be signaled: {reason}")
  sigterm = evictions.terminated.get(worker) else {
    return refusal else "is due for eviction, but was sent nothing"
  }

  open =
    sigterm.connections.map(count => connections(count)) else "an unknown number of connections"
  sent = "was sent SIGTERM with {open} open"
  if evictions.killed.has(worker) { return "{sent}, and then SIGKILL" }
  if refusal is some(refused) { "{sent}, and then {refused}" } else { sent }
}

pub fn attempt(
  handover: Handover,
  worker: ProcessId,
  signal: SignalKind,
  answer: ProcessControl.signal_exact,
) -> Text {
  what = "{signal_name(signal)} to {name(handover, worker)}"
  match answer {
    :done => "sent {what}"
    :failed(:missing) => "couldn't send {what}: it has just exited"
    :failed(reason) => "couldn't send {what}: {reason}"
  }
}

// The sockets are named by their inodes, which `ss -e` shows beside their addresses.
fn describe(finding: Finding<SocketCount>) -> Text {
  match finding {
    :just_exited => "it has just exited"
    :unknown(reason) => "its connections are unknown: {reason}"
    :found(sockets) => {
      count = sockets.connections.size
      named =
        sockets.connections.first_items(max_sockets_named).map(inode => "ino:{inode}").join(" ")
      more = if count > max_sockets_named { " ..." } else { "" }
      own = if count == 0 { "no connections" } else { "{connections(count)} ({named}{more})" }
      "{own}, and {sockets.shared.with_noun("socket", "sockets")} shared with the master"
    }
  }
}

fn lingering(handover: Handover, worker: ProcessId) -> Text {
  replaced =
    handover.history.replaced_at(worker.started) else panic("an old worker has a later reload")

  // The history is read after the look, so it may have a reload that's later still.
  waited = max(handover.look.at - replaced, 0)
  "{name(handover, worker)} is still there {span(waited)} after its reload"
}

pub fn name(handover: Handover, worker: ProcessId) -> Text {
  "worker {worker.pid} (generation {handover.history.generation_of(worker.started)})"
}

pub fn workers(count: Int) -> Text { count.with_noun("worker", "workers") }

fn connections(count: Int) -> Text { count.with_noun("connection", "connections") }

// Old workers may linger for weeks, so a long time is given in its two largest units.
pub fn span(ticks: Ticks) -> Text {
  seconds = (tick * ticks).seconds()
  (minutes, hours, days) = (seconds / 60, seconds / 3600, seconds / 86_400)
  if days > 0 { return "{days}d {hours % 24}h" }
  if hours > 0 { return "{hours}h {minutes % 60}m" }
  if minutes > 0 { "{minutes}m {seconds % 60}s" } else { "{tick * ticks}" }
}

expect span(25) == "250ms" and span(5999) == "59.99s" and span(6000) == "1m 0s"
expect span(366_000) == "1h 1m" and span(8_640_000 * 23 + 720_000) == "23d 2h"
