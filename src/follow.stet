// Reloads a server, and watches it until there's a verdict.
import tasks
import unix { SignalKind }
import ./census { Census, read_master, take_census }
import ./descriptors { SharedSockets }
import ./handover { Goal, Handover, Verdict }
import ./processes { Look, Ticks, tick }
import ./procfs
import ./reload { MasterGone, Server }
import ./report

const pause_between_looks = 100ms

// A census reads a file for each connection, so it's taken less often.
const pause_between_censuses = 1s / tick

pub data Plan {
  goal: Goal,
  signal: SignalKind,
  timeout: Ticks,
  helpers: List<Text> = [],
  is_quiet: Bool = false,
}

pub fn run(server: Server, plan: Plan) -> Verdict {
  first = look_at(server, plan)
  began = first.at

  // The reload may close some of the master's listeners. If they can't be read, each census says
  // so.
  var shared = SharedSockets.new(), census = Census(), next_census = began
  _ = read_master(edit shared, server.master)

  var handover = Handover.new(server.reload(plan.signal), first)
  print_progress(
    plan,
    0,
    "sent SIG{plan.signal.name.upper_ascii()} to master {server.master.pid}, "
      + "which has {report.workers(first.workers().size)}: "
      + "generation {handover.history.newest_generation()} begins",
  )

  loop {
    _ = tasks.sleep(pause_between_looks)
    before = copy handover
    later = look_at(server, plan)
    handover.observe(later, server.history(), plan.goal.trial)
    for line in report.changes(before, handover) {
      print_progress(plan, handover.look.at - began, line)
    }

    if handover.verdict(plan.goal, is_out_of_time(handover, began, plan.timeout)) is some(verdict) {
      census = take_census(edit shared, server.master, handover.old_workers())
      for line in report.summary(handover, plan.goal, verdict, census) { Console.print(line) }
      return verdict
    }

    if not plan.is_quiet and handover.look.at >= next_census {
      latest = take_census(edit shared, server.master, handover.old_workers())
      for line in report.drain_changes(handover, census, latest) {
        print_progress(plan, handover.look.at - began, line)
      }

      census = latest
      next_census = procfs.now() + pause_between_censuses
    }
  }
}

fn look_at(server: Server, plan: Plan) -> Look {
  procfs.look(server.master, plan.helpers) else fail MasterGone {}
}

// An overlapping reload restarts the clock, since its workers need time for their own trial.
fn is_out_of_time(handover: Handover, began: Ticks, timeout: Ticks) -> Bool {
  at = handover.look.at
  at - began >= timeout and handover.history.reloads.all(sent => at - sent >= timeout)
}

fn print_progress(plan: Plan, elapsed: Int, line: Str) {
  if plan.is_quiet { return }
  Console.print("{(tick * elapsed).float_seconds().to_fixed(1).pad_start(5)}s  {line}")
}
