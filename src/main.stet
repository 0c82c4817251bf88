// handover: reloads a server, and reports when its new workers have really taken over.
import cli
import error
import io
import settings
import system
import unix { SignalKind }
import ./eviction { Evictions, Policy }
import ./follow { Plan }
import ./handover { Count, Goal, HistoryRewritten, Verdict }
import ./interruption { Interrupted }
import ./processes { Pid, ProcessId, Ticks, tick }
import ./procfs
import ./reload { MasterGone, Server }

// A file's time may be coarse, and the date is often corrected a little after a server has started.
const pid_file_slack = 1m

// Reloads a server, and reports when its new workers have really taken over.
//
// Exits with 0 if they have, 3 for a stalled drain, 4 if they keep dying, 5 if too few outlived
// their trial in time or there are too many, and 6 if the master is gone.
data Options {
  pid: Pid?,  // the server's master process
  pid_file: cli.File?,  // read the master's pid from this file
  workers: WorkerCount,  // how many new workers to expect
  max_workers: Count?,  // how many new workers to allow, if the pool grows (default: --workers)
  signal: SignalName = "HUP",  // the signal that reloads the server
  signal_anyway: Bool,  // send it even if the master neither catches nor blocks it, as with sigwait
  no_signal: Bool,  // don't reload, but follow the last reload again
  trial: Wait = 5s,  // how long each new worker has to stay up
  timeout: Wait = 60s,  // how long the whole handover may take
  max_deaths: Count?,  // give up at this many deaths within the trial (default: 3 per worker)
  evict_after: Wait?,  // end an old worker that's still there this long after its reload
  evict_idle: Bool,  // end an old worker that has no connections, without waiting for its time
  kill_after: Wait?,  // send SIGKILL this long after an eviction's SIGTERM (default: 5s)
  evict_gap: Wait?,  // the least time between two workers' SIGTERMs (default: 0s)
  ignore: List<Text>,  // a child whose command line contains this isn't a worker
  state: cli.File?,  // the folder where runs share their record of reloads
  quiet: Bool,  // print only the final report
}
  where (pid is none) != (pid_file is none), "give either a PID or --pid-file",
    (max_workers else workers) >= workers, "--max-workers can't be below --workers",
    no_signal or trial < timeout, "--timeout has to be longer than --trial",
    evict_after is not none or evict_idle or kill_after is none,
    "--kill-after needs --evict-after or --evict-idle",
    evict_after is not none or evict_idle or evict_gap is none,
    "--evict-gap needs --evict-after or --evict-idle",
    ignore.all(text => not text.is_blank()), "a blank --ignore would match every worker"

Options is cli.Cli {
  pid as "PID",
  workers as "-w --workers N",
  max_workers as "--max-workers N",
  signal as "-s --signal NAME",
  max_deaths as "--max-deaths N",
  evict_after as "--evict-after TIME",
  kill_after as "--kill-after TIME",
  evict_gap as "--evict-gap TIME",
  ignore as "--ignore TEXT",
  state as "--state FOLDER",
  quiet as "-q --quiet"
}

type WorkerCount = Int where 1 <= it <= 4_194_304, "has to be from 1 to 4194304, as pids are"
type Wait = Duration where it >= 0s, "can't be negative"
type SignalName = Text where signal_named(it) is not none, "has to be a signal such as HUP or USR2"

// Leaves out the signals that a server can't handle, such as KILL.
fn signal_named(name: Str) -> SignalKind? {
  lower = name.lower_ascii()
  signal = try SignalKind.from_name(lower.trim_prefix("sig"))
  if signal.can_be_received { signal } else { none }
}

fn ticks_for(wait: Wait) -> Ticks { wait.micros().ceil_div(tick.micros()) }

// Turns the options into a plan, with their defaults filled in and their times in ticks.
fn plan_for(options: Options) -> Plan {
  claim is_asked_for(result, options)

  signal = signal_named(options.signal) else panic("a SignalName names a signal")
  Plan {
    goal: Goal {
      workers: options.workers,
      max_workers: options.max_workers else options.workers,
      trial: ticks_for(options.trial),
      // A reload that we can't see ends a whole set of new workers early, so even two sets of
      // deaths aren't yet a crash loop.
      max_deaths: options.max_deaths else (3 * options.workers),
    },
    signal: if options.no_signal { none } else { signal },
    signals_anyway: options.signal_anyway,
    timeout: ticks_for(options.timeout),
    eviction: policy_for(options),
    helpers: options.ignore,
    is_quiet: options.quiet,
  }
}

fn policy_for(options: Options) -> Policy? {
  if options.evict_after is none and not options.evict_idle { return none }
  Policy {
    after: options.evict_after.map(wait => ticks_for(wait)),
    evicts_idle: options.evict_idle,
    kill_after: ticks_for(options.kill_after else 5s),
    gap: ticks_for(options.evict_gap else 0s),
  }
}

spec fn is_asked_for(plan: Plan, options: Options) -> Bool {
  plan.goal.workers == options.workers
    and plan.goal.max_workers == (options.max_workers else options.workers)
    and is_rounded_up(plan.goal.trial, options.trial)
    and plan.goal.max_deaths == (options.max_deaths else (3 * options.workers))
    and (plan.signal is none) == options.no_signal
    and (options.no_signal or plan.signal == signal_named(options.signal))
    and plan.signals_anyway == options.signal_anyway
    and is_rounded_up(plan.timeout, options.timeout)
    and is_policy_asked_for(plan.eviction, options)
    and plan.helpers == options.ignore
    and plan.is_quiet == options.quiet
}

spec fn is_policy_asked_for(eviction: Policy?, options: Options) -> Bool {
  policy = eviction else return options.evict_after is none and not options.evict_idle
  (options.evict_after is not none or options.evict_idle)
    and (policy.after is none) == (options.evict_after is none)
    and is_rounded_up(policy.after else 0, options.evict_after else 0s)
    and policy.evicts_idle == options.evict_idle
    and is_rounded_up(policy.kill_after, options.kill_after else 5s)
    and is_rounded_up(policy.gap, options.evict_gap else 0s)
}

// Linux's tick is a hundredth of a second.
spec fn is_rounded_up(ticks: Int, wait: Duration) -> Bool {
  wait.micros() <= ticks * 10_000 < wait.micros() + 10_000
}

fn master_pid(options: Options) -> Pid {
  claim if options.pid is some(pid) { succeeds and result == pid }

  file = options.pid_file else return options.pid else panic("there's a PID or a pid file")
  contents = io.read(file.path())
  (first_line, _) = contents.cut('\n')
  number = first_line.trim().to_int() else fail error.other("{file} doesn't begin with a pid")
  Pid.of(number) else fail error.other("{file} doesn't begin with a pid")
}

// A pipe's time says nothing about the pid that comes through it.
fn pid_file_time(options: Options) -> Moment? {
  stat = try io.stat((try options.pid_file).path())
  if stat.kind == :file { stat.modified.moment() } else { none }
}

fn find_master(options: Options) -> ProcessId {
  // The time is read first, so that a server that starts meanwhile can't vouch for a stale pid.
  written = pid_file_time(options)
  master = (procfs.status(master_pid(options)) else fail MasterGone {}).id
  if written is some(time) and procfs.start_date(master) - time > pid_file_slack {
    fail error.other("the pid file is stale: it was written before process {master.pid} started")
  }

  master
}

// Root's doesn't depend on HOME, which differs between sudo, cron and a service.
fn state_folder(options: Options) -> Path {
  if options.state is some(folder) { return folder.path() }
  if Process.user() == 0 { return "/run/handover" }
  settings.path("XDG_STATE_HOME/handover")
    else settings.path("HOME/.local/state/handover")
    else fail error.other("HOME isn't set, so name a folder with --state")
}

fn run(options: Options) -> Verdict {
  follow.run(Server.open(find_master(options), state_folder(options)), plan_for(options))
}

table exit_code(verdict: Verdict) -> u8 {
  :complete   => 0
  :stalled    => 3
  :dying      => 4
  :incomplete => 5
  :crowded    => 5
}

fn main() -> u8 {
  // What's followed is what the command line asked for.
  claim before follow.run(_, plan) {
    last cli.read<Options> returned options and is_asked_for(plan, options)
  }

  claim before follow.run(server, _) { last master_pid returned pid and server.master.pid == pid }

  // The reload and the evictions of follow.run are all that it does to any process.
  claim never uses programs except [ProcessControl.signal_exact]
  claim never uses ProcessControl.signal_exact except [follow.run]
  claim never uses ProcessControl.signal_exact except [Server.reload, Evictions.send]

  // Each verdict has its exit code, and nothing else gives that code.
  claim follow.run.calls.size <= 1
  claim (result == 0) == (follow.run returned :complete)
  claim (result == 3) == (follow.run returned :stalled)
  claim (result == 4) == (follow.run returned :dying)
  claim (result == 5) == (follow.run returned :incomplete or follow.run returned :crowded)

  options = cli.read<Options>("handover") catch e { return cli.report(e) }
  verdict = run(options) catch e {
    return match e {
      Interrupted(_) => 1  // The program ends by that signal instead.
      MasterGone(_) => io.report(6, "handover: the master isn't running")
      HistoryRewritten(_) =>
        io.report(1, "handover: the record of reloads was removed or rewritten")
      else => io.report(1, "handover: {e}")
    }
  }

  exit_code(verdict)
}
