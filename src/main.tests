// These tests run the real main on a simulated machine. test/real_server.py runs it on a real one.
import server/scenarios { CommandResult, run_command }

fn with_tool(scene: fn()) {
  scenarios.run(
    main,
    autostart: false,
    files: [
      ("pid", "77\n"),
      ("padded", " 4194304\r\nnginx\n"),
      ("zero", "0\n"),
      ("negative", "-1\n"),
      ("empty", ""),
      ("typo", "typo\n"),
    ],
    scene,
  )
}

fn is_refused(arguments: Str, exit_code: Int, message: Str) -> Bool {
  outcome = run_command(arguments)
  outcome.exit_code == exit_code and outcome.stdout == "" and outcome.stderr.contains(message)
}

// None of these masters exists, so a run that gets as far as looking for one exits with 6.
fn is_accepted(arguments: Str) -> Bool {
  run_command(arguments)
    == CommandResult { exit_code: 6, stderr: "handover: the master isn't running\n" }
}

test "wrong command lines" with scenarios {
  with_tool(() => {
    expect is_refused("77", 2, "--workers is needed")
    expect is_refused("-w 2", 2, "give either a PID or --pid-file")
    expect is_refused("-w 2 77 --pid-file pid", 2, "give either a PID or --pid-file")
    expect is_refused("4194304 --pid-file pid -w 2", 2, "give either a PID or --pid-file")
    expect is_refused("-w 2 -1", 2, "PID")
    expect is_refused("-w 0 77", 2, "has to be from 1")
    expect is_refused("-w 2 77 -s KILL", 2, "has to be a signal")
    expect is_refused("-w 2 77 --trial=-1s", 2, "--trial")
    expect is_refused("-w 2 77 --trial 1m", 2, "--timeout has to be longer than --trial")
    expect is_refused("4194304 -w 2 --trial 5s --timeout 5s", 2, "has to be longer")
    expect is_refused("-w 2 77 --ignore=", 2, "would match every worker")
    expect is_refused(`4194304 -w 2 --ignore logger --ignore " "`, 2, "a blank --ignore")
    expect is_refused("-w 2 77 --max-deaths 0", 2, "has to be at least 1")
    expect is_refused("4194304 -w 4 --max-workers 3", 2, "--max-workers can't be below")
    expect is_refused("4194304 -w 4 --max-workers 0", 2, "--max-workers")
    expect is_refused("4194304 -w 2 --evict-after=-1s", 2, "--evict-after")
    expect is_refused("4194304 -w 2 --kill-after 5s", 2, "--kill-after needs --evict-after")
    expect is_refused("4194304 -w 2 --evict-after 1m --kill-after soon", 2, "--kill-after")
    expect is_refused("4194304 -w 2 --evict-after 1m --kill-after=-1s", 2, "--kill-after")
    expect is_refused("4194304 -w 2 --evict-gap 0s", 2, "--evict-gap needs --evict-after")
    expect is_refused("4194304 -w 2 --evict-after 1m --evict-gap=-1s", 2, "--evict-gap")
    expect is_refused("4194304 -w 2 --evict-after 2s --evict-gap=-1s", 2, "--evict-gap")
    expect is_refused("4194304 -w 2 --kill-after 2s", 2, "needs --evict-after or --evict-idle")
    expect is_refused("4194304 -w 2 --evict-gap 1s", 2, "needs --evict-after or --evict-idle")
    expect is_refused("4194304 -w 2 --evict-idle=1s", 2, "--evict-idle")
  })
}

test "right command lines get as far as looking for the master" with scenarios {
  with_tool(() => {
    expect is_accepted("4194304 -w 4 --max-workers 4")
    expect is_accepted("4194304 -w 2 -s USR2 --signal-anyway")
    expect is_accepted("4194304 -w 2 --max-workers 50 --no-signal --signal-anyway")
    expect is_accepted("4194304 -w 2 --evict-after 7d --timeout 30s")
    at_once = "--evict-after 0s --kill-after 0s --evict-gap 0s"
    expect is_accepted("4194304 -w 2 --no-signal --timeout 0s {at_once}")
    by_file = "--pid-file pid --state state -w 2"
    expect is_accepted("{by_file} --trial 500ms --evict-after 2s --timeout 3s")
    expect is_accepted("{by_file} -q --no-signal --evict-after 1h --kill-after 2s")
    expect is_accepted("4194304 -w 2 --evict-idle --kill-after 2s --evict-gap 1s")
    preview = "4194304 -w 2 --no-signal --timeout 0s"
    expect is_accepted("{preview} --evict-idle --evict-after 1h")
    expect is_accepted("4194304 -w 2 -q --evict-after 0s")
    expect is_accepted("{by_file} --no-signal --timeout 0s")
    expect is_accepted("4194304 -w 4 -q --trial 500ms --evict-idle --timeout 30s")
    expect is_accepted("--pid-file padded --state state -w 2 -s sigusr1")
    patient = "--timeout 100s --max-deaths 100000000"
    expect is_accepted("4194304 -w 24 -q --no-signal {patient}")
  })
}

test "pid files that don't lead to a master" with scenarios {
  with_tool(() => {
    expect is_refused("-w 2 --pid-file nowhere", 1, "no such file")
    expect is_refused("-w 2 --pid-file empty", 1, "doesn't begin with a pid")
    expect is_refused("-w 2 --pid-file zero", 1, "doesn't begin with a pid")
    expect is_refused("--pid-file negative --state state -w 2", 1, "doesn't begin with a pid")
    expect is_refused("--pid-file typo --state state -w 2 -q --evict-after 0s", 1, "with a pid")
    expect run_command("-w 2 --pid-file pid")
      == CommandResult { exit_code: 6, stderr: "handover: the master isn't running\n" }
  })
}

expect signal_named("SIGUSR2") == :usr2 and signal_named("hup") == :hup and signal_named("") is none

test "each signal that a server can handle is known by its own name, and no other is" {
  for signal in SignalKind.all {
    expected: SignalKind? = if signal.can_be_received { signal } else { none }
    expect signal_named(signal.name) == expected
    expect signal_named("SIG{signal.name.upper_ascii()}") == expected
  }
}

test "a wait is never rounded down" (wait: Wait) { expect tick * ticks_for(wait) >= wait }

// This is for the tests that use fake_run, whose fakes can't share a file with a scenario's.
pub fn run_main() -> u8 { main() }
