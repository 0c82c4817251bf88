// These tests have the master crash before or during a run.
import io
import tasks
import ./fake_proc { begin_exit, descriptor_path, exiting_flags, open_sockets, printed, then }
import ./fake_run { Holdup, Outcome, eviction_lines, reload, run_while }
import ./processes { Pid }

with fake_run

test "a run whose master crashes evicts nobody, and isn't complete" {
  (option, leaving) = each(("--evict-after 0s", List<Pid>()), ("", [11, 12]))
  flags = each(exiting_flags)
  expect run_while("-q {option} --trial 5s", () => {
    reload(leaving)
    then(4700ms)
    begin_exit(10, flags)
  }) == Outcome { code: 6, took: "4.8s" }

  expect printed().is_empty() and Log.lines == ["handover: the master isn't running"]
}

test "a preview or a run that starts after the crash sends nothing, and records nothing" {
  expect run_while("", () => reload([11, 12])).code == 0
  record = copy Fs.files["/run/handover/boot-10-0.json"]
  begin_exit(10, each(exiting_flags))
  expect run_while(each("--no-signal --timeout 0s", "", "--signal-anyway"), () => {}).code == 6
  expect ProcessControl.sent_signals.size == 1
  expect Fs.files["/run/handover/boot-10-0.json"] == record
}

test "whenever the master crashes, a run sends nothing more, and gives no verdict" (
  moment: u8,
  holdup: Holdup,
  does_evict: Bool,
  does_insist: Bool,
) {
  open_sockets(10, [80])
  fault = holdup.fault(counted: descriptor_path(10, 80))

  flags = each(exiting_flags)
  options = "-q --timeout 9s"
    + (if does_evict { " --evict-after 0s --kill-after 1s" } else { "" })
    + if does_insist { " --signal-anyway" } else { "" }
  io.make_folders("/run/handover")
  (_, outcome, (sent_before, had_record, printed_before)) = tasks.all(
    () => if holdup == :lock {
      _lock = io.lock("/run/handover/")
      then(1s)
    },
    () => run_while(options, stubborn: [11, 12], fault: fault, server: () => {
      then(1050ms, start: [21, 22], stop: if does_evict { [] } else { [11, 12] })
    }),
    () => {
      then(15ms + 60ms * moment)  // That's never in the same instant as anything that the run does.
      begin_exit(10, flags)
      (copy ProcessControl.sent_signals, Fs.files.has("/run/handover/boot-10-0.json"), printed())
    },
  )

  expect ProcessControl.sent_signals == sent_before
  expect Fs.files.has("/run/handover/boot-10-0.json") == had_record
  if printed_before.is_empty() {
    expect outcome.code == 6 and printed() == eviction_lines()
    expect printed().size == sent_before.count(sent => sent.what == :term)
  }
}
