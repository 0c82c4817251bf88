# Notes

## Open questions about the spec
None.

## Rules that must always hold
They hold within the limits that README.md gives, such as a /proc that hides processes.

1. I'm told "complete" exactly when every old worker is gone, evicted or not, enough new ones are running
   past their trial, and there are no more new ones than I allowed.
2. I always get an answer once the time is up.
3. A worker's generation never changes, even when reloads overlap.
4. A socket that's shared with the master is never counted as an unfinished request, and every other
   socket of an old worker is.
5. The master is signaled at most once in a run, and never if it isn't ready for the signal, unless I insist.
6. Nobody else is signaled but an old worker that's due for an eviction that I asked for, and never a
   stranger that takes its pid or the master's. At the last check before its signal, the latest look is
   under a second old, and has found that old workers are all that prevents success.
7. What can't be read is never taken for gone, or for idle. `--evict-idle` is only the reason for a signal
   if the worker's last count succeeded, and found no connections.
8. A reload that didn't take never shortens the time that a worker has to finish.
9. Every signal that a worker was sent is in the report, even if I interrupt the run.
10. Once a run has seen that the master crashed, it signals nobody, and never says "complete".

## Other rules

### Workers
- A worker is named by its pid and its start, so a reused pid is another worker.
- A zombie is gone. So is a worker that exits while it's being read, which never fails a run.
- A process is exiting once all of its threads are. It may run on without its main thread.
- A worker that's exiting or dumping core is dead if it's new, and still there if it's old.
- A worker is stopped if its main thread is, or the first that's left if it has outlived that one. If it's
  old, it's still there. If it's new, it's neither running nor past its trial until it continues, and the
  report names it. Its trial runs on meanwhile.
- A child without a command line, as one that's exiting is, stays a helper if it was one at the last
  look. Otherwise it's a worker. So is a helper that hasn't yet set its own command line.
- A socket that the master held at the start or the end of any count, or just before the reload signal,
  stays shared for the rest of the run. A socket that's open under several descriptors counts once.

### Verdicts
- Success comes before any other verdict, however many workers died on the way. A count of connections
  never decides one.
- Every new worker counts toward the number allowed, even if it's stopped or within its trial. Exiting or
  dead ones and helpers don't.
- A trial is counted from the worker's own start, so a replacement serves a whole one. A worker that
  exits after its trial isn't a death, but no longer counts toward success.
- Once the time is up, two deaths are enough to call a generation dying, if too few of its workers have
  outlived the trial. Only then does a child that came and went between two looks count as a death, and
  it's taken to have started with the first of them. With `--ignore`, those that were first seen dead
  also wait until then, since they may have been helpers.
- An upgrade that starts a new master isn't followed.

### Reloads
- A process is ready for a signal if it catches it, or if all of its threads that haven't exited block
  it. One that ignores it isn't. A reload that's refused, or can't be sent, isn't left in the record.
- A reload never waits for an earlier one to finish.
- A generation begins with the tick (10 ms) in which its signal is sent, even if the master hasn't read
  that signal yet. If saving the record held the signal up, it's saved again with the later time. If that
  fails, so does the run, with 1.
- If a run is killed in the few milliseconds between recording and sending, that generation stays empty
  until the next reload, and the one before it has been judged.
- If the record is damaged, or is removed or rewritten during a run, the run fails with 1.
- Whether a reload took is judged once, by the `--trial` and `--ignore` of the run that sends the next
  one, so the newest is never skipped. A run that can't look at the workers sends no reload.
- The time in "is still there … after its reload" counts from the same reload as `--evict-after` does.
- A record from before reloads were judged is still read, and only its newest reload is still to be judged.
  The version that wrote it can't read today's.

### Eviction
- Of the workers that are due, for either reason, the earliest started goes first, and then the lowest
  pid. The report's eviction lines come in that order too.
- Signals follow looks, so each may come a look later than its time, and `--kill-after 0s` means the
  next look. If counting connections outlasts the pause between looks, the rest wait for a new look.
- `--kill-after` and `--evict-gap` run from when a SIGTERM was really sent, even while signals wait,
  or the worker has a connection again. One that couldn't be sent starts no gap.
- A worker that's no longer due gets nothing, not even SIGKILL, until it's due again. A reload that's
  sent during a worker's count makes all signals wait for the next look.
- A worker is idle if its latest count found no connections, even if it's stopped or never had any.
  With `--evict-idle`, the old workers are counted every half second, also with `-q`, and the progress
  lines follow those counts. The report lists as due those that its own count finds idle.
- A count that finds no connections is "unknown" if a descriptor that it listed was gone when it was read, or
  the list differed afterward, or every thread that it tried had been replaced. It isn't tried again at once.
- A worker that's only due for being idle is counted again just before each signal. If the signal is
  then held up for longer than the pause between looks, it waits for a new look and a new count.
- A look's age counts from when it began. At 0.9 s, signals wait for the next one. But if it reaches that
  age during a worker's count, the run looks again at once and keeps the count, even one of an idle worker.
- A worker's state is read again just before each signal. One that's exiting or dumping core is sent
  nothing, not even SIGKILL after its SIGTERM. If it was sent nothing, it's reported as due.
- A worker that comes to match `--ignore` after its SIGTERM holds up success, but gets no SIGKILL.
- A worker that can't be signaled isn't tried again, and its line gives the reason, after its SIGTERM if
  only the SIGKILL failed. One that exits just before its signal gets no such line.
- A child that the master adopts counts as a worker. A run only spares it if it started before one of that
  run's looks, and wasn't yet the master's at that look. So one that's adopted at once, or before the run,
  is evicted like any other. A run never evicts itself.
- An interrupted run gives no verdict, unless it was already printing one. A signal that was ignored when
  it started, as under nohup, still is.
