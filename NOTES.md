# Notes

## Open questions about the spec
None.

## Rules that must always hold
1. I'm never told that the reload finished while an old worker is still there.
2. I'm told "complete" exactly when every old worker is gone, enough new ones are running past their
   trial, and there are no more new ones than I allowed.
3. A worker's generation never changes, even when reloads overlap.
4. A socket that's shared with the master is never counted as an unfinished request, and every other
   socket of an old worker is.
5. The master is signaled at most once in a run. Nobody else is, but for the workers that are evicted,
   and never a stranger that takes one of their pids during the run.
6. I always get an answer once the time is up, and what couldn't be read is never taken for "gone".
7. A reload signal that the master isn't ready for is never sent unless I insist.
8. A worker is only ever signaled if I asked for eviction, it's old and due, and at the latest look
   old workers were all that prevented success.
9. Every signal that a worker was sent is in the report, even if I interrupt the run.
10. I'm never told "complete" while an evicted worker is still there.
11. A reload that didn't take never shortens the time that a worker has to finish.
12. `--evict-idle` is never the reason for a signal to a worker that had a connection when it was last
    counted, or whose connections couldn't be counted.
13. I'm never told "complete", and nobody is signaled, once the run has seen that the master crashed.
14. No worker is signaled if, at the last check before its signal, the run's view of the new workers was
    over a second old.
15. A worker that's still there but can't be read is never taken for gone, or for idle.

They hold within the limits that README.md gives, such as a /proc that hides processes.

## Other rules
- A worker is any direct child of the master. It's named by its pid and its start, so a reused pid is
  another worker. A zombie is gone.
- A worker that exits while it's being read has just gone, and that never fails a run.
- A worker that's stopped, by a signal or a debugger, is still there if it's old. If it's new, it's
  neither running nor past its trial until it continues, and the report names it. Its trial runs on
  meanwhile, so it's a death only if it dies within that time.
- A worker is stopped if its main thread is, or the first that's left if it has outlived that one.
- A worker that's exiting or dumping core is dead if it's new, and still there if it's old.
- A child without a command line, as one that's exiting is, stays a helper if it was one at the last
  look. Otherwise it's a worker. So is a helper that hasn't yet set its own command line.
- A worker belongs to the last recorded reload before its start, even if the master hadn't read that
  signal yet. The workers of a reload that's sent some other way join the newest generation.
- A reload never waits for an earlier one to finish.
- Every new worker counts toward the number allowed, even if it's stopped or within its trial.
  Exiting or dead ones and helpers don't. Having too many only holds up success, and changes no other
  verdict.
- A trial is counted from the worker's own start, so a replacement serves a whole one. A worker that
  exits after its trial isn't a death, but no longer counts toward success.
- A new worker is only a death if the look that found it dead or gone had ended by half a second after
  its trial would have. A child that came and went between two looks is taken to have started with the first.
- Success comes before any other verdict, however many workers died on the way.
- Once the time is up, two deaths are enough to call a generation dying, if too few of its workers
  have outlived the trial. Only then do children that died between two looks count as deaths. With
  `--ignore`, that goes for those that were first seen dead too, since they may have been helpers.
- If the master is exiting, dumping core or gone, the run exits with 6, even if it only finds that after
  the count for its report. An upgrade that starts a new master isn't followed.
- A process is exiting once all of its threads are. It may run on without its main thread.
- All of a worker's own sockets count as connections, even one to a database or a listener that the
  master doesn't hold. The count explains a stall and tells who's idle, but never decides the verdict.
- A socket that the master has held at the start or the end of any census, or just before the signal,
  stays shared for the rest of the run. A socket that's open under several descriptors counts once.
- A pid file that was written over a minute before its process started is stale, and the run exits
  with 1 without sending anything.
- A process is ready for a signal if it catches it, or if all of its live threads block it. One that
  ignores it isn't. `--signal-anyway` skips just this check, so a stale pid file is still refused.
- A reload that couldn't be sent is taken out of the record. If a run is killed in the few
  milliseconds between recording and sending, that generation stays empty until the next reload, and
  the one before it has been judged.
- A generation begins with the tick (10 ms) in which its signal is sent. If saving the record held
  the signal up, it's saved again with the later time. If that fails, so does the run, with 1.
- If the record is removed or rewritten during a run, the run fails and gives no verdict.

## Other rules of eviction
- A reload didn't take if, when the next one is sent, none of its workers is running past the trial.
  The run that sends the next one judges that once, by its own `--trial` and `--ignore`, and records it
  for all runs. One that's refused or can't be sent judges nothing, and one that can't look at the
  workers sends nothing. In an older version's record, only the newest reload is still to be judged.
- A worker's time counts from the first reload that was recorded after its start, skipping those that
  didn't take. The newest is never skipped. "Is still there … after its reload" gives the same time.
- An old worker is due once its time reaches `--evict-after`, and with `--evict-idle`, while it's idle.
  It gets SIGTERM, and SIGKILL if it's still there `--kill-after` later, each at most once in a run,
  whatever its handlers are. Nothing is sent once the time is up.
- A worker is idle if its latest count found no connections, even if it's stopped or never had any.
  With `--evict-idle`, the old workers are counted every half second, also with `-q`, and the progress
  lines follow those counts. The report lists as due those that its own count finds idle.
- A count that finds no connections has failed if a descriptor that it listed was gone when it was read, or
  the list differed afterward, or every thread that it tried had been replaced. It isn't tried again at once.
- A worker that's only due for being idle is counted again just before each signal. If the signal is
  then held up for longer than the pause between looks, it waits for a new look and a new count.
- A look's age counts from when it began. At 0.9 s, signals wait for the next one. But if it reaches that
  age during a worker's count, the run looks again at once and keeps the count, even one of an idle worker.
- A worker that's no longer due gets nothing, not even SIGKILL, until it's due again. A reload that's
  sent during a worker's count makes all signals wait for the next look.
- Signals follow looks, so each may come a look later than its time, and `--kill-after 0s` means the
  next look. If counting connections outlasts the pause between looks, the rest wait for a new look.
- `--kill-after` and `--evict-gap` run from when a SIGTERM was really sent, even while signals wait,
  or the worker has a connection again. One that couldn't be sent starts no gap. Of those that are due,
  for either reason, the earliest started goes first, and then the lowest pid.
- A worker's state is read again just before each signal. One that's exiting or dumping core is sent
  nothing, not even SIGKILL after its SIGTERM. If it was sent nothing, it's reported as due.
- A worker that comes to match `--ignore` after its SIGTERM holds up success, but gets no SIGKILL.
- The report's eviction lines come earliest started first, and then by pid, whatever each worker was
  sent, and when.
- A worker that exits just before its signal isn't reported as one that couldn't be signaled.
- A worker that can't be signaled isn't tried again. If only its SIGKILL fails, its line ends with
  ", and then couldn't be signaled: " and the reason.
- A worker's own child that the master adopts during the run, as a container's pid 1 does, counts as a
  worker but is sent nothing. A later run can't tell it from a worker. A run never evicts itself.
- A run that ends with 1 or 6 prints just the lines of the workers that were sent a signal.
- At SIGINT, SIGTERM or SIGHUP, a run sends nothing more, prints just those lines, and ends by that
  signal. It gives no verdict, unless it was already printing one. If nobody reads its output, it ends
  5 s later, or at a second Ctrl-C. A signal that was ignored when it started, as under nohup, still is.
