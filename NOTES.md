# Notes

## Open questions about the spec
- **How is an overlapping reload recognized?** Linux doesn't show the signals that a process gets,
  and a newcomer may as well be a replacement as the first of a new generation. So nothing is
  guessed: a generation begins when a run of this command reloads the server, and runs share a record
  of those times. The workers of a reload that's sent some other way join the newest generation.
- **What about a reload that the master is slow to act on?** A worker belongs to the last reload that
  was sent before it started, even if the master hadn't read that signal yet. Nothing outside the
  server can tell the difference.
- **How many new workers are expected?** The user has to say. The number that's running is no guide,
  since it includes any that linger from earlier reloads.
- **Are the worker's own sockets connections?** Descriptor lists can't tell a client's socket from one
  to a database, or from a listener that the master doesn't hold. They all count. The count explains
  a stall, and never decides the verdict.

## Rules that must always hold
1. I'm never told that the reload finished while an old worker is still there.
2. I'm never told that it finished until as many new workers as I expect have outlived the trial
   period, and are still running. Once both hold, I am told.
3. A worker's generation never changes, even when reloads overlap.
4. A socket that's shared with the master is never counted as an unfinished request, and every other
   socket of an old worker is.
5. Only the master is signaled, at most once in a run, and never a stranger that has taken its pid.
6. I always get an answer once the time is up, and what couldn't be read is never taken for "gone".
