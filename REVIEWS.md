# Reviews

## 2027-01-07, of 2a48531

I ran the built program, as root, on small pre-forking servers written for each case. Old workers stay
until they're ended, unless a case says otherwise. I didn't try nginx, gunicorn or a second user.

Nothing was wrong with odd option values, odd or stale pid files, a pid file from a pipe, links to the
pid file and the state folder, a record that's cut short or has 20,000 reloads, closed or full output,
or generations when reloads overlap. I also tried eviction, crash loops and large servers, as below.

### Bugs, worst first

**1. `--evict-idle` evicts a worker that's never without a connection.**
- Input: 4 old workers that accept nothing. Each holds 200 open files, and every 5 ms connects to a
  backend and only then closes its previous connection, so it always has one or two. Run
  `-w 4 -q --evict-idle --timeout 30s`.
- Right: no signal, and exit 3. Rule 12 of NOTES.md and the ticket's "Must hold" say so. README.md's
  limit is about a worker that's still accepting, and these had a connection all through the count.
- Seen: each of the four "was sent SIGTERM with 0 connections open", and it exited 0 after 14 s. The same
  happened with 2,000 files and 50 ms. It didn't with 20 files and 5 ms, or 200 files and 50 ms.

**2. A run sometimes fails with 1, and gives no verdict, when a worker exits.**
- Input: a master that keeps 24 workers, each of which exits after 2 to 5 ms and is reaped and replaced
  at once. Half have a second thread. Run `-w 24 --timeout 10s --max-deaths 100000000 -q`.
- Right: "dying", and exit 4. Workers that exit are what the program is there to watch, and nothing
  was unreadable but a process that had gone.
- Seen: 2 runs of 15 exited 1 with `handover: "/proc/PID/task": the system reported an error`. So did 12
  of 24 runs that went on at once for 100 s.
- It also hits a healthy reload, where the answer is "complete". That took 1 run in 1,231, with 256 old
  workers that leave within a second, `-w 256 --trial 100ms --timeout 20s -q`, and six such servers at once.

**3. Eviction takes minutes if the master holds a descriptor or two for each worker.**
- Input: 1,000 workers without connections, which exit at SIGTERM. The master makes a socket pair for
  each worker that it starts, and keeps both ends. Run `-w 1000 -q --evict-after 0s`.
- Right: "complete" a few seconds after the trial. Without the pairs, evicting them takes 1.6 s, and with
  them, a preview counts all their connections in 0.7 s.
- Seen: after 60 s, exit 3 and "674 workers from before the reload won't leave", all "due for eviction,
  but was sent nothing". With `--no-signal --timeout 200s`, evicting 128 took 2 s, 256 took 9 s, 500 took
  46 s, and 1,000 took 183 s. `--evict-idle`, with one end kept, left 471 of 1,000 after 60 s.

**4. A worker's own child is signaled by the run during which the master adopted it.**
- Input: the master is a subreaper, with 2 workers. Run `-w 2 --trial 1s --timeout 4s --evict-after 0s`.
  At 0.35 s an old worker runs `system("sleep 100 &")`. At 0.65 s a second run, without eviction, reloads.
- Right: the `sleep` is sent nothing. NOTES.md says so of a child "that the master adopts during the run".
- Seen: the first run sent it SIGTERM, 4 times of 4.

### Gaps for the owner to decide

I saw each of these. They follow README.md, NOTES.md or a ticket, but could hurt.

1. **A rejected reload can end with every serving worker evicted, and "complete".** The master rejected the
   reload, and each of its two workers then started a background `sleep`, which it adopted. These passed for
   the new generation, so `-w 2 --evict-idle` ended both real workers and exited 0. A pool that grows by two
   after a rejection also gets both old workers evicted, and exit 0. Should an adopted child count as new?
2. **A paused run evicts on an old look.** The terminal was paused with Ctrl-S as a progress line was due, and
   both new workers died. At Ctrl-Q, 3 s later, the run sent SIGTERM to the only worker left. README.md only
   names a death during a count. Should a look be too old to act on after some time?
3. **A connection that the master handed over doesn't keep a worker.** The master had accepted a client when
   the run began, and then passed it to an old worker and closed its own copy. `--evict-idle` cut off the
   response 2 s later, "with 0 connections open", though a preview meanwhile said "1 connection". README.md
   only names connections that the master still holds. Should only listeners stay shared once it lets go?
4. **A later run takes a listener that the master has closed for a connection.** The reloading run said "no
   connections". Then `--no-signal --evict-idle` said "1 connection", and left the worker, as it always will.
5. **`--ignore` can hide an old worker.** With `--ignore cache`, as in README.md's eviction examples, and old
   workers titled `worker: GET /news/cache-prices`, the run said "complete" while both were still there.
6. **Overlapping runs don't share `--evict-gap`.** Two runs with a gap of 3s, 0.2 s apart, ended workers in
   pairs 0.1 s apart. README.md doesn't warn of this.
7. **A worker whose own child holds the connection is idle,** and is evicted.
8. **Busy workers delay noticing an idle one.** It took 0.8 s or less with 20,000 sockets on the other old
   workers, 1.2 s with 80,000, and over 3 s with 240,000. README.md says "within about a second".
