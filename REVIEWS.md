# Reviews

## 2027-01-07, of 2a48531

I ran the built program, as root, on small pre-forking servers written for each case. Old workers stay
until they're ended, unless a case says otherwise. I didn't try nginx, gunicorn or a second user.

Nothing was wrong with odd option values, odd or stale pid files, a pid file from a pipe, links to the
pid file and the state folder, a record that's cut short or has 20,000 reloads, closed or full output,
or generations when reloads overlap. I also tried eviction, crash loops and large servers, as below.

### Bugs, worst first

**1. `--evict-idle` evicts a worker that's never without a connection.**
- Input: 4 old workers that accept nothing. Each holds 200 open files, and every 5 ms connects to a
  backend and only then closes its previous connection, so it always has one or two. Run
  `-w 4 -q --evict-idle --timeout 30s`.
- Right: no signal, and exit 3. Rule 12 of NOTES.md and the ticket's "Must hold" say so. README.md's
  limit is about a worker that's still accepting, and these had a connection all through the count.
- Seen: each of the four "was sent SIGTERM with 0 connections open", and it exited 0 after 14 s. The same
  happened with 2,000 files and 50 ms. It didn't with 20 files and 5 ms, or 200 files and 50 ms.

**2. A run sometimes fails with 1, and gives no verdict, when a worker exits.**
- Input: a master that keeps 24 workers, each of which exits after 2 to 5 ms and is reaped and replaced
  at once. Half have a second thread. Run `-w 24 --timeout 10s --max-deaths 100000000 -q`.
- Right: "dying", and exit 4. Workers that exit are what the program is there to watch, and nothing
  was unreadable but a process that had gone.
- Seen: 2 runs of 15 exited 1 with `handover: "/proc/PID/task": the system reported an error`. So did 12
  of 24 runs that went on at once for 100 s.
- It also hits a healthy reload, where the answer is "complete". That took 1 run in 1,231, with 256 old
  workers that leave within a second, `-w 256 --trial 100ms --timeout 20s -q`, and six such servers at once.

**3. Eviction takes minutes if the master holds a descriptor or two for each worker.**
- Input: 1,000 workers without connections, which exit at SIGTERM. The master makes a socket pair for
  each worker that it starts, and keeps both ends. Run `-w 1000 -q --evict-after 0s`.
- Right: "complete" a few seconds after the trial. Without the pairs, evicting them takes 1.6 s, and with
  them, a preview counts all their connections in 0.7 s.
- Seen: after 60 s, exit 3 and "674 workers from before the reload won't leave", all "due for eviction,
  but was sent nothing". With `--no-signal --timeout 200s`, evicting 128 took 2 s, 256 took 9 s, 500 took
  46 s, and 1,000 took 183 s. `--evict-idle`, with one end kept, left 471 of 1,000 after 60 s.

**4. A worker's own child is signaled by the run during which the master adopted it.**
- Input: the master is a subreaper, with 2 workers. Run `-w 2 --trial 1s --timeout 4s --evict-after 0s`.
  At 0.35 s an old worker runs `system("sleep 100 &")`. At 0.65 s a second run, without eviction, reloads.
- Right: the `sleep` is sent nothing. NOTES.md says so of a child "that the master adopts during the run".
- Seen: the first run sent it SIGTERM, 4 times of 4.

### Gaps for the owner to decide

I saw each of these. They follow README.md, NOTES.md or a ticket, but could hurt.

1. **A rejected reload can end with every serving worker evicted, and "complete".** The master rejected the
   reload, and each of its two workers then started a background `sleep`, which it adopted. These passed for
   the new generation, so `-w 2 --evict-idle` ended both real workers and exited 0. A pool that grows by two
   after a rejection also gets both old workers evicted, and exit 0. Should an adopted child count as new?
2. **A paused run evicts on an old look.** The terminal was paused with Ctrl-S as a progress line was due, and
   both new workers died. At Ctrl-Q, 3 s later, the run sent SIGTERM to the only worker left. README.md only
   names a death during a count. Should a look be too old to act on after some time?
3. **A connection that the master handed over doesn't keep a worker.** The master had accepted a client when
   the run began, and then passed it to an old worker and closed its own copy. `--evict-idle` cut off the
   response 2 s later, "with 0 connections open", though a preview meanwhile said "1 connection". README.md
   only names connections that the master still holds. Should only listeners stay shared once it lets go?
4. **A later run takes a listener that the master has closed for a connection.** The reloading run said "no
   connections". Then `--no-signal --evict-idle` said "1 connection", and left the worker, as it always will.
5. **`--ignore` can hide an old worker.** With `--ignore cache`, as in README.md's eviction examples, and old
   workers titled `worker: GET /news/cache-prices`, the run said "complete" while both were still there.
6. **Overlapping runs don't share `--evict-gap`.** Two runs with a gap of 3s, 0.2 s apart, ended workers in
   pairs 0.1 s apart. README.md doesn't warn of this.
7. **A worker whose own child holds the connection is idle,** and is evicted.
8. **Busy workers delay noticing an idle one.** It took 0.8 s or less with 20,000 sockets on the other old
   workers, 1.2 s with 80,000, and over 3 s with 240,000. README.md says "within about a second".

## 2027-01-07, second review, of 93f034a

The code is the same as above, so those findings stand, and I didn't repeat them. I looked at the master's own
death, many servers on one machine, what counts as a death, and threads, in the same way and on 4 cores.
I didn't try nginx, gunicorn, a second user or a reused pid.

Nothing was wrong with process names that hold newlines or parentheses, a worker that has outlived its main
thread or keeps calling `exec` from another, odd `--ignore` texts, descriptors that may not be read, a record
that can't be saved, or Ctrl-C while counting 760,000 sockets. Too low a limit on open files sent nothing.

### Bugs, worst first

**1. A run says "complete", and evicts, after the master has crashed.**
- Input: a master with 2 GB of memory, 2 workers, and core dumps on. It starts two new workers at its HUP, and
  aborts 4.5 s later. Writing its core takes 2 to 3 s. Run `-w 2 -q --evict-after 0s`.
- Right: exit 6, and no signal. The master will never run again, and README.md says that a look "only counts if
  the master was still running afterward". A new worker that's dumping core already counts as dead.
- Seen: half a second after the crash, it sent both old workers SIGTERM, said "complete" and exited 0, 4 times
  of 4. The master's status had `CoreDumping: 1`. A run without eviction, and a preview, also said "complete".
  With core dumps off, it exits 6.

**2. A healthy reload is called "dying", but only without `-q`.**
- Input: 16 old workers, each with 10,000 sockets, leave 25 s after the HUP. The master recycles its workers:
  each new one exits after 1.2 s and is replaced at once. Run `-w 16 --trial 500ms`.
- Right: "complete" and "0 died in it", as it says with `-q`. Every new worker lived over twice its trial.
  NOTES.md says that "a worker that exits after its trial isn't a death", and that the count of connections
  "never decides the verdict". README.md's "within its trial when last seen" permits this, and says too little.
- Seen: exit 4 with "48 died in it", after 15 and 20 s, 2 times of 2. With the default trial, workers that live
  6 s, and 24 old ones with 19,000 sockets each, one run of two exited 4, and the other said "48 died in it".
- A pause does it on a small server too. Two old workers stay, and two new ones are recycled every 2 s. Run
  `-w 2 -q --trial 1s --timeout 4500ms`, and suspend it from 0.5 s to 4.6 s. It exits 4, and not 3.

**3. When many separate servers are reloaded at once, some aren't reloaded at all.**
- Input: 200 healthy servers of 4 workers each. Start `PID -w 4 -q` for all of them at once, with one `--state`
  folder, as the default gives them. Once those have finished, do it again.
- Right: 200 times "complete". The servers have nothing to do with each other, NOTES.md says that "a reload never
  waits for an earlier one to finish", and with a folder for each, they all succeed in 10 s.
- Seen: the first round succeeds. In three later rounds, 35, 70 and 43 runs exited 1 with
  `handover: "FOLDER/": it's busy`, and their masters got no signal. With 5,000 other processes on the machine,
  a third of 100 servers failed, in 2 rounds of 2. There, 60 servers all succeeded.

**4. A threaded worker's connection can be missed, and `--evict-idle` then cuts it off.** Both inputs are rare.
- Input: a thread of an old worker calls `unshare(CLONE_FILES)`, and then opens a TCP connection and keeps it.
  Run `-w 1 -q --trial 300ms --timeout 1s`, and then the same with `--no-signal --evict-idle --timeout 3s`.
- Right: "1 connection", no signal, and exit 3, by rules 4 and 12 of NOTES.md. The socket is in that thread's
  descriptor list all along, and README.md gives no such limit.
- Seen: "no connections", and then "was sent SIGTERM with 0 connections open" and exit 0, 3 times of 3.
- It also happens with ordinary threads and a socket that never closes, if the main thread has exited, and each
  other one lives 1 ms and starts the next. In 40 s, `--evict-idle` evicted 3 of 8 such workers.

### Gaps for the owner to decide

I saw each of these. They follow README.md, NOTES.md or a ticket, but could hurt.

1. **Background jobs make a healthy reload "dying".** The master is a subreaper, as a container's pid 1 is, and each
   of its two workers runs `sleep 0.3 &` once a second. `-w 2` exited 4 after 2.3 s with "6 died in it", though no
   worker had died. `--ignore sleep` cures it. README.md's limit doesn't warn of this. Should an adopted child's
   exit be a death?
2. **Four quick reloads make a healthy server "dying".** The master queues its HUPs, and takes 1 s over each. Four
   runs with `-w 2`, 0.15 s apart, all exited 4, since the workers that it replaced counted as deaths. A preview
   then said "complete". Three such runs all exit 0.
3. **An ignored helper turns a rejected reload into "dying".** The master rejected the reload, and runs `sleep 0.01`
   once a second. `-w 2 --ignore sleep --timeout 6s` exited 4, and not 5, with "0 died in it, and at least 5 too
   quickly to be seen". It had never started a new worker.
4. **An `--evict-gap` below 100 ms acts as one of over 100 ms.** With 1,000 old workers and `--evict-after 0s
   --evict-gap 10ms`, which should take 10 s, 502 were left after 60 s, and it exited 3. Only NOTES.md hints at this.
5. **Sockets that only io_uring holds don't keep a worker.** A worker registered two with its ring and closed their
   descriptors. `--evict-idle` evicted it "with 0 connections open". SPEC.md asks for descriptor lists alone, but
   README.md says that any socket of its own keeps a worker.
6. **A thread's id is taken for a master.** Given the id of the master's second thread, as htop lists it, a run
   did reload the server. But it saw "0 workers" and exited 5. Should it be refused?
7. **A run that the master starts waits for itself.** As the master's child, it counts as an old worker, so a good
   reload ends in "stalled drain: 1 worker", with the run's own pid.
