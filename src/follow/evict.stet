// Sends the signals that a regular look calls for, in one round, where each due worker has a turn.
// The functions that lead to a signal are inline, so that run's proofs see inside them.
part of follow

// The new workers may die at any moment, so nobody is signaled on a look that began this long ago.
const max_look_age = 1s

// The last checks before a signal take time too, so they don't begin on a look that's this old.
const nearly_stale_age = max_look_age - 100ms

// An idle worker may open a connection, so it isn't signaled if the last checks take any longer.
const max_delay_if_idle = pause_between_looks

// The looks have to keep coming, so after this long, the other workers wait for the next round.
const max_round_length = pause_between_looks

// A signal that a worker is to be sent.
data Order {
  worker: ProcessId,
  signal: SignalKind,
  must_be_idle: Bool,  // It hasn't had its time.
}

// How a worker's turn ended.
type Turn =
  | taken           // Its signal was tried, or it turned out to have connections.
  | skipped         // It's no longer a live worker.
  | needs_new_look  // Nobody may be signaled until the next round.

// The census is older than the look, so it only says who may be idle.
inline fn Follower.evict(self, census: Census, edit state: RunState) {
  proved require are_all_old(state.evictions, state.handover)
  claim are_all_old(state.evictions, state.handover)
  claim records_all(state.evictions) and has_kept(state.evictions, old state.evictions)
  claim has_only_grown(state.shared, old state.shared)
  claim if @plan.eviction is none { Evictions.send never called }

  policy = @plan.eviction else return
  if not state.handover.can_spare_old_workers(@plan.goal) { return }
  var looked_at = state.handover.look.at
  round_end = procfs.since_boot() + max_round_length
  for worker in due_workers(state.handover, policy, census) {
    invariant has_only_grown(state.shared, old state.shared)
    invariant records_all(state.evictions) and has_kept(state.evictions, old state.evictions)
    invariant are_all_old(state.evictions, state.handover)
    invariant last Handover.can_spare_old_workers(seen, goal) returned true
      and goal == @plan.goal
      and seen.history.reloads == state.handover.history.reloads
      and seen.look.at == looked_at

    order = state.order_for(worker, policy) else continue
    prove any sent in state.handover.history.reloads { worker.started < sent }
    match @take_turn(order, edit looked_at, edit state) {
      :taken => if procfs.since_boot() >= round_end { return }
      :skipped => {}
      :needs_new_look => return
    }
  }
}

// Returns none if a due worker is to be sent nothing in this round.
inline fn RunState.order_for(self, worker: ProcessId, policy: Policy) -> Order? {
  if not @handover.look.has_live_worker(worker) or worker.pid == Process.pid() { return none }
  signal = try @evictions.next_signal(worker, policy, @handover.look.at)
  Order { worker, signal, must_be_idle: not has_had_its_time(worker, @handover, policy) }
}

// Counts a worker's connections, and signals it if that's still safe. `looked_at` is the time of
// the latest look, which found that the old workers can be spared.
inline fn Follower.take_turn(
  self,
  order: Order,
  edit looked_at: Ticks,
  edit state: RunState,
) -> Turn {
  proved require order.signal == :term or state.evictions.terminated.has(order.worker)
  claim records_only(order.worker, state.evictions, old state.evictions)
  claim identical(state.handover, old state.handover)

  if is_nearly_stale(looked_at) { return :needs_new_look }

  // The report gives the count at SIGTERM, so SIGKILL only needs one to tell who's idle.
  connections = if order.signal == :term or order.must_be_idle {
    connections_of(order.worker, take_census(edit state.shared, @server.master, [order.worker]))
  } else {
    none
  }

  if order.must_be_idle and connections != 0 { return :taken }

  // To wait for the next round would mean another count, which may be just as slow.
  if is_nearly_stale(looked_at) {
    looked_at = @look_again(state.handover) else return :needs_new_look
  }

  @send_if_safe(order, connections, looked_at, state.handover, edit state.evictions)
}

// Returns the time of a new look, or none if it finds that the old workers can't be spared. That
// only depends on the new workers, so unlike look_at, this needn't mark the evicted ones. Any
// deaths are left for the next regular look to count.
inline fn Follower.look_again(self, handover: Handover) -> Ticks? {
  latest = handover.as_of(@server.look(@plan.helpers, handover.look))
  if latest.can_spare_old_workers(@plan.goal) { latest.look.at } else { none }
}

// Makes the last checks, which come after the count because that can be slow.
inline fn Follower.send_if_safe(
  self,
  order: Order,
  connections: Size?,
  looked_at: Ticks,
  handover: Handover,
  edit evictions: Evictions,
) -> Turn {
  proved require order.signal == :term or evictions.terminated.has(order.worker)
  claim records_only(order.worker, evictions, old evictions)

  checks_began = procfs.now()
  lock = @server.hold_off_reloads()  // This can take seconds.

  // Another reload may leave the worker no longer due.
  if @server.history() != handover.history { return :needs_new_look }
  if not procfs.is_live_worker(order.worker, @server.master, @plan.helpers) { return :skipped }
  @server.check_master()
  @catcher.stop_if_interrupted()

  // Any of those can hold the run up, so the clock is read last.
  now = procfs.now()
  is_too_late = is_out_of_time(handover, now, @began, @plan.timeout)
    or time_between(looked_at, now) >= max_look_age
    or (order.must_be_idle and time_between(checks_began, now) > max_delay_if_idle)
  if is_too_late { return :needs_new_look }

  answer = evictions.send(order.worker, order.signal, connections)
  _ = take lock  // A print can wait for its reader.
  @print_at(now, report.attempt(handover, order.worker, order.signal, answer))
  :taken
}

fn is_nearly_stale(looked_at: Ticks) -> Bool {
  time_between(looked_at, procfs.now()) >= nearly_stale_age
}

fn time_between(earlier: Ticks, later: Ticks) -> Duration { tick * (later - earlier) }
