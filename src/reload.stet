// Sends reloads, and keeps their history in a file that every run on the same master shares.
import error
import io
import json
import tasks
import unix { SignalKind }
import ./handover { has_any_survivor, has_taken }
import ./history { History, only_grew_after }
import ./processes { Look, ProcessId, Ticks, tick }
import ./procfs

// The lock is held for about a look and a tick, so a wait this long means that its holder is
// suspended.
const lock_wait = 10s

pub type Server { pub readonly master: ProcessId, folder: Path, file_name: Text }

pub data MasterGone {}

// A pid and a start time only name a process until the machine restarts, so the boot is in the
// name.
pub fn Server.open(master: ProcessId, folder: Path) -> Server {
  io.make_private_folders(folder, durable: false)
  Server { master, folder, file_name: "{procfs.boot_id()}-{master.pid}-{master.started}.json" }
}

// Fails unless the master is running.
pub fn Server.check_master(self) {
  claim if succeeds { procfs.was_found_running(@master) }

  if procfs.running_status(@master) is none { fail MasterGone {} }
}

// Fails unless the master is running. The arguments are those of procfs.look.
pub fn Server.look(self, helpers: [Text], earlier: read Look? = none) -> Look {
  procfs.look(@master, helpers, earlier) else fail MasterGone {}
}

// Any reload that this leaves out will begin after the present tick. So call it after a look, and
// that look's workers have their final generations.
pub fn Server.history(self) -> History {
  claim before Server.load(_) { io.lock returned _ }
  claim if succeeds { last Server.load returned loaded and loaded == result }

  _lock = @hold_off_reloads()
  @load()
}

// No run records or sends a reload until the result is dropped.
pub fn Server.hold_off_reloads(self) -> io.Lock { io.lock("{@folder}/", lock_wait, shared: true) }

// Records a reload, sends it, and returns the new history. The trial and the helpers are those that
// the last reload is judged by.
pub fn Server.reload(
  self,
  signal: SignalKind,
  trial: Ticks,
  helpers: [Text] = [],
  signals_anyway: Bool = false,
) -> History {
  claim ProcessControl.signal_exact.calls.size <= 1
  claim if succeeds { ProcessControl.signal_exact returned :done }
  claim before ProcessControl.signal_exact(pid, started, sent) {
    pid == @master.pid and started == @master.started and sent == signal and io.save returned _
  }

  // Unless the user insists, a signal that the master doesn't expect isn't sent, or even recorded.
  claim before ProcessControl.signal_exact(pid, _, sent) {
    signals_anyway or last procfs.expects_signal(pid, sent) returned true
  }

  claim before io.save(_, _) { signals_anyway or last procfs.expects_signal returned true }
  claim if signals_anyway { procfs.expects_signal never called }

  // Nor is one for a master that's no longer running after the wait for the lock.
  claim before io.save(_, _) {
    procfs.was_found_running(@master) and after io.lock returned _ { procfs.live_thread returned _ }
  }

  // It's read and timed under the lock, and saved with the new reload before that's sent.
  claim before io.lock(_, _, is_shared) { not is_shared }
  claim before Server.load(_) { io.lock returned _ }
  claim before procfs.now() { io.lock returned _ }
  claim before ProcessControl.signal_exact(_, _, _) {
    last Server.load returned earlier
      and last Server.save(_, saved) returned _
      and saved.newest_generation() == earlier.newest_generation() + 1
  }

  // The record gains one reload, whose time is the last that was read before the signal.
  claim before procfs.now() { ProcessControl.signal_exact never called }
  claim if succeeds {
    last Server.load returned earlier
      and last procfs.now returned sent
      and result.reloads == earlier.reloads + [sent]
  }

  claim if succeeds { last Server.save(_, saved) returned _ and saved == result }

  // The last reload is skipped exactly if it didn't take, and no other is judged again.
  claim before procfs.look(master, ignored) {
    master == @master and ignored == helpers and io.lock returned _
  }

  claim if succeeds {
    last Server.load returned earlier
      and only_grew_after(result, earlier, 0)
      and (earlier.reloads.is_empty()
        or (last procfs.look returned some(look)
          and result.skipped.has(earlier.reloads.size)
            == not has_any_survivor(earlier, look, trial)))
  }

  // One that can't be sent judges nothing.
  claim after ProcessControl.signal_exact returned :failed(_) { Server.save called }
  claim before Server.save(_, saved) {
    not (ProcessControl.signal_exact returned :failed(_))
      or (last Server.load returned earlier and saved == earlier)
  }

  if @master.pid == 1 {
    fail error.other("pid 1 can't be signaled: run this outside the container")
  }

  _lock = io.lock("{@folder}/", lock_wait)
  earlier = @load()

  // This takes a look of its own, since the run's first one came before the wait for the lock.
  skips_last = not earlier.reloads.is_empty() and not has_taken(earlier, @look(helpers), trial)

  // This comes after the wait for the lock and that look, during which the master may change its
  // handlers or exit.
  may_signal = signals_anyway or procfs.expects_signal(@master.pid, signal)
  @check_master()
  if not may_signal {
    problem: LogLine = "process {@master.pid} neither catches nor blocks {signal_name(signal)}"
    fail error.other("{problem}, so it wasn't signaled: if it uses sigwait, give --signal-anyway")
  }

  intended = earlier.with_reload_after(procfs.now(), skips_last)

  // If we're killed after this, other runs wait for a generation that never comes, and say so. In
  // the other order, they could take draining workers for new ones.
  @save(intended)

  // If the save or the wait took longer than a tick, a worker that started meanwhile is old too.
  // The lock keeps other runs from seeing the record until it's corrected.
  history = earlier.with_reload_after(wait_for_next_tick() - 1, skips_last)
  match ProcessControl.signal_exact(@master.pid, @master.started, signal) {
    :done => {
      if history != intended { @save(history) }
      history
    }
    :failed(reason) => {
      @save(earlier)
      if reason == :missing { fail MasterGone {} }
      fail error.other("the master can't be signaled: {reason}")
    }
  }
}

pub fn signal_name(signal: SignalKind) -> Text { "SIG{signal.name.upper_ascii()}" }

fn Server.file(self) -> Path { "{@folder}/{@file_name}" }

fn Server.load(self) -> History {
  saved = io.read(@file()) catch io.Error { reason: :missing, .. } { return History.new() }
  history = json.decode_saved<History>(saved) catch e { fail @damaged("{e}") }

  // Nobody could wait for such a reload's workers. One that's about to be sent is a tick ahead.
  now = procfs.now()
  if history.reloads.any(sent => sent > now + 1) { fail @damaged("a reload is in the future") }
  history
}

fn Server.damaged(self, reason: Str) -> error.Error {
  error.other("{@file()} is damaged, so remove it to start again from generation 0: {reason}")
}

// The file isn't synced, because nobody reads it after a restart.
fn Server.save(self, history: History) { io.save(@file(), json.encode(history), durable: false) }

// A worker that started in the same tick as the signal couldn't be told from an old one.
fn wait_for_next_tick() -> Ticks {
  start = procfs.now()
  loop {
    now = procfs.now()
    if now > start { return now }
    left = tick * (start + 1) - procfs.since_boot()
    if tasks.sleep(left) is not :woke { fail NoAnswer {} }
  }
}
