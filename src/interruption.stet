// Lets a run say what it has done before SIGINT, SIGTERM or SIGHUP ends it.
//
// sockets.until_signal would only cancel the run, and a cancel can lag a millisecond behind its
// signal. That's time enough to send more, as when a suspended run is ended and continued at once.
import sockets { Signals }
import tasks

// If the report still hasn't been read this long after a signal, the program ends without it.
const grace = 5s

pub data Interrupted {}

// Holds those signals back, apart from any that the program was started to ignore. If one has come
// by the time that this is dropped, the program ends by it once main returns.
pub unique type Catcher { level: Int? } cleanup release(level)

pub fn Catcher.new(is_needed: Bool) -> Catcher {
  if is_needed and Signals.catch([:int, :term, :hup], false, grace.ms()) is :held(level, _) {
    return Catcher { level }
  }

  Catcher { level: none }
}

// A task that the signal has already canceled is answered with :canceled, and not with the signal.
pub fn Catcher.stop_if_interrupted(self) {
  if @level is some(level) and Signals.received(level, 0) is not :quiet { fail Interrupted {} }
}

// Returns once a signal has come, or the task is canceled.
pub fn Catcher.wait(self) {
  level = @level else {
    _ = tasks.sleep(forever)
    return
  }

  while Signals.received(level, forever.ms()) is :quiet {}
}

fn release(level: Int?) {
  held = level else return
  _ = Stdout.flush()  // A later signal would lose what's still in the buffer.
  if Signals.release(held, false) is some(signal) { Signals.exit_with_signal(signal) }
}
