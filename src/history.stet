// Sorts workers into generations, by when a master's reloads were sent.
import json { Json }
import ./processes { Ticks }

// Generation 0 started before the first reload, generation 1 before the second, and so on. A
// generation is never stored, so every run that reads the same history gives the same answer.
pub type History {
  pub readonly reloads: List<Ticks>,
  // The generations whose reloads didn't take. Each was judged once, when the next one was sent.
  pub readonly skipped: Set<Size> = Set(),
}
  claim every generation in @skipped { 1 <= generation < @reloads.size }

pub History is Json { is_saved = true }

pub fn History.new() -> History { History { reloads: [] } }

pub fn History.newest_generation(self) -> Size { @reloads.size }

pub fn History.generation_of(self, started: Ticks) -> Size {
  claim result <= @newest_generation()
  claim (result == @newest_generation()) == every sent in @reloads { sent <= started }

  @reloads.count(sent => sent <= started)
}

// Returns whether a reload has been sent since a worker started.
pub fn History.is_old(self, started: Ticks) -> Bool {
  claim result == any sent in @reloads { started < sent }

  @generation_of(started) < @newest_generation()
}

// Returns the reload that an old worker's time counts from. That's the first one after its start,
// skipping those that didn't take.
pub fn History.replaced_at(self, started: Ticks) -> Ticks? {
  claim if result is some(first) {
    any at in 0..@reloads.size { counts_for(self, at, started) and @reloads[at] == first }
  }

  claim every at in 0..@reloads.size {
    if counts_for(self, at, started) { result is some(first) and first <= @reloads[at] }
  }

  var first: Ticks? = none
  for at, sent in @reloads {
    if sent > started and not @skipped.has(at + 1) { first = min(first else sent, sent) }
  }

  first
}

// The reload at this position began generation `at + 1`.
pub spec fn counts_for(history: History, at: Int, started: Int) -> Bool {
  history.reloads.get(at) is some(sent) and started < sent and not history.skipped.has(at + 1)
}

// The new generation begins with the next tick, since a worker may already have started in this
// one.
pub fn History.with_reload_after(self, now: Ticks, skips_last: Bool = false) -> History {
  claim result.reloads == @reloads + [now + 1]
  claim every started in 0..=now {
    result.generation_of(started) == @generation_of(started) and result.is_old(started)
  }

  claim every generation: Size {
    result.skipped.has(generation)
      == (@skipped.has(generation) or (skips_last and 1 <= generation == @reloads.size))
  }

  var skipped = @skipped
  if skips_last and not @reloads.is_empty() { skipped.add(@newest_generation()) }
  History { reloads: @reloads + [now + 1], skipped }
}

// Returns whether this is `earlier`, with nothing added but reloads that were sent after `time`,
// and their judgments.
pub fn History.continues(self, earlier: History, time: Ticks) -> Bool {
  claim result == only_grew_after(self, earlier, time)
  claim if result {
    every started in 0..=time { @generation_of(started) == earlier.generation_of(started) }
  }

  known = earlier.reloads.size
  known <= @reloads.size
    and @reloads[..known] == earlier.reloads
    and @reloads[known..].all(sent => sent > time)
    and @skipped.has_all(earlier.skipped)
    and @skipped.all(generation => generation >= known or earlier.skipped.has(generation))
}

pub spec fn only_grew_after(later: History, earlier: History, time: Int) -> Bool {
  earlier.reloads.is_prefix_of(later.reloads)
    and every at in earlier.reloads.size..later.reloads.size { later.reloads[at] > time }
    and every generation in 0..earlier.reloads.size {
      later.skipped.has(generation) == earlier.skipped.has(generation)
    }
}
