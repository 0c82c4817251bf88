// Sorts workers into generations, by when a master's reloads were sent.
import json { Json }
import ./processes { Ticks }

// Generation 0 started before the first reload, generation 1 before the second, and so on. A
// generation is never stored, so every run that reads the same history gives the same answer.
pub type History { pub readonly reloads: List<Ticks> }

pub History is Json { is_saved = true }

pub fn History.new() -> History { History { reloads: [] } }

pub fn History.newest_generation(self) -> Size { @reloads.size }

pub fn History.generation_of(self, started: Ticks) -> Size {
  claim result <= @newest_generation()
  claim (result == @newest_generation()) == every sent in @reloads { sent <= started }

  @reloads.count(sent => sent <= started)
}

// Returns whether a reload has been sent since a worker started.
pub fn History.is_old(self, started: Ticks) -> Bool {
  claim result == any sent in @reloads { started < sent }

  @generation_of(started) < @newest_generation()
}

// Returns the reload that made a worker old, which is the first one after its start.
pub fn History.replaced_at(self, started: Ticks) -> Ticks? {
  claim if result is some(first) { @reloads.has(first) and started < first }
  claim every sent in @reloads { sent <= started or (result is some(first) and first <= sent) }

  @reloads.filter(sent => sent > started).min()
}

// The new generation begins with the next tick, since a worker may already have started in this
// one.
pub fn History.with_reload_after(self, now: Ticks) -> History {
  claim result.reloads == @reloads + [now + 1]
  claim every started in 0..=now {
    result.generation_of(started) == @generation_of(started) and result.is_old(started)
  }

  History { reloads: @reloads + [now + 1] }
}

// Returns whether this is `earlier`, with nothing added but reloads that were sent after `time`.
pub fn History.continues(self, earlier: History, time: Ticks) -> Bool {
  claim result == only_grew_after(self, earlier, time)
  claim if result {
    every started in 0..=time { @generation_of(started) == earlier.generation_of(started) }
  }

  known = earlier.reloads.size
  known <= @reloads.size
    and @reloads[..known] == earlier.reloads
    and @reloads[known..].all(sent => sent > time)
}

pub spec fn only_grew_after(later: History, earlier: History, time: Int) -> Bool {
  earlier.reloads.is_prefix_of(later.reloads)
    and every at in earlier.reloads.size..later.reloads.size { later.reloads[at] > time }
}
