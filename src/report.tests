import ./history { History }
import ./processes { ChildState, Look }

const goal = Goal { workers: 1, max_workers: 1, trial: 50, max_deaths: 3 }
const newcomer = ProcessId { pid: 21, started: 101 }

fn reloaded() -> Handover {
  children = Map.of_pairs([(newcomer, ChildState.working)])
  Handover.new(History.new().with_reload_after(100), Look { at: 110, ended: 110, children })
}

fn headline(verdict: Verdict) -> Text { summary(reloaded(), goal, verdict, Census())[0] }

test headline {
  :complete   => "complete: generation 1 has taken over, and every old worker is gone"
  :stalled    => "stalled drain: 0 workers from before the reload won't leave"
  :dying      => "dying: the workers of generation 1 keep dying within their trial"
  :incomplete => "incomplete: too few workers of generation 1 outlived their trial in time"
}

test "unseen deaths are only mentioned when they're the verdict" {
  var handover = reloaded()
  later = Look { ..handover.look, at: 120, reaped_before: 5, reaped_after: 5 }
  handover.observe(later, handover.history, goal.trial)

  standing = "  generation 1: 1 running, 0 of 1 past the 500ms trial, 0 died in it"
  expect summary(handover, goal, :incomplete, Census())[1] == standing
  expect summary(handover, goal, :dying, Census())[1]
    == "{standing}, and at least 1 too quickly to be seen"
}

test "a worker that turns out to be a helper isn't said to be gone" {
  var handover = reloaded()
  later = Look { at: 120, ended: 120, children: Map.of_pairs([(newcomer, ChildState.helping)]) }
  handover.observe(later, handover.history, goal.trial)
  expect changes(reloaded(), handover) == ["process 21 is a helper, and not a worker"]
}
