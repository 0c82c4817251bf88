import ./processes { ChildState }

const goal = Goal { workers: 2, max_workers: 2, trial: 50, max_deaths: 6 }

// Each child is given by its start, which serves as its pid too.
fn look(at: Ticks, working: [Ticks], exited: [Ticks] = []) -> Look {
  var children = Map<ProcessId, ChildState>()
  for started in working { children[ProcessId { pid: started, started }] = :working }
  for started in exited { children[ProcessId { pid: started, started }] = :exited }
  Look { at, ended: at, children }
}

// The workers 1 and 2 were running when the reload was sent, at 100.
fn reloaded() -> Handover {
  Handover.new(History.new().with_reload_after(100), look(100, [1, 2]))
}

fn Handover.see(edit self, take later: Look) { @observe(later, @history, goal.trial) }

fn after(looks: [Look]) -> Handover {
  var handover = reloaded()
  for later in looks { handover.see(later) }
  handover
}

test "success waits for the last new worker's trial" {
  expect after([look(152, [101, 102])]).verdict(goal, false) is none
  expect after([look(153, [101, 102])]).verdict(goal, false) == :complete
}

test "one old worker holds up success, and is a stall once the time is up" {
  handover = after([look(900, [2, 101, 102])])
  expect handover.verdict(goal, false) is none
  expect handover.verdict(goal, true) == :stalled
}

test "one worker too many holds up success, even within its trial, until the time is up" {
  handover = after([look(900, [101, 102, each(103, 899)])])
  expect handover.verdict(goal, false) is none and handover.verdict(goal, true) == :crowded
  expect handover.verdict(Goal { ..goal, max_workers: 3 }, false) == :complete
}

test "too many workers change no other verdict" {
  expect after([look(900, [1, 101, 102, 103])]).verdict(goal, true) == :stalled
  expect after([look(900, [101, 898, 899])]).verdict(goal, true) == :incomplete
  expect after([look(120, [111, 112, 113], [101, 102])]).verdict(goal, true) == :dying
}

test "a child that's exiting, dead or a helper isn't one too many" {
  var later = look(900, [101, 102])
  later.children[ProcessId { pid: 103, started: 103 }] = each(ChildState.exiting, :exited, :helping)
  expect after([later]).verdict(goal, false) == :complete
}

test "a zombie is neither an old worker nor a survivor" {
  expect after([look(900, [101, 102], exited: [1])]).verdict(goal, false) == :complete
  expect after([look(900, [101], exited: [102])]).verdict(goal, true) == :incomplete
}

test "a worker that takes an old worker's pid is new" {
  children = Map.of_pairs([(ProcessId { pid: 1, started: 101 }, ChildState.working)])
  handover = after([Look { at: 900, ended: 900, children }])
  expect handover.old_workers().is_empty() and handover.survivors(goal.trial) == 1
}

test "a reload that starts nobody isn't a stalled drain" {
  expect after([look(900, [1, 2])]).verdict(goal, true) == :incomplete
}

test "a replacement serves a trial of its own" {
  var handover = after([look(110, [101, 102]), look(160, [101, 150])])
  expect handover.deaths == 1 and handover.verdict(goal, false) is none
  handover.see(look(201, [101, 150]))
  expect handover.verdict(goal, false) == :complete
}

test "a generation that keeps dying is reported without waiting" {
  var handover = after([look(110, [101, 102]), look(120, [111, 112]), look(130, [121, 122])])
  expect handover.deaths == 4 and handover.verdict(goal, false) is none
  expect handover.verdict(goal, true) == :dying
  handover.see(look(140, []))
  expect handover.verdict(goal, false) == :dying
}

test "once the time is up, one death is bad luck, and two are a dying generation" {
  expect after([look(110, [101, 102]), look(120, [101])]).verdict(goal, true) == :incomplete
  expect after([look(110, [101, 102]), look(120, [])]).verdict(goal, true) == :dying
}

test "a worker that's only ever seen dead counts once" {
  expect after([look(110, [], [101]), look(120, [], [101]), look(130, [])]).deaths == 1
}

test "a dead child that could be a helper only counts as a death once the time is up" {
  dead = Look { ..look(110, [], List.filled_by(9, n => 101 + n)), may_have_helpers: true }
  handover = after([dead, Look { ..dead, at: 120, ended: 120 }])
  expect handover.deaths == 0 and handover.unseen_deaths == 9
  expect handover.verdict(goal, false) is none and handover.verdict(goal, true) == :dying
}

test "a worker that retires after its trial hasn't died, but no longer counts" {
  handover = after([look(200, [1, 101, 102]), look(210, [101, 205])])
  expect handover.deaths == 0 and handover.verdict(goal, false) is none
}

test "after an overlapping reload, our workers are old, and their exits aren't deaths" {
  var handover = after([look(110, [101, 102]), look(120, [101, 111])])
  handover.observe(look(130, [101, 126, 127]), handover.history.with_reload_after(125), goal.trial)
  expect handover.deaths == 0
  expect handover.history.generation_of(101) == 1 and handover.history.generation_of(126) == 2

  handover.see(look(900, [101, 126, 127]))
  expect handover.verdict(goal, true) == :stalled
}

test "a history that was rewritten is refused" {
  var handover = after([look(110, [101, 102])])
  expect handover.observe(look(120, []), History.new(), goal.trial) fails HistoryRewritten {}
}

fn after_reaping(reaped: Int, take later: Look) -> Look {
  Look { ..later, reaped_before: reaped, reaped_after: reaped }
}

test "workers that die between looks are noticed, but don't end the wait early" {
  handover = after(List.filled_by(9, n => after_reaping(n + 1, look(110 + n, [1, 2]))))
  expect handover.unseen_deaths == 9 and handover.verdict(goal, false) is none
  expect handover.verdict(goal, true) == :dying
}

test "a quiet master has no unseen deaths, and a new generation starts with none" {
  expect after([look(110, [1, 2]), look(120, [1, 2])]).unseen_deaths == 0

  var handover = after([after_reaping(5, look(110, [1, 2]))])
  expect handover.unseen_deaths == 1
  again = handover.history.with_reload_after(115)
  handover.observe(after_reaping(5, look(120, [1, 2])), again, goal.trial)
  expect handover.unseen_deaths == 0
}

test "reaping a child that we knew of isn't an unseen death" {
  expect after([look(110, [2], [1]), after_reaping(5, look(120, [2]))]).unseen_deaths == 0
  expect after([
    Look { ..look(110, [2]), reaped_after: 5 },
    after_reaping(5, look(120, [2])),
  ]).unseen_deaths == 0
}

test "reaping a child during the look that last saw it isn't an unseen death" {
  later = Look { ..look(110, [1, 2]), reaped_after: 5 }
  expect after([later]).unseen_deaths == 0
  expect after([later, after_reaping(5, look(120, [2]))]).unseen_deaths == 0
}

test "a helper is neither old nor new, even if it first looked like a worker" {
  var handover = after([look(110, [1, 101, 102])]), later = look(900, [101])
  for pid in [1, 102] { later.children[ProcessId { pid, started: pid }] = :helping }
  handover.see(later)
  expect handover.has_drained() and handover.survivors(goal.trial) == 1 and handover.deaths == 0
}

test "a worker has died if it's found dead or gone by half a second after its trial, and no later" {
  (ended, deaths) = each((201, 1), (202, 0))
  (was_seen, is_reaped) = each((true, true), (true, false), (false, false))
  found = Look { ..look(each(120, ended), [], if is_reaped { [] } else { [101] }), ended }
  handover = after([look(110, if was_seen { [101] } else { [] }), found])
  expect handover.deaths == deaths and handover.survivors(goal.trial) == 0
}

test "an unseen death only counts if it's found by half a second after its trial" {
  (late, deaths) = each((0, 1), (1, 0))
  expect after([Look { ..look(201 + late, [], [101]), may_have_helpers: true }]).unseen_deaths
    == deaths
  expect after([after_reaping(5, look(200 + late, [1, 2]))]).unseen_deaths == deaths
}
