test "a worker belongs to the last reload before its start" {
  history = History.new().with_reload_after(100).with_reload_after(200)
  starts: List<Ticks> = [0, 100, 101, 200, 201, 9999]
  expect starts.map(started => history.generation_of(started)) == [0, 0, 1, 1, 2, 2]
  expect history.is_old(200) and not history.is_old(201)
}

test "before any reload, no worker is old" { expect not History.new().is_old(0) }

test "two reloads in one tick leave an empty generation between them" {
  history = History.new().with_reload_after(100).with_reload_after(100)
  expect history.generation_of(100) == 0 and history.generation_of(101) == 2
}

test "a history may only grow, and only into the future" {
  earlier = History.new().with_reload_after(100)
  expect earlier.continues(earlier, 150)
  expect earlier.with_reload_after(150).continues(earlier, 150)
  expect not earlier.with_reload_after(149).continues(earlier, 150)
  expect not History.new().continues(earlier, 150)
  expect not History.new().with_reload_after(160).continues(earlier, 150)
}

test "of two reloads in one tick, just the one that didn't take is skipped" {
  history = History.new().with_reload_after(100).with_reload_after(100, skips_last: true)
  expect history.with_reload_after(200).replaced_at(0) == 101
  expect history.with_reload_after(200, skips_last: true).replaced_at(0) == 201
}

test "a reload is judged once, when the next one is added" {
  first = History.new().with_reload_after(100)
  (took, failed) = (first.with_reload_after(200), first.with_reload_after(200, skips_last: true))
  expect took.continues(first, 150) and failed.continues(first, 150)
  expect not took.continues(failed, 250) and not failed.continues(took, 250)
}
