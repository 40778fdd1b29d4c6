// Reviews never break these rules, so the tests here do it on purpose.
import sim
import tasks

// The same table, as it would be read from older data.
pub fn unvetted(release: Release) -> Release { Release { ..release, is_vetted: false } }

// Hides the given cells of commuting by region and mode, along with its small counts if asked to.
fn release_hiding(extra: [(Int, Int)], hides_small: Bool = true) -> Release {
  layout = Layout(:commuting, "region", "mode")
  var is_hidden = layout.counts().map(row => row.map(count => hides_small and 1 <= count <= 4))
  for (row, column) in extra { is_hidden[row][column] = true }
  Release(layout, is_hidden)
}

test "a release keeps the counts that are shown, and nothing of the others" {
  release = release_hiding([(2, 3), (4, 3), (5, 2)])
  expect release.cells[5] == [26, 20, none, none, 20, 77]
}

fn is_stopped(extra: [(Int, Int)], hides_small: Bool = true) -> Bool {
  sim.allow_panics(1)
  _ = tasks.isolated(() => release_hiding(extra, hides_small)) catch _ { return true }
  false
}

test "a release can't show a small count" { expect is_stopped([], hides_small: false) }

test "a release can't have a hidden cell alone in its row, or in its column" {
  expect not is_stopped([(2, 3), (4, 3), (5, 2)])
  expect is_stopped([(4, 3), (5, 2)])
  expect is_stopped([(2, 0), (4, 3), (5, 2)])
}
