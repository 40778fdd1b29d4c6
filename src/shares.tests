import ./datasets { Count, Dataset }
import ./helpers { people_under }

test "a share has one decimal place, and an exact half goes up" {
  (count, total, expected) = each(
    (0, 39, "0.0"),
    (1, 2_001, "0.0"),
    (1, 2_000, "0.1"),
    (745, 1_538, "48.4"),
    (134, 247, "54.3"),
    (1_189, 2_320, "51.3"),
    (1_999, 2_000, "100.0"),
    (39, 39, "100.0"),
  )
  expect share_of(count, total)?.text() == expected
}

test "a hidden cell has no share, and only a zero has a share of a hidden total" (count: Count) {
  expect share_of(none, count) is none
  expect share_of(none, none) is none
  expect share_of(count + 1, none) is none
  expect share_of(0, none)?.text() == "0.0"
}

// A row with nobody in it would have no true shares.
test "no row's total can be zero" {
  dataset = each(Dataset.all)
  for category in dataset.dimensions().flat_map(dimension => dimension.categories) {
    expect people_under(dataset, category, "Total").sum() > 0
  }
}
