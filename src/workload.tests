fn work(for_second: Int, for_third: Int, for_fourth: Int, are_leaders_level: Bool) -> Workload {
  Workload { for_second, for_third, for_fourth, are_leaders_level }
}

fn Workload.takes(self, rematches: Int, witnesses: Int) -> Bool {
  @can_be_done(rematches, witnesses)
    and (rematches == 0 or not @can_be_done(rematches - 1, witnesses))
}

test "without witnesses, it takes a rematch for each of the others but the fourth" {
  expect work(13, 1, 8, false).takes(21, 0)
  expect work(12, 1, 8, true).takes(21, 0)
  expect work(0, 0, 1, false).takes(0, 0)

  // Here the fourth has yet to lose to the third.
  expect work(0, 5, 0, false).takes(5, 0)
}

test "a witness can't be shared between two places" {
  expect work(0, 0, 5, false).takes(0, 1)
  expect work(0, 2, 2, false).takes(2, 1)
}

test "the runner-up of a testimony has to be ruled out again" {
  expect work(4, 4, 3, false).takes(1, 3)
  expect work(4, 3, 3, false).takes(0, 3)
}

test "a spare witness for the leaders sends the runner-up to the place that has room for her" {
  expect work(4, 2, 4, true).takes(0, 4)
  expect work(5, 2, 4, true).takes(1, 4)
}
