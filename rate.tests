expect Rate(48, 18) == Rate(8, 3)
expect "{Rate(24_000_000)}" == "24,000,000 Hz"
expect "{Rate(100_000_000, 3)}" == "33,333,333 1/3 Hz"
expect Rate(7, 2).floor() == 3 and Rate(7, 2).ceil() == 4 and Rate(4).ceil() == 4

test "dividing by three and multiplying again loses nothing" {
  expect Rate(100).scaled(1, 3).scaled(3, 1).equals(Rate(100))
}

test "rates that no float could tell apart are in order" {
  low = Rate(max_term - 2, max_term - 1)
  high = Rate(max_term - 1, max_term)
  expect low.is_below(high) and not high.is_below(low) and not low.equals(high)
}

test "a rate at its limit doesn't exceed it, and one a fraction above does" {
  expect not Rate(100).exceeds(100)
  expect Rate(100_000_001, 1_000_000).exceeds(100)
}

test "a tolerance includes both of its ends" {
  expect Rate(999).is_within(1000, 1000) and Rate(1001).is_within(1000, 1000)
  expect not Rate(998_999, 1000).is_within(1000, 1000)
  expect not Rate(1_001_001, 1000).is_within(1000, 1000)
  expect Rate(1000).is_within(1000, 0)
}

test "nearness is judged across the target, and a tie isn't nearer" {
  expect Rate(99).is_nearer(Rate(102), 100) and Rate(101).is_nearer(Rate(98), 100)
  expect not Rate(99).is_nearer(Rate(101), 100) and not Rate(101).is_nearer(Rate(99), 100)
}

test "nearness holds up at the largest terms" {
  tiny = Rate(1, max_term)
  near = Rate(max_term - 1, 4_000_000)
  expect near.is_nearer(tiny, 1_000_000_000_000) and not tiny.is_nearer(near, 1_000_000_000_000)
}
