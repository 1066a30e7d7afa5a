expect Rate(48, 18) == Rate(8, 3)
expect "{Rate(24_000_000)}" == "24,000,000 Hz"
expect "{Rate(100_000_000, 3)}" == "33,333,333 1/3 Hz"
expect Rate(7, 2).floor() == 3 and Rate(7, 2).ceil() == 4 and Rate(4).ceil() == 4

test "dividing by three and multiplying again loses nothing" {
  expect Rate(100).scaled(1, 3).scaled(3, 1).equals(Rate(100))
}

test "rates that no float could tell apart are in order" {
  low = Rate(max_term - 2, max_term - 1)
  high = Rate(max_term - 1, max_term)
  expect low.is_below(high) and not high.is_below(low) and not low.equals(high)
}

test "a rate at its limit doesn't exceed it, and one a fraction above does" {
  expect not Rate(100).exceeds(100)
  expect Rate(100_000_001, 1_000_000).exceeds(100)
}

test "a tolerance includes both of its ends" {
  expect Rate(999).is_within(1000, 1000) and Rate(1001).is_within(1000, 1000)
  expect not Rate(998_999, 1000).is_within(1000, 1000)
  expect not Rate(1_001_001, 1000).is_within(1000, 1000)
  expect Rate(1000).is_within(1000, 0)
}

test "nearness is judged across the target, and a tie isn't nearer" {
  expect Rate(99).is_nearer(Rate(102), 100) and Rate(101).is_nearer(Rate(98), 100)
  expect not Rate(99).is_nearer(Rate(101), 100) and not Rate(101).is_nearer(Rate(99), 100)
}

test "nearness holds up at the largest terms" {
  tiny = Rate(1, max_term)
  near = Rate(max_term - 1, 4_000_000)
  expect near.is_nearer(tiny, 1_000_000_000_000) and not tiny.is_nearer(near, 1_000_000_000_000)
}

type Small = Int where 1 <= it <= 20

test "a bracket has the aim inside it, and no other rate" (
  input: (Small, Small),
  wanted: (Small, Small),
  max_factor: Small,
  max_divisor: Small,
) {
  rate = Rate(input.0, input.1)
  aim = Rate(wanted.0, wanted.1)
  var all = List<Rate>()
  for factor in 1..=max_factor {
    for divisor in 1..=max_divisor { all.push(rate.scaled(factor, divisor)) }
  }

  below = all.filter(one => one.is_below(aim))
  above = all.filter(one => aim.is_below(one))
  found = rate.bracket(aim, max_factor, max_divisor)
  expect (found is none)
    == (below.is_empty() or above.is_empty() or all.size > below.size + above.size)
  (first, second) = found else return
  (low, high) = if first.is_below(second) { (first, second) } else { (second, first) }
  expect below.any(one => one.equals(low)) and below.all(one => not low.is_below(one))
  expect above.any(one => one.equals(high)) and above.all(one => not one.is_below(high))
}

// 355/113 is the best that pi can do with small terms, and 333/106 is the nearest below it.
test "a bracket finds the famous fractions for pi" {
  expect Rate(1_000_000_000).bracket(Rate(3_141_592_654), 400, 400) is some((first, second))
    and first.equals(Rate(355_000_000_000, 113))
    and second.equals(Rate(333_000_000_000, 106))
}
