import clocktree { Rate, Refusal }
import ./helpers/board { Board, mhz }
import ./helpers/chips {
  add_16_bit_dividers, board_with_pll, dividers_behind_switch, timer_on_crystal,
}
import ./helpers/rig { Rig }

// A stopped codec that has a multiplier to itself, and can also take the crystal.
fn lone_codec() -> Rig {
  var board = Board(24 * mhz)
  board.divider("pre", "crystal", (1, 25), set_to: 1)
  board.multiplier("pll", "pre", (16, 400), (300 * mhz, 800 * mhz), set_to: 25)
  board.switch("switch", ["crystal", "pll"], set_to: 0)
  board.divider("post", "switch", (1, 64), set_to: 2)
  board.device("codec", "post", 800 * mhz, is_running: false)
  Rig(board)
}

test "an exact rate is found through every kind of part" {
  var rig = lone_codec()
  expect rig.set_rate("codec", 12_288_000) == Rate(12_288_000)
  expect rig.board.writes == ["pre=5", "pll=64", "switch=1", "post=25"]
}

test "the nearest rate is returned as an exact fraction" {
  var board = Board(100 * mhz)
  board.divider("divider", "crystal", (1, 8), set_to: 1)
  board.device("uart", "divider", 100 * mhz)
  var rig = Rig(board)
  expect rig.set_rate("uart", 30 * mhz, tolerance: 500_000) == Rate(100 * mhz, 3)
  expect rig.set_rate("uart", 29 * mhz, tolerance: 500_000) == Rate(25 * mhz)
}

test "a multiplier is kept inside its band" {
  var rig = lone_codec()
  expect rig.set_rate("codec", 792 * mhz) == Rate(792 * mhz)
  expect rig.set_rate("codec", 816 * mhz) fails Refusal { name: "codec", reason: :out_of_reach }
  expect rig.board.writes == []
}

test "a device that's straight on the crystal has just that rate" {
  var board = Board(32_768)
  board.device("watch", "crystal", 32_768)
  var rig = Rig(board)
  expect rig.set_rate("watch", 32_769, tolerance: 31) == Rate(32_768)
  expect rig.set_rate("watch", 32_769, tolerance: 30) fails Refusal { reason: :out_of_reach, .. }
}

// Two running devices that share a divider.
fn shared_bus() -> Rig {
  var board = Board(120 * mhz)
  board.divider("bus", "crystal", (1, 8), set_to: 4)
  board.device("dma", "bus", 120 * mhz)
  board.device("flash", "bus", 40 * mhz)
  Rig(board)
}

test "the device that would be too fast is named" {
  var rig = shared_bus()
  expect rig.set_rate("dma", 60 * mhz) fails Refusal { name: "flash", reason: :too_fast }
  expect rig.board.writes == []
  rig.stop("flash")
  expect rig.set_rate("dma", 60 * mhz) == Rate(60 * mhz)
}

test "the device that's pinned is named, even if it's stopped" {
  var rig = shared_bus()
  rig.stop("flash")
  rig.pin("flash")
  expect rig.set_rate("dma", 20 * mhz) fails Refusal { name: "flash", reason: :pinned }
  expect rig.set_rate("dma", 30 * mhz) == Rate(30 * mhz)
  rig.unpin("flash")
  expect rig.set_rate("dma", 20 * mhz) == Rate(20 * mhz)
}

test "a driver's own pin only gives way when it retunes that very device" {
  var rig = shared_bus()
  _ = rig.clocks.pin("disk", rig.device("flash"))
  expect rig.set_rate("dma", 20 * mhz, driver: "disk") fails Refusal { reason: :pinned, .. }
  expect rig.set_rate("flash", 20 * mhz, driver: "disk") == Rate(20 * mhz)
  expect rig.set_rate("flash", 30 * mhz) fails Refusal { name: "flash", reason: :pinned }
}

// A timer with billions of settings, and a stopped watchdog on the same clock. The watchdog's spare
// is too fast to be of any use.
fn long_division() -> Rig {
  var board = dividers_behind_switch(set_to: (1000, 1))
  board.device("timer", "second", mhz, is_running: false)
  board.switch("watchdog switch", ["second", "crystal"], set_to: 0)
  board.device("watchdog", "watchdog switch", 40_000, is_running: false)
  Rig(board)
}

test "a rate is found among billions of settings" {
  var rig = long_division()
  expect rig.set_rate("timer", 7) == Rate(7)
  expect rig.set_rate("timer", 32_771, tolerance: 1).is_within(32_771, 1)
  expect rig.set_rate("timer", 32_771) fails Refusal { reason: :out_of_reach, .. }
}

test "millions of settings that a neighbor rules out are passed over" {
  var rig = long_division()
  rig.start("watchdog")
  expect rig.set_rate("timer", 60_000, tolerance: 500_000) == Rate(40_000)
  rig.pin("watchdog")
  expect rig.set_rate("timer", 10_000, tolerance: 500_000) fails Refusal { reason: :pinned, .. }
}

// Why the watchdog can't run on its spare.
type Flaw = unlocked | too_fast | pinned | switched_off | switched_to_fast

// The same timer and watchdog, both running at 96 kHz. Under other settings, the watchdog's spare
// would be slow enough for it.
fn useless_spare(flaw: Flaw) -> Rig {
  var board = dividers_behind_switch(set_to: (250, 1))
  board.device("timer", "second", 10 * mhz)

  board.divider("slow", "crystal", (1, 1000), set_to: 100)
  board.device("beeper", "slow", mhz)
  board.multiplier(
    "spare pll",
    "slow",
    (1, 100),
    (1, 100 * mhz),
    set_to: Int(flaw is :too_fast | :switched_to_fast),
  )
  board.switch("spare switch", ["spare pll", "slow"], set_to: 0)
  spare = match flaw {
    :unlocked | :too_fast => "spare pll"
    :pinned => "slow"
    :switched_off | :switched_to_fast => "spare switch"
  }

  board.switch("watchdog switch", ["second", spare], set_to: 0)
  board.device("watchdog", "watchdog switch", 100_000)
  var rig = Rig(board)
  if flaw == :pinned { rig.pin("beeper") }
  rig
}

// A search that planned for each of those settings would run into the test's time limit.
test "they're passed over too if the neighbor has a spare that it can't use" {
  var rig = useless_spare(each(Flaw.all))
  expect rig.set_rate("timer", 150_000, tolerance: 500_000) == Rate(96_000)
  expect rig.set_rate("timer", 196_000, tolerance: 500_000) == Rate(100_000)
  expect rig.set_rate("timer", 300_000, tolerance: 100_000) fails Refusal {
    name: "watchdog",
    reason: :too_fast,
  }

  expect rig.set_rate("timer", 300_000, tolerance: 500_000) fails Refusal {
    name: "watchdog",
    reason: :too_fast,
  }
}

test "an unlocked multiplier is a spare for a route that locks it" {
  var board = Board(120)
  board.multiplier("pll", "crystal", (2, 2), (1, 1000), set_to: 0)
  board.divider("slow", "pll", (24, 24), set_to: 24)
  board.switch("switch", ["crystal", "pll"], set_to: 0)
  board.divider("divider", "switch", (1, 12), set_to: 12)
  board.device("timer", "divider", 1000)
  board.switch("watchdog switch", ["divider", "slow"], set_to: 0)
  board.device("watchdog", "watchdog switch", 10)
  var rig = Rig(board)
  expect rig.set_rate("timer", 60) == Rate(60)
  expect rig.board.writes == ["pll=2", "watchdog switch=1", "switch=1", "divider=4"]
}

test "the widest registers and the extreme targets overflow nothing" {
  terahertz = 1_000_000 * mhz
  var board = Board(1000 * mhz)
  board.multiplier("pll", "crystal", (1, 0xffff_ffff), (1, terahertz), set_to: 1)
  board.divider("fine", "pll", (1, 0xffff_ffff), set_to: 0xffff_ffff)
  board.divider("coarse", "fine", (1, 1 << 30), set_to: 1 << 30)
  board.device("probe", "coarse", terahertz, is_running: false)
  var rig = Rig(board)
  (target, tolerance) = each((1, 0), (1, 1_000_000), (terahertz, 0), (terahertz - 1, 1_000_000))
  expect rig.set_rate("probe", target, tolerance) == Rate(if target == 1 { 1 } else { terahertz })
}

// A timer and a watchdog that run on the crystal, while their multiplier and its dividers are idle.
test "a route that's behind a shared switch isn't searched a setting at a time" {
  var board = timer_on_crystal()
  board.device("watchdog", "switch", 24 * mhz)
  var rig = Rig(board)
  expect rig.set_rate("timer", 10, tolerance: 500_000) == Rate(10)
}

// Whatever a route is bound to cost, such as a switch that has to move or a multiplier that has to
// lock, a search that has found an exact rate mustn't go on through the settings ahead of that.
test "a wide tolerance is quick, wherever the switch and the multiplier are" {
  var order: List<Str> = ["first", "second"]
  order.insert(each(0..=2), "pll")
  order.insert(each(0..=3), "switch")
  factor = each(0, 1)

  var board = Board(24 * mhz), from: Str = "crystal"
  for name in order {
    match name {
      "pll" => board.multiplier(name, from, (1, 20_000), (1, 1200 * mhz), set_to: factor)
      "switch" => board.switch(name, ["crystal", from], set_to: 0)
      else => board.divider(name, from, (1, 65_536), set_to: 1)
    }

    from = name
  }

  board.device("timer", from, 1200 * mhz, is_running: false)
  board.device("watchdog", "switch", 1200 * mhz, is_running: each(true, false))
  var rig = Rig(board)
  expect rig.set_rate("timer", 10, tolerance: 500_000) == Rate(10)
}

test "a multiplier that was found locked outside its band can stay as it is" {
  var board = Board(24 * mhz)
  board.multiplier("pll", "crystal", (10, 50), (400 * mhz, 1200 * mhz), set_to: 16)
  board.divider("divider", "pll", (4, 8), set_to: 4)
  board.device("card", "divider", 100 * mhz)
  var rig = Rig(board)
  expect rig.set_rate("card", 96 * mhz) == Rate(96 * mhz)
  expect rig.board.writes == []
  expect rig.set_rate("card", 48 * mhz) == Rate(48 * mhz)
  expect rig.board.writes == ["divider=8"]
}

// A timer at 1 kHz, behind two 16-bit dividers. Its switch has a spare that's slow enough.
fn timer_with_spare() -> Board {
  var board = board_with_pll()
  add_16_bit_dividers(edit board, "pll", set_to: (600, 1000))
  board.divider("spare", "crystal", (1, 65_536), set_to: 24_000)
  board.switch("switch", ["second", "spare"], set_to: 0)
  board.device("timer", "switch", mhz)
  board
}

test "a request for a device that another driver has pinned is refused at once" {
  var rig = Rig(timer_with_spare())
  rig.pin("timer")
  expect rig.set_rate("timer", 100, tolerance: 100_000) fails Refusal {
    name: "timer",
    reason: :pinned,
  }
}

// The watchdog's spare is a fixed share of the multiplier, and is slow enough up to 600 MHz.
test "settings are passed over if it's the request's own multiplier that makes a spare too fast" {
  var board = dividers_behind_switch(set_to: (24_000, 10), factor: 50)
  board.device("timer", "second", mhz)
  board.divider("spare", "pll", (6_000_000, 6_000_000), set_to: 6_000_000)
  board.switch("watchdog switch", ["second", "spare"], set_to: 0)
  board.device("watchdog", "watchdog switch", 100)
  var rig = Rig(board)
  expect rig.set_rate("timer", 300, tolerance: 500_000) == Rate(300)
}

test "a pin rules out a route at once, whichever device has it and wherever its spare comes from" {
  var board = timer_with_spare()
  spare_input = each("crystal", "pre", "pll", "first")
  board.divider("other spare", spare_input, (1, 65_536), set_to: 65_536)
  board.switch("lower switch", ["switch", "other spare"], set_to: each(0, 1))
  board.device("counter", "lower switch", mhz)
  board.divider("last", "lower switch", (1, 4), set_to: 1)
  board.device("beeper", "last", mhz)
  var rig = Rig(board)
  pinned = each("counter", "beeper")
  rig.pin(pinned)
  expect rig.set_rate("beeper", 20_000, tolerance: 100_000) fails Refusal {
    name: pinned,
    reason: :pinned,
  }
}

test "a spare that's too fast is passed over, whichever part of the route it comes from" {
  // Each starts at 200 Hz, which is twice what the watchdog can take.
  (spare_input, divisor) = each(("pre", 120_000), ("pll", 6_000_000), ("bus", 6_000_000))
  var board = board_with_pll(factor: 50)
  board.divider("bus", "pll", (1, 4), set_to: 1)
  board.switch("switch", ["crystal", "bus"], set_to: 0)
  add_16_bit_dividers(edit board, "switch", set_to: (24_000, 10))
  board.device("timer", "second", mhz)
  board.divider("spare", spare_input, (divisor, divisor), set_to: divisor)
  board.switch("watchdog switch", ["second", "spare"], set_to: 0)
  board.device("watchdog", "watchdog switch", 100)
  var rig = Rig(board)
  expect rig.set_rate("timer", 300, tolerance: each(10_000, 500_000)) == Rate(300)
}

// The watchdog can only be kept slow by dividers that put the timer out of reach, so no complete
// settings are ever planned.
test "a multiplier that can't be relocked isn't tried a factor at a time" {
  var board = Board(24 * mhz)
  board.divider("pre", "crystal", (1, 64), set_to: 1)
  board.multiplier("pll", "pre", (16, 4000), (400 * mhz, 1200 * mhz), set_to: 24)
  board.device("memory", "pll", 1200 * mhz)
  add_16_bit_dividers(edit board, "pll", set_to: (156, 250))
  board.device("timer", "second", mhz)
  board.switch("watchdog switch", ["second", "first"], set_to: 0)
  board.device("watchdog", "watchdog switch", 20_000)
  var rig = Rig(board)
  expect rig.set_rate("timer", 200_000, tolerance: 500_000) fails Refusal {
    name: "watchdog",
    reason: :too_fast,
  }
}

// As above, a search that planned for each setting would run into the test's time limit.
test "millions of settings that a kept neighbor rules out are passed over" {
  var rig = long_division()
  if each(true, false) { rig.start("watchdog") }
  expect rig.keep("watchdog", 24_000, 100) == Rate(24_000)
  expect rig.set_rate("timer", 16_000, tolerance: 600_000).is_within(24_000, 100)
  expect rig.set_rate("timer", 10_000, tolerance: 500_000) fails Refusal {
    name: "watchdog",
    reason: :kept,
  }
}

test "another driver's request goes straight to the edge of the keeper's tolerance" {
  var rig = long_division()
  _ = rig.keep("timer", 1001, 500)
  (target, edge) = each((600, 10_004_995), (3000, 10_015_005))
  achieved = rig.set_rate("timer", target, tolerance: 900_000)
  expect (achieved.numerator * 10_000 / achieved.denominator - edge).abs() <= 1
  expect rig.unmet() == []
}

// The crystal would give the card its rate, but a shared switch isn't moved for a kept device. The
// timer needs a relock, since its dividers alone can't make it slow enough.
test "the asker's own dividers aren't tried one by one, once a plan has left a neighbor unmet" {
  var board = Board(24 * mhz)
  board.multiplier("pll", "crystal", (26, 50), (400 * mhz, 1200 * mhz), set_to: 50)
  board.divider("bus", "pll", (25, 25), set_to: 25)
  board.switch("switch", ["crystal", "bus"], set_to: 1)
  board.divider("divider", "switch", (1, 2), set_to: 2)
  board.divider("first", "pll", (1, 28_000), set_to: 1)
  board.divider("second", "first", (1, 28_000), set_to: 1)
  board.device("dma", "switch", 1200 * mhz)
  board.device("card", "divider", 1200 * mhz)
  board.device("timer", "second", 1200 * mhz, is_running: false)
  var rig = Rig(board)
  _ = rig.keep("card", 24 * mhz)
  expect rig.set_rate("timer", 1, tolerance: 500_000) fails Refusal { name: "card", reason: :kept }
}

// The watchdog shares the timer's switch, whose other input can't go below 48 kHz.
test "a route that can't get under a limit further down isn't tried a setting at a time" {
  var board = Board(24 * mhz)
  board.divider("pre", "crystal", (1, 64), set_to: 1)
  board.multiplier("pll", "pre", (16, 1024), (400 * mhz, 2400 * mhz), set_to: 25)
  board.divider("post", "pll", (1, 32), set_to: 1)
  board.divider("bus", "post", (1, 256), set_to: 1)
  board.divider("slow", "crystal", (750, 750), set_to: 750)
  board.switch("switch", ["slow", "bus"], set_to: 0)
  board.divider("timer divider", "switch", (1, 65_536), set_to: 1)
  board.device("timer", "timer divider", 24 * mhz)
  board.device("watchdog", "switch", 24 * mhz)
  var rig = Rig(board)
  rig.set_limit("watchdog", 32_768)
  expect rig.set_rate("timer", 9600, 10_000) fails Refusal { name: "watchdog", reason: :too_fast }
  expect rig.board.writes == []
  rig.set_limit("watchdog", 57_600)
  expect rig.set_rate("timer", 9600, 10_000) == Rate(9600)
  expect rig.board.rate("watchdog") == Rate(57_600)
}

// The card's spare is slowed to 198 MHz to park it, and would have to be at 99 MHz to meet it.
fn card_on_timers_bus() -> Rig {
  band = (400 * mhz, 2400 * mhz)
  var board = Board(24 * mhz)
  board.divider("pre", "crystal", (1, 64), set_to: 1)
  board.multiplier("pll", "pre", (16, 1024), band, set_to: 25)
  board.divider("post", "pll", (1, 128), set_to: 1)
  board.multiplier("system", "crystal", (16, 1024), band, set_to: 33)
  board.divider("system divider", "system", (1, 16), set_to: 2)
  board.switch("bus switch", ["crystal", "post"], set_to: 1)
  board.divider("bus", "bus switch", (1, 512), set_to: 6)
  board.switch("card switch", ["bus", "system divider"], set_to: 0)
  board.device("memory", "system divider", 400 * mhz)
  board.device("timer", "bus", 200 * mhz)
  board.device("card", "card switch", 200 * mhz)
  var rig = Rig(board)
  expect rig.keep("card", 100 * mhz, 10_000) == Rate(100 * mhz)
  rig
}

test "a shared spare that would never be left at a kept rate isn't counted on" {
  var rig = card_on_timers_bus()
  expect rig.set_rate("timer", mhz, 300_000) fails Refusal { name: "card", reason: :kept }
  expect rig.board.writes == []
  rig.release("card")
  expect rig.set_rate("timer", mhz, 300_000) == Rate(mhz)
}

test "a rate that suits the kept device is still found" {
  var rig = card_on_timers_bus()
  expect rig.set_rate("timer", 99 * mhz) == Rate(99 * mhz)
  expect rig.board.rate("card") == Rate(99 * mhz) and rig.unmet() == []
}
