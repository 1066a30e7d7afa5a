// Limits that change on the demo's chip, with the simulated board watching every write.

import clocktree { Rate, Refusal }
import ./helpers/board { mhz }
import ./helpers/chips { kestrel, with_unmet_cache }

test "a lowered limit holds the cpu back until it's raised again" {
  var rig = kestrel()
  expect rig.limit("cpu") == 1800 * mhz
  rig.set_limit("cpu", 1200 * mhz)
  expect rig.board.writes == []
  expect rig.limit("cpu") == 1200 * mhz
  expect rig.limit("cache") == 600 * mhz
  expect rig.set_rate("cpu", 1608 * mhz) fails Refusal { name: "cpu", reason: :too_fast }
  expect rig.set_rate("cpu", 1300 * mhz, 100_000) == Rate(1200 * mhz)

  rig.set_limit("cpu", 1800 * mhz)
  expect rig.board.writes == []
  expect rig.clocks.rate(rig.device("cpu")) == Rate(1200 * mhz)
  expect rig.set_rate("cpu", 1608 * mhz) == Rate(1608 * mhz)
}

test "a limit can't be raised above the rated one" {
  var rig = kestrel()
  expect rig.set_limit("cpu", 1_800_000_000) succeeds
  expect rig.set_limit("cpu", 1500 * mhz) succeeds
  expect rig.set_limit("cpu", 1_800_000_001) fails Refusal { name: "cpu", reason: :too_fast }
  expect rig.limit("cpu") == 1500 * mhz
}

test "a neighbor's lowered limit counts in a request" {
  var rig = kestrel()
  expect rig.set_rate("cache", 200 * mhz) == Rate(200 * mhz)
  rig.set_limit("cache", 200 * mhz)
  expect rig.set_rate("cpu", 1800 * mhz) fails Refusal { name: "cache", reason: :too_fast }
  expect rig.board.writes == []
  expect rig.set_rate("cpu", 1584 * mhz) == Rate(1584 * mhz)
  expect rig.board.rate("cache") == Rate(198 * mhz)
  rig.set_limit("cache", 600 * mhz)
  expect rig.set_rate("cpu", 1800 * mhz) == Rate(1800 * mhz)
}

test "a stopped device may be left above its new limit, and isn't started until it's retuned" {
  var rig = kestrel()
  rig.stop("card")
  rig.set_limit("card", 25 * mhz)
  expect rig.clocks.rate(rig.device("card")) == Rate(49_500_000)
  expect rig.start("card") fails Refusal { name: "card", reason: :too_fast }
  expect rig.set_rate("card", 24 * mhz) == Rate(24 * mhz)
  expect rig.start("card") succeeds
}

test "a kept device is put right within its new limit" {
  var rig = kestrel()
  _ = rig.keep("cache", 600 * mhz, 350_000)
  _ = rig.set_rate("cpu", 1608 * mhz)
  expect rig.board.rate("cache") == Rate(536 * mhz)
  rig.set_limit("cache", 550 * mhz)
  expect rig.set_rate("cpu", 1800 * mhz) == Rate(1800 * mhz)
  expect rig.board.rate("cache") == Rate(450 * mhz)
  expect rig.unmet() == []
  rig.set_limit("cache", 600 * mhz)
  expect rig.clocks.rate(rig.device("cache")) == Rate(450 * mhz)
}

test "a neighbor is parked and brought back within its new limit" {
  var rig = kestrel()
  rig.set_limit("display", 75 * mhz)
  expect rig.set_rate("audio", 12_288_000) == Rate(12_288_000)
  expect rig.board.probe(rig.board.find("display")) is some(rate) and not rate.is_above(75 * mhz)
}

test "a running device's limit can't go below its rate, whoever has pinned or kept it" {
  var rig = kestrel()
  if each(true, false) { _ = rig.keep("cpu", 1200 * mhz, 500_000) }
  if each(true, false) { rig.pin("cpu") }
  expect rig.set_limit("cpu", 1200 * mhz - 1) fails Refusal { name: "cpu", reason: :too_fast }
  expect rig.limit("cpu") == 1800 * mhz
  expect rig.set_limit("cpu", 1200 * mhz) succeeds
}

test "a fraction of a hertz above the limit is too fast" {
  var rig = kestrel()
  expect rig.set_rate("uart", 1_843_200, 20_000) == Rate(792 * mhz, 430)
  expect rig.set_limit("uart", 1_841_860) fails Refusal { name: "uart", reason: :too_fast }
  expect rig.set_limit("uart", 1_841_861) succeeds
}

test "a limit can't leave a stopped, kept device unmet" {
  var rig = kestrel()
  expect rig.keep("card", 49_500_000, 500_000) == Rate(49_500_000)
  rig.stop("card")
  expect rig.set_limit("card", 49_499_999) fails Refusal { name: "card", reason: :kept }
  expect rig.set_limit("card", 209 * mhz) fails Refusal { name: "card", reason: :too_fast }
  expect rig.limit("card") == 208 * mhz
  expect rig.set_limit("card", 49_500_000) succeeds
  expect rig.unmet() == []
  rig.release("card")
  expect rig.set_limit("card", 1) succeeds
}

test "a stopped, pinned device keeps its rate above a new limit" {
  var rig = kestrel()
  rig.stop("display")
  rig.pin("display")
  rig.set_limit("display", 50 * mhz)
  expect rig.start("display") fails Refusal { name: "display", reason: :too_fast }
  expect rig.set_rate("audio", 12_288_000) fails Refusal { name: "display", reason: :pinned }
  rig.set_limit("display", 75 * mhz)
  expect rig.start("display") succeeds
}

test "an unmet device's limit may rule out all that its keeper would accept" {
  var rig = with_unmet_cache()
  rig.set_limit("cache", 300 * mhz)
  _ = rig.set_rate("cpu", 1800 * mhz)
  expect rig.board.rate("cache") == Rate(300 * mhz)
  rig.set_limit("cache", 600 * mhz)
  expect rig.unmet() == ["cache"]
  _ = rig.set_rate("card", 24 * mhz)
  expect rig.board.rate("cache") == Rate(600 * mhz)
  expect rig.unmet() == []
}

test "raising a limit meets a stopped, kept device that was only too fast" {
  var rig = kestrel()
  _ = rig.keep("cache", 240 * mhz, 100_000)
  rig.board.jammed = ["core pll"]
  expect rig.set_rate("cpu", 1800 * mhz) fails Refusal { reason: :no_lock, .. }
  rig.board.jammed = []
  rig.stop("cache")
  rig.set_limit("cache", 200 * mhz)
  _ = rig.set_rate("cpu", 1800 * mhz)
  expect rig.board.rate("cache") == Rate(225 * mhz)
  expect rig.unmet() == ["cache"]
  rig.set_limit("cache", 225 * mhz)
  expect rig.unmet() == []
}
