// Standing requests on the demo's chip, with the simulated board watching every write.

import clocktree { Rate, Refusal }
import ./helpers/board { mhz }
import ./helpers/chips { kestrel, with_unmet_cache }
import ./helpers/rig { Rig }

test "a keep is answered and written like a plain request" {
  var plain = kestrel(), kept = kestrel()
  expect kept.keep("display", 148_500_000, 5000) == plain.set_rate("display", 148_500_000, 5000)
  expect kept.board.writes == plain.board.writes
  expect kept.keep("card", 300 * mhz) fails Refusal { name: "card", reason: :too_fast }
  expect kept.unmet() == []
}

test "another driver's keep is refused, whatever it asks for, until the keeper lets go" {
  var rig = kestrel()
  _ = rig.keep("card", 50 * mhz, 20_000)
  rig.release("card", driver: "rival")
  expect rig.keep("card", each(50 * mhz, 300 * mhz, 1), driver: "rival") fails Refusal {
    name: "card",
    reason: :kept,
  }

  expect rig.board.writes == []
  if each(true, false) { rig.release("card") } else { _ = rig.set_rate("card", mhz, 0, "keeper") }
  expect rig.keep("card", 25 * mhz, driver: "rival") == Rate(25 * mhz)
}

test "the keeper's next keep replaces its request, and a refusal leaves that as it was" {
  var rig = with_unmet_cache()
  expect rig.keep("cache", 720 * mhz) fails Refusal { reason: :too_fast, .. }
  rig.board.jammed = ["core pll"]
  expect rig.set_rate("cache", 480 * mhz, 0, "keeper") fails Refusal { reason: :no_lock, .. }
  expect rig.unmet() == ["cache"]
  expect rig.keep("cache", 8 * mhz) == Rate(8 * mhz)
  expect rig.unmet() == []
}

test "unmet devices are listed in the order that they were added" {
  var rig = kestrel()
  _ = rig.keep("display", 75 * mhz)
  _ = rig.keep("cache", 600 * mhz)
  _ = rig.keep("audio", 40 * mhz)
  rig.board.jammed = ["media pll", "core pll"]
  expect rig.set_rate("card", 171_428_571, 1) fails Refusal { reason: :no_lock, .. }
  expect rig.set_rate("cpu", 1800 * mhz) fails Refusal { reason: :no_lock, .. }
  expect rig.unmet() == ["cache", "audio", "display"]
  rig.release("audio")
  expect rig.unmet() == ["cache", "display"]
}

test "a kept cache follows the cpu as near as its own divider allows" {
  var rig = kestrel()
  expect rig.keep("cache", 600 * mhz, 350_000) == Rate(600 * mhz)
  expect rig.board.writes == []
  expect rig.set_rate("cpu", 408 * mhz) == Rate(408 * mhz)
  expect [408, 510, 544].any(cache => rig.board.rate("cache") == Rate(cache * mhz))
  for (cpu, cache) in [(1200, 600), (1608, 536), (1800, 600)] {
    expect rig.set_rate("cpu", cpu * mhz) == Rate(cpu * mhz)
    expect rig.board.rate("cache") == Rate(cache * mhz)
  }

  expect rig.keep("cache", 600 * mhz) == Rate(600 * mhz)
  expect rig.set_rate("cpu", 408 * mhz) fails Refusal { name: "cache", reason: :kept }
}

test "an unmet device prevents nothing, and is put right once its own parts can meet it" {
  var rig = with_unmet_cache()
  expect rig.set_rate("uart", 1_843_200, 20_000) succeeds
  expect rig.unmet() == ["cache"] and rig.board.rate("cache") == Rate(12 * mhz)

  if each(true, false) {
    expect rig.set_rate("cpu", 1200 * mhz) == Rate(1200 * mhz)
    expect rig.unmet() == [] and rig.board.rate("cache") == Rate(600 * mhz)
  } else {
    expect rig.set_rate("cpu", 408 * mhz) == Rate(408 * mhz)
    expect rig.unmet() == ["cache"] and rig.board.rate("cache") == Rate(408 * mhz)
  }
}

// The card is kept on the media multiplier at a rate that the system one can give too, and has been
// left on the crystal.
fn with_unmet_card() -> Rig {
  var rig = kestrel()
  expect rig.keep("card", 200 * mhz, 20_000) == Rate(200 * mhz)
  rig.board.jammed = ["media pll"]
  expect rig.set_rate("display", 148_500_000) fails Refusal { reason: :no_lock, .. }
  expect rig.unmet() == ["card"]
  rig
}

test "even a request that has nothing to write puts an unmet device right, unless it's pinned" {
  var rig = with_unmet_card()
  rig.pin("card")
  _ = rig.set_rate("cpu", 1200 * mhz)
  expect rig.board.writes == [] and rig.unmet() == ["card"]
  rig.unpin("card")
  expect rig.set_rate("cpu", 1900 * mhz) fails Refusal { .. }
  expect rig.board.writes == []
  _ = rig.set_rate("cpu", 1200 * mhz)
  expect rig.unmet() == [] and rig.board.rate("card") == Rate(198 * mhz)
}

test "another driver's request for an unmet device gets the rate that it asks for" {
  var rig = with_unmet_card()
  expect rig.set_rate("card", 12 * mhz) == Rate(12 * mhz)
  expect rig.unmet() == ["card"]
}

test "a met device that isn't disturbed is left as it is, though it could be nearer" {
  var rig = kestrel()
  _ = rig.keep("card", 50 * mhz, 20_000)
  _ = rig.set_rate("card", 49_500_000)
  _ = rig.set_rate("cpu", 600 * mhz)
  expect rig.board.writes == ["cpu divider=2"]
}

fn with_kept_display() -> Rig {
  var rig = kestrel()
  expect rig.keep("display", 148_500_000, 5000) == Rate(148_500_000)
  rig
}

test "audio gets a rate that suits the kept display too, whether that's running or stopped" {
  var rig = with_kept_display()
  if each(true, false) { rig.stop("display") }
  expect "{rig.set_rate("audio", 12_288_000, 100)}" == "12,288,491 19/391 Hz"
  expect rig.board.rate("display") == Rate(149_217_391 * 23 + 7, 23)
  expect rig.unmet() == []
}

test "a rate that doesn't suit the kept display is refused, until its own driver releases it" {
  var rig = with_kept_display()
  if each(true, false) { rig.stop("display") }
  if each(true, false) { rig.release("display", driver: "asker") }
  expect rig.set_rate("audio", 12_288_000) fails Refusal { name: "display", reason: :kept }
  expect rig.board.writes == []
  rig.release("display")
  expect rig.board.writes == []
  expect rig.set_rate("audio", 12_288_000) == Rate(12_288_000)
}

test "a kept card moves to another multiplier, if its tolerance allows" {
  var rig = kestrel()
  expect rig.keep("card", 200 * mhz, 20_000) == Rate(200 * mhz)
  expect rig.board.is_fed_by(rig.board.find("card"), rig.board.find("media pll"))
  expect rig.set_rate("display", 10 * mhz) == Rate(10 * mhz)
  expect rig.board.rate("card") == Rate(198 * mhz)
  expect rig.board.is_fed_by(rig.board.find("card"), rig.board.find("system pll"))

  rig = kestrel()
  _ = rig.keep("card", 200 * mhz)
  expect rig.set_rate("display", 10 * mhz) fails Refusal { name: "card", reason: :kept }
}

test "the first standing request that makes a request impossible is named" {
  var rig = with_kept_display()
  _ = rig.keep("audio", 12_288_000, 100, driver: "sound")
  expect rig.set_rate("card", 200 * mhz) fails Refusal { name: "audio", reason: :kept }
  expect rig.set_rate("card", 50 * mhz) fails Refusal { name: "display", reason: :kept }
  expect rig.set_rate("card", 300 * mhz) fails Refusal { name: "card", reason: :too_fast }
  expect rig.set_rate("card", 149 * mhz) == Rate(149 * mhz)
  expect rig.board.rate("audio") == Rate(12_288_659 * 97 + 77, 97)
  expect rig.board.rate("display") == Rate(149 * mhz)
}

test "another driver may only move a kept device within the keeper's tolerance" {
  var rig = kestrel()
  expect rig.keep("card", 50 * mhz, 20_000) == Rate(50 * mhz)
  expect rig.keep("card", 50 * mhz, driver: "rival") fails Refusal { name: "card", reason: :kept }
  expect rig.set_rate("card", 25 * mhz, 0, "rival") fails Refusal { name: "card", reason: :kept }
  expect rig.set_rate("card", 49_500_000, 0, "rival") == Rate(49_500_000)
  expect rig.set_rate("card", 400_000, 0, "keeper") == Rate(400_000)
  expect rig.unmet() == []
  expect rig.set_rate("card", 25 * mhz, 0, "rival") == Rate(25 * mhz)
}

test "a pin still holds on a kept device" {
  var rig = with_kept_display()
  rig.pin("display")
  expect rig.set_rate("audio", 12_288_000, 100) fails Refusal { name: "display", reason: :pinned }
}

test "a driver's standing requests on other devices hold against it too" {
  var rig = with_kept_display()
  expect rig.keep("audio", 12_288_000) fails Refusal { name: "display", reason: :kept }
}

test "a stopped device that's kept needs no spare, but has to end up met" {
  var rig = kestrel()
  _ = rig.keep("memory", 792 * mhz, 50_000)
  rig.stop("memory")
  expect rig.set_rate("card", 192 * mhz) == Rate(192 * mhz)
  expect rig.board.rate("memory") == Rate(768 * mhz)
  rig.pin("display")
  expect rig.set_rate("card", 204 * mhz) fails Refusal { name: "memory", reason: :kept }
}
