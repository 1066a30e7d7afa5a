// Random keeps, requests, pins, limits and failed locks on random chips, checked against a plain
// list of the standing requests. The board itself panics at any write that's unsafe.

import clocktree { Refusal }
import random { Rng }
import ../helpers/board { Board }
import ../helpers/model { Ask }
import ../helpers/random_asks {
  random_ask, random_ask_for, random_device, random_keep, random_limit,
}
import ../helpers/random_chips { board_for_keeps }
import ../helpers/rig { Rig }

data Standing { driver: Text, ask: Ask }

test "no run of calls lets a keeper down" (seed: u32) {
  var rng = random.new(seed)
  for _ in 0..10 {
    var rig = Rig(board_for_keeps(edit rng)), standing = List<Standing>()
    for _ in 0..16 {
      take_random_step(edit rig, edit standing, edit rng)
      check_unmet(rig, standing)
    }
  }
}

test "no run of calls lets a keeper down while the limits change" (seed: u32) {
  var rng = random.new(seed)
  for _ in 0..10 {
    built = board_for_keeps(edit rng)
    var rig = Rig(built), standing = List<Standing>()
    for _ in 0..16 {
      take_random_step(edit rig, edit standing, edit rng)
      check_unmet(rig, standing)
      name = random_device(built, edit rng)
      rated = model.limit_of(built, built.find(name))
      limit = random_limit(rig.board, name, rated, edit rng)
      check_limit(edit rig, standing, name, limit, rated)
      check_unmet(rig, standing)
    }
  }
}

fn check_unmet(rig: Rig, standing: [Standing]) {
  unmet = rig.board.nodes.map(node => copy node.name).filter(name => {
    standing.any(one => one.ask.name == name and not one.ask.is_met_on(rig.board))
  })

  expect rig.unmet() == unmet
}

// A limit is granted unless it's above the rated one, or a chip that had it would break a rule.
fn check_limit(edit rig: Rig, standing: [Standing], name: Str, limit: Int, rated: Int) {
  at = rig.board.find(name)
  var after = copy rig.board
  after.nodes[at].kind = :device(limit)
  is_overclocked = after.values[at] == 1 and after.probe(at) is some(rate) and rate.is_above(limit)
  expected: Refusal? = if limit > rated or is_overclocked {
    Refusal { name, reason: :too_fast }
  } else if standing.any(one => one.ask.is_met_on(rig.board) and not one.ask.is_met_on(after)) {
    Refusal { name, reason: :kept }
  } else {
    none
  }

  var refused: Refusal? = none
  rig.set_limit(name, limit) catch refusal { refused = refusal }
  expect refused == expected

  for other, node in rig.board.nodes {
    if node.kind is not :device(_) { continue }
    expect rig.limit(node.name) == model.limit_of(rig.board, other)
    expect rig.clocks.rate(rig.device(node.name)) == rig.board.rate(node.name)
  }
}

test "a driver whose limits were set acts like one whose tree was built with them" (seed: u32) {
  var rng = random.new(seed)
  for _ in 0..5 {
    built = board_for_keeps(edit rng)
    var rig = Rig(built)
    for _ in 0..8 {
      ask = random_ask(rig.board, edit rng)
      rig.check_request(ask)
      rated = model.limit_of(built, built.find(ask.name))
      check_limit(edit rig, [], ask.name, random_limit(rig.board, ask.name, rated, edit rng), rated)
    }

    // The board has the limits that stand, so its new driver takes those for the rated ones.
    var twin = Rig(rig.board), standing = List<Standing>(), twin_standing = List<Standing>()
    for _ in 0..16 {
      var twin_rng = copy rng
      take_random_step(edit rig, edit standing, edit rng)
      take_random_step(edit twin, edit twin_standing, edit twin_rng)
      expect rig.board == twin.board and standing == twin_standing
      ask = random_ask(built, edit rng)
      expect answer(edit rig, ask) == answer(edit twin, ask)
    }
  }
}

fn answer(edit rig: Rig, ask: Ask) -> Text {
  "{rig.set_rate(ask.name, ask.target, ask.tolerance, "stranger")} by {rig.board.writes}" catch refusal {
    "{refusal}"
  }
}

fn take_random_step(edit rig: Rig, edit standing: List<Standing>, edit rng: Rng) {
  name = random_device(rig.board, edit rng)
  driver = ["holder", "keeper", "asker"][rng.below(3)]
  match rng.below(16) {
    0 => rig.start(name) catch Refusal(_) {}
    1..=2 => rig.stop(name, driver) catch Refusal(_) {}
    3 => if rig.board.rate(name) is not none { rig.pin(name) }
    4 => rig.unpin(name)
    5 => rig.board.jammed = rig.board.nodes.filter(_ => rng.below(2) == 0).map(node => node.name)
    6 => {
      rig.release(name, driver)
      standing.retain(one => one.driver != driver or one.ask.name != name)
    }
    7..=10 => {
      ask = random_keep(rig.board, name, edit rng)
      check_request(edit rig, edit standing, Standing { driver, ask }, is_keep: true)
    }
    else => {
      ask = random_ask_for(rig.board, name, edit rng)
      check_request(edit rig, edit standing, Standing { driver, ask }, is_keep: false)
    }
  }
}

fn check_request(edit rig: Rig, edit standing: List<Standing>, request: Standing, is_keep: Bool) {
  Standing { driver, ask } = request
  before = copy rig.board
  others = standing.filter(one => one.driver != driver or one.ask.name != ask.name)
  is_second_keeper = is_keep and others.any(one => one.ask.name == ask.name)
  _ = rig.request(ask, driver, is_keep) catch refusal {
    expect rig.board.writes.is_empty() == (refusal.reason != :no_lock)
    if is_second_keeper {
      expect refusal == Refusal { name: ask.name, reason: :kept }
    } else if refusal.reason == :kept {
      expect others.any(one => one.ask.name == refusal.name and one.ask.is_met_on(before))
    }

    return
  }

  expect not is_second_keeper and ask.is_met_on(rig.board)
  for other in others {
    expect other.ask.is_met_on(rig.board) or not other.ask.is_met_on(before)
    if other.ask.name != ask.name { check_neighbor(before, rig.board, other.ask) }
  }

  standing = others
  if is_keep { standing.push(request) }
}

fn check_neighbor(before: Board, after: Board, kept: Ask) {
  rates = model.own_rates(after, kept.name)
  can_be_met = rates.any(rate => kept.is_met_by(rate))
  if after.pinned.has(kept.name) { return }

  // An unmet device that nothing else disturbs is only moved in order to meet it.
  if not was_disturbed(before, after, kept.name) {
    expect kept.is_met_on(before) or not can_be_met
    return
  }

  if rates.is_empty() { return }
  final = after.probe(after.find(kept.name)) else panic("it could have had a clock")
  expect rates.any(rate => rate.equals(final)) and rates.all(rate => kept.compare(final, rate) <= 0)
}

// Whether any of the request's writes changed a device's rate.
fn was_disturbed(before: Board, after: Board, name: Str) -> Bool {
  var replay = Board { ..before, pinned: [] }
  after.writes.any(write => {
    (part, value) = write.cut('=')
    replay.replay(replay.find(part), value?.to_int() else panic("a write has a value"))
    replay.rate(name) != before.rate(name)
  })
}
