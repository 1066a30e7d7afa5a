// Compares the search with a plain version, which ranks every setting of every route.

import random { Rng }
import ./plan { Draft }
import ./search
import ./tests/helpers/board { Board, Fraction }
import ./tests/helpers/model { Ask, Candidate }
import ./tests/helpers/random_asks { random_ask, random_ask_for, random_keep }
import ./tests/helpers/random_chips {
  board_for_keeps, lending_board, nested_board, random_board, switched_board, with_bypasses,
  with_own_parts,
}

data Rank { retries: Int, neighbors: Int, rate: Fraction, relocks: Int }

fn rank(board: Board, failed: [Int], ask: Ask, candidate: Candidate) -> Rank {
  written = candidate.values.filter(((at, value)) => {
    board.values[at] != value
      or (board.nodes[at].kind is :multiplier(_) and not board.is_locked[at])
  })

  disturbed = board.positions().filter(at => written.any(write => board.is_fed_by(at, write.0)))
  Rank {
    retries: candidate.values.count(((at, _)) => failed.has(at)),
    neighbors: disturbed.count(at => {
      board.nodes[at].kind is :device(_) and board.values[at] == 1 and at != board.find(ask.name)
    }),
    rate: candidate.rate,
    relocks: candidate.values.count(((at, _)) => {
      board.nodes[at].kind is :multiplier(_) and disturbed.has(at)
    }),
  }
}

fn is_better(ask: Ask, first: Rank, second: Rank) -> Bool {
  (first.retries, first.neighbors, ask.compare(first.rate, second.rate), first.relocks)
    < (second.retries, second.neighbors, 0, second.relocks)
}

// A random board has its parts before its devices, so a part's position is the same in the tree.
fn Clocks.settings_of(self, candidate: Candidate) -> List<Write> {
  candidate.values.map(((at, setting)) => Write { source: Source.at(@tree.parts, at), setting })
}

fn Clocks.can_plan(self, request: Request, candidate: Candidate) -> Bool {
  var draft = Draft(@tree, @state, request)
  draft.settle_route(@settings_of(candidate)) is none
}

// A chip, its driver, and the request that the two searches are compared on.
type Setup {
  board: Board,
  clocks: Clocks,
  ask: Ask,
  // The multipliers that the driver has seen fail to lock.
  failed: List<Int> = [],
}

// The request is for the device that's named, or else for any.
fn Setup.new(take board: Board, edit rng: Rng, asker: Str? = none) -> Setup {
  ask = if asker is some(name) {
    random_ask_for(board, name, edit rng)
  } else {
    random_ask(board, edit rng)
  }

  clocks = board.attach()
  Setup { board, clocks, ask }
}

fn Setup.maybe_pin(edit self, driver: Str, name: Str, edit rng: Rng, one_in: Int) {
  device = @clocks.find_device(name) else return
  if @clocks.rate(device) is not none and rng.below(one_in) == 0 { _ = @clocks.pin(driver, device) }
}

fn Setup.pin_neighbors(edit self, edit rng: Rng, one_in: Int) {
  for node in copy @board.nodes {
    if node.name != @ask.name { @maybe_pin("holder", node.name, edit rng, one_in) }
  }
}

fn Setup.fail_locks(edit self, edit rng: Rng) {
  for at, node in @board.nodes {
    if node.kind is :multiplier(_) and not @board.is_locked[at] and rng.below(2) == 0 {
      @failed.push(at)
      @clocks.state.locks[Source.at(@clocks.tree.parts, at)] = :failed
    }
  }
}

fn switched_or_nested_board(edit rng: Rng) -> Board {
  if rng.below(2) == 0 { switched_board(edit rng) } else { nested_board(edit rng) }
}

test "the search finds a choice that no other beats, whenever there's one" (seed: u32) {
  var rng = random.new(seed)
  for _ in 0..80 {
    var setup = Setup(random_board(edit rng), edit rng)
    asker = copy setup.ask.name
    setup.fail_locks(edit rng)
    setup.pin_neighbors(edit rng, one_in: 4)
    setup.maybe_pin("holder", asker, edit rng, one_in: 4)
    setup.maybe_pin("asker", asker, edit rng, one_in: 3)
    for scope in Scope.all { compare_searches(setup, scope) }
  }
}

test "the search skips no settings that would let a pinned device past a switch" (seed: u32) {
  var rng = random.new(seed)
  for _ in 0..80 {
    var setup = Setup(switched_board(edit rng), edit rng, "asker")
    setup.pin_neighbors(edit rng, one_in: 2)
    setup.maybe_pin("asker", "asker", edit rng, one_in: 2)
    compare_searches(setup, :safe_settings)
  }
}

test "the search skips no settings that would let a device fall back on a spare that it had" (
  seed: u32,
) {
  var rng = random.new(seed)
  for _ in 0..40 {
    board = with_bypasses(switched_or_nested_board(edit rng), edit rng)
    first = board.nodes.first_where(node => node.kind is :device(_)) else panic("it has devices")
    var setup = Setup(board, edit rng, first.name)
    setup.pin_neighbors(edit rng, one_in: 2)
    compare_searches(setup, :safe_settings)
  }
}

test "the search skips no settings that would get a neighbor under its limit" (seed: u32) {
  var rng = random.new(seed)
  for _ in 0..40 {
    var board = switched_or_nested_board(edit rng)
    if rng.below(2) == 0 { board = with_own_parts(board, edit rng) }
    compare_searches(Setup(board, edit rng), :safe_settings)
  }
}

test "the search skips no settings that would have a shared spare slowed to a pinned rate" (
  seed: u32,
) {
  var rng = random.new(seed)
  for _ in 0..40 {
    var setup = Setup(lending_board(edit rng), edit rng, "asker")
    setup.pin_neighbors(edit rng, one_in: 2)
    compare_searches(setup, :safe_settings)
  }
}

// Which settings a search may choose: all that give the rate, those that are also within the
// device's limit, or only those that can be planned too.
type Scope = any_settings | within_limit | safe_settings

fn compare_searches(setup: Setup, scope: Scope) {
  Setup { board, clocks, ask, failed } = setup
  request = clocks.request_for(ask)
  limit = clocks.tree.devices[request.device].limit
  allowed = model.candidates(board, board.find(ask.name)).filter(candidate => {
    ask.is_met_by(candidate.rate) and match scope {
      :any_settings => true
      :within_limit => not candidate.rate.is_above(limit)
      :safe_settings => not candidate.rate.is_above(limit) and clocks.can_plan(request, candidate)
    }
  })

  choice = match scope {
    :any_settings => search.best_choice(clocks.tree, clocks.state, request, rate.max_term)
    :within_limit => search.best_choice(clocks.tree, clocks.state, request, limit)
    :safe_settings => search.best_safe_choice(clocks.tree, clocks.state, request, [])
  }

  expect (choice is none) == allowed.is_empty()
  values = (choice else return).settings.map(write => (Int(write.source), write.setting))
  chosen = allowed.first_where(candidate => candidate.values == values)
    else panic("the search chose settings that aren't allowed")

  ours = rank(board, failed, ask, chosen)
  expect allowed.all(other => not is_better(ask, rank(board, failed, ask, other), ours))
}

test "the device that's named is one whose giving way would make the difference" (seed: u32) {
  var rng = random.new(seed)
  for _ in 0..20 {
    var board = random_board(edit rng)
    for at, node in board.nodes {
      if node.kind is :device(_) and board.probe(at) is not none and rng.below(4) == 0 {
        board.pinned.push(node.name)
      }
    }

    ask = random_ask(board, edit rng)
    (clocks, request) = attach_without(board, [], ask)
    _ = clocks.writes_for(request, []) catch refusal {
      if refusal.reason != :out_of_reach { check_name(board, ask, refusal) }
    }
  }
}

fn check_name(board: Board, ask: Ask, refusal: Refusal) {
  at = board.find(ask.name)
  :device(limit) = board.nodes[at].kind else panic("only devices are asked about")
  usable = model.candidates(board, at).filter(candidate => {
    ask.is_met_by(candidate.rate) and not candidate.rate.is_above(limit)
  })

  if usable.is_empty() {
    expect refusal == Refusal { name: ask.name, reason: :too_fast }
    return
  }

  // Several devices may be in the way, so any group of them may have to give way first.
  var groups: List<List<Text>> = [[]]
  for node in board.nodes {
    if node.kind is :device(_) { groups += groups.map(group => group + [node.name]) }
  }

  ranks = usable.map(candidate => rank(board, [], ask, candidate))
  favorites = usable.filter(candidate => {
    ours = rank(board, [], ask, candidate)
    ranks.all(other => not is_better(ask, other, ours))
  })

  expect groups.any(group => {
    (before, held) = attach_without(board, group, ask)
    (after, freed) = attach_without(board, group + [refusal.name], ask)
    favorites.any(one => not before.can_plan(held, one) and after.can_plan(freed, one))
  })
}

// A driver for the board and a request to it, once some devices have been stopped and unpinned.
fn attach_without(board: Board, gone: [Text], ask: Ask) -> (Clocks, Request) {
  var rest = copy board
  for name in gone { rest.values[board.find(name)] = 0 }
  var clocks = rest.attach()
  for name in board.pinned {
    if not gone.has(name) {
      _ = clocks.pin("holder", clocks.find_device(name) else panic("it's a device"))
    }
  }

  request = clocks.request_for(ask)
  (clocks, request)
}

fn Clocks.writes_for(self, request: Request, keeps: [Keep]) -> List<Write> {
  decide.writes_for(@tree, @state, request, keeps)
}

fn Clocks.request_for(self, ask: Ask) -> Request {
  device = @find_device(ask.name) else panic("the device is on the board")
  holds = @pins_against("asker", device)
  Request { device, target: ask.target, tolerance: ask.tolerance, holds }
}

test "a request gets the best settings that the kept devices allow, or the right refusal" (
  seed: u32,
) {
  var rng = random.new(seed)
  for _ in 0..20 {
    board = board_for_keeps(edit rng)
    compare_with_random_keeps(board, random_ask(board, edit rng), edit rng)
  }
}

test "a request gets the best settings when a kept neighbor may be left on a slowed spare" (
  seed: u32,
) {
  var rng = random.new(seed)
  for _ in 0..20 {
    board = lending_board(edit rng)
    compare_with_random_keeps(board, random_ask_for(board, "asker", edit rng), edit rng)
  }
}

fn compare_with_random_keeps(take board: Board, asked: Ask, edit rng: Rng) {
  var clocks = board.attach(), kept = List<Ask>()
  for node in board.nodes {
    device = clocks.find_device(node.name) else continue
    if rng.below(10) == 0 and clocks.rate(device) is not none { _ = clocks.pin("holder", device) }
    if rng.below(3) == 0 { continue }
    ask = random_keep(board, node.name, edit rng)
    clocks.keeps.push(Keep {
      driver: "keeper",
      device,
      target: ask.target,
      tolerance: ask.tolerance,
    })

    if ask.is_met_on(board) { kept.push(ask) }
  }

  compare_with_keeps(clocks, board, kept, asked)
}

// `kept` has the standing requests that are met, in the devices' order.
fn compare_with_keeps(clocks: Clocks, board: Board, kept: [Ask], ask: Ask) {
  request = clocks.request_for(ask)
  _ = clocks.writes_for(request, []) catch usual {
    _ = clocks.writes_for(request, clocks.keeps) catch refusal {
      expect refusal == usual
      return
    }

    panic("a standing request made a refusal go away")
  }

  limit = clocks.tree.devices[request.device].limit
  safe = model.candidates(board, board.find(ask.name)).filter(candidate => {
    ask.is_met_by(candidate.rate)
      and not candidate.rate.is_above(limit)
      and clocks.can_plan(request, candidate)
  })

  suited = safe.map(candidate => clocks.count_suited(board, request, candidate, kept, ask))
  most = suited.max() else panic("it's granted with nothing kept")
  writes = clocks.writes_for(request, clocks.keeps) catch refusal {
    expect most < kept.size and refusal == Refusal { name: kept[most].name, reason: :kept }
    return
  }

  end = replayed(board, writes)
  expect kept.all(one => one.is_met_on(end))
  chosen = safe.first_where(one => one.values.all(((at, value)) => end.values[at] == value))
    else panic("the search chose settings that aren't safe")

  ours = rank(board, [], ask, chosen)
  for at, other in safe {
    expect suited[at] < kept.size or not is_better(ask, rank(board, [], ask, other), ours)
  }
}

// How many of the standing requests, from the first on, could be put right after these settings.
fn Clocks.count_suited(
  self,
  board: Board,
  request: Request,
  candidate: Candidate,
  kept: [Ask],
  ask: Ask,
) -> Int {
  var draft = Draft(@tree, @state, request)
  _ = draft.settle_route(@settings_of(candidate))

  // The stopped devices are parked as usual, or else they give way.
  var bare = copy draft
  bare.restore()
  :planned(usual) = draft.finish([]) else panic("nothing is kept")
  max(
    count_met(replayed(board, usual), kept, ask),
    count_met(replayed(board, bare.writes), kept, ask),
  )
}

fn count_met(end: Board, kept: [Ask], ask: Ask) -> Int {
  kept.find_where(one => not can_be_put_right(end, one, ask)) else kept.size
}

fn can_be_put_right(board: Board, kept: Ask, ask: Ask) -> Bool {
  if kept.name == ask.name { return kept.is_met_on(board) }
  model.own_rates(board, kept.name).any(rate => kept.is_met_by(rate))
}

fn replayed(take board: Board, writes: [Write]) -> Board {
  for write in writes { board.replay(Int(write.source), write.setting) }
  board
}
