// Compares the search with a plain version, which ranks every setting of every route.

import random
import ./search { Scope }
import ./tests/board { Board, Fraction }
import ./tests/model { Ask, Candidate }

data Rank { retries: Int, neighbors: Int, rate: Fraction, relocks: Int }

fn rank(board: Board, failed: [Int], ask: Ask, candidate: Candidate) -> Rank {
  written = candidate.values.filter(((at, value)) => {
    board.values[at] != value
      or (board.nodes[at].kind is :multiplier(_) and not board.is_locked[at])
  })

  disturbed = range_of(board).filter(at => written.any(write => board.is_fed_by(at, write.0)))
  Rank {
    retries: candidate.values.count(((at, _)) => failed.has(at)),
    neighbors: disturbed.count(at => {
      board.nodes[at].kind is :device(_) and board.values[at] == 1 and at != board.find(ask.name)
    }),
    rate: candidate.rate,
    relocks: candidate.values.count(((at, _)) => {
      board.nodes[at].kind is :multiplier(_) and disturbed.has(at)
    }),
  }
}

fn range_of(board: Board) -> List<Int> { List.filled_by(board.nodes.size, at => at) }

fn is_better(ask: Ask, first: Rank, second: Rank) -> Bool {
  (first.retries, first.neighbors, ask.compare(first.rate, second.rate), first.relocks)
    < (second.retries, second.neighbors, 0, second.relocks)
}

// A random board has its parts before its devices, so a part's position is the same in the tree.
fn Clocks.can_plan(self, request: Request, candidate: Candidate) -> Bool {
  settings =
    candidate.values.map(((at, setting)) => Write { source: Source.at(@tree.parts, at), setting })
  var draft = Draft(@tree, @state, request)
  draft.settle_route(settings) is none
}

test "the search finds a choice that no other beats, whenever there's one" (seed: u32) {
  var rng = random.new(seed)
  for _ in 0..40 {
    var board = model.random_board(edit rng), clocks = board.attach(), failed = List<Int>()
    for at, node in board.nodes {
      if node.kind is :multiplier(_) and not board.is_locked[at] and rng.below(2) == 0 {
        failed.push(at)
        clocks.state.locks[Source.at(clocks.tree.parts, at)] = :failed
      }

      if clocks.find_device(node.name) is some(device) and rng.below(4) == 0 {
        if clocks.rate(device) is not none { _ = clocks.pin("holder", device) }
      }
    }

    ask = model.random_ask(board, edit rng)
    for scope in Scope.all { compare_searches(clocks, board, failed, ask, scope) }
  }
}

fn compare_searches(clocks: Clocks, board: Board, failed: [Int], ask: Ask, scope: Scope) {
  device = clocks.find_device(ask.name) else panic("the device is on the board")
  is_pinned = clocks.pins_against("asker", device)
  request = Request { device, target: ask.target, tolerance: ask.tolerance, is_pinned }
  allowed = model.candidates(board, board.find(ask.name)).filter(candidate => {
    ask.is_met_by(candidate.rate)
      and (scope == :any_settings or clocks.can_plan(request, candidate))
  })

  choice = search.best_choice(clocks.tree, clocks.state, request, scope)
  expect (choice is none) == allowed.is_empty()
  values = (choice else return).settings.map(write => (Int(write.source), write.setting))
  chosen = allowed.first_where(candidate => candidate.values == values)
    else panic("the search chose settings that aren't allowed")

  ours = rank(board, failed, ask, chosen)
  expect allowed.all(other => not is_better(ask, rank(board, failed, ask, other), ours))
}
