// The slow model: what a request means, and every rate that a device could be given, found by
// listing each setting of each route.

import ./board { Board, Fraction }

pub data Ask { name: Text, target: Int, tolerance: Int }

pub fn Ask.is_met_by(self, rate: Fraction) -> Bool {
  @error(rate) * 1_000_000 <= i128(@target) * @tolerance * rate.bottom
}

// Negative if the first rate is nearer to the target, and 0 for a tie.
pub fn Ask.compare(self, first: Fraction, second: Fraction) -> Int {
  Int((@error(first) * second.bottom - @error(second) * first.bottom).sign())
}

fn Ask.error(self, rate: Fraction) -> i128 { (rate.top - i128(@target) * rate.bottom).abs() }

// A node and its value for each part on a route, from the crystal down, and the rate that they
// give.
pub data Candidate { values: List<(Int, Int)>, rate: Fraction }

pub fn candidates(board: Board, at: Int) -> List<Candidate> {
  node = board.nodes[at]
  if node.kind is :crystal(hertz) {
    return [Candidate { values: [], rate: Fraction { top: hertz, bottom: 1 } }]
  }

  if node.kind is :device(_) { return candidates(board, node.inputs[0]) }

  var all = List<Candidate>()
  for value in node.lowest..=node.highest {
    for above in candidates(board, node.inputs[if node.kind is :switch { value } else { 0 }]) {
      var rate = above.rate
      if node.kind is :divider { rate.bottom *= value }
      if node.kind is :multiplier(band) {
        rate.top *= value
        is_outside = rate.is_below(band.lowest) or rate.is_above(band.highest)
        if is_outside and not is_running_on(board, above.values + [(at, value)]) { continue }
      }

      all.push(Candidate { values: above.values + [(at, value)], rate })
    }
  }

  all
}

// Whether the board gives a working clock by these values as it is, with nothing to lock.
fn is_running_on(board: Board, values: [(Int, Int)]) -> Bool {
  values.all(((at, value)) => board.values[at] == value and board.probe(at) is not none)
}

// Whether a device has a rate within the tolerance and its limit.
pub fn Ask.is_met_on(self, board: Board) -> Bool {
  at = board.find(@name)
  board.probe(at) is some(rate) and @is_met_by(rate) and not rate.is_above(limit_of(board, at))
}

pub fn limit_of(board: Board, device: Int) -> Int {
  :device(limit) = board.nodes[device].kind else panic("only devices have limits")
  limit
}

// Every rate within its limit that a device's own parts can give it, with nothing to lock.
pub fn own_rates(board: Board, name: Str) -> List<Fraction> {
  device = board.find(name)
  rates_at(board, board.input(device), device)
    .filter(rate => not rate.is_above(limit_of(board, device)))
}

fn rates_at(board: Board, at: Int, device: Int) -> List<Fraction> {
  if not is_own(board, at, device) { return [board.probe(at) else return []] }

  node = board.nodes[at]
  if node.kind is :switch {
    return node.inputs.flat_map(input => rates_at(board, input, device))
  }

  var all = List<Fraction>()
  for rate in rates_at(board, node.inputs[0], device) {
    for value in node.lowest..=node.highest {
      all.push(Fraction { ..rate, bottom: rate.bottom * value })
    }
  }

  all
}

fn is_own(board: Board, part: Int, device: Int) -> Bool {
  for at, node in board.nodes {
    if node.kind is :device(_) and can_feed(board, part, at) != (at == device) { return false }
  }

  board.nodes[part].kind is :divider | :switch
}

fn can_feed(board: Board, part: Int, at: Int) -> Bool {
  at == part or board.nodes[at].inputs.any(input => can_feed(board, part, input))
}
