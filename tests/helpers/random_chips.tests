// Small random chips, in shapes that bring out different parts of the driver.

import random { Rng }
import ./board { Board }
import ./model

// A small chip that breaks no rule. Its numbers are small too, so that rates often tie, or land
// exactly on a limit.
pub fn random_board(edit rng: Rng) -> Board {
  if rng.below(2) == 0 { tangled_board(edit rng) } else { crowded_board(edit rng) }
}

// Any parts, wired in any way.
fn tangled_board(edit rng: Rng) -> Board {
  var board = Board(rng.between(1, 4) * 12)
  for n in 0..rng.between(2, 9) { add_random_part(edit board, edit rng, "part {n}") }
  parts = board.nodes.size
  for n in 0..rng.between(1, 4) {
    at = late_position(edit rng, parts)
    present = board.probe(at).map(rate => rate.top.ceil_div(rate.bottom))
    limit = (present else 20) + rng.below(2) * rng.below(100)
    is_running = present is not none and rng.below(5) > 0
    board.device("device {n}", copy board.nodes[at].name, limit, is_running)
  }

  board
}

// Branches that share their switches and their spares, so that most requests have to park some.
pub fn crowded_board(edit rng: Rng) -> Board {
  var board = Board(24), ends: List<Text> = ["bus", "spare"]
  board.multiplier("pll", "crystal", (1, 6), (24, 144), rng.between(1, 6))
  board.divider("bus", "pll", (1, 6), rng.between(1, 6))
  board.multiplier("spare pll", "crystal", (2, 4), (48, 96), rng.between(2, 4))
  spare_inputs: List<Str> = ["crystal", "spare pll", "spare pll", "pll"]
  board.divider("spare", spare_inputs[rng.below(4)], (1, 6), rng.between(1, 2))
  for n in 0..rng.between(1, 2) {
    inputs: List<Str> = [["bus", "pll"][rng.below(2)], ["spare", "crystal"][rng.below(3) / 2]]
    board.switch("switch {n}", inputs, set_to: 0)
    ends.extend(["switch {n}", "switch {n}"])
  }

  for n in 0..rng.between(0, 2) {
    board.divider("divider {n}", ends[rng.below(ends.size)], (1, 4), rng.between(1, 4))
    ends.push("divider {n}")
  }

  for n in 0..rng.between(3, 4) {
    from = ends[rng.below(ends.size)]
    present = board.rate(from) else panic("every multiplier is locked")
    limit = present.ceil() + rng.below(2) * rng.below(40)
    board.device("device {n}", from, limit, is_running: rng.below(6) > 0)
  }

  board
}

// A route with switches that have to move, and neighbors behind them whose spares come from any
// part. The ratios are so few that a spare is often exact, or becomes so when it's slowed.
pub fn switched_board(edit rng: Rng) -> Board {
  var board = Board(24), names: List<Text> = ["crystal"], ends = List<Text>()
  for n in 0..rng.between(2, 5) {
    (name, from) = ("stage {n}", copy names[n])
    match rng.below(5) {
      0 => board.multiplier(name, from, (1, 3), (1, 200), rng.between(1, 2))
      1..=2 => board.divider(name, from, (1, 4), rng.between(1, 2))
      else => {
        board.switch(name, [names[rng.below(n + 1) * rng.below(2)], from], set_to: 0)
        ends.push(name)
      }
    }

    names.push(name)
  }

  last_stage = copy names[names.size - 1]
  ends.push(last_stage)
  for n in 0..rng.between(2, 6) {
    (name, spare) = ("part {n}", copy names[late_position(edit rng, names.size)])
    end = copy ends[rng.below(ends.size)]
    match rng.below(8) {
      0 => board.multiplier(
        name,
        names[rng.below(names.size)],
        (1, 2),
        (1, 1000),
        rng.between(1, 2),
      )
      1..=3 => board.divider(name, names[rng.below(names.size)], (1, 4), rng.between(1, 2))
      else => board.switch(name, [end, spare], set_to: 0)
    }

    names.push(name)
    if board.nodes[board.nodes.size - 1].kind is :switch or rng.below(4) == 0 { ends.push(name) }
  }

  board.device("asker", last_stage, 1000, is_running: rng.below(2) == 0)
  for n in 0..rng.between(1, 3) {
    from = ends[late_position(edit rng, ends.size)]
    present = board.rate(from) else panic("every multiplier is locked")
    board.device("device {n}", from, present.ceil() + rng.below(3) / 2 * 30, rng.below(4) > 0)
  }

  board
}

// Switches and multipliers in a row, so that parking one device often takes another's clock away.
pub fn nested_board(edit rng: Rng) -> Board {
  var board = Board(24), names: List<Text> = ["crystal"]
  for n in 0..rng.between(4, 10) {
    (name, from) = ("part {n}", copy names[late_position(edit rng, names.size)])
    highest = rng.between(1, 4)
    match if n == 0 { 0 } else { rng.below(6) } {
      0 => board.multiplier(name, from, (1, highest), (1, 1000), rng.between(1, highest))
      1..=2 => board.divider(name, from, (1, highest), rng.between(1, highest))
      else => {
        spare = names[rng.below(names.size) * min(rng.below(3), 1)]
        first = rng.below(2)
        board.switch(name, if first == 0 { [from, spare] } else { [spare, from] }, set_to: first)
      }
    }

    names.push(name)
  }

  for n in 0..rng.between(2, 4) {
    from = names[late_position(edit rng, names.size)]
    present = board.rate(from) else panic("every multiplier is locked")
    board.device("device {n}", from, present.ceil() + rng.below(2) * rng.below(200))
  }

  board
}

// Devices that are switched between a bus and spares that others share. The spares are often too
// fast, so they're slowed, and may stay so.
pub fn lending_board(edit rng: Rng) -> Board {
  var board = Board(24), spares: List<Text> = ["spare"], ends: List<Text> = ["bus", "spare"]
  board.multiplier("pll", "crystal", (1, 3), (1, 200), rng.between(1, 2))
  board.switch("bus switch", ["crystal", "pll"], set_to: rng.below(2))
  board.divider("bus", "bus switch", (1, 6), rng.between(1, 6))
  board.divider("last", "bus", (1, rng.between(1, 3)), set_to: 1)
  board.multiplier("spare pll", "crystal", (1, 3), (1, 200), rng.between(1, 3))
  board.divider("spare", "spare pll", (1, 8), rng.between(1, 2))
  for n in 0..rng.between(2, 5) {
    name = "part {n}"
    (end, spare) = (copy ends[rng.below(ends.size)], copy spares[rng.below(spares.size)])
    match rng.below(8) {
      0 => {
        board.divider(name, spare, (1, 3), rng.between(1, 2))
        spares.push(name)
      }
      1 => board.divider(name, end, (1, 2), rng.between(1, 2))
      2 => board.switch(name, [end, spare], set_to: 0)
      else => board.switch(name, [["bus", "bus", "pll"][rng.below(3)], spare], set_to: 0)
    }

    ends.push(name)
  }

  count = rng.between(3, 4)
  asker = rng.below(count)
  for n in 0..count {
    from: Str = if n == asker { "last" } else { ends[rng.below(ends.size)] }
    present = board.rate(from) else panic("every multiplier is locked")
    name: Text = if n == asker { "asker" } else { "device {n}" }
    limit = present.ceil() + if n == asker { 40 } else { rng.below(2) * rng.below(8) }
    board.device(name, from, limit, is_running: rng.below(4) > 0)
  }

  board
}

// Favors the latest parts, which makes the tree deep.
pub fn late_position(edit rng: Rng, parts: Int) -> Int { max(rng.below(parts), rng.below(parts)) }

fn add_random_part(edit board: Board, edit rng: Rng, name: Str) {
  names = board.nodes.map(node => copy node.name)
  from = names[late_position(edit rng, names.size)]
  lowest = rng.between(1, 2)
  highest = lowest + rng.below(5)
  value = rng.between(lowest, highest)
  match rng.below(8) {
    0..=1 => {
      floor = rng.between(1, 30)
      board.multiplier(name, from, (lowest, highest), (floor, floor + rng.below(200)), value)
      at = board.nodes.size - 1

      // A boot loader may have got one to lock outside its band.
      could_lock =
        board.can_lock(at) or (board.probe(board.input(at)) is not none and rng.below(3) == 0)
      board.is_locked[at] = could_lock and rng.below(8) > 0
    }
    2..=4 => board.divider(name, from, (lowest, highest), value)
    else => {
      var inputs: List<Str> = [from]
      for _ in 0..rng.between(1, 2) { inputs.push(names[rng.below(names.size)]) }
      board.switch(name, inputs, rng.below(inputs.size))
    }
  }
}

// The same chip, with a switch or dividers of its own in front of some of its devices.
pub fn with_own_parts(board: Board, edit rng: Rng) -> Board {
  var larger = without_devices(board)
  parts = larger.nodes.size
  var inputs = List<Text>()
  for node in board.nodes[parts..] {
    var from = copy board.nodes[node.inputs[0]].name
    for n in 0..rng.below(4) {
      name = "{node.name} part {n}"
      if rng.below(2) == 0 {
        larger.divider(name, from, (1, rng.between(2, 4)), rng.between(1, 2))
      } else {
        larger.switch(name, [from, board.nodes[rng.below(parts)].name], set_to: 0)
      }

      from = name
    }

    inputs.push(from)
  }

  for n, node in board.nodes[parts..] {
    larger.device(
      node.name,
      inputs[n],
      model.limit_of(board, parts + n),
      board.values[parts + n] == 1,
    )
  }

  larger
}

// Each device but the first gets a bypass to the crystal, and then a switch to any other part.
pub fn with_bypasses(board: Board, edit rng: Rng) -> Board {
  var larger = without_devices(board)
  parts = larger.nodes.size
  for node in board.nodes[parts + 1..] {
    bypass = "{node.name} bypass"
    larger.switch(bypass, ["crystal", board.nodes[node.inputs[0]].name], set_to: 1)
    larger.switch("{node.name} switch", [bypass, board.nodes[rng.below(parts)].name], set_to: 0)
  }

  for n, node in board.nodes[parts..] {
    from = if n == 0 { copy board.nodes[node.inputs[0]].name } else { "{node.name} switch" }
    larger.device(node.name, from, max(model.limit_of(board, parts + n), 24))
  }

  larger
}

fn without_devices(take board: Board) -> Board {
  parts = board.nodes.count(node => node.kind is not :device(_))
  board.nodes.truncate(parts)
  board.values.truncate(parts)
  board.is_locked.truncate(parts)
  board
}

pub fn board_for_keeps(edit rng: Rng) -> Board {
  board = if rng.below(4) == 0 { switched_board(edit rng) } else { random_board(edit rng) }
  if rng.below(3) == 0 { board } else { with_own_parts(board, edit rng) }
}
