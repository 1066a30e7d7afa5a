// Random things to ask of a chip.

import random { Rng }
import ./board { Board }
import ./model { Ask }

pub fn random_device(board: Board, edit rng: Rng) -> Text {
  devices = board.nodes.filter(node => node.kind is :device(_))
  devices[rng.below(devices.size)].name
}

// Most requests are near a rate that some settings give.
pub fn random_ask(board: Board, edit rng: Rng) -> Ask {
  random_ask_for(board, random_device(board, edit rng), edit rng)
}

pub fn random_ask_for(board: Board, name: Str, edit rng: Rng) -> Ask {
  all = model.candidates(board, board.find(name))
  near = rng.choice(all).map(one => one.rate.top.ceil_div(one.rate.bottom)) else 1
  tolerances = [0, 0, 20_000, 125_000, 500_000, 1_000_000]
  Ask { name, target: near + rng.below(2) * rng.below(4), tolerance: tolerances[rng.below(6)] }
}

// A limit to ask for. Most are at or next to the device's rate or its rated limit.
pub fn random_limit(board: Board, name: Str, rated: Int, edit rng: Rng) -> Int {
  present = board.rate(name)?.ceil() else rated
  near = [present, present, rated, rng.between(1, rated)][rng.below(4)]
  max(near + rng.between(-1, 1), 1)
}

// A request to keep. Most are met by the rate that the device has.
pub fn random_keep(board: Board, name: Str, edit rng: Rng) -> Ask {
  present = board.rate(name) else return random_ask_for(board, name, edit rng)
  if rng.below(4) == 0 { return random_ask_for(board, name, edit rng) }
  tolerances = [0, 50_000, 125_000, 250_000, 500_000, 1_000_000]
  Ask { name, target: present.ceil() + rng.below(3) / 2, tolerance: tolerances[rng.below(6)] }
}
