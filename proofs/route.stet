// Why `each_route` comes to an end: a bound on the routes that it has yet to visit.

part of route

// No part among the first `count` has more routes than this.
spec fn max_routes(tree: Tree, count: Int) -> Int {
  claim result >= 1

  if count <= 0 { 1 } else { max_routes(tree, count - 1) * choices(tree, count - 1) }
}

spec fn choices(tree: Tree, at: Int) -> Int {
  part = tree.parts.get(at) else return 1
  if part.kind is :switch { max(part.inputs.size, 1) } else { 1 }
}

proof fn routes_grow(tree: Tree, fewer: Int, more: Int) {
  require 0 <= fewer <= more
  claim max_routes(tree, fewer) <= max_routes(tree, more)

  if fewer < more { routes_grow(tree, fewer, more - 1) }
}

spec fn routes_from(tree: Tree, next: Source?) -> Int {
  if next is some(source) { max_routes(tree, Int(source) + 1) } else { 0 }
}

spec fn routes_left(tree: Tree, state: State, path: [Write]) -> Int {
  claim result >= 0

  path.sum(step => routes_off(tree, state, step))
}

// The routes by the inputs that a step hasn't tried. It goes round them, from the one in use.
spec fn routes_off(tree: Tree, state: State, step: Write) -> Int {
  claim result >= 0

  count = choices(tree, Int(step.source))
  ahead = (state.settings.get(step.source) else 0) - step.setting - 1
  untried = if ahead < 0 { ahead + count } else { ahead }
  if count == 1 or untried < 0 { 0 } else { untried * max_routes(tree, Int(step.source)) }
}

// Whether going round a switch's inputs comes back to the one in use.
spec fn can_turn(tree: Tree, state: State, step: Write) -> Bool {
  part = tree.parts.get(Int(step.source)) else return false
  in_use = state.settings.get(step.source) else return false
  part.kind is not :switch
    or (0 <= in_use < part.inputs.size and 0 <= step.setting < part.inputs.size)
}
