// Finds the settings that come nearest to a requested rate.

import ./rate { Rate }
import ./request { Request }
import ./route { Stage }
import ./state { State, Write }
import ./tree { Tree }

// A setting for each part on one route, from the crystal down, and the rate that they give.
internal data Choice { settings: List<Write>, rate: Rate }

// Returns none if no settings give a rate within the tolerance.
internal fn best_choice(tree: Tree, state: State, request: Request) -> Choice? {
  var search = Search { tree, state, request }
  route.each_route(tree, state, request.device, stages => search.explore(stages))
  search.best
}

type Search {
  tree: read Tree,
  state: read State,
  request: read Request,
  // The route that's being explored, and the settings that are being tried on it.
  stages: List<Stage> = [],
  settings: List<Write> = [],
  best: Choice? = none,
}

fn Search.explore(edit self, take stages: List<Stage>) {
  @settings = stages.map(stage => Write { source: stage.source, setting: stage.min_setting })
  @stages = stages
  @descend(0, Rate.whole(@tree.crystal_hertz()))
}

// Tries the settings of the stages from `position` on, given the rate that goes into that stage.
fn Search.descend(edit self, position: Int, input: Rate) {
  if position == @stages.size { return @consider(input) }

  stage = @stages[position]
  kind = @tree.parts[stage.source].kind
  for setting in stage.min_setting..=stage.max_setting {
    output = kind.output(input, setting)
    if kind is :multiplier(band) and not band.has(output) { continue }
    @settings[position].setting = setting
    @descend(position + 1, output)
  }
}

fn Search.consider(edit self, rate: Rate) {
  if not rate.is_within(@request.target, @request.tolerance) { return }
  if @best is some(best) and not rate.is_nearer(best.rate, @request.target) { return }
  @best = Choice { settings: @settings, rate }
}
