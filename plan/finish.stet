// Completes a plan whose route is settled, and decides between stopped and kept devices where it
// can't suit both. There are two orders, and the first that leaves every kept device met is used.
//
// 1. Stopped devices first. They're sheltered, and the kept ones are mended from where that ends.
// 2. Kept devices first. They're mended, and the shelter has to work around them.

part of plan

// A whole plan, or the position of the first standing request that it would take from met to unmet.
internal type Ending = planned(List<Write>) | loses(Int)

internal fn Draft.finish(edit self, keeps: [Keep]) -> Ending {
  route = Leg { writes: @writes, serves: [@request.device] }
  @restore()
  writes = @with_shelter(route, serves: [])
  if keeps.is_empty() { return :planned(writes) }

  stopped_first = @mended(writes, keeps)
  lost = stopped_first.first_lost(keeps) else return :planned(stopped_first.writes)

  // The other order is no help, unless the shelter added something.
  if writes == @writes { return :loses(lost) }

  // A request only counts as lost once neither order suits it along with all the earlier ones.
  ending = @finish_kept_first(route, keeps)
  if ending is :loses(at) { :loses(max(lost, at)) } else { ending }
}

fn Draft.finish_kept_first(self, route: Leg, keeps: [Keep]) -> Ending {
  kept_first = @mended(@writes, keeps)
  if kept_first.first_lost(keeps) is some(at) { return :loses(at) }

  // The shelter leaves the devices that were met where the mending put them. It may move the other
  // kept devices, so those are mended again.
  met = keeps.filter(keep => keep.is_met(@tree, @start)).map(keep => keep.device)
  :planned(@mended(kept_first.with_shelter(route, serves: met), keeps).writes)
}

// This draft's writes, which begin with the route's, with the stopped devices sheltered. `serves`
// lists the devices that have to end up just where the draft has them, even if they're stopped.
fn Draft.with_shelter(self, route: Leg, serves: [Device]) -> List<Write> {
  rest = Leg { writes: @writes[route.writes.size..], serves }
  sheltered(@tree, @start, @request, [route, rest])
}

fn Draft.first_lost(self, keeps: [Keep]) -> Int? {
  keeps.find_where(keep => keep.is_met(@tree, @start) and not keep.is_met(@tree, @state))
}
