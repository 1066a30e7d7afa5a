// Puts kept devices right at the end of a plan, by their own parts. Those feed no other device, so
// what's done for one makes no difference to any other.

part of plan

// A new draft of the same request, with a plan's writes and then those that put its kept neighbors
// right.
fn Draft.mended(self, plan: [Write], keeps: [Keep]) -> Draft {
  // The asker has to get the rate that was picked for it, and a pin holds on a kept device too.
  neighbors =
    keeps.filter(keep => keep.device != @request.device and @request.holds[keep.device] == :nothing)

  var draft = Draft(@tree, @start, @request), is_disturbed = List.filled(neighbors.size, false)
  for write in plan {
    draft.record(write)
    for at, keep in neighbors {
      is_disturbed[at] = is_disturbed[at] or draft.has_changed(keep.device)
    }
  }

  for at, keep in neighbors {
    if is_disturbed[at] or not keep.is_met(@tree, draft.state) {
      draft.put_right(keep, is_disturbed[at])
    }
  }

  draft
}

fn Draft.has_changed(self, device: Device) -> Bool {
  input = @tree.devices[device].input
  (before, now) = (@start.rate(@tree, input), @state.rate(@tree, input))
  before != now and not safety.is_same(before, now)
}

// Brings a device as near to its target as it can go. One that the request hasn't disturbed is only
// moved if that meets it.
fn Draft.put_right(edit self, keep: Keep, is_disturbed: Bool) {
  for better in tuning.improvements(@tree, @state, keep) {
    var trial = copy self
    if not trial.retune(keep.device, better) { continue }
    if is_disturbed or keep.is_met(@tree, trial.state) { @adopt(trial) }
    return
  }
}

// Gives a device's own parts their settings, and says whether that could safely be done.
fn Draft.retune(edit self, device: Device, wanted: Tuning) -> Bool {
  // Between two safe rates, one of the writes that are left either slows the device or is as safe
  // as the end, so they can be made as they become safe.
  for _ in wanted.settings {
    next = wanted.settings.first_where(write => {
      not @state.has(@tree, write) and @obstacle(write) is none
    })

    @record(next else break)
  }

  // The exception is a part that feeds the multiplier that the device is on, which calls for
  // parking.
  for source: Source, part in @tree.parts { @is_reserved[source] = not part.is_own(device) }
  @settle_route(wanted.settings) is none
    and safety.is_same(@state.rate(@tree, @tree.devices[device].input), wanted.rate)
}
