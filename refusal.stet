// Why a request wasn't met.

import ./tree { Device, Tree }

pub table Reason | explanation: Str {
  too_fast       | "would be clocked above its limit"
  pinned         | "has a pinned rate"
  no_source      | "would be left without a working source"
  out_of_reach   | "has no settings that give a rate within the tolerance"
  no_lock        | "failed to lock"
  bad_setting    | "has a register that holds a value outside its range"
  kept           | "has a kept rate"
}

// The name is that of the device that prevented the request, or else of the part that's at fault.
pub data Refusal { name: Text, reason: Reason }

internal fn about(tree: Tree, device: Device, reason: Reason) -> Refusal {
  Refusal { name: tree.devices[device].name, reason }
}

pub Refusal is Shown {
  fn text(self) -> Text { "{@name} {@reason.explanation}" }
}
