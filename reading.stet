// Reads what a chip's registers hold, when a driver takes it over.

part of clocktree

fn read_state(tree: Tree) -> State {
  claim if succeeds { result.fits(tree) }
  claim if succeeds { was_read(tree, result) }

  var settings = SideTable<Source, Int>.filled(tree.parts, 0)
  var locks = SideTable<Source, Lock>.filled(tree.parts, :unlocked)
  for source: Source, part in tree.parts {
    register = part.register else continue
    settings[source] = Chip.read(register)
    if part.kind is :multiplier(_) {
      // One that's off may hold anything, since it's written before it's used.
      if not Chip.wait_for_lock(register) { continue }
      locks[source] = :locked
    }

    if not part.min_setting <= settings[source] <= part.max_setting {
      fail Refusal { name: part.name, reason: :bad_setting }
    }
  }

  is_running = SideTable<Device, Bool>.filled_by(tree.devices, info => Chip.read(info.gate) != 0)
  State { settings, locks, is_running }
}

// Whether each setting, lock and gate is what the chip answered for that very register.
spec fn was_read(tree: Tree, state: State) -> Bool {
  (every at, part in tree.parts {
    was_part_read(part, state.settings.items.get(at), state.locks.items.get(at))
  })
    and every at, info in tree.devices {
      any Chip.read(register) returned value {
        register == info.gate and state.is_running.items.get(at) == (value != 0)
      }
    }
}

spec fn was_part_read(part: Part, setting: Int?, lock: Lock?) -> Bool {
  if part.register is some(own) {
    (any Chip.read(register) returned value { register == own and setting == Int(value) })
      and (part.kind is not :multiplier(_)
        or any Chip.wait_for_lock(register) returned has_locked {
          register == own and has_locked == (lock == :locked)
        })
  } else {
    true
  }
}
