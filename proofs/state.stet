// Lemmas about the clocks of a State.

part of state

// Opening a gate, closing one or gaining a lock leaves every working clock as it was.
internal proof fn clocks_carry_over(tree: Tree, before: State, after: State) {
  require keeps_settings_and_locks(before, after)
  claim every source: Source { carries_over(tree, before, after, source) } by {
    clock_carries_over(tree, before, after, source)
  }
}

proof fn clock_carries_over(tree: Tree, before: State, after: State, source: Source) {
  require keeps_settings_and_locks(before, after)
  decreases Int(source)
  claim carries_over(tree, before, after, source)

  if feeder(tree, before.settings.items, Int(source)) is some(input) {
    clock_carries_over(tree, before, after, input)
  }
}

internal spec fn keeps_settings_and_locks(before: State, after: State) -> Bool {
  before.settings.items == after.settings.items and every at, lock in before.locks.items {
    if lock == :locked { after.locks.items.get(at) == :locked }
  }
}

internal spec fn carries_over(tree: Tree, before: State, after: State, source: Source) -> Bool {
  (after.is_working(tree, source) or not before.is_working(tree, source))
    and after.numerator(tree, source) == before.numerator(tree, source)
    and after.denominator(tree, source) == before.denominator(tree, source)
}

// A clock depends on the tree's parts alone.
internal proof fn limits_change_no_clock(before: Tree, after: Tree, state: State) {
  require identical(before.parts, after.parts)
  claim every source: Source { state.has_same_clock(before, after, source) } by {
    clock_is_same(before, after, state, source)
  }
}

proof fn clock_is_same(before: Tree, after: Tree, state: State, source: Source) {
  require identical(before.parts, after.parts)
  decreases Int(source)
  claim state.has_same_clock(before, after, source)

  if feeder(before, state.settings.items, Int(source)) is some(input) {
    clock_is_same(before, after, state, input)
  }
}

internal spec fn State.has_same_clock(self, before: Tree, after: Tree, source: Source) -> Bool {
  @is_working(after, source) == @is_working(before, source)
    and @numerator(after, source) == @numerator(before, source)
    and @denominator(after, source) == @denominator(before, source)
}
