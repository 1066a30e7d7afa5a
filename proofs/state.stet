// Lemmas about the clocks of a State.

part of state

// Opening a gate, closing one or gaining a lock leaves every working clock as it was.
internal proof fn clocks_carry_over(tree: Tree, before: State, after: State) {
  require preserves_settings_and_locks(before, after)
  claim every source: Source { carries_over(tree, before, after, source) } by {
    clock_carries_over(tree, before, after, source)
  }
}

proof fn clock_carries_over(tree: Tree, before: State, after: State, source: Source) {
  require preserves_settings_and_locks(before, after)
  decreases Int(source)
  claim carries_over(tree, before, after, source)

  if feeder(tree, before.settings.items, Int(source)) is some(input) {
    clock_carries_over(tree, before, after, input)
  }
}

internal spec fn preserves_settings_and_locks(before: State, after: State) -> Bool {
  before.settings.items == after.settings.items and every at, lock in before.locks.items {
    if lock == :locked { after.locks.items.get(at) == :locked }
  }
}

internal spec fn carries_over(tree: Tree, before: State, after: State, source: Source) -> Bool {
  (after.is_working(tree, source) or not before.is_working(tree, source))
    and after.numerator(tree, source) == before.numerator(tree, source)
    and after.denominator(tree, source) == before.denominator(tree, source)
}
