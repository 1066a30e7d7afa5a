// Frequencies as exact fractions of a hertz.

// The most that a numerator or a denominator can be. The sum of two cross products then fits in an
// i128.
internal const max_term = 1 << 62

const million = 1_000_000

// A whole frequency of up to a terahertz, which leaves room to scale it by a tolerance.
pub type Hertz = Int where 1 <= it <= 1_000_000_000_000

// A tolerance in parts per million, so 10_000 is one percent.
pub type Ppm = Int where 0 <= it <= million

pub type Term = Int where 1 <= it <= max_term

// A frequency of `numerator / denominator` hertz. Every Rate that a caller gets is in lowest terms,
// so `==` compares their values. Inside the package they aren't, since reducing is slow, and
// `equals` compares them.
pub type Rate { pub readonly numerator: Term, pub readonly denominator: Term }

pub Rate is Equal

pub Rate is Shown {
  fn text(self) -> Text {
    whole = @numerator / @denominator
    rest = @numerator % @denominator
    if rest == 0 { return "{whole.with_commas()} Hz" }
    "{whole.with_commas()} {rest}/{@denominator} Hz"
  }
}

pub fn Rate.new(numerator: Term, denominator: Term = 1) -> Rate {
  Rate { numerator, denominator }.in_lowest_terms()
}

internal fn Rate.whole(hertz: Term) -> Rate { Rate { numerator: hertz, denominator: 1 } }

internal fn Rate.in_lowest_terms(self) -> Rate {
  claim result.numerator * @denominator == @numerator * result.denominator

  common = @numerator.gcd(@denominator)
  Rate { numerator: @numerator / common, denominator: @denominator / common }
}

// Returns `self * factor / divisor`. A Tree refuses any part whose rate could overflow here.
internal fn Rate.scaled(self, factor: Term, divisor: Term) -> Rate {
  Rate { numerator: @numerator * factor, denominator: @denominator * divisor }
}

// The rate in whole hertz, rounded down.
pub fn Rate.floor(self) -> Int { @numerator / @denominator }

// The rate in whole hertz, rounded up.
pub fn Rate.ceil(self) -> Int { @numerator.ceil_div(@denominator) }

// This rate came through a divider that's set to `divisor`. Returns the least divisor that would
// bring it down to the limit, or `most` if that's less.
internal fn Rate.divisor_to_reach(self, limit: Term, divisor: Term, most: Term) -> Int {
  undivided = i128(@numerator) * divisor
  step = i128(@denominator) * limit
  Int(min((undivided + step - 1) / step, most))
}

// What this rate becomes if a divider that it came through is changed.
internal fn Rate.redivided(self, from: Term, to: Term) -> Rate {
  Rate { ..self, denominator: @denominator / from * to }
}

// How many times the other rate goes into this one.
internal fn Rate.ratio_to(self, other: Rate, rounding: Round) -> i128 {
  top = i128(@numerator) * other.denominator
  top.div_round(i128(other.numerator) * @denominator, rounding) else panic("no rate is zero")
}

// The greatest divisor that doesn't bring this rate below the aim, or `max_term` if that's less. An
// aim is usually whole, and then one short division does.
internal fn Rate.divisor_for(self, aim: Rate) -> Int {
  if aim.denominator > 1 { return Int(min(@ratio_to(aim, :floor), max_term)) }
  step = i128(@denominator) * aim.numerator
  if step > @numerator { 0 } else { @numerator / Int(step) }
}

// Of all the rates `self * factor / divisor` whose factor and divisor are within the limits,
// returns the nearest on each side of the aim. It's none if the aim is one of them, or is beyond
// them all.
internal fn Rate.bracket(self, aim: Rate, max_factor: Term, max_divisor: Term) -> (Rate, Rate)? {
  // Euclid's algorithm gives the continued fraction of `aim / self`. Its last two convergents lie
  // on either side of that, and any fraction between them has larger terms than both.
  var top = i128(aim.numerator) * @denominator, bottom = i128(@numerator) * aim.denominator
  var earlier = (0, 1), latest = (1, 0)
  while bottom > 0 {
    quotient = top / bottom
    var steps = Int(min(quotient, max_term))
    if latest.0 > 0 { steps = min(steps, (max_factor - earlier.0) / latest.0) }
    if latest.1 > 0 { steps = min(steps, (max_divisor - earlier.1) / latest.1) }
    next = (earlier.0 + steps * latest.0, earlier.1 + steps * latest.1)
    if steps < quotient {
      if min(min(latest.0, latest.1), min(next.0, next.1)) == 0 { return none }
      return (@scaled(latest.0, latest.1), @scaled(next.0, next.1))
    }

    (earlier, latest) = (latest, next)
    (top, bottom) = (bottom, top - quotient * bottom)
  }

  none
}

internal fn Rate.equals(self, other: Rate) -> Bool {
  i128(@numerator) * other.denominator == i128(other.numerator) * @denominator
}

pub fn Rate.is_below(self, other: Rate) -> Bool {
  i128(@numerator) * other.denominator < i128(other.numerator) * @denominator
}

internal fn Rate.clamp(self, slowest: Rate, fastest: Rate) -> Rate {
  if @is_below(slowest) { slowest } else if fastest.is_below(self) { fastest } else { self }
}

internal fn Rate.exceeds(self, hertz: Term) -> Bool { Rate.whole(hertz).is_below(self) }

// Whether the rate differs from the target by at most the tolerance.
pub fn Rate.is_within(self, target: Hertz, tolerance: Ppm) -> Bool {
  claim never panics
  claim result == (@gap(target) * million <= target * tolerance * @denominator)

  in_millionths = i128(@numerator) * million
  lowest = i128(target * (million - tolerance)) * @denominator
  highest = i128(target * (million + tolerance)) * @denominator
  lowest <= in_millionths <= highest
}

// Reducing a rate doesn't take it into a tolerance.
internal proof fn within_alike(reduced: Rate, exact: Rate, target: Hertz, tolerance: Ppm) {
  require reduced.numerator * exact.denominator == exact.numerator * reduced.denominator
  require reduced.is_within(target, tolerance)
  claim exact.is_within(target, tolerance)

  prove exact.gap(target) * reduced.denominator == reduced.gap(target) * exact.denominator
}

// A whole number of hertz that no rate within the tolerance is above.
internal fn top_of(target: Hertz, tolerance: Ppm) -> Int {
  (target * (million + tolerance)).ceil_div(million)
}

// The same for one that none is below.
internal fn bottom_of(target: Hertz, tolerance: Ppm) -> Int {
  target * (million - tolerance) / million
}

// A range of rates, including both ends. They're in millionths of a hertz, so that a tolerance is
// exact.
internal type Window { lowest: Int, highest: Term }

// The rates that are within both a tolerance and a limit.
internal fn Window.new(target: Hertz, tolerance: Ppm, limit: Term) -> Window {
  Window {
    lowest: target * (million - tolerance),
    highest: Int(min(i128(limit) * million, target * (million + tolerance))),
  }
}

// Every rate that a device could be asked to run at.
internal fn Window.widest() -> Window { Window { lowest: 0, highest: max_term } }

internal fn Window.bottom(self) -> Rate {
  if @lowest == 0 { return Rate { numerator: 1, denominator: max_term } }
  Rate { numerator: @lowest, denominator: million }
}

internal fn Window.top(self) -> Rate { Rate { numerator: @highest, denominator: million } }

internal fn Window.has(self, rate: Rate) -> Bool {
  i128(@lowest) * rate.denominator
    <= i128(rate.numerator) * million
    <= i128(@highest) * rate.denominator
}

// The rate in the window that's nearest to this one.
internal fn Window.nearest(self, rate: Rate) -> Rate { rate.clamp(@bottom(), @top()) }

internal fn Window.overlap(self, other: Window) -> Window {
  Window { lowest: max(@lowest, other.lowest), highest: min(@highest, other.highest) }
}

internal fn Window.span(self, other: Window) -> Window {
  Window { lowest: min(@lowest, other.lowest), highest: max(@highest, other.highest) }
}

// Scales each end by a factor and a divisor, and rounds outward. An end stops at `max_term`, which
// is above any device's limit.
internal fn Window.scaled(self, low: (Term, Term), high: (Term, Term)) -> Window {
  Window {
    lowest: Int(min(i128(@lowest) * low.0 / low.1, max_term)),
    highest: Int(min((i128(@highest) * high.0 + high.1 - 1) / high.1, max_term)),
  }
}

// Whether this rate is strictly nearer to the target than the other one is.
internal fn Rate.is_nearer(self, other: Rate, target: Hertz) -> Bool {
  claim never panics
  claim result == (@gap(target) * other.denominator < other.gap(target) * @denominator)

  // Each excess is a distance above the target, times that rate's denominator.
  mine = i128(@numerator) - i128(target) * @denominator
  theirs = i128(other.numerator) - i128(target) * other.denominator
  if mine == 0 or theirs == 0 { return theirs != 0 }
  if mine < 0 and theirs < 0 { return other.is_below(self) }

  // A rate far below the target can overflow its product. The other rate is then at or above the
  // target, so its product is small.
  my_distance = mine.abs().checked_mul(other.denominator) else return false
  their_distance = theirs.abs().checked_mul(@denominator) else return true
  my_distance < their_distance
}

// The distance from the target in hertz, times the denominator.
spec fn Rate.gap(self, target: Int) -> Int {
  max(@numerator - target * @denominator, target * @denominator - @numerator)
}
