// An exact chance. Counts of a few dozen seedlings already outgrow an Int, so these use big
// numbers.
import big { Nat }

pub type Chance { pub readonly part: Nat, pub readonly whole: Nat }
  claim @part.value() <= @whole.value() and @whole.value() > 0

pub fn Chance.new(take part: Nat, take whole: Nat) -> Chance {
  require part.compare(whole) <= 0, not whole.is_zero()
  claim result.part == part and result.whole == whole

  Chance { part, whole }
}

pub fn nat(number: Size) -> Nat {
  claim result.value() == number

  Nat.from_u64(u64(number))
}

// Whether it's exactly `part` out of `whole`, in whatever terms.
pub spec fn Chance.is_ratio(self, part: Int, whole: Int) -> Bool {
  opaque

  whole > 0 and @part.value() * whole == part * @whole.value()
}

pub spec fn Chance.reaches(self, percent: Int) -> Bool {
  opaque

  100 * @part.value() >= percent * @whole.value()
}

pub spec fn Chance.exceeds(self, other: Chance) -> Bool {
  opaque

  @part.value() * other.whole.value() > other.part.value() * @whole.value()
}

// How many whole thousandths it comes to.
pub spec fn Chance.thousandths(self) -> Int {
  opaque

  claim result * @whole.value() <= 1000 * @part.value() < (result + 1) * @whole.value()
  claim every percent: Int { @reaches(percent) == (result >= 10 * percent) }

  1000 * @part.value() / @whole.value()
}

pub fn Chance.is_impossible(self) -> Bool { @part.is_zero() }

pub fn Chance.is_certain(self) -> Bool { @part.compare(@whole) == 0 }

pub fn Chance.is_at_least(self, percent: Size) -> Bool {
  claim result == @reaches(percent)

  @part.mul(nat(100)).compare(@whole.mul(nat(percent))) >= 0
}

pub fn Chance.is_above(self, other: Chance) -> Bool {
  claim result == @exceeds(other)

  @part.mul(other.whole).compare(other.part.mul(@whole)) > 0
}

// The chance that it doesn't happen.
pub fn Chance.opposite(self) -> Chance {
  claim result.part.value() == @whole.value() - @part.value() and result.whole == @whole

  Chance(@whole.checked_sub(@part) else panic("a chance is never over one"), @whole)
}

// The chance that both happen, if they're independent.
pub fn Chance.times(self, other: Chance) -> Chance {
  claim result.part.value() == @part.value() * other.part.value()
  claim result.whole.value() == @whole.value() * other.whole.value()

  Chance(@part.mul(other.part), @whole.mul(other.whole))
}

// The same chance in its lowest terms.
pub fn Chance.reduced(self) -> Chance {
  claim result.part.value() * @whole.value() == @part.value() * result.whole.value()

  common = @part.gcd(@whole)
  Chance(divide_exactly(@part, common), divide_exactly(@whole, common))
}

// Euclid's method takes fewer steps than this for any fraction whose lowest terms are below 2^40.
const few_steps = 60

// The same as `reduced` if the lowest terms are short enough to read. Otherwise it may be left as
// it is, since reducing a fraction with thousands of digits is slow.
pub fn Chance.reduced_if_short(self) -> Chance {
  claim result.part.value() * @whole.value() == @part.value() * result.whole.value()

  var common = @whole, rest = @part
  for _ in 0..few_steps {
    division = common.div_rem(rest)
      else return Chance(divide_exactly(@part, common), divide_exactly(@whole, common))

    (common, rest) = (rest, division.remainder)
  }

  self
}

fn divide_exactly(number: Nat, divisor: Nat) -> Nat {
  claim result.value() * divisor.value() == number.value()

  division = number.div_rem(divisor) else panic("the divisor is zero")
  if not division.remainder.is_zero() { panic("the divisor leaves a remainder") }
  division.quotient
}

// The chance in tenths of a percent, rounded down so that it never promises too much.
pub fn Chance.per_mille(self) -> Int {
  claim result * @whole.value() <= 1000 * @part.value() < (result + 1) * @whole.value()
  claim result == @thousandths()

  division = @part.mul(nat(1000)).div_rem(@whole) else panic("a chance's whole is never zero")
  Int(division.quotient.to_u64() else panic("a chance is never over one"))
}

// Rounding must not turn "unlikely" into "impossible", or "likely" into "certain".
pub fn Chance.percent_text(self) -> Text {
  claim (result == "0%") == (@part.value() == 0)
  claim (result == "100%") == (@part.value() == @whole.value())

  if @is_impossible() { return "0%" }
  if @is_certain() { return "100%" }
  per_mille = @per_mille()
  if per_mille == 0 { return "<0.1%" }
  "{per_mille / 10}.{per_mille % 10}%"
}

// The fraction as it's held, which may not be in its lowest terms.
pub fn Chance.fraction_text(self) -> Text {
  if @is_impossible() { return "0" }
  if @is_certain() { return "1" }
  "{@part}/{@whole}"
}

// For drawings, where a rounded answer will do.
pub fn Chance.to_float(self) -> F64 { ratio(@part, @whole) }

pub fn ratio(part: Nat, whole: Nat) -> F64 {
  part.to_integer().divide_to_float(whole.to_integer()) else panic("the whole is zero")
}

pub proof fn chances_are_in_order(low: Chance, middle: Chance, high: Chance) {
  require not low.exceeds(middle)

  claim low.thousandths() <= middle.thousandths()
  claim if high.exceeds(middle) { high.exceeds(low) }
}
