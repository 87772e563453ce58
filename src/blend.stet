// The exact mix of vintages in one tier.
import big { Nat }
import ./fraction { Fraction, natural, quotient }

pub type Percent = Decimal(2)

// Of every `whole` parts of the wine, `parts[age]` are that many years old.
pub type Blend { pub readonly parts: List<Nat>, pub readonly whole: Nat }
  // The vintages' fractions sum to exactly one.
  claim @whole.value() > 0 and parts_under(@parts, @parts.size) == @whole.value()

// How many of the parts are younger than `age`.
pub spec fn parts_under(parts: [Nat], age: Int) -> Int {
  require age <= parts.size

  if age <= 0 { 0 } else { parts_under(parts, age - 1) + parts[age - 1].value() }
}

// The ages of those parts, added up.
pub spec fn years_under(parts: [Nat], age: Int) -> Int {
  require age <= parts.size

  if age <= 0 {
    0
  } else {
    years_under(parts, age - 1) + (age - 1) * parts[age - 1].value()
  }
}

// The average age, times `whole`.
pub spec fn Blend.total_age(self) -> Int { years_under(@parts, @parts.size) }

// Returns none unless the parts add up to the whole.
pub fn Blend.of(take parts: List<Nat>, take whole: Nat) -> Blend? {
  claim (result is not none)
    == (0 < whole.value() and whole.value() == parts_under(parts, parts.size))
  claim if result is some(blend) { blend.parts == parts and blend.whole == whole }

  var total = Nat.zero()
  for age, part in parts {
    invariant total.value() == parts_under(parts, age)

    total = total.add(part)
  }

  if whole.is_zero() or total.compare(whole) != 0 { return none }
  Blend { parts, whole }
}

// Wine of age 0, counted in the same parts as this blend, so that the two can be mixed.
pub fn Blend.new_wine(self) -> Blend {
  claim result.whole == @whole and result.parts.size == @parts.size
  claim every age, part in result.parts {
    part.value() == if age == 0 { @whole.value() } else { 0 }
  }

  claim result.total_age() == 0

  var parts = List.filled(@parts.size, Nat.zero())
  parts[0] = @whole
  Blend { parts, whole: @whole }
}

// Mixes `kept` measures of this blend with `added` measures of the other.
pub fn Blend.mixed(self, kept: Nat, other: Blend, added: Nat) -> Blend {
  proved require other.whole.value() == @whole.value() and other.parts.size == @parts.size
  proved require kept.value() + added.value() > 0
  claim result.whole.value() == (kept.value() + added.value()) * @whole.value()
  claim is_mix(result.parts, @parts, kept.value(), other.parts, added.value())
  claim result.total_age() == kept.value() * @total_age() + added.value() * other.total_age()

  var parts = List<Nat>()
  for age, part in @parts {
    invariant parts.size == age
    invariant every i in 0..age {
      parts[i].value() == kept.value() * @parts[i].value() + added.value() * other.parts[i].value()
    }

    parts.push(kept.mul(part).add(added.mul(other.parts[age])))
  }

  proof totals_of_mix(parts, @parts, kept.value(), other.parts, added.value(), parts.size)
  Blend { parts, whole: kept.add(added).mul(@whole) }
}

pub spec fn is_mix(mix: [Nat], own: [Nat], kept: Int, other: [Nat], added: Int) -> Bool {
  mix.size == own.size and mix.size == other.size and every age in 0..mix.size {
    mix[age].value() == kept * own[age].value() + added * other[age].value()
  }
}

// The same wine a year later. Evaporation takes from every vintage alike, so no fraction changes.
pub fn Blend.aged(self) -> Blend {
  claim result.whole == @whole and result.parts.size == @parts.size + 1
  claim result.parts[0].value() == 0 and result.parts[1..] == @parts
  claim result.total_age() == @total_age() + @whole.value()

  var parts: List<Nat> = [Nat.zero()]
  parts.extend(@parts)
  proof totals_of_aged(parts, @parts, @parts.size)
  Blend { parts, whole: @whole }
}

pub fn Blend.average_age(self) -> Fraction {
  claim result.numerator.value() == @total_age() and result.denominator == @whole

  var total = Nat.zero()
  for age, part in @parts { total = total.add(natural(age).mul(part)) }

  Fraction(total, @whole)
}

// The fraction of the wine that has this age.
pub fn Blend.share(self, age: Size) -> Fraction {
  claim result.numerator == @parts[age] and result.denominator == @whole

  Fraction(@parts[age], @whole)
}

// Each age's percentage. Rounding the running total, and not each share, keeps their sum at 100.
pub fn Blend.percentages(self) -> List<Percent> {
  claim result.size == @parts.size and result.sum() == 100
  claim every age in 0..result.size { @is_near(age, result[age]) }

  var percentages = List<Percent>(), total = Nat.zero(), shown: Percent = 0
  for age, part in @parts {
    invariant total.value() == parts_under(@parts, age)
    invariant rounds_to(total.value(), @whole.value(), shown)
    invariant percentages.size == age and percentages.sum() == shown
    invariant every younger in 0..age { @is_near(younger, percentages[younger]) }

    total = total.add(part)
    reached = nearest_percent(total, @whole)
    percentages.push(reached - shown)
    shown = reached
  }

  percentages
}

// Whether a percentage is less than 0.01 from that age's exact share.
pub spec fn Blend.is_near(self, age: Int, percent: Percent) -> Bool {
  require 0 <= age < @parts.size

  -@whole.value() < percent.units * @whole.value() - 10_000 * @parts[age].value() < @whole.value()
}

spec fn rounds_to(part: Int, whole: Int, percent: Percent) -> Bool {
  -whole < 2 * (percent.units * whole - 10_000 * part) <= whole
}

fn nearest_percent(part: Nat, whole: Nat) -> Percent {
  claim rounds_to(part.value(), whole.value(), result)

  units = quotient(natural(20_000).mul(part).add(whole), natural(2).mul(whole))
  Percent.units(Int(units.to_u64() else panic("a part is at most the whole")))
}

proof fn totals_of_mix(mix: [Nat], own: [Nat], kept: Int, other: [Nat], added: Int, age: Int) {
  require is_mix(mix, own, kept, other, added), 0 <= age <= mix.size
  claim parts_under(mix, age) == kept * parts_under(own, age) + added * parts_under(other, age)
  claim years_under(mix, age) == kept * years_under(own, age) + added * years_under(other, age)

  if age > 0 { totals_of_mix(mix, own, kept, other, added, age - 1) }
}

proof fn totals_of_aged(aged: [Nat], parts: [Nat], age: Int) {
  require aged.size == parts.size + 1, aged[0].value() == 0, aged[1..] == parts
  require 0 <= age <= parts.size
  claim parts_under(aged, age + 1) == parts_under(parts, age)
  claim years_under(aged, age + 1) == years_under(parts, age) + parts_under(parts, age)

  if age > 0 { totals_of_aged(aged, parts, age - 1) }
}
