// Exact fractions of a break.
//
// A break is divided into so many equal parts that every cycle divides them evenly. A day at any
// location then earns a whole number of parts, and nothing is ever rounded. That number has 158
// digits, so the parts are counted in a big integer.
import big { Integer, Nat }
import ./location { Cycle, longest_cycle }

const parts_in_a_break: Integer = multiple_of_every_cycle()

fn multiple_of_every_cycle() -> Integer {
  var multiple = Nat.from_u64(1)
  for days in 2..=longest_cycle {
    cycle = Nat.from_u64(u64(days))
    shared = multiple.gcd(cycle).to_u64() else panic("a divisor of a cycle is small")
    multiple = multiple.mul(Nat.from_u64(u64(days) / shared))
  }

  multiple.to_integer()
}

// An amount of breaks, which is negative if more have been taken than earned.
pub type Credit { parts: Integer }

pub spec fn Credit.value(self) -> Int { @parts.value() }
pub spec fn one_break() -> Int { parts_in_a_break.value() }
pub spec fn one_day(cycle: Cycle) -> Int { one_break() / cycle }

pub fn Credit.breaks(count: Int) -> Credit {
  claim result.value() == count * one_break()

  Credit { parts: parts_in_a_break.mul_int(count) }
}

// What so many days earn at a location with this cycle.
pub fn Credit.for_days(days: Int, cycle: Cycle) -> Credit {
  claim result.value() == days * one_day(cycle)

  // That's exactly days / cycle of a break.
  claim result.value() * cycle == days * one_break()

  division = parts_in_a_break.div_rem_floor(Integer.from_int(cycle)) else panic("a cycle isn't 0")
  if not division.remainder.is_zero() { panic("every cycle divides a break") }
  Credit { parts: division.quotient.mul_int(days) }
}

pub fn Credit.plus(self, other: Credit) -> Credit {
  claim result.value() == @value() + other.value()

  Credit { parts: @parts.add(other.parts) }
}

pub fn Credit.minus(self, other: Credit) -> Credit {
  claim result.value() == @value() - other.value()

  Credit { parts: @parts.sub(other.parts) }
}

pub fn Credit.covers(self, other: Credit) -> Bool {
  claim result == (@value() >= other.value())

  @parts.compare(other.parts) >= 0
}

// The fewest days on this cycle that earn at least this much.
pub fn Credit.days_to_earn(self, cycle: Cycle) -> Int {
  claim (result - 1) * one_day(cycle) < @value() <= result * one_day(cycle)

  day = Credit.for_days(1, cycle).parts
  if day.sign() <= 0 { panic("a day earns something") }
  division = @parts.div_rem_floor(day) else panic("a day earns something")
  days = division.quotient.to_int() else panic("nobody is owed that many breaks")
  if division.remainder.is_zero() { days } else { days + 1 }
}

// ## For display

pub fn Credit.is_zero(self) -> Bool { @parts.is_zero() }
pub fn Credit.is_negative(self) -> Bool { @parts.sign() < 0 }

// Rounds down, so that 100% always means that a whole break is earned.
pub fn Credit.percent(self) -> Int {
  claim result * one_break() <= 100 * @value() < (result + 1) * one_break()

  division = @parts.mul_int(100).div_rem_floor(parts_in_a_break) else panic("a break has parts")
  division.quotient.to_int() else panic("nobody earns that many breaks")
}

// How many whole breaks it comes to, rounded toward zero.
pub fn Credit.wholes(self) -> Int {
  claim if @value() >= 0 {
    result * one_break() <= @value() < (result + 1) * one_break()
  } else {
    (result - 1) * one_break() < @value() <= result * one_break()
  }

  if @is_negative() { -(Credit.breaks(0).minus(self).percent() / 100) } else { @percent() / 100 }
}

// Only for drawing, since it's not exact.
pub fn Credit.to_float(self) -> F64 {
  @parts.divide_to_float(parts_in_a_break) else panic("nobody earns that many breaks")
}

// The exact amount in its lowest terms, such as "5/12", "2" or "−1 1/6".
pub fn Credit.fraction(self) -> Text {
  sign = if @is_negative() { "−" } else { "" }
  (wholes, rest) = divide(@parts.magnitude, parts_in_a_break.magnitude)
  if rest.is_zero() { return "{sign}{wholes}" }

  common = rest.gcd(parts_in_a_break.magnitude)
  proper = "{divide(rest, common).0}/{divide(parts_in_a_break.magnitude, common).0}"
  if wholes.is_zero() { "{sign}{proper}" } else { "{sign}{wholes} {proper}" }
}

fn divide(number: Nat, divisor: Nat) -> (Nat, Nat) {
  division = number.div_rem(divisor) else panic("only a break and its divisors are divided by")
  (division.quotient, division.remainder)
}
