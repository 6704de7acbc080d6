// The generator under audit, which goes from x to (multiplier * x + increment) mod modulus.
import big { Integer }

pub type Generator {
  pub readonly multiplier: Integer,
  pub readonly increment: Integer,
  pub readonly modulus: Integer,
}
  claim @modulus.value() >= 2
  claim @holds(@multiplier.value()), @holds(@increment.value())

pub table BadConstant | message: Str {
  modulus             | "the modulus has to be at least 2"
  multiplier          | "the multiplier has to be at least 0 and below the modulus"
  increment           | "the increment has to be at least 0 and below the modulus"
}

pub spec fn Generator.holds(self, value: Int) -> Bool { 0 <= value < @modulus.value() }

pub fn Generator.new(multiplier: Integer, increment: Integer, modulus: Integer) -> Generator {
  claim if succeeds {
    result.multiplier == multiplier and result.increment == increment and result.modulus == modulus
  }

  if modulus.compare(Integer.from_int(2)) < 0 { fail BadConstant.modulus }
  if not is_remainder(multiplier, modulus) { fail BadConstant.multiplier }
  if not is_remainder(increment, modulus) { fail BadConstant.increment }
  Generator { multiplier, increment, modulus }
}

pub fn is_remainder(number: Integer, modulus: Integer) -> Bool {
  claim result == (0 <= number.value() < modulus.value())

  number.compare(Integer.from_int(0)) >= 0 and number.compare(modulus) < 0
}

pub fn Generator.formula(self) -> Text { "x -> ({@multiplier} x + {@increment}) mod {@modulus}" }
