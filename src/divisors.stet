// Searches for divisors. Nothing here is proved: a mistake could make factoring slow, but not
// wrong.
import big { Integer }
import ./whole

const trial_limit = 1000
const max_batch_size = 256
const steps_before_notice = 1 << 24  // Reaching a round of this size takes many seconds.

// The Miller-Rabin test. Returns true only if the number is composite. Most bases show that.
pub fn is_shown_composite(number: Integer, base: Integer) -> Bool {
  require whole.is_less(whole.of(0), base), whole.is_less(base, number)

  minus_one = number.sub_int(1)
  twos = minus_one.magnitude.trailing_zeros() else panic("the number is above 1")
  var power = whole.pow_mod(base, minus_one.shr(twos), number)
  if power == whole.of(1) { return false }
  for _ in 0..twos {
    if power == minus_one { return false }
    power = whole.remainder(power.mul(power), number)
  }

  true
}

// Returns a divisor that's above 1 and below the number, which has to be composite.
pub fn proper_divisor(composite: Integer) -> Integer {
  for trial in 2..trial_limit {
    if whole.divides(whole.of(trial), composite) { return whole.of(trial) }
  }

  // By Fermat's little theorem, this splits a power of one prime, however large that prime is.
  two = whole.of(2)
  var divisor = whole.gcd(whole.pow_mod(two, composite, composite).sub(two), composite), offset = 0
  while divisor == whole.of(1) or divisor == composite {
    offset += 1
    divisor = rho(composite, offset)
  }

  divisor
}

// Pollard's rho method in Brent's form. It walks x -> x^2 + offset until the walk repeats modulo
// some factor, and returns a divisor above 1. With bad luck that's the number itself.
fn rho(composite: Integer, offset: Int, notice_at: Int = steps_before_notice) -> Integer {
  var runner = whole.of(2), round_size = 1
  loop {
    if round_size == notice_at {
      Log.line("lcg-audit: still factoring {composite.decimal()}, which may take very long")
    }

    // A gcd is slow, so steps share one. A batch is a small part of its round, so that it seldom
    // meets all of the factors at once.
    batch_size = (round_size / 64).clamp(1, max_batch_size)
    marker = copy runner
    for _ in 0..round_size / batch_size {
      var gaps = whole.of(1)
      for _ in 0..batch_size {
        runner = whole.remainder(runner.mul(runner).add_int(offset), composite)
        gaps = whole.remainder(gaps.mul(runner.sub(marker)), composite)
      }

      divisor = whole.gcd(gaps, composite)
      if divisor != whole.of(1) { return divisor }
    }

    round_size *= 2
  }
}
