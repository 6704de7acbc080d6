// Finds which seeds lead to the same cycle, and where on it each one arrives.
//
// Each seed sends out a walker, and those on one cycle have to end up on the same value. They agree
// on it a digit at a time, from the lowest, with each of the modulus's primes as a digit's base. A
// walker only moves by laps that bring its lower digits back, and lap by lap, its next digit
// follows a generator whose modulus is that prime.
part proofs/places

import big { Integer }
import ./cycles { Cycle, Factored }
import ./generator { Generator, Position }
import ./leaders { Leaders }
import ./logarithms
import ./periods
import ./whole

// A seed's first draw on its cycle is `position` steps after the landmark. Among seeds that were
// located together, those with the same cycle have the same landmark.
pub data Place { landmark: Integer, position: Integer }

// How many steps after the landmark this draw's value is. It has to be a draw on the cycle.
pub spec fn Place.of_draw(self, cycle: Cycle, draw: Int) -> Int {
  (@position.value() + draw - cycle.lead_in_draws() - 1).floor_mod(cycle.period.value())
}

pub spec fn is_within_limit(cycle: Cycle) -> Bool {
  every prime in cycle.period_primes { prime.value() <= 10_000_000_000_000 }
}

// Each seed has a place if it's within the limit, and no cycle has two landmarks.
pub spec fn are_located(generator: Generator, cycles: [Cycle], located: [Place?]) -> Bool {
  located.size == cycles.size
    and every index, cycle in cycles {
      cycle.generator == generator
        and (located[index] is not none) == is_within_limit(cycle)
        and if located[index] is some(place) { is_place(cycle, place) }
    }
    and every first in located {
      every second in located {
        if first is some(place) and second is some(other) {
          agree(
            generator,
            place.landmark.value(),
            other.landmark.value(),
            generator.modulus.value(),
          )
        }
      }
    }
}

// Two draws on cycles have the same value exactly when they're at the same place.
pub proof fn places_are_exact(
  generator: Generator,
  cycles: [Cycle],
  located: [Place?],
  own: Int,
  draw: Int,
  other: Int,
  other_draw: Int,
) {
  require are_located(generator, cycles, located), 0 <= own < cycles.size, 0 <= other < cycles.size
  require draw > cycles[own].lead_in_draws(), other_draw > cycles[other].lead_in_draws()
  claim if located[own] is some(place) {
    (cycles[own].draw(draw) == cycles[other].draw(other_draw))
      == (located[other] is some(other_place)
        and place.landmark == other_place.landmark
        and place.of_draw(cycles[own], draw) == other_place.of_draw(cycles[other], other_draw))
  }

  if located[own] is some(place) {
    if located[other] is some(other_place) {
      compare_places(cycles[own], place, draw, cycles[other], other_place, other_draw)
    } else if cycles[own].draw(draw) == cycles[other].draw(other_draw) {
      shares_the_limit(cycles[own], draw, cycles[other], other_draw)
    }
  }
}

// A landmark is on its cycle, which has no more values than the modulus.
pub proof fn place_is_on_cycle(generator: Generator, cycles: [Cycle], located: [Place?], own: Int) {
  require are_located(generator, cycles, located), 0 <= own < cycles.size
  claim if located[own] is some(place) {
    cycles[own].period.value() <= generator.modulus.value()
      and periods.is_exact(generator, place.landmark.value(), 0, cycles[own].period.value())
  }

  if located[own] is some(place) {
    (landmark, period) = (place.landmark.value(), cycles[own].period.value())
    pigeonhole_in_range(
      range_list(0, period),
      steps => generator.after(landmark, steps),
      0,
      generator.modulus.value(),
    )
  }
}

// Seeds with the same cycle have the same period, so either all of them can be located or none can.
fn can_locate(cycle: Cycle) -> Bool {
  claim result == is_within_limit(cycle)

  cycle.period_primes.all(prime => not whole.is_less(whole.of(logarithms.max_prime), prime))
}

// Gives each seed's place, or none if it can't be located.
pub fn locate(factored: Factored, cycles: [Cycle]) -> List<Place?> {
  proved require every cycle in cycles { cycle.generator == factored.generator }
  claim are_located(factored.generator, cycles, result)

  var walkers = cycles.map(cycle => Walker.new(cycle))
  var leaders = Leaders.new(), weight = whole.of(1)
  for done, prime in factored.modulus_primes {
    invariant weight.value() == whole.product_of(factored.modulus_primes[..done])
    invariant are_walkers_of(factored.generator, cycles, walkers)
    invariant are_settled(factored.generator, walkers, weight.value())

    proof whole.prefix_divides(factored.modulus_primes, done + 1)
    spec before = walkers
    for index in 0..walkers.size {
      invariant every later in index..walkers.size { walkers[later] == before[later] }
      invariant every earlier in 0..index {
        if before[earlier] is some(was) and walkers[earlier] is some(now) {
          has_settled(was, now, weight.value(), prime.value(), leaders)
        }
      }

      if edit walkers[index] is some(walker) { walker.settle_digit(weight, prime, edit leaders) }
    }

    proof all_settle(
      factored.generator,
      cycles,
      before,
      walkers,
      weight.value(),
      prime.value(),
      leaders,
    )
    weight = weight.mul(prime)
  }

  walkers.map(walker => walker?.place())
}

type Walker {
  cycle: Cycle,
  value: Integer,
  walked: Integer,  // How far it is from the seed's first draw on the cycle.
  lap: Integer,     // The fewest steps that bring the settled digits back.
  leap: Generator,  // This takes a lap at once.
}
  claim @walked.value() >= 0,
    @value.value() == @cycle.draw(@cycle.lead_in_draws() + 1 + @walked.value())
  claim @lap.value() >= 1, @cycle.generator.is_leap(@leap, @lap.value())

fn Walker.new(cycle: Cycle) -> Walker? {
  claim (result is not none) == is_within_limit(cycle)
  claim if result is some(walker) { walker.cycle == cycle and walker.lap.value() == 1 }

  if not can_locate(cycle) { return none }
  Walker {
    cycle,
    value: cycle.generator.jump(cycle.seed, whole.of(cycle.lead_in_draws() + 1)),
    walked: whole.of(0),
    lap: whole.of(1),
    leap: cycle.generator,
  }
}

// Moves on by whole laps, until the digit with this weight is the leader of those that it can be.
fn Walker.settle_digit(edit self, weight: Integer, prime: Integer, edit leaders: Leaders) {
  proved require is_digit_place(@cycle.generator, weight.value(), prime.value())
  proved require is_lap(@cycle.generator, @value.value(), weight.value(), @lap.value())
  claim @cycle == old @cycle and leaders.extends(old leaders)
  claim has_settled(old self, self, weight.value(), prime.value(), leaders)

  digits = digit_generator(@leap, whole.remainder(@value, weight), weight, prime)
  route = leaders.route(digits, digit_of(@value, weight, prime), @cycle.period_primes)
  proof follows_route(
    self,
    digits,
    weight.value(),
    prime.value(),
    route.steps.value(),
    route.period.value(),
  )
  @value = @leap.jump(@value, route.steps)
  @walked = @walked.add(@lap.mul(route.steps))
  @lap = @lap.mul(route.period)
  @leap = @leap.leap(route.period)
}

fn Walker.place(self) -> Place {
  claim result.landmark == @value and is_place(@cycle, result)

  proof landmark_leads_back(@cycle, @walked.value())
  Place { landmark: @value, position: whole.remainder(@walked.neg(), @cycle.period) }
}

fn digit_of(value: Integer, weight: Integer, prime: Integer) -> Integer {
  claim result.value() == digit_at(value.value(), weight.value(), prime.value())

  whole.remainder(whole.quotient(value, weight), prime)
}

// What `leap` does to one digit of a value, if it leaves the digits below that one as `settled`.
fn digit_generator(
  leap: Generator,
  settled: Integer,
  weight: Integer,
  prime: Integer,
) -> Generator {
  claim is_digit_generator(result, leap, settled.value(), weight.value(), prime.value())

  Generator.new(leap.multiplier, whole.quotient(leap.next(settled), weight), prime) catch _ {
    panic("a prime is at least 2")
  }
}
