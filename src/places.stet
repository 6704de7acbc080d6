// Finds which seeds lead to the same cycle, and where on it each one arrives.
//
// Each seed sends out a walker, and those on one cycle have to end up on the same value. They agree
// on it a digit at a time, from the lowest, with each of the modulus's primes as a digit's base. A
// walker only moves by laps that bring its lower digits back, and lap by lap, its next digit
// follows a generator whose modulus is that prime.
import big { Integer }
import ./cycles { Cycle, Factored }
import ./generator { Generator }
import ./leaders { Leaders }
import ./logarithms
import ./whole

// A seed's first draw on its cycle is `position` steps after the landmark. Among seeds that were
// located together, those with the same cycle have the same landmark.
pub data Place { landmark: Integer, position: Integer }

// Seeds with the same cycle have the same period, so either all of them can be located or none can.
fn can_locate(cycle: Cycle) -> Bool {
  cycle.period_primes.all(prime => not whole.is_less(whole.of(logarithms.max_prime), prime))
}

// Gives each seed's place, or none if it can't be located.
pub fn locate(factored: Factored, courses: [Cycle]) -> List<Place?> {
  var walkers = courses.map(course => Walker.new(course))
  var leaders = Leaders.new(), weight = whole.of(1)
  for prime in factored.modulus_primes {
    for edit entry in walkers {
      if edit entry is some(walker) { walker.settle_digit(weight, prime, edit leaders) }
    }

    weight = weight.mul(prime)
  }

  walkers.map(walker => walker?.place())
}

type Walker {
  course: Cycle,
  value: Integer,
  walked: Integer,  // How far it is from the seed's first draw on the cycle.
  lap: Integer,     // The fewest steps that bring the settled digits back.
  leap: Generator,  // This takes a lap at once.
}

fn Walker.new(course: Cycle) -> Walker? {
  if not can_locate(course) { return none }
  Walker {
    course,
    value: course.generator.jump(course.seed, whole.of(course.lead_in_draws() + 1)),
    walked: whole.of(0),
    lap: whole.of(1),
    leap: course.generator,
  }
}

// Moves on by whole laps, until the digit with this weight is the leader of those that it can be.
fn Walker.settle_digit(edit self, weight: Integer, prime: Integer, edit leaders: Leaders) {
  digits = digit_generator(@leap, whole.remainder(@value, weight), weight, prime)
  route = leaders.route(digits, digit_of(@value, weight, prime), @course.period_primes)
  @value = @leap.jump(@value, route.steps)
  @walked = @walked.add(@lap.mul(route.steps))
  @lap = @lap.mul(route.period)
  @leap = @leap.leap(route.period)
}

fn Walker.place(self) -> Place {
  Place { landmark: @value, position: whole.remainder(@walked.neg(), @course.period) }
}

fn digit_of(value: Integer, weight: Integer, prime: Integer) -> Integer {
  whole.remainder(whole.quotient(value, weight), prime)
}

// What `leap` does to one digit of a value, if it leaves the digits below that one as `settled`.
fn digit_generator(
  leap: Generator,
  settled: Integer,
  weight: Integer,
  prime: Integer,
) -> Generator {
  Generator.new(leap.multiplier, whole.quotient(leap.next(settled), weight), prime) catch _ {
    panic("a prime is at least 2")
  }
}
