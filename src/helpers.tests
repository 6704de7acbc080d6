// What the tests of several modules share.
import big { Integer }
import ./cycles { Factored }
import ./generator { Generator }
import ./jobs { Usage }
import ./numbers
import ./room { Room }
import ./whole

pub fn number(text: Str) -> Integer { numbers.parse(text) }

// For a number that a test knows to fit an Int.
pub fn small(number: Integer) -> Int { number.to_int() else panic("it's small") }

pub fn written(multiplier: Str, increment: Str, modulus: Str) -> Generator {
  Generator.new(number(multiplier), number(increment), number(modulus))
}

// A generator that's small enough to run through. Its methods use none of the audit's code.
pub data Toy { multiplier: Int, increment: Int, modulus: Int, seed: Int }

pub fn Toy.real(self) -> Generator {
  Generator.new(whole.of(@multiplier), whole.of(@increment), whole.of(@modulus))
}

// The seed, and the values that follow it.
pub fn Toy.run(self, count: Int) -> List<Int> {
  var values = List<Int>(), value = @seed
  for _ in 0..count {
    values.push(value)
    value = (@multiplier * value + @increment) % @modulus
  }

  values
}

// Generated numbers that choose a Toy.
pub data Dice { multiplier: u16, increment: u16, modulus: Int, seed: u16 }
  where 2 <= modulus <= 2000

pub fn Dice.toy(self) -> Toy {
  Toy {
    multiplier: Int(@multiplier) % @modulus,
    increment: Int(@increment) % @modulus,
    modulus: @modulus,
    seed: Int(@seed) % @modulus,
  }
}

// Runs until a value repeats, and returns the lead-in and the period.
pub fn Toy.walk(self) -> (Int, Int) {
  var seen = Map<Int, Int>()
  for position, value in @run(@modulus + 1) {
    if seen.get(value) is some(first) { return (first, position - first) }
    seen[value] = position
  }

  panic("some value repeats")
}

// Every generator with this modulus, from seed 0.
pub fn all_toys(modulus: Int) -> List<Toy> {
  var toys = List<Toy>()
  for multiplier in 0..modulus {
    for increment in 0..modulus { toys.push(Toy { multiplier, increment, modulus, seed: 0 }) }
  }

  toys
}

// A job for a Toy. Its seed may be above the modulus.
pub data ToyJob { seed: Int, draws: Int } where 0 <= seed <= 2000, 1 <= draws <= 2001

pub fn ToyJob.real(self, factored: Factored) -> Usage {
  Usage { name: "toy", cycle: factored.cycle(whole.of(@seed)), draws: whole.of(@draws) }
}

pub fn ToyJob.drawn(self, toy: Toy) -> List<Int> {
  Toy { ..toy, seed: @seed }.run(@draws + 1).split_off(1)
}

// The first `count` jobs, each cut down to at most `draws`, so that they leave some room.
pub fn short_jobs(jobs: [ToyJob], count: Size, draws: Int) -> List<ToyJob> {
  jobs.first_items(count).map(job => ToyJob { ..job, draws: job.draws % draws + 1 })
}

// The real room that these jobs leave on the cycle of the toy's seed.
pub fn room_around(toy: Toy, kept: [ToyJob]) -> Room {
  factored = Factored.new(toy.real())
  Room.new(factored, factored.cycle(whole.of(toy.seed)), kept.map(job => job.real(factored)))
}
