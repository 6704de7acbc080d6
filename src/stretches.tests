import ./cycles { Factored }
import ./generator { Generator }
import ./helpers { Dice, Toy, ToyJob, number, room_around, short_jobs, small, written }

type Jobs = Int where 1 <= it <= 12

// The whole cycle of seed 0.
fn empty_room(generator: Generator) -> Room {
  factored = Factored.new(generator)
  Room.new(factored, factored.cycle(whole.of(0)), [])
}

test "a request is granted if it fits, and then no value is drawn twice" (dice: Dice, jobs: Jobs) {
  toy = dice.toy()
  room = room_around(toy, [])
  most = toy.walk().1 / jobs
  expect plan(room, jobs, whole.of(most + 1)) is none
  for draws in [1, most / 2, most - 1, most].filter(draws => 1 <= draws <= most) {
    granted = plan(room, jobs, whole.of(draws)) else panic("it fits")
    var drawn = Set<Int>(), drawn_with_seeds = Set<Int>()
    for seed in granted.seeds(0, jobs) {
      values = Toy { ..toy, seed: small(seed) }.run(draws + 1)
      drawn.extend(values[1..])
      drawn_with_seeds.extend(values[..draws])  // Some jobs use the seed as their first draw.
    }

    expect drawn.size == jobs * draws and drawn_with_seeds.size == jobs * draws
    expect granted.seeds(0, jobs / 2) + granted.seeds(jobs / 2, jobs) == granted.seeds(0, jobs)
  }
}

test "jobs don't draw the same low bits in step" {
  room = empty_room(written("69069", "1", "2^32"))
  seeds = (plan(room, 4, number("1000")) else panic("it fits")).seeds(0, 4)
  expect Set.of(seeds.map(seed => whole.remainder(seed, number("4")))).size == 4
}

test "however few draws are asked for, a job gets 0.618 of an equal share" {
  period = each(2..=210)
  room = empty_room(written("1", "1", "{period}"))
  for jobs in 1..=period {
    granted = plan(room, jobs, whole.of(1)) else panic("it fits")
    expect not whole.is_less(granted.spacing, whole.of(period / jobs * 618 / 1000))
  }
}

// A plan only searches from the draws that were asked for if they're more than the spacing for one
// draw. This checks that shortcut, by always searching from there.
test "a request that isn't crowded loses nothing by taking the spacing for one draw" {
  period = each(2..=210)
  room = empty_room(written("1", "1", "{period}"))
  for jobs in 1..=period {
    share = period / jobs
    for draws in 1..=share {
      granted = plan(room, jobs, whole.of(draws)) else panic("it fits")
      expect granted.spacing == choose_spacing(whole.of(draws), whole.of(share), room.cycle.period)
    }
  }
}

test "within their safe draws, new jobs avoid kept ones and each other" (
  dice: Dice,
  jobs: Jobs,
  kept: List<ToyJob>,
) {
  toy = dice.toy()
  short = short_jobs(kept, count: 8, draws: 9)
  room = room_around(toy, short)
  taken = Set.of(short.flat_map(job => job.drawn(toy)))
  most = small(room.share(jobs))
  expect plan(room, jobs, whole.of(most + 1)) is none
  for asked in [1, most].filter(draws => 1 <= draws <= most) {
    granted = plan(room, jobs, whole.of(asked)) else panic("it fits")
    draws = small(granted.spacing)
    drawn = Set.of(
      granted.seeds(0, jobs).flat_map(seed => ToyJob { seed: small(seed), draws }.drawn(toy))
    )

    expect draws >= asked and drawn.size == jobs * draws and not drawn.has_any(taken)
    expect granted.seeds(0, jobs / 2) + granted.seeds(jobs / 2, jobs) == granted.seeds(0, jobs)
  }
}

// Walks on or back from the last job's seed, and lists spares until one would share a value.
fn walked_spares(toy: Toy, kept: [ToyJob], seeds: [Int], safe: Int) -> List<Int> {
  (lead_in, period) = toy.walk()
  values = toy.run(lead_in + period).split_off(lead_in)
  var taken = Set.of(kept.flat_map(job => job.drawn(toy)))
  step = if taken.has_any(Set.of(values)) { -safe } else { safe }
  for seed in seeds { taken.extend(ToyJob { seed, draws: safe }.drawn(toy)) }
  var spares = List<Int>(), at = values.find(seeds[seeds.size - 1]) else panic("it's on the cycle")
  loop {
    at = (at + step).floor_mod(period)
    drawn = ToyJob { seed: values[at], draws: safe }.drawn(toy)
    if drawn.any(value => taken.has(value)) { return spares }
    taken.extend(drawn)
    spares.push(values[at])
  }
}

fn expect_spares_as_walked(toy: Toy, jobs: Int, kept: [ToyJob]) {
  short = short_jobs(kept, count: 4, draws: 9)
  room = room_around(toy, short)
  most = small(room.share(jobs))
  for asked in [1, most * 3 / 4, most].filter(draws => 1 <= draws <= most) {
    granted = plan(room, jobs, whole.of(asked)) else panic("it fits")
    seeds = granted.seeds(0, jobs).map(small)
    walked = walked_spares(toy, short, seeds, small(granted.spacing))
    expect granted.has_room_for(walked.size) and not granted.has_room_for(walked.size + 1)
    for first in 0..=walked.size {
      expect granted.seeds(jobs + first, jobs + walked.size).map(small) == walked[first..]
    }

    // One piece may hold both jobs and spares.
    expect granted.seeds(0, jobs + walked.size).map(small) == seeds + walked
  }
}

test "spares agree with a walk" (dice: Dice, jobs: Jobs, kept: List<ToyJob>) {
  expect_spares_as_walked(dice.toy(), jobs, [])
  expect_spares_as_walked(dice.toy(), jobs, kept)
}

// These have few cycles, so kept jobs are mostly in the way. Two of them have lead-ins.
test "spares agree with a walk, around kept jobs" (seed: u8, jobs: Jobs, kept: List<ToyJob>) {
  (multiplier, increment, modulus) = each((6, 1, 2000), (10, 3, 162), (5, 1, 256), (1, 1, 97))
  toy = Toy { multiplier, increment, modulus, seed: Int(seed) % modulus }
  expect_spares_as_walked(toy, jobs, kept)
}

test "jobs and spares may number 2^63 or more between them" {
  room = empty_room(written("1", "1", "2^128"))
  granted = plan(room, Int.max_value(), number("1")) else panic("it fits")
  second_spare = i128(Int.max_value()) + 1
  expect granted.seeds(second_spare, second_spare + 1) == [granted.spacing.mul(number("2^63"))]
}
