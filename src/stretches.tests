import ./cycles { Factored }
import ./generator { Generator }
import ./helpers { Dice, Toy, ToyJob, number, written }

type Jobs = Int where 1 <= it <= 12

fn empty_room(generator: Generator, seed: Int) -> Room {
  factored = Factored.new(generator)
  Room.new(factored, factored.cycle(whole.of(seed)), [])
}

test "a request is granted if it fits, and then no value is drawn twice" (dice: Dice, jobs: Jobs) {
  toy = dice.toy()
  room = empty_room(toy.real(), toy.seed)
  most = toy.walk().1 / jobs
  expect plan(room, jobs, whole.of(most + 1)) is none
  for draws in [1, most / 2, most - 1, most].filter(draws => 1 <= draws <= most) {
    granted = plan(room, jobs, whole.of(draws)) else panic("it fits")
    var drawn = Set<Int>(), drawn_with_seeds = Set<Int>()
    for seed in granted.seeds(0, jobs) {
      values = Toy { ..toy, seed: seed.to_int() else panic("it's small") }.run(draws + 1)
      drawn.extend(values[1..])
      drawn_with_seeds.extend(values[..draws])  // Some jobs use the seed as their first draw.
    }

    expect drawn.size == jobs * draws and drawn_with_seeds.size == jobs * draws
    expect granted.seeds(0, jobs / 2) + granted.seeds(jobs / 2, jobs) == granted.seeds(0, jobs)
  }
}

test "jobs don't draw the same low bits in step" {
  room = empty_room(written("69069", "1", "2^32"), 0)
  seeds = (plan(room, 4, number("1000")) else panic("it fits")).seeds(0, 4)
  expect Set.of(seeds.map(seed => whole.remainder(seed, number("4")))).size == 4
}

test "however few draws are asked for, a job gets 0.618 of an equal share" {
  period = each(2..=210)
  room = empty_room(written("1", "1", "{period}"), 0)
  for jobs in 1..=period {
    granted = plan(room, jobs, whole.of(1)) else panic("it fits")
    expect not whole.is_less(granted.spacing, whole.of(period / jobs * 618 / 1000))
  }
}

// This searches from the draws that were asked for, as every plan did before crowding was reported.
test "a request that isn't crowded loses nothing by taking the spacing for one draw" {
  period = each(2..=210)
  room = empty_room(written("1", "1", "{period}"), 0)
  for jobs in 1..=period {
    share = period / jobs
    for draws in 1..=share {
      granted = plan(room, jobs, whole.of(draws)) else panic("it fits")
      expect granted.spacing == choose_spacing(whole.of(draws), whole.of(share), room.cycle.period)
    }
  }
}

test "within their safe draws, new jobs avoid kept ones and each other" (
  dice: Dice,
  jobs: Jobs,
  kept: List<ToyJob>,
) {
  toy = dice.toy()
  factored = Factored.new(toy.real())
  short = kept.first_items(8).map(job => ToyJob { ..job, draws: job.draws % 9 + 1 })
  room =
    Room.new(factored, factored.cycle(whole.of(toy.seed)), short.map(job => job.real(factored)))
  taken = Set.of(short.flat_map(job => job.drawn(toy)))
  most = room.share(jobs).to_int() else panic("it's small")
  expect plan(room, jobs, whole.of(most + 1)) is none
  for asked in [1, most].filter(draws => 1 <= draws <= most) {
    granted = plan(room, jobs, whole.of(asked)) else panic("it fits")
    draws = granted.spacing.to_int() else panic("it's small")
    drawn = Set.of(granted.seeds(0, jobs).flat_map(seed => {
      ToyJob { seed: seed.to_int() else panic("it's small"), draws }.drawn(toy)
    }))

    expect draws >= asked and drawn.size == jobs * draws and not drawn.has_any(taken)
    expect granted.seeds(0, jobs / 2) + granted.seeds(jobs / 2, jobs) == granted.seeds(0, jobs)
  }
}
