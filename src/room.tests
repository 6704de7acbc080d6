import ./helpers { Dice, Toy, ToyJob, number, room_around, short_jobs, small, written }

// Runs round the cycle, and gives each free run's length and last value, in the order to fill them.
// Returns none if no kept job draws from it.
fn walked_runs(toy: Toy, kept: [ToyJob]) -> List<(Int, Int)>? {
  (lead_in, period) = toy.walk()
  taken = Set.of(kept.flat_map(job => job.drawn(toy)))
  values = toy.run(lead_in + 2 * period).split_off(lead_in)
  start = try values.find_where(value => taken.has(value))
  var runs = List<(Int, Int)>(), length = 0
  for at in start + 1..=start + period {
    if not taken.has(values[at]) {
      length += 1
    } else if length > 0 {
      runs.push((length, values[at - 1]))
      length = 0
    }
  }

  runs.sorted_by(((size, last)) => (-size, last))
}

fn expect_as_walked(toy: Toy, kept: [ToyJob]) {
  room = room_around(toy, kept)
  walked = walked_runs(toy, kept)
  expect room.has_jobs_in_the_way() == (walked is not none)
  if room.free is :runs(runs) {
    expect walked == runs.map(run => {
      (small(run.length), small(toy.real().jump(whole.of(toy.seed), run.last)))
    })
  }

  lengths: List<Int> = if walked is some(runs) { runs.map(run => run.0) } else { [toy.walk().1] }
  expect room.free_values() == whole.of(lengths.sum())
  for jobs in 1..=6 {
    var share = 0
    while lengths.sum(length => length / (share + 1)) >= jobs { share += 1 }
    expect room.share(jobs) == whole.of(share)
  }
}

test "agrees with a walk" (dice: Dice, kept: List<ToyJob>) { expect_as_walked(dice.toy(), kept) }

// These jobs draw little, so they leave many runs, some of which tie or go round the cycle's end.
test "agrees with a walk, around short jobs" (seed: u8, kept: List<ToyJob>) {
  (multiplier, increment, modulus) = each((6, 1, 400), (10, 3, 112), (5, 1, 32), (3, 0, 91))
  toy = Toy { multiplier, increment, modulus, seed: Int(seed) % modulus }
  expect_as_walked(toy, short_jobs(kept, count: 8, draws: 6))
}

// Here every seed but 0 has a period that's a prime of 19 digits.
test "only a kept job has to be within the limit, and not the cycle" {
  factored = Factored.new(written("4294957665", "0", "18446702708879523839"))
  (long, still) = (factored.cycle(number("1")), factored.cycle(number("0")))
  still_job = Usage { name: "still", cycle: still, draws: number("5") }
  long_job = Usage { name: "long", cycle: long, draws: number("5") }
  expect Room.new(factored, long, [still_job]).free_values() == long.period
  expect Room.new(factored, still, [still_job, long_job]) fails Unchecked { job: long_job }
}
