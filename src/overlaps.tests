import ./helpers { Dice, Toy, ToyJob, all_toys }

// Follows the rule's words, by running through the sequences.
fn walked_finding(toy: Toy, jobs: [ToyJob], own: Int) -> Finding {
  drawn = jobs.map(job => job.drawn(toy))
  var seen = Set<Int>()
  for before, value in ToyJob { ..jobs[own], draws: toy.modulus + 1 }.drawn(toy) {
    safe_draws = whole.of(before)
    if seen.has(value) { return Finding { safe_draws, overlap: none } }
    seen.add(value)
    for other, values in drawn {
      if other != own and values.find(value) is some(at) {
        shared = Shared { draw: whole.of(before + 1), other, other_draw: whole.of(at + 1) }
        return Finding { safe_draws, overlap: if before < jobs[own].draws { shared } else { none } }
      }
    }
  }

  panic("some value repeats")
}

fn expect_as_walked(toy: Toy, jobs: [ToyJob]) {
  factored = Factored.new(toy.real())
  found = find(factored, jobs.map(job => job.real(factored)))
  expect found.size == jobs.size
  for own, finding in found { expect finding == walked_finding(toy, jobs, own) }
}

test "agrees with a walk, for every two seeds of the tiny generators" {
  modulus = each(2..=9)
  for toy in all_toys(modulus) {
    for pair in 0..modulus * modulus {
      first = ToyJob { seed: pair / modulus, draws: 1 + pair % 2 }
      expect_as_walked(toy, [first, ToyJob { seed: pair % modulus, draws: 1 + pair % 5 }])
    }
  }
}

test "agrees with a walk, for many jobs" (dice: Dice, jobs: List<ToyJob>) {
  expect_as_walked(dice.toy(), jobs)
}

// These have long lead-ins that run into each other, several cycles, or both.
test "agrees with a walk, for many jobs that have little room" (jobs: List<ToyJob>) {
  (multiplier, increment, modulus) = each((2, 0, 64), (6, 1, 400), (10, 3, 112), (5, 1, 32))
  expect_as_walked(Toy { multiplier, increment, modulus, seed: 0 }, jobs)
}
