import ./helpers { Dice, number, written }

test "a jump lands where single steps do" (dice: Dice, steps: u8) {
  toy = dice.toy()
  expect toy.real().jump(whole.of(toy.seed), whole.of(steps))
    == whole.of(toy.run(Int(steps) + 1)[steps])
}

// The C++ standard gives these values for minstd_rand0 and minstd_rand.
test "a jump gives the published ten thousandth values" {
  expect written("16807", "0", "2^31-1").jump(number("1"), number("10000")) == number("1043618065")
  expect written("48271", "0", "2^31-1").jump(number("1"), number("10000")) == number("399268537")
}
