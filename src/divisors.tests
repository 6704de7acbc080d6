import system { FakeLog }

test "a long search says so once, and goes on to a divisor" with Log = FakeLog.new() {
  composite = whole.of(1_000_003 * 1_000_033)
  divisor = rho(composite, 1)
  expect divisor == whole.of(1_000_003) or divisor == whole.of(1_000_033)
  expect Log.lines.is_empty()

  expect rho(composite, 1, notice_at: 4) == divisor
  expect Log.lines == ["lcg-audit: still factoring 1000036000099, which may take very long"]
}

// Rounds double in size, so they would pass over any other number.
expect steps_before_notice.count_ones() == 1
