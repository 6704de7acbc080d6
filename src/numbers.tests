fn parsed(text: Str) -> Text? { parse(text).map(number => "{number}") }

test "reads the ways that constants are usually written" {
  expect parsed("65539") == "65539"
  expect parsed("0x5DEECE66D") == "25214903917"
  expect parsed("2^31-1") == "2147483647"
  expect parsed("10^8 + 1") == "100000001"
  expect parsed("2^64-2^32+1") == "18446744069414584321"
  expect parsed("1-2-3") == "-4"
}

test "refuses anything else" {
  expect parse(each("", "-1", "1+", "1.5", "1,000", "2^", "^2", "2^3^4", "2^-1", "0x", "é")) is none
}

test "refuses a term of more than 5,000 digits, without working it out" {
  expect parse("10^4999") is not none
  expect parse(each("10^5000", "2^99999999999999", "2^99999999999999999999999")) is none
  expect parsed("1^99999999999999") == "1"
}

test "writes commas as std does for an Int" (count: Size) {
  expect with_commas(Integer.from_int(count)) == count.with_commas()
}
