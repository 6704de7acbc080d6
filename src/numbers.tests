fn parsed(text: Str) -> Text { "{parse(text)}" }

test "reads the ways that constants are usually written" {
  expect parsed("65539") == "65539"
  expect parsed("0x5DEECE66D") == "25214903917"
  expect parsed("0o273673163155") == "25214903917"
  expect parsed("2^31-1") == "2147483647"
  expect parsed("10^8 + 1") == "100000001"
  expect parsed("2^64-2^32+1") == "18446744069414584321"
  expect parsed("1-2-3") == "-4"
}

type Exponent = Int where 0 <= it <= 7
type Term = decimal(u32) | hex(u32) | octal(u32) | power(u8, Exponent)
type Terms = List<(Bool, Term)> where it.size <= 6

// The term as an operator would write it, and its value.
fn Term.written(self) -> (Text, Int) {
  match self {
    :decimal(number) => ("{number}", Int(number))
    :hex(number) => ("0x{number.hex(1)}", Int(number))
    :octal(number) => ("0o{Int(number).to_radix(8, 1)}", Int(number))
    :power(base, exponent) => ("{base}^{exponent}", Int(base).pow(exponent))
  }
}

test "any sum of terms has the value that it was written for" (first: Term, rest: Terms) {
  var text = first.written().0, total = first.written().1
  for (is_added, term) in rest {
    (digits, value) = term.written()
    text.add(if is_added { "+{digits}" } else { "-{digits}" })
    total += if is_added { value } else { -value }
  }

  expect parsed(text) == "{total}" and parsed(text.upper_ascii()) == "{total}"
}

test "refuses anything else" {
  expect parse(
    each("", "-1", "1+", "1.5", "1,000", "2^", "^2", "2^3^4", "2^-1", "0x", "é")
  ) fails :unreadable
}

test "octal goes wherever hex does, which isn't in an exponent" {
  expect parsed(each("0x10^2", "0o20^2")) == "256"
  expect parse(each("2^0x10", "2^0o20", "0o", "0o8", "0o0x1")) fails :unreadable
}

test "hex and octal have the same limit on size as decimal" {
  (prefix, radix) = each(("0x", 16), ("0o", 8))
  too_large = Integer.from_int(10).pow(5000)
  expect parsed(prefix + too_large.sub_int(1).to_radix(radix)) == "9".repeat(5000)
  expect parse(prefix + too_large.to_radix(radix)) fails :unreadable
}

test "refuses a term of more than 5,000 digits, without working it out" {
  expect parse("10^4999") succeeds
  expect parse(each("10^5000", "2^99999999999999", "2^99999999999999999999999")) fails :unreadable
  expect parse("2^16609") succeeds
  expect parse("2^16610") fails :unreadable
  expect parse("9".repeat(5000)) succeeds
  expect parse("9".repeat(5001)) fails :unreadable
  expect parsed("1^99999999999999") == "1"
}

test "a zero is fine alone, after a prefix or after another digit" {
  expect parsed(each("0", "0x00", "0o00", "0^1", "1-2^0")) == "0"
  expect parsed(each("0x0D", "0o015", "103-90")) == "13"
}

// Looks for a 0 and another digit, with no letter or digit before them.
fn has_leading_zero(text: Str) -> Bool {
  spaced = " {text}"
  for at in 1..spaced.size - 1 {
    is_first = not spaced[at - 1].is_digit() and not spaced[at - 1].is_letter()
    if is_first and spaced[at] == '0' and spaced[at + 1].is_digit() { return true }
  }

  false
}

test "no short text with a leading zero is read, and no other is blamed for one" {
  var texts: List<Text> = [""]
  for _ in 0..5 {
    texts = texts.flat_map(text => "019xo+-^ ".char_list().map(next => "{text}{next}"))
    for text in texts {
      if has_leading_zero(text) {
        expect parse(text) fails
      } else {
        expect not (parse(text) fails :leading_zero(_))
      }
    }
  }
}

test "writes commas as std does for an Int" (count: Size) {
  expect with_commas(Integer.from_int(count)) == count.with_commas()
}
