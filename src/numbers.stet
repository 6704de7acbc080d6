// Reads and writes whole numbers of any size, as an operator writes them.
import big { Integer, Nat }

// Reads a sum or a difference of terms, such as 65539, 0x5DEECE66D, 0o13 or 2^31-1. Returns none
// for anything else, and if a term has more digits than the big number library reads.
pub fn parse(text: Str) -> Integer? {
  var total = Integer.from_int(0)
  for added in text.split('+') {
    for position, part in added.split('-').list() {
      term = try parse_term(part.trim())
      total = if position == 0 { total.add(term) } else { total.sub(term) }
    }
  }

  total
}

fn parse_term(text: Str) -> Integer? {
  (base, exponent) = text.cut('^')
  var term = try parse_digits(base)
  if exponent is some(digits) { term = try raised(term, try Size.of(try digits.to_u64())) }
  if term.decimal().size > big.max_decimal_digits { return none }
  term.to_integer()
}

fn parse_digits(text: Str) -> Nat? {
  if text.lower_ascii().strip_prefix("0x") is some(digits) {
    return Nat.parse_radix(digits, 16, big.max_decimal_digits)
  }

  // Octal takes more digits than decimal to reach the same size, though never twice as many.
  if text.lower_ascii().strip_prefix("0o") is some(digits) {
    return Nat.parse_radix(digits, 8, 2 * big.max_decimal_digits)
  }

  Nat.parse_decimal(text)
}

// Refuses a power that's plainly too long before it takes any memory. A digit is under 4 bits.
fn raised(base: Nat, exponent: Size) -> Nat? {
  if i128(base.bit_length() - 1) * exponent > 4 * big.max_decimal_digits { return none }
  base.pow(exponent)
}

// Writes a count with a comma between each three digits.
pub fn with_commas(count: Integer) -> Text {
  require not count.negative

  digits = count.decimal()
  var text = ""
  for position, digit in digits.bytes {
    if position > 0 and (digits.size - position) % 3 == 0 { text.push(',') }
    text.push_char(Char(digit))
  }

  text
}
