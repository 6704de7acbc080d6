// Reads and writes whole numbers of any size, as an operator writes them.
import big { Integer, Nat }

pub type BadNumber =
  | unreadable  // It isn't a number, or a term has more digits than the big number library reads.
  | leading_zero(LeadingZero)

// Digits such as 013, which C reads as octal, and which a person may have padded.
pub type LeadingZero { digits: Text, is_exponent: Bool }

// Reads a sum or a difference of terms, such as 65539, 0x5DEECE66D, 0o13 or 2^31-1.
pub fn parse(text: Str) -> Integer {
  // So another job can't hide in a job's seed or count.
  claim if succeeds { not text.has(':') }

  var total = Integer.from_int(0)
  for added in text.split('+') {
    invariant if text.has(':') {
      any later in _rest.remaining() { later.has(':') }
    }

    proof a_part_has(added, '-', ':')
    for position, part in added.split('-').list() {
      term = parse_term(part.trim())
      total = if position == 0 { total.add(term) } else { total.sub(term) }
    }
  }

  total
}

// Splitting loses nothing but the separator.
proof fn a_part_has(text: [u8], separator: u8, byte: u8) {
  require byte != separator
  claim if text.has(byte) {
    any part in text.parts(separator) { part.has(byte) }
  }
}

fn parse_term(text: Str) -> Integer {
  claim if succeeds { not text.has(':') }

  (base, exponent) = text.cut('^')
  refuse_leading_zero(base, is_exponent: false)
  var term = parse_digits(base) else fail BadNumber.unreadable
  if exponent is some(digits) {
    refuse_leading_zero(digits, is_exponent: true)
    term = raised(term, digits) else fail BadNumber.unreadable
  }

  if term.decimal().size > big.max_decimal_digits { fail BadNumber.unreadable }
  term.to_integer()
}

fn refuse_leading_zero(digits: Str, is_exponent: Bool) {
  if digits.size >= 2 and digits[0] == '0' and digits.bytes.all(digit => digit.is_digit()) {
    fail BadNumber.leading_zero(LeadingZero { digits, is_exponent })
  }
}

// Says what to write in place of the digits, for each thing that they could mean.
pub fn LeadingZero.advice(self) -> Text {
  trimmed = @digits.trim_start_chars("0")
  digits = if trimmed.is_empty() { "0" } else { trimmed }
  as_octal = match Nat.parse_radix(digits, 8, digits.size) {
    none => "since octal, as in 0o13, has no 8 or 9"
    some(value) if @is_exponent => "or {value} for octal, since 0o{digits} can't be an exponent"
    some(_) => "or 0o{digits} for octal"
  }

  "has a leading zero in {@digits}. Write {digits} for decimal, {as_octal}"
}

fn parse_digits(text: Str) -> Nat? {
  claim if result is not none { not text.has(':') }

  if text.lower_ascii().strip_prefix("0x") is some(digits) {
    return Nat.parse_radix(digits, 16, big.max_decimal_digits)
  }

  // Octal takes more digits than decimal to reach the same size, though never twice as many.
  if text.lower_ascii().strip_prefix("0o") is some(digits) {
    return Nat.parse_radix(digits, 8, 2 * big.max_decimal_digits)
  }

  Nat.parse_decimal(text)
}

// Refuses a power that's plainly too long before it takes any memory. A digit is under 4 bits.
fn raised(base: Nat, digits: Str) -> Nat? {
  exponent = try Size.of(try digits.to_u64())
  if i128(base.bit_length() - 1) * exponent > 4 * big.max_decimal_digits { return none }
  base.pow(exponent)
}

// Writes a count with a comma between each three digits.
pub fn with_commas(count: Integer) -> Text {
  require not count.negative

  digits = count.decimal()
  var text = ""
  for position, digit in digits.bytes {
    if position > 0 and (digits.size - position) % 3 == 0 { text.push(',') }
    text.push_char(Char(digit))
  }

  text
}
