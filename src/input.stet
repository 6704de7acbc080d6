// Reads the numbers that an operator types, and says what's wrong with a bad one.
import big { Integer }
import ./numbers
import ./whole

pub data BadInput { message: Text }

pub fn BadInput.new(take message: Text) -> BadInput { BadInput { message } }

// `what` is how a message refers to the number, such as "the modulus" or "--draws".
pub fn read_number(what: Str, text: Str) -> Integer {
  numbers.parse(text) catch e {
    fail BadInput(match e {
      :unreadable =>
        "{what} has to be a number such as 65539, 0x5DEECE66D or 2^31-1, of at most 5,000 digits"
      :leading_zero(found) => "{what} {found.advice()}"
    })
  }
}

pub spec fn value_of(typed: Str) -> Integer? {
  numbers.parse(typed) catch _ { none }
}

pub fn read_seed(what: Str, text: Str) -> Integer {
  seed = read_number(what, text)
  if seed.negative { fail BadInput("{what} can't be negative") }
  seed
}

pub fn read_count(what: Str, text: Str) -> Integer {
  claim if succeeds { result.value() >= 1 }

  count = read_number(what, text)
  if whole.is_less(count, whole.of(1)) { fail BadInput("{what} has to be at least 1") }
  count
}
