// Numbers are read here as a file has them, so these tests also cover how its lines use `parse`.
import random
import ./matrix { Matrix }
import ./matrix_market { Invalid, read_file }

// Reads a file whose only entry has this value.
fn read_value(field: Str, value: Str) -> Matrix {
  read_file("{field} general", "1 1 1;1 1 {value}")
}

// Writes `digits` times ten to the `power`, with its point anywhere among any number of zeros.
fn random_decimal(edit rng: random.Rng, digits: Int, power: Int) -> Text {
  (leading, trailing) = (rng.below([3, 500][rng.below(2)]), rng.below([3, 500][rng.below(2)]))
  padded = "0".repeat(leading) + "{digits}" + "0".repeat(trailing)
  point = rng.below(padded.size + 1)
  exponent = power - trailing + (padded.size - point)
  sign = ["", "+", "-"][rng.below(3)]
  "{sign}{padded[..point]}.{padded[point..]}{random_exponent(edit rng, exponent)}"
}

fn random_exponent(edit rng: random.Rng, exponent: Int) -> Text {
  letter = ["e", "E", "d", "D", ""][rng.below(if exponent.abs() < 1_000 { 5 } else { 4 })]
  if not letter.is_empty() and rng.below(2) == 0 { return "{letter}{exponent}" }
  "{letter}{if exponent < 0 { "-" } else { "+" }}{exponent.abs().zero_pad(3)}"
}

// Reads a number as a real value, and as each part of a complex one. Each has to be `plain`.
fn expect_same_number(number: Str, plain: Str) {
  expect read_value("real", number) == read_value("real", plain)
  expect read_value("complex", "{number} 7") == read_value("complex", "{plain} 7")
  expect read_value("complex", "7 {number}") == read_value("complex", "7 {plain}")
  expect read_value("integer", number) fails Invalid.bad_value(3)
}

test "a decimal has the same value however its exponent is written" (seed: u64) {
  var rng = random.new(seed)
  (digits, power) = (rng.below(1_000_000_000_000_000_000), rng.below(613) - 323)
  number = random_decimal(edit rng, digits, power)
  expect_same_number(number, "{if number.starts_with("-") { "-" } else { "" }}{digits}e{power}")
}

test "each way to write an infinity or a NaN is read, in either case and with either sign" {
  var spellings: List<(Text, Str)> = [
    ("nan()", "nan"),
    ("nan(ind)", "nan"),
    ("nan(0x7Ff_d)", "nan"),
  ]
  for (name, plain) in [("Inf", "inf"), ("Ind", "nan"), ("QNaN", "nan"), ("SNaN", "nan")] {
    for ending in ["", "0", "0000000", "e+000", "00e+000"] {
      spellings.push(("1.#{name}{ending}", plain))
    }
  }

  sign = each("", "+", "-")
  for (written, plain) in spellings {
    for cased in [written, written.lower_ascii(), written.upper_ascii()] {
      expect_same_number(sign + cased, sign + plain)
    }
  }
}

test "nothing else is read as a number" {
  near_misses = """
    1.5-10 1.5-1000 15-100 1.5100- 1.5-1e0 1.5e-100-100 1.5d0-100 1.5+-100 1.5-1.0 .-100 -.+100 +-100
    1.0D D1 1.0D+ 1.0DD1 1.0eD1 1D1D1 1.0Q0 1.0D400 1.0+400 1.0D-400 1.0-400 0x1d
    nan( nan) nan(ind nan(ind)) nan(a)(b) nan(a-b) nan(é) nan(ind)0 inf(ind) (ind) nanq --nan(ind)
    2.#INF 1#INF 01.#INF 1.0#INF 1.# 1.#0 1.#NAN 1.#INFINITY 1.#INF1 1.#INF00e+00 1.#INF00e+0000
    1.#INF00e-000 1.#INF00e+001 1.#INF00d+000 1.#INF+000 1.#INFe+000e+000 +-1.#INF + - .
    """
  for word in near_misses.words() {
    expect parse(word) is none
    expect read_value("real", word) fails Invalid.bad_value(3)
  }
}

test "a number is read as zero only if it's zero as written" (seed: u64) {
  var rng = random.new(seed)
  digits = [0, 2_470, 2_471, 1_000 + rng.below(9_000)][rng.below(4)]
  power = [-327, -330 + rng.below(30), -rng.below(2_000)][rng.below(3)]
  number = random_decimal(edit rng, digits, power)
  (field, value) = each(("real", number), ("complex", "{number} 0"), ("complex", "0 {number}"))

  // Half of the smallest float is 2470.3e-327.
  if digits != 0 and (power, digits) <= (-327, 2_470) {
    expect read_value(field, value) fails Invalid.bad_value(3)
  } else {
    expect read_value(field, value).entries.is_empty() == (digits == 0)
  }
}

test "zeros may be written in any way, but a number can't be hidden among them" {
  for zero in ["0", "-0", ".0", "0.", "0e99999999999999999999", "0.0E-123", "0".repeat(999)] {
    expect read_value("real", zero).entries.is_empty()
  }

  for tiny in ["0." + "0".repeat(400) + "1", "1e-99999999999999999999"] {
    expect read_value("real", tiny) fails Invalid.bad_value(3)
  }
}
