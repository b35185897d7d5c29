// Reads a float as C, Fortran and Windows solvers write it.

// An infinity or a NaN is often the very thing that a bug report is about.
pub fn parse(word: [u8]) -> F64? {
  if (parse_decimal(word) else word.to_inf_or_nan()) is some(number) { return number }

  lowered = word.lower_ascii()
  parse_fortran(lowered) else parse_windows(lowered)
}

const exponent_letters = ascii_set("eE")

// None if it's too large for a float, or so small that it would drop out of the matrix.
fn parse_decimal(word: [u8]) -> F64? {
  number = try word.to_float()
  if number != 0.0 { return number }

  mantissa = word[..word.find_in(exponent_letters) else word.size]
  if mantissa.any(c => c is '1'..='9') { none } else { number }
}

// Such as 1.0d+00, or 1.5-100, where a third digit has taken the letter's place.
fn parse_fortran(word: [u8]) -> F64? {
  if word.cut('d') is (mantissa, some(exponent)) {
    return parse_decimal(concat([mantissa, "e", exponent]))
  }

  sign_at = word.size - "-100".size
  if not word.has('.') or word.get(sign_at) is not some('+' | '-') { return none }
  parse_decimal(concat([word[..sign_at], "e", word[sign_at..]]))
}

// Such as -nan(ind), 1.#qnan or -1.#inf00e+000.
fn parse_windows(word: [u8]) -> F64? {
  unsigned = word.strip_prefix("-") else word.strip_prefix("+") else word
  if unsigned.strip_prefix("nan(") is some(rest) {
    inside = try rest.strip_suffix(")")
    return if inside.all(c => c.is_letter() or c.is_digit() or c == '_') { F64.nan() } else { none }
  }

  var name = try unsigned.strip_prefix("1.#")
  name = name.strip_suffix("e+000") else name
  while name.strip_suffix("0") is some(shorter) { name = shorter }
  match try name.utf8() {
    "inf" => if word.starts_with("-") { -F64.infinity() } else { F64.infinity() }
    "ind" | "qnan" | "snan" => F64.nan()
    else => none
  }
}
