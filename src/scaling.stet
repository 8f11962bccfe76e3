// A column's TZERO and TSCAL say that each value is `zero + scale * stored`.

import ./header { Keywords }
import ./integers { Zero }
import ./problem { Problem }
import ./standard

pub data Scaling { scale: F64, zero: F64 }

pub fn read(keywords: Keywords, number: Size) -> Scaling fails Problem {
  Scaling {
    scale: real_value(keywords, "TSCAL{number}") else 1.0,
    zero: real_value(keywords, "TZERO{number}") else 0.0,
  }
}

// Returns the scaling of a column that's returned with it, and may be written again. Rounding
// either number would move every value.
pub fn read_exactly(keywords: Keywords, number: Size) -> Scaling fails Problem {
  Scaling {
    scale: exact_value(keywords, "TSCAL{number}") else 1.0,
    zero: exact_value(keywords, "TZERO{number}") else 0.0,
  }
}

fn exact_value(keywords: Keywords, keyword: Str) -> F64? fails Problem {
  real = try real_value(keywords, keyword)
  is_exact = match keywords.value(keyword) {
    :integer(number) => real.to_int() == some(number)
    :numeral(digits) => real.abs().to_fixed(0) == digits[digits.skip(0, sign_or_zero)..]
    else => true
  }

  if not is_exact { fail Problem(:out_of_range, keyword) }
  real
}

const sign_or_zero = ascii_set("+-0")

fn real_value(keywords: Keywords, keyword: Str) -> F64? fails Problem {
  match keywords.value(keyword) {
    :undefined => none
    :integer(number) => F64(number)
    :real(number) => number
    :numeral(digits) => digits.to_float() else fail Problem(:bad_value, keyword)
    else => fail Problem(:bad_value, keyword)
  }
}

// A zero of 0 isn't added, since that would lose the sign of -0.
pub fn Scaling.apply(self, stored: F64) -> F64 {
  if @zero == 0.0 { @scale * stored } else { @zero + @scale * stored }
}

// Returns the column's exact TZERO, if all that its scaling does is add a whole number.
pub fn whole_zero(keywords: Keywords, number: Size) -> Zero? fails Problem {
  claim if succeeds and standard.zero_of(keywords.cards, number) is some(zero) {
    result is some(found) and found == zero
  }

  scaling = read(keywords, number)
  if scaling.scale != 1.0 { return none }
  match keywords.value("TZERO{number}") {
    :integer(zero) => zero
    :numeral(digits) => Zero.of(i128.parse(digits) catch _ { return none })
    else => scaling.whole_zero()
  }
}

// Many programs write an offset as 32768.0. From 2^53 on, a real may have been rounded as it was
// read, so only the standard's own offset is trusted there.
pub fn Scaling.whole_zero(self) -> Zero? {
  if @scale != 1.0 { return none }
  if @zero == 9223372036854775808.0 { return 9223372036854775808 }
  if @zero != @zero.floor() or @zero.abs() >= 9007199254740992.0 { return none }
  try @zero.to_int()
}
