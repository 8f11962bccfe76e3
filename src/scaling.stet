// A column's TZERO and TSCAL say that each value is `zero + scale * stored`.

import ./card { card_size }
import ./header { Keywords }
import ./integers { Zero }
import ./problem { Problem }
import ./standard

pub data Scaling { scale: F64, zero: F64 }

pub fn read(keywords: Keywords, number: Size) -> Scaling fails Problem {
  Scaling {
    scale: real_value(keywords, "TSCAL{number}") else 1.0,
    zero: real_value(keywords, "TZERO{number}") else 0.0,
  }
}

// Returns the scaling of a column that's returned with it, and may be written again. Rounding
// either number would move every value.
pub fn read_exactly(keywords: Keywords, number: Size) -> Scaling fails Problem {
  Scaling {
    scale: exact_value(keywords, "TSCAL{number}") else 1.0,
    zero: exact_value(keywords, "TZERO{number}") else 0.0,
  }
}

fn exact_value(keywords: Keywords, keyword: Str) -> F64? fails Problem {
  real = try real_value(keywords, keyword)
  is_exact = match keywords.value(keyword) {
    :integer(number) => real.to_int() == some(number)
    :numeral(digits) => real.abs().to_fixed(0) == digits[digits.skip(0, sign_or_zero)..]
    else => true
  }

  if not is_exact { fail Problem(:out_of_range, keyword) }
  real
}

const sign_or_zero = ascii_set("+-0")

fn real_value(keywords: Keywords, keyword: Str) -> F64? fails Problem {
  match keywords.value(keyword) {
    :undefined => none
    :integer(number) => F64(number)
    :real(number) => number
    :numeral(digits) => digits.to_float() else fail Problem(:bad_value, keyword)
    else => fail Problem(:bad_value, keyword)
  }
}

// A zero of 0 isn't added, since that would lose the sign of -0.
pub fn Scaling.apply(self, stored: F64) -> F64 {
  if @zero == 0.0 { @scale * stored } else { @zero + @scale * stored }
}

// The significant digits of each TZERO and TSCAL that's written as a real. A keyword's cards can
// have different digits and the same double, so they're all kept.
pub type Digits { by_keyword: Map<Text, List<Text>> }

pub fn Digits.new(header_bytes: [u8]) -> Digits {
  var by_keyword = Map<Text, List<Text>>()
  for line in header_bytes.chunks(card_size) {
    if line.starts_with(header.end_card) { break }
    if not line.starts_with("TZERO") and not line.starts_with("TSCAL") { continue }
    (keyword, digits) = card.significant_digits(line) else continue
    by_keyword.get_or_insert(keyword, []).push(digits)
  }

  Digits { by_keyword }
}

// Fails if the keyword is written as a real that doesn't agree with the number that it's taken for.
fn Digits.check(self, keyword: Str, taken_for: Zero) fails Problem {
  written = @by_keyword.get(keyword) else return
  if not written.all(digits => agrees(digits, taken_for)) { fail Problem(:out_of_range, keyword) }
}

// Whether these are the digits of the whole number, rounded to that many. That number is the real's
// nearest double, so their signs and their powers of ten needn't be compared.
fn agrees(digits: Str, whole: Zero) -> Bool {
  if digits.is_empty() { return whole == 0 }
  exact = "{whole.abs()}"
  kept = exact.first_bytes(digits.size).to_u64() else return false
  carry = if exact.get(digits.size) is some('5'..='9') { 1 } else { 0 }
  digits == "{i128(kept) + carry}"
}

// Returns the column's exact TZERO, if all that its scaling does is add a whole number. Fails if it
// only seems to because a real was rounded, since the integers wouldn't be the sender's.
pub fn whole_zero(keywords: Keywords, written: Digits, number: Size) -> Zero? fails Problem {
  claim if succeeds and standard.zero_of(keywords.cards, number) is some(zero) {
    result is some(found) and found == zero
  }

  scaling = read(keywords, number)
  if scaling.scale != 1.0 { return none }
  whole: Zero = match keywords.value("TZERO{number}") {
    :integer(zero) => zero
    :numeral(digits) => try Zero.of(i128.parse(digits) catch _ { return none })
    else => try scaling.whole_zero()
  }

  written.check("TZERO{number}", whole)
  written.check("TSCAL{number}", 1)
  whole
}

// Many programs write an offset as 32768.0. From 2^53 on, a real may have been rounded as it was
// read, so only the standard's own offset is trusted there.
pub fn Scaling.whole_zero(self) -> Zero? {
  if @scale != 1.0 { return none }
  if @zero == 9223372036854775808.0 { return 9223372036854775808 }
  if @zero != @zero.floor() or @zero.abs() >= 9007199254740992.0 { return none }
  try @zero.to_int()
}
