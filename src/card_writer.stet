// Writes header cards, so that each is read back with the value that it was given.

import ./card { Card, card_size, keyword_size }
import ./problem { Problem }
import ./spelling

// In the standard's fixed format, a value takes columns 11 to 30.
const fixed_width = 20

// How many characters fit between the quotes of one card.
const string_room = 68

// How many characters a value and its comment can share, besides the slash between them.
const shared_room = 69

// How much of a comment fits after `CONTINUE  '&' / `.
const comment_room = 64

const continued = "CONTINUE  "

// FITS takes spaces at the end of a string for padding, so they wouldn't come back.
pub fn is_storable_text(text: Str) -> Bool { card.is_printable(text) and not text.ends_with(" ") }

// Returns the lines that a Card takes, without their padding. Only a string can take several.
pub fn lines_of(entry: Card, may_precede_continue: Bool = true) -> List<Text> fails Problem {
  claim if succeeds { spelling.is_name(entry.keyword) and entry.keyword != "END" }
  claim if succeeds { entry.value is not :malformed(_) }
  claim if succeeds { result.size > 0 and are_lines_of(result, entry.keyword) }
  claim if succeeds and spelling.is_simple(entry) {
    spelling.gives(spelling.padded(result[0]), entry.value)
  }

  keyword = entry.keyword
  if not card.is_keyword(keyword) or keyword == "END" { fail Problem(:bad_keyword, keyword) }
  if not card.is_printable(entry.comment) { fail Problem(:bad_text, keyword) }
  if card.is_always_commentary(keyword) and entry.value is not :commentary(_) {
    fail Problem(:bad_value, keyword)
  }

  comment = entry.comment.trim()
  token: Text = match entry.value {
    :undefined => ""
    :logical(is_true) => if is_true { "T" } else { "F" }
    :integer(number) => "{number}"
    :real(number) if number.is_finite() => real_token(number, shared_room - comment.size)
    :numeral(numeral) if card.read_token(numeral) == entry.value => numeral
    :text(text) => return string_lines(keyword, text, comment, may_precede_continue)
    :commentary(text) if comment.is_empty() => return [commentary_line(keyword, text)]
    :real(_) | :numeral(_) | :commentary(_) | :malformed(_) => fail Problem(:bad_value, keyword)
  }

  [token_line(keyword, token, comment) else fail Problem(:too_long, keyword)]
}

// Whether each line fits in a card, and the first has this keyword and the others continue it.
pub spec fn are_lines_of(lines: [Text], keyword: [u8]) -> Bool {
  every index, line in lines {
    line.size <= 80
      and line.bytes.starts_with(if index == 0 { heading(keyword) } else { "CONTINUE" })
  }
}

pub spec fn heading(keyword: [u8]) -> [u8] { keyword + repeated_byte(' ', 8 - keyword.size) }

fn token_line(keyword: Str, token: Str, comment: Str) -> Text? {
  proved require spelling.is_name(keyword)
  claim if result is some(line) {
    line.size <= 80 and line.bytes.starts_with(heading(keyword) + "= ")
  }

  claim if result is some(line) and every byte in token.bytes { byte is '0'..='9' | '-' } {
    spelling.token_of(spelling.padded(line)[10..]) == token.bytes
  }

  aligned = token.pad_start(fixed_width)
  line = try value_line(valued(keyword), aligned, token, comment)
  spec field = spelling.padded(line)[10..]
  prove if every byte in token.bytes { byte is '0'..='9' | '-' } {
    spelling.token_of(field) == token.bytes
  } by {
    start = aligned.size - token.size
    if comment.is_empty() and 10 + aligned.size <= 80 {
      spelling.token_is(field, token, start, 70)
    } else if not comment.is_empty() and 13 + aligned.size + comment.size <= 80 {
      spelling.token_is(field, token, start, aligned.size + 1)
    } else {
      spelling.token_is(field, token, 0, token.size)
    }
  }

  line
}

fn valued(keyword: Str) -> Text {
  proved require spelling.is_name(keyword)
  claim result.bytes == heading(keyword) + "= "

  "{keyword.pad_end(keyword_size)}= "
}

// Lines the value up if there's room, and otherwise leaves out every space that it can.
fn value_line(start: Str, aligned: Str, token: Str, comment: Str) -> Text? {
  roomy = if comment.is_empty() { "{start}{aligned}" } else { "{start}{aligned} / {comment}" }
  if roomy.size <= card_size { return roomy }
  tight = "{start}{token}/{comment}"
  if tight.size <= card_size { tight } else { none }
}

// Uses the fewest digits that give the same number back. The point keeps it from being an integer.
fn real_token(number: F64, room: Int) -> Text {
  shortest = if number.bits() == (-0.0).bits() { "-0" } else { "{number}" }
  (mantissa, exponent) = shortest.cut('e')
  point = if mantissa.has('.') { "" } else { ".0" }
  usual = if exponent is some(power) { "{mantissa}{point}E{power}" } else { "{mantissa}{point}" }
  if usual.size <= room { return usual }
  sign = if usual.starts_with("-") { "-" } else { "" }
  sign + squeezed(usual.trim_prefix("-"))
}

// Respells a real that has a point and no sign in the fewest characters, as in `.5`, `12.` or
// `142E7`, so that it fits wherever a sender's did.
fn squeezed(real: Str) -> Text {
  (mantissa, exponent) = real.cut('E')
  figures = mantissa.replace(".", "").trim_end_chars("0")
  if figures.is_empty() { return "0." }

  power = i128(exponent?.to_int() else 0) + mantissa.find_or_end('.') - figures.size
  with_exponent = "{figures.trim_start_chars("0")}E{power}"
  with_point = mantissa.trim_chars("0")
  if exponent is none and with_point.size <= with_exponent.size {
    with_point
  } else {
    with_exponent
  }
}

fn commentary_line(keyword: Str, text: Str) -> Text fails Problem {
  proved require spelling.is_name(keyword)
  claim if succeeds {
    result.size <= 80 and result.bytes.starts_with(heading(keyword))
  }

  if not card.is_printable(text) { fail Problem(:bad_text, keyword) }
  if not card.is_always_commentary(keyword) and "{text} ".starts_with("= ") {
    fail Problem(:bad_value, keyword)  // It would be read as a value.
  }

  line = "{keyword.pad_end(keyword_size)}{text.trim_end()}"
  if line.size > card_size { fail Problem(:too_long, keyword) }
  line
}

fn string_lines(keyword: Str, text: Str, comment: Str, may_precede_continue: Bool) -> List<Text>
    fails Problem {
  proved require spelling.is_name(keyword)
  claim if succeeds { result.size > 0 and are_lines_of(result, keyword) }
  claim if succeeds and spelling.is_word(text) and comment.size == 0 {
    spelling.gives(spelling.padded(result[0]), :text(text))
  }

  if not is_storable_text(text) { fail Problem(:bad_text, keyword) }

  // A string that really ends in `&` has to be closed, or a CONTINUE card would be joined to it.
  needs_closing = may_precede_continue and text.ends_with("&")

  var lines = List<Text>(), start = valued(keyword), piece = ""
  for at, character in text.bytes {
    invariant are_lines_of(lines, keyword)
    invariant start.bytes
      == if lines.is_empty() { heading(keyword) + "= " } else { continued.bytes }
    invariant piece.size <= 67
      or (piece.size == 68 and at == text.size and comment.is_empty() and not needs_closing)
    invariant if spelling.is_word(text) and comment.size == 0 {
      lines.is_empty() and piece.bytes == text.bytes[..at]
    }

    written = if character == '\'' { "''" } else { "{Char(character)}" }

    // The very last character may use the place of the `&`.
    is_last = at == text.size - 1 and not needs_closing and comment.is_empty()
    if piece.size + written.size > (if is_last { string_room } else { string_room - 1 }) {
      lines.push("{start}'{piece}&'")
      start = continued
      piece.clear()
    }

    piece.add(written)
  }

  // Old readers expect eight characters. An empty string isn't padded, since '' and ' ' differ.
  padded = if piece.is_empty() or not lines.is_empty() { piece } else { piece.pad_end(8) }
  aligned = "'{padded}'".pad_end(if comment.is_empty() { 0 } else { fixed_width })
  prove piece.char_count() == piece.size
  prove if comment.is_empty() { aligned.bytes == "'" + padded.bytes + "'" }

  prove if spelling.is_word(text) and comment.is_empty() {
    padded.bytes == text.bytes + repeated_byte(' ', 8 - text.size)
      and spelling.is_quoted(spelling.padded(start.bytes + aligned.bytes)[10..], text)
  }

  if not needs_closing and value_line(start, aligned, "'{piece}'", comment) is some(line) {
    lines.push(line)
    return lines
  }

  lines.push("{start}'{piece}&'")
  lines + (closing_lines(comment) else fail Problem(:too_long, keyword))
}

// Returns the cards that end a continued string and carry its comment. The comment is only broken
// at a lone space, since a reader puts one space between its parts.
fn closing_lines(comment: Str) -> List<Text>? {
  claim if result is some(lines) {
    every line in lines { line.size <= 80 and line.starts_with("CONTINUE") }
  }

  var lines = List<Text>(), rest = comment
  while rest.size > comment_room {
    at = next_break(rest) else break
    lines.push(try closing_line("'&'", rest.first_bytes(at)))
    rest = rest.last_bytes(rest.size - at - 1)
  }

  lines.push(try closing_line("''", rest))
  lines
}

// The standard has two spaces after CONTINUE. They only go if a word needs their room, since a
// sender's card is read without them.
fn closing_line(token: Str, comment: Str) -> Text? {
  value_line(continued, token, token, comment) else value_line("CONTINUE", token, token, comment)
}

// Returns the last lone space that's within a card's usual room, or else the first.
fn next_break(comment: [u8]) -> Size? {
  claim if result is some(at) { at < comment.size - 1 }

  var found: Size? = none
  for at in 1..comment.size - 1 {
    if at > comment_room and found is not none { break }
    if comment[at] == ' ' and comment[at - 1] != ' ' and comment[at + 1] != ' ' { found = at }
  }

  found
}
