// How a card's keyword and its simpler values are spelled (FITS 4.0, section 4). Only claims use
// this. The writer's say that it spells them so, and the reader's say that it understands that.

import ./card { Card, Value }
import ./header { lacks, value_of }

pub spec fn keyword_of(line: [u8]) -> [u8] {
  if line.size < 8 { [] } else { line[..8].trim_end() }
}

pub spec fn is_name(word: [u8]) -> Bool {
  word.size <= 8 and every byte in word { byte is 'A'..='Z' | '0'..='9' | '_' | '-' }
}

// Whether a card with this keyword can have a value.
pub spec fn is_valued(keyword: [u8]) -> Bool {
  is_name(keyword) and keyword is not "" | "COMMENT" | "HISTORY" | "CONTINUE" | "END"
}

// Whether the proofs follow this card's value. They follow any integer, and the kinds of numeral
// and string that say how a table is stored.
pub spec fn is_simple(entry: Card) -> Bool {
  match entry.value {
    :integer(_) => true
    :numeral(digits) => is_large_number(digits)
    :text(text) => is_word(text) and entry.comment.size == 0
    else => false
  }
}

pub spec fn is_large_number(digits: [u8]) -> Bool {
  (every byte in digits { byte is '0'..='9' })
    and parsed_int(digits) is some(number)
    and number >= 1 << 63
}

pub spec fn is_word(text: [u8]) -> Bool {
  1 <= text.size <= 68 and every byte in text { byte is 'A'..='Z' | '0'..='9' | '(' | ')' }
}

// Whether a line gives its keyword this value.
pub spec fn gives(line: [u8], value: Value) -> Bool {
  line.size >= 10 and line[8] == '=' and line[9] == ' ' and spells(line[10..], value)
}

// Whether what follows the equals sign is this value.
pub spec fn spells(field: [u8], value: Value) -> Bool {
  match value {
    :integer(number) => token_of(field) == signed_decimal(number)
    :numeral(digits) => is_large_number(digits) and token_of(field) == digits.bytes
    :text(text) => is_word(text) and is_quoted(field, text)
    else => false
  }
}

// What comes before any comment, without the spaces around it.
pub spec fn token_of(field: [u8]) -> [u8] { field.cut('/').0.trim() }

// Whether it's the text between quotes, padded to eight characters, and then only spaces.
pub spec fn is_quoted(field: [u8], text: [u8]) -> Bool {
  end = 1 + max(text.size, 8)
  end < field.size and every at, byte in field {
    byte == if at == 0 or at == end { '\'' } else if at <= text.size { text[at - 1] } else { ' ' }
  }
}

// Whether the card that ends a header is at this byte. It's END, and then only spaces.
pub spec fn is_end_at(bytes: [u8], at: Int) -> Bool {
  at % 80 == 0 and appears_at(bytes, padded("END"), at)
}

// Whether the bytes are whole lines, each with a well-formed keyword that isn't END.
pub spec fn is_tidy(lines: [u8]) -> Bool {
  lines.size % 80 == 0 and every index in 0..lines.size / 80 {
    keyword = keyword_at(lines, index)
    is_name(keyword) and keyword != "END"
  }
}

pub spec fn keyword_at(lines: [u8], index: Int) -> [u8] {
  if 0 <= index < lines.size / 80 { keyword_of(lines[80 * index..80 * index + 80]) } else { [] }
}

// The first line that has this keyword.
pub spec fn line_for(lines: [u8], keyword: [u8]) -> [u8]? {
  if lines.size < 80 { return none }
  if line_for(lines[..lines.size - 80], keyword) is some(line) { return line }
  last = lines[lines.size - 80..]
  if keyword_of(last) == keyword { last } else { none }
}

// Whether each line's keyword has a card, the cards have any value that's spelled in the lines, and
// no well-formed one has a keyword that the lines don't.
pub spec fn are_read_from(cards: [Card], lines: [u8]) -> Bool {
  (every index in 0..lines.size / 80 { has_card_for(cards, lines[80 * index..80 * index + 80]) })
    and every keyword: Text {
      if is_valued(keyword) { is_read_from(cards, lines, keyword) }
    }
}

pub spec fn has_card_for(cards: [Card], line: [u8]) -> Bool {
  if is_valued(keyword_of(line)) {
    any entry in cards { has_keyword_of(entry, line) }
  }
}

// Whether the card has the line's keyword, or if it's malformed, the one that the line counts as.
pub spec fn has_keyword_of(entry: Card, line: [u8]) -> Bool {
  entry.keyword.bytes
    == if entry.value is :malformed(_) { counted_keyword(line) } else { keyword_of(line) }
}

// README.md's rule for mistyped cards, for a line whose first eight characters are a valued
// keyword. `TZERO1  = 7 adu` counts as its own keyword, but `TZERO1A = 7 adu` counts as TZERO1.
pub spec fn counted_keyword(line: [u8]) -> [u8] {
  if line.starts_with("TZERO") or line.starts_with("TSCAL") or line.starts_with("TNULL") {
    number = line[5..].trim_start().span(ascii_set("0123456789"))
    if number.size > 0 { return line[..5] + number }
  }

  if line.starts_with("THEAP") { return "THEAP" }
  if line.starts_with("ZTABLE") { return "ZTABLE" }
  keyword_of(line)
}

pub spec fn is_read_from(cards: [Card], lines: [u8], keyword: [u8]) -> Bool {
  line = line_for(lines, keyword) else return lacks(cards, keyword)
  every value: Value {
    if gives(line, value) { value_of(cards, keyword) == value }
  }
}

// A line as it's stored.
pub spec fn padded(line: [u8]) -> [u8] { line + repeated_byte(' ', 80 - line.size) }

// Whether the bytes are these spaces, then the word, and then only spaces.
pub spec fn is_between_spaces(bytes: [u8], word: [u8], start: Int) -> Bool {
  appears_at(bytes, word, start) and every at, byte in bytes {
    if start <= at < start + word.size { byte > ' ' } else { byte == ' ' }
  }
}

pub proof fn keyword_is(line: [u8], keyword: [u8]) {
  require is_name(keyword) and line.starts_with(keyword + repeated_byte(' ', 8 - keyword.size))
  claim keyword_of(line) == keyword
}

// The field has the word among spaces as far as `end`, where it ends or its comment starts.
pub proof fn token_is(field: [u8], word: [u8], start: Int, end: Int) {
  require 0 <= end <= field.size and (end == field.size or field[end] == '/')
  require is_between_spaces(field[..end], word, start) and not word.has('/')
  claim token_of(field) == word
}
