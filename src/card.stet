// Header cards, and how they're read (FITS 4.0, section 4).
//
// A card is 80 characters long: a keyword in the first eight, then `= ` if it has a value, then the
// value, and then perhaps a slash and a comment. A string that ends in `&` goes on in the next
// card, if that one's keyword is CONTINUE.

import ./header
import ./keyword_rules
import ./spelling

part proofs/card

pub const card_size = 80
pub const keyword_size = 8

pub type Value =
  // The card has an equals sign, and nothing after it.
  | undefined
  | logical(Bool)
  | integer(Int)
  | real(F64)
  // A string of any length.
  | text(Text)
  // A number that's kept as it's written, because it's complex or beyond the range of the others.
  | numeral(Text)
  // The rest of a card that has no equals sign, such as COMMENT or HISTORY.
  | commentary(Text)
  // All 80 bytes of a card that breaks the format's rules. It can't be written.
  | malformed(List<u8>)

// A keyword and its value. A long string takes several cards in a file, and one Card here.
pub data Card { keyword: Text, value: Value, comment: Text = "" }

pub const digits = ascii_set("0123456789")
const keyword_characters = ascii_set("ABCDEFGHIJKLMNOPQRSTUVWXYZ0123456789_-")

pub fn is_printable(bytes: [u8]) -> Bool { bytes.all(byte => ' ' <= byte <= '~') }

pub fn is_keyword(word: [u8]) -> Bool {
  claim result == spelling.is_name(word)

  word.size <= keyword_size and word.all(byte => keyword_characters.has(byte))
}

// Whether cards with this keyword are free text, even if they seem to have an equals sign.
pub fn is_always_commentary(keyword: Str) -> Bool {
  keyword is "" | "COMMENT" | "HISTORY" | "CONTINUE"
}

// Reads a series of whole cards, and joins each continued string. If one breaks off, its first card
// and the whole run of CONTINUE cards after that are malformed.
pub fn read_cards(bytes: [u8]) -> List<Card> {
  claim if spelling.is_tidy(bytes) { spelling.are_read_from(result, bytes) }

  var cards = List<Card>(), index: Size = 0
  while index < bytes.size / card_size {
    // The cards so far are those of the lines before this one.
    invariant index <= bytes.size / card_size and are_read_up_to(cards, bytes, index)

    if read_joined(bytes, index) is some((card, next)) {
      proof one_more_card(cards, bytes, index, card, next)
      cards.push(card)
      index = next
    } else {
      index = add_broken_string(edit cards, bytes, index)
    }
  }

  cards
}

fn line_at(bytes: [u8], index: Size) -> [u8] {
  proved require index < bytes.size / card_size

  bytes[index * card_size..(index + 1) * card_size]
}

// Reads the card on this line, along with any that continue its string, and returns the index of
// the line after them. Returns none if the string comes to a damaged CONTINUE card before it ends.
fn read_joined(bytes: [u8], first: Size) -> (Card, Size)? {
  proved require first < bytes.size / card_size
  claim if result is some((card, next)) { is_joined_from(card, bytes, first, next) }
  claim if result is none { not gives_any(line_at(bytes, first)) }

  var card = read_card(line_at(bytes, first)), next = first + 1
  var goes_on = card.value is :text(text) and text.ends_with("&")
  while goes_on and next < bytes.size / card_size {
    invariant is_joined_from(card, bytes, first, next)
    invariant if goes_on { is_unfinished(card.value) }

    line = line_at(bytes, next)
    (more, comment) = continuation(line) else {
      if is_damaged_continuation(read_card(line)) { return none }
      break
    }

    card.join(more, comment)
    goes_on = more.ends_with("&")
    next += 1
  }

  card.trim()
  (card, next)
}

// Adds the first line of a string that breaks off, and each CONTINUE card after it, as malformed
// cards. Returns the index of the line after them.
fn add_broken_string(edit cards: List<Card>, bytes: [u8], first: Size) -> Size {
  proved require first < bytes.size / card_size and not gives_any(line_at(bytes, first))
  proved require are_read_up_to(cards, bytes, first)
  claim first < result <= bytes.size / card_size and are_read_up_to(cards, bytes, result)

  for index in first..bytes.size / card_size {
    invariant are_read_up_to(cards, bytes, index)

    line = line_at(bytes, index)
    if index > first and not counts_as_continue(line) { return index }
    card = malformed_card(line)
    proof one_more_card(cards, bytes, index, card, index + 1)
    cards.push(card)
  }

  bytes.size / card_size
}

// A space before an `&` is padding too, if nothing came after it.
fn Card.trim(edit self) {
  claim is_tidied(old self, self)

  if edit @value is :text(text) { text = copy text.trim_end() }
}

// Puts the next piece of a string in place of its final `&`.
fn Card.join(edit self, more: Str, comment: Str) {
  proved require is_unfinished(@value)
  claim is_tidied(old self, self)
  claim if more.ends_with("&") { is_unfinished(@value) }

  if edit @value is :text(text) {
    _ = text.pop()
    text.add(more)
  }

  if not @comment.is_empty() and not comment.is_empty() { @comment.add(" ") }
  @comment.add(comment)
}

// Returns the string and the comment of a CONTINUE card.
fn continuation(line: [u8]) -> (Text, Text)? {
  claim if result is not none { spelling.keyword_of(line) == "CONTINUE" }

  (value, comment) = try read_field(try line.strip_prefix("CONTINUE"))
  :text(text) = value else return none
  (text, comment)
}

// Only a line whose keyword may be mistyped has to be read to tell.
fn counts_as_continue(line: [u8]) -> Bool {
  require line.size == card_size

  line.starts_with("CONTINUE") or read_card(line).keyword == "CONTINUE"
}

// A CONTINUE card that has no string is commentary. One that opens a quote was meant to have one.
fn is_damaged_continuation(card: Card) -> Bool {
  card.keyword == "CONTINUE" and match card.value {
    :commentary(rest) => rest.trim_start().trim_prefix("=").trim_start().starts_with("'")
    else => true
  }
}

// One bad card is common in real files, so it's kept for the caller and doesn't spoil the header.
fn read_card(line: [u8]) -> Card {
  require line.size == card_size
  claim is_card_of(result, line)

  read_well_formed_card(line) else malformed_card(line)
}

fn malformed_card(line: [u8]) -> Card {
  Card { keyword: keyword_rules.meant_keyword(line), value: :malformed(copy line) }
}

fn read_well_formed_card(line: [u8]) -> Card? {
  require line.size == card_size
  claim if result is some(card) { card.keyword.bytes == spelling.keyword_of(line) }
  claim every value: Value {
    if spelling.is_valued(spelling.keyword_of(line)) and spelling.gives(line, value) {
      result is some(card) and card.value == value
    }
  }

  keyword = try line[..keyword_size].trim_end().utf8()
  rest = line[keyword_size..]
  if not is_keyword(keyword) or keyword == "END" { return none }

  if not is_always_commentary(keyword) and rest.strip_prefix("= ") is some(field) {
    (value, comment) = try read_field(field)
    return Card { keyword, value, comment }
  }

  if not is_printable(rest) { return none }
  Card { keyword, value: :commentary(try rest.trim_end().utf8()) }
}

// Reads a value and the comment after it.
fn read_field(field: [u8]) -> (Value, Text)? {
  claim every value: Value {
    if spelling.spells(field, value) { result is some((found, _)) and found == value }
  }

  if field.trim_start().strip_prefix("'") is some(quoted) {
    (text, rest) = try read_string(quoted)
    (gap, comment) = rest.cut('/')
    if not gap.trim().is_empty() { return none }
    return (:text(text), readable(comment else ""))
  }

  (token, comment) = field.cut('/')
  (try read_token(try token.trim().utf8()), readable(comment else ""))
}

// Reads from just after a string's opening quote. Also returns what follows its closing one.
fn read_string(quoted: [u8]) -> (Text, [u8])? {
  claim every word: Text {
    if spelling.is_word(word) and spelling.is_quoted("'" + quoted, word) {
      result is some((found, rest)) and found == word and every byte in rest { byte == ' ' }
    }
  }

  var text = List<u8>(), at: Size = 0
  while at < quoted.size {
    invariant every word: Text {
      if spelling.is_word(word) and spelling.is_quoted("'" + quoted, word) {
        at <= max(word.size, 8) and text == quoted[..at]
      }
    }

    if quoted[at] == '\'' {
      at += 1
      if quoted.get(at) != some('\'') {
        if not is_printable(text) { return none }
        return (try text.trim_end().utf8(), quoted[at..])
      }
    }

    text.push(quoted[at])
    at += 1
  }

  none
}

// Reads any value that isn't a string.
pub fn read_token(token: Str) -> Value? {
  claim every number: Int {
    if token.bytes == signed_decimal(number) { result == :integer(number) }
  }

  claim if spelling.is_large_number(token) { result is some(:numeral(kept)) and kept == token }

  if token == "" { return :undefined }
  if token is "T" | "F" { return :logical(token == "T") }
  if token.to_int() is some(number) { return :integer(number) }
  if is_digits(without_sign(token)) or is_complex(token) { return :numeral(token) }
  if not is_real(token) { return none }

  real = token.bytes.upper_ascii().replace("D", "E").to_float() else return :numeral(token)
  (mantissa, _) = token.bytes.cut_in(exponent_letters)
  is_too_small = real == 0.0 and mantissa.any(byte => byte is '1'..='9')
  if is_too_small { :numeral(token) } else { :real(real) }
}

// If a line's value is a real, returns its keyword, and the digits that are written from the first
// that isn't 0 to the last. A Card only has the nearest double.
pub fn significant_digits(line: [u8]) -> (Text, Text)? {
  if line.size != card_size { return none }
  Card { keyword, value: :real(_), .. } = read_card(line) else return none
  (token, _) = line[keyword_size..].cut('/')
  (mantissa, _) = token.cut_in(exponent_letters)
  (keyword, readable(mantissa.filter(byte => digits.has(byte)).trim_chars("0")))
}

// The standard allows only the capitals, but C's printf writes the others.
const exponent_letters = ascii_set("EDed")

fn is_real(token: [u8]) -> Bool {
  (mantissa, exponent) = without_sign(token).cut_in(exponent_letters)
  if exponent is some(power) and not is_digits(without_sign(power)) { return false }
  is_digits(mantissa.replace_first(".", ""))
}

fn is_complex(token: Str) -> Bool {
  inside = token.strip_prefix("(")?.strip_suffix(")") else return false
  (real, rest) = inside.cut(',')
  imaginary = rest else return false
  is_printable(token) and is_real(real.trim()) and is_real(imaginary.trim())
}

fn is_digits(token: [u8]) -> Bool { not token.is_empty() and token.all(byte => digits.has(byte)) }

fn without_sign(token: [u8]) -> [u8] {
  token.strip_prefix("+") else token.strip_prefix("-") else token
}

// Trims a comment, and puts a question mark for each byte that FITS doesn't allow.
pub fn readable(bytes: [u8]) -> Text {
  claim if is_printable(bytes.trim()) { result.bytes == bytes.trim() }

  var text = ""
  for byte in bytes.trim() {
    text.push(if ' ' <= byte <= '~' { byte } else { '?' })
  }

  text
}
