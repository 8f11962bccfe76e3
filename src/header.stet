// A header is a series of cards, then an END card, and then spaces to the end of the block.

import ./block
import ./card { Card, Value, card_size }
import ./card_writer
import ./keyword_rules
import ./problem { Problem }
import ./spelling
import ./standard

part proofs/header

// Any other card with this keyword is malformed, and the header goes on after it.
pub const end_card: Text = "END".pad_end(card_size)

pub fn write(cards: [Card]) -> List<u8> fails Problem {
  claim if succeeds { result.size > 0 and result.size % 2880 == 0 }
  claim if succeeds {
    any at: Size {
      ends_at(result, at, result.size) and are_written_as(cards, result[..at])
    }
  }

  var bytes = List<u8>()
  for index, entry in cards {
    // No line so far could be taken for END, and they spell the cards so far.
    invariant spelling.is_tidy(bytes) and are_written_as(cards[..index], bytes)

    spec before = bytes
    precedes_continue = cards.get(index + 1)?.keyword is some("CONTINUE")
    add_card(edit bytes, entry, precedes_continue)
    proof one_more_card(cards[..index], before, entry, bytes[before.size..])
  }

  bytes.extend("END")
  block.pad(edit bytes, ' ')
  bytes
}

fn add_card(edit bytes: List<u8>, entry: Card, precedes_continue: Bool) fails Problem {
  claim if succeeds {
    (old bytes).is_prefix_of(bytes) and is_written_as(entry, bytes[old bytes.size..])
  }

  lines = card_writer.lines_of(entry, precedes_continue)
  for index, line in lines {
    invariant bytes.size == old bytes.size + 80 * index and (old bytes).is_prefix_of(bytes)
    invariant index == 0 or is_written_as(entry, bytes[old bytes.size..])

    bytes.extend(line)
    bytes.grow_by(card_size - line.size, ' ')
    proof spelling.keyword_is(
      spelling.padded(line),
      if index == 0 { entry.keyword.bytes } else { "CONTINUE" },
    )
  }
}

// Returns the cards of the header that the bytes start with, and its size with its padding. Returns
// none if the bytes end first.
pub fn read(bytes: [u8]) -> (List<Card>, Size)? {
  claim if result is some((_, size)) { 0 < size <= bytes.size and size % 2880 == 0 }
  claim if result is some((_, size)) { measure(bytes) is some((_, measured)) and measured == size }
  claim every at: Size {
    every size: Size {
      if ends_at(bytes, at, size) {
        result is some((cards, found))
          and found == size
          and spelling.are_read_from(cards, bytes[..at])
      }
    }
  }

  (at, size) = try measure(bytes)
  (card.read_cards(bytes[..at]), size)
}

// Returns where that header's END card is, and its size with its padding, without reading its
// cards.
pub fn measure(bytes: [u8]) -> (Size, Size)? {
  claim if result is some((at, size)) { at + 80 <= size <= bytes.size and size % 2880 == 0 }

  // In anyone's file, a header ends with the block that has its first true END.
  claim if result is some((at, size)) {
    spelling.is_end_at(bytes, at)
      and size < at + 80 + 2880
      and every earlier in 0..at { not spelling.is_end_at(bytes, earlier) }
  }

  claim every at: Size {
    every size: Size {
      if ends_at(bytes, at, size) { result == (at, size) }
    }
  }

  for index in 0..bytes.size / card_size {
    invariant every end: Size {
      if spelling.is_end_at(bytes, end) { index * card_size <= end }
    }

    at = index * card_size
    if bytes[at..].starts_with(end_card) {
      proof spelling.keyword_is(bytes[at..at + 80], "END")
      size = block.padded_size(at + card_size)
      if size > bytes.size { return none }
      return (at, size)
    }
  }

  none
}

// A header is read back with its size, and with each keyword's value if that's a simple one, such
// as any integer. No such keyword appears that wasn't written.
pub proof fn reads_back(cards: [Card], file: [u8]) {
  claim if write(cards) returns bytes and bytes.is_prefix_of(file) and read(file) returns found {
    found is some((back, size)) and size == bytes.size and are_kept(cards, back)
  }

  if write(cards) returns bytes and bytes.is_prefix_of(file) and read(file) returns found {
    prove every at: Size {
      if ends_at(bytes, at, bytes.size) and are_written_as(cards, bytes[..at]) {
        found is some((back, size)) and size == bytes.size and are_kept(cards, back)
      }
    } by {
      prove file[..at] == bytes[..at] and ends_at(file, at, bytes.size)
    }
  }
}

pub spec fn are_kept(cards: [Card], back: [Card]) -> Bool {
  every keyword: Text {
    if spelling.is_valued(keyword) and is_simple_in(cards, keyword) {
      value_of(back, keyword) == value_of(cards, keyword)
    }
  }
}

// Whether it's a well-formed card with this keyword. A malformed one gives no keyword a value.
spec fn is_for(entry: Card, keyword: [u8]) -> Bool {
  entry.keyword.bytes == keyword and entry.value is not :malformed(_)
}

// Whether no card is for this keyword, or the first is a simple one.
pub spec fn is_simple_in(cards: [Card], keyword: [u8]) -> Bool {
  at = cards.find_where(entry => is_for(entry, keyword)) else return true
  spelling.is_simple(cards[at])
}

// The value on the first card for this keyword, or undefined if there's none.
pub spec fn value_of(cards: [Card], keyword: [u8]) -> Value {
  at = cards.find_where(entry => is_for(entry, keyword)) else return :undefined
  cards[at].value
}

pub spec fn lacks(cards: [Card], keyword: [u8]) -> Bool {
  every entry in cards { not is_for(entry, keyword) }
}

pub spec fn integer_of(cards: [Card], keyword: [u8]) -> Int? {
  if value_of(cards, keyword) is :integer(number) { number } else { none }
}

// A header's values, by keyword. A keyword with two different values has none.
pub type Keywords {
  values: Map<Text, Value?>,
  comments: Map<Text, Text>,
  pub readonly cards: ProofOnly<List<Card>>,
}
  claim is_index_of(@values, @cards)

spec fn is_index_of(values: Map<Text, Value?>, cards: [Card]) -> Bool {
  every keyword: Text {
    match values.get(keyword) {
      none => every entry in cards { entry.keyword != keyword }
      some(known) => {
        (any entry in cards { entry.keyword == keyword })
          and if known is some(value) { is_found_in(cards, keyword, value) }
      }
    }
  }
}

// Whether the cards give the keyword this value beyond doubt, or else it's malformed.
spec fn is_found_in(cards: [Card], keyword: [u8], value: Value) -> Bool {
  value is :malformed(_)
    or (identical(value, value_of(cards, keyword)) and is_sound(cards, keyword))
}

// Whether no malformed card counts as this keyword.
pub spec fn is_sound(cards: [Card], keyword: [u8]) -> Bool {
  every entry in cards {
    entry.keyword.bytes != keyword or entry.value is not :malformed(_)
  }
}

pub fn Keywords.new(cards: [Card]) -> Keywords {
  claim identical(result.cards, cards)

  var values = Map<Text, Value?>(), comments = Map<Text, Text>()
  for index, entry in cards {
    invariant is_index_of(values, cards[..index])

    if not entry.comment.is_empty() { comments[entry.keyword] = entry.comment }
    edit known = values.get_or_insert(entry.keyword, some(entry.value))
    if known != some(entry.value) { known = none }
  }

  Keywords { values, comments, cards: proof_only(cards) }
}

pub fn Keywords.comment(self, keyword: Str) -> Text { @comments.get(keyword) else "" }

// Returns the keyword's value, which is undefined if the header doesn't have it.
pub fn Keywords.value(self, keyword: Str) -> Value fails Problem {
  claim if succeeds { is_found_in(@cards, keyword, result) }

  known = @values.get(keyword) else return :undefined
  known else fail Problem(:conflicting_keyword, keyword)
}

pub fn Keywords.integer(self, keyword: Str) -> Int? fails Problem {
  claim if succeeds {
    result == integer_of(@cards, keyword) and is_sound(@cards, keyword)
  }

  match @value(keyword) {
    :undefined => none
    :integer(number) => number
    else => fail Problem(:bad_value, keyword)
  }
}

// Returns a count that the header must have.
pub fn Keywords.count(self, keyword: Str) -> Size fails Problem {
  claim if succeeds { integer_of(@cards, keyword) == result }

  number = @integer(keyword) else fail Problem(:missing_keyword, keyword)
  Size.of(number) else fail Problem(:bad_value, keyword)
}

pub fn Keywords.text(self, keyword: Str) -> Text? fails Problem {
  match @value(keyword) {
    :undefined => none
    :text(text) => text
    else => fail Problem(:bad_value, keyword)
  }
}

pub fn refuse_structural(cards: [Card]) fails Problem {
  claim if succeeds {
    every entry in cards { not standard.is_table_keyword(entry.keyword) }
  }

  if cards.first_where(entry => keyword_rules.is_structural(entry.keyword)) is some(entry) {
    fail Problem(:reserved_keyword, entry.keyword)
  }
}

// A compressed table's cells hold packed bytes, which would pass for its readings.
pub fn refuse_compressed(cards: [Card]) fails Problem {
  claim succeeds == standard.is_uncompressed(cards)

  for entry in cards {
    if entry.keyword != "ZTABLE" { continue }
    if entry.value is :logical(true) { fail Problem(:compressed, "ZTABLE") }
    if entry.value is :malformed(_) { fail Problem(:bad_value, "ZTABLE") }
  }
}

pub fn integer_card(keyword: Str, number: Int) -> Card { Card { keyword, value: :integer(number) } }
