// Why the cards that are read have their lines' keywords, and each value that the proofs follow,
// however their strings are joined, trimmed or broken.

part of card

spec fn is_unfinished(value: Value) -> Bool { value is :text(text) and text.ends_with("&") }

// Whether the card has the line's keyword, and any value that's spelled there.
spec fn is_card_of(card: Card, line: [u8]) -> Bool {
  keyword = spelling.keyword_of(line)
  if card.value is not :malformed(_) and card.keyword.bytes != keyword { return false }
  if spelling.is_valued(keyword) {
    spelling.has_keyword_of(card, line) and every value: Value {
      if spelling.gives(line, value) { card.value == value }
    }
  }
}

// Whether at most its comment and its string have changed, and that string wasn't a plain word.
spec fn is_tidied(before: Card, after: Card) -> Bool {
  after.keyword == before.keyword
    and (identical(after.value, before.value)
      or (before.value is :text(text) and not spelling.is_word(text) and after.value is :text(_)))
}

// Whether the line spells a value that the proofs follow.
spec fn gives_any(line: [u8]) -> Bool {
  spelling.is_valued(spelling.keyword_of(line)) and any value: Value { spelling.gives(line, value) }
}

// Whether the card is that of the first line, and the others before `next` only continue it.
spec fn is_joined_from(card: Card, bytes: [u8], first: Int, next: Int) -> Bool {
  0 <= first < next <= bytes.size / 80
    and is_card_of(card, bytes[80 * first..80 * first + 80])
    and every index in first + 1..next { spelling.keyword_at(bytes, index) == "CONTINUE" }
}

// Whether the cards are those of this many lines.
spec fn are_read_up_to(cards: [Card], bytes: [u8], count: Int) -> Bool {
  0 <= count <= bytes.size / 80 and spelling.are_read_from(cards, bytes[..80 * count])
}

proof fn one_more_card(cards: [Card], bytes: [u8], first: Int, card: Card, next: Int) {
  require are_read_up_to(cards, bytes, first) and is_joined_from(card, bytes, first, next)
  decreases next
  claim are_read_up_to(cards + [card], bytes, next)

  last = next - 1
  if last > first {
    one_more_card(cards, bytes, first, card, last)
    prove spelling.keyword_at(bytes, last) == "CONTINUE"
  }
}
