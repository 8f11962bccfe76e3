// Why joining and trimming strings changes no keyword, and no value that the proofs follow.

part of card

spec fn is_unfinished(value: Value) -> Bool { value is :text(text) and text.ends_with("&") }

// Whether the card has any value that's spelled in the line, and its keyword unless it's malformed.
spec fn is_card_of(card: Card, line: [u8]) -> Bool {
  keyword = spelling.keyword_of(line)
  (card.value is :malformed(_) or card.keyword.bytes == keyword) and every value: Value {
    if spelling.is_valued(keyword) and spelling.gives(line, value) { card.value == value }
  }
}

// Whether at most its comment and its string have changed, and that string wasn't a plain word.
spec fn is_tidied(before: Card, after: Card) -> Bool {
  after.keyword == before.keyword
    and (identical(after.value, before.value)
      or (before.value is :text(text) and not spelling.is_word(text) and after.value is :text(_)))
}

proof fn tidying_changes_nothing(before: [Card], after: [Card], lines: [u8]) {
  require after.size == before.size and every at, card in before { is_tidied(card, after[at]) }
  require spelling.are_read_from(before, lines)
  claim spelling.are_read_from(after, lines)
}

proof fn continuation_changes_nothing(cards: [Card], lines: [u8], line: [u8]) {
  require spelling.are_read_from(cards, lines)
  require line.size == 80 and spelling.keyword_of(line) == "CONTINUE"
  claim spelling.are_read_from(cards, lines + line)
}

proof fn one_more_card(cards: [Card], lines: [u8], card: Card, line: [u8]) {
  require spelling.are_read_from(cards, lines)
  require line.size == 80 and is_card_of(card, line)
  claim spelling.are_read_from(cards + [card], lines + line)
}
