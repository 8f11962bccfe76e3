// Why a header's lines spell its cards.

part of header

// Whether the bytes start with a header of this size, whose END card is at this byte.
spec fn ends_at(bytes: [u8], at: Int, size: Int) -> Bool {
  0 <= at
    and at + 80 <= size < at + 80 + 2880
    and size % 2880 == 0
    and size <= bytes.size
    and spelling.is_tidy(bytes[..at])
    and spelling.is_end_at(bytes, at)
}

// Whether the lines are one card, and then perhaps some that continue it.
spec fn is_written_as(entry: Card, lines: [u8]) -> Bool {
  lines.size >= 80
    and lines.size % 80 == 0
    and spelling.is_name(entry.keyword)
    and entry.keyword != "END"
    and entry.value is not :malformed(_)
    and spelling.keyword_of(lines[..80]) == entry.keyword.bytes
    and (not spelling.is_simple(entry) or spelling.gives(lines[..80], entry.value))
    and every index in 1..lines.size / 80 { spelling.keyword_at(lines, index) == "CONTINUE" }
}

spec fn are_written_as(cards: [Card], lines: [u8]) -> Bool {
  every keyword: Text {
    if spelling.is_valued(keyword) { is_written_in(cards, lines, keyword) }
  }
}

spec fn is_written_in(cards: [Card], lines: [u8], keyword: [u8]) -> Bool {
  line = spelling.line_for(lines, keyword) else return lacks(cards, keyword)
  not lacks(cards, keyword)
    and if is_simple_in(cards, keyword) { spelling.gives(line, value_of(cards, keyword)) }
}

proof fn only_the_first_line_counts(lines: [u8], entry: Card, more: [u8], keyword: [u8]) {
  require is_written_as(entry, more) and keyword != "CONTINUE"
  decreases more.size
  claim spelling.line_for(lines + more, keyword) == spelling.line_for(lines + more[..80], keyword)

  if more.size > 80 {
    fewer = more[..more.size - 80]
    last = more.size / 80 - 1
    prove spelling.keyword_at(more, last) == "CONTINUE"
    only_the_first_line_counts(lines, entry, fewer, keyword)
  }
}

proof fn tidy_lines_join(first: [u8], second: [u8]) {
  require spelling.is_tidy(first) and spelling.is_tidy(second)
  claim spelling.is_tidy(first + second)

  count = first.size / 80

  prove every index in count..count + second.size / 80 {
    spelling.keyword_at(first + second, index) == spelling.keyword_at(second, index - count)
  }
}

proof fn one_more_card(cards: [Card], lines: [u8], entry: Card, more: [u8]) {
  require spelling.is_tidy(lines) and are_written_as(cards, lines) and is_written_as(entry, more)
  claim spelling.is_tidy(lines + more)
  claim are_written_as(cards + [entry], lines + more)

  tidy_lines_join(lines, more)
  prove every keyword: Text {
    if spelling.is_valued(keyword) { is_written_in(cards + [entry], lines + more, keyword) }
  } by {
    only_the_first_line_counts(lines, entry, more, keyword)
  }
}
