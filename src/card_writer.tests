import ./card { Value }
import ./samples { typed }

fn written(value: Value, comment: Str = "") -> List<Text> {
  lines_of(Card { keyword: "KEY", value, comment })
}

fn read_back(entries: [Card]) -> List<Card> {
  var bytes = ""
  for entry in entries {
    for line in lines_of(entry) {
      expect line.size <= 80
      bytes.add(line.pad_end(80))
    }
  }

  card.read_cards(bytes)
}

test "values are in the standard's fixed format" {
  expect written(:logical(true)) == ["KEY     =                    T"]
  expect written(:integer(-42), "gain") == ["KEY     =                  -42 / gain"]
  expect written(:real(3.0)) == ["KEY     =                  3.0"]
  expect written(:real(1e300)) == ["KEY     =             1.0E+300"]
  expect written(:text("O'H"), "who") == ["KEY     = 'O''H    '           / who"]
  expect written(:text("")) == ["KEY     = ''"]
}

test "a string is continued only when it has to be" {
  expect written(:text("x".repeat(68))) == ["KEY     = '{"x".repeat(68)}'"]
  expect written(:text("x".repeat(69))) == ["KEY     = '{"x".repeat(67)}&'", "CONTINUE  'xx'"]
  expect written(:text("R&")) == ["KEY     = 'R&&'", "CONTINUE  ''"]
}

test "a long comment is only broken where it has to be" {
  word = "c".repeat(64)
  expect written(:text("R&"), word) == ["KEY     = 'R&&'", "CONTINUE  '' / {word}"]
  expect written(:text("R&"), "{word} d")
    == ["KEY     = 'R&&'", "CONTINUE  '&' / {word}", "CONTINUE  '' / d"]
}

test "a long word only takes the spaces that it needs" {
  word = "c".repeat(65)
  expect written(:text("R&"), "{word} ab {word}")[1..]
    == ["CONTINUE  '&'/{word}", "CONTINUE  '&' / ab", "CONTINUE  '' / {word}"]
  expect written(:text("R&"), "{word}cc")[1] == "CONTINUE  ''/{word}cc"
  expect written(:text("R&"), "{word}cccc")[1] == "CONTINUE''/{word}cccc"
}

test "a doubled quote is never split between cards" {
  start = "x".repeat(66)
  expect written(:text("{start}'yz")) == ["KEY     = '{start}&'", "CONTINUE  '''yz'"]
}

test "any integer comes back" (number: Int) {
  entry = Card { keyword: "N", value: :integer(number) }
  expect read_back([entry]) == [entry]
}

fn expect_same_bits(number: F64) {
  back = read_back([Card { keyword: "X", value: :real(number) }])
  expect back[0].value is :real(same) and same.bits() == number.bits()
}

test "any finite real comes back with the same bits" (bits: u64) {
  number = F64.from_bits(bits)
  if number.is_finite() {
    expect_same_bits(number)
  } else {
    expect written(:real(number)) fails Problem { reason: :bad_value, .. }
  }
}

test "reals at the edges come back" {
  expect_same_bits(each(-0.0, 0.1, 5e-324, 1e21, 1.2345678901234568e20, F64.max_value()))
}

test "awkward characters come back from every place in a card" {
  text = "{"x".repeat(each(0..140))}{each("'", "''", "&", "&&", " &", " / y", "&'", "   y")}"
  entry = Card { keyword: "KEY", value: :text(text), comment: each("", "it's / fine") }
  orphan = Card { keyword: "CONTINUE", value: :commentary("  'not mine'") }
  expect read_back([entry, orphan]) == [entry, orphan]
}

test "any string comes back, with any comment" (picks: List<u8>, words: List<u8>) {
  text = picks.map(pick => ["'", "&", " ", "/", "abcdefghijklm"][pick % 5]).join("")
  comment = words.map(word => ["a", "b  c", "receiver's", "&"][word % 4]).join(" ")
  entry = Card { keyword: "KEY", value: :text(text.trim_end()), comment }
  expect read_back([entry]) == [entry]
}

test "other kinds of card come back" {
  entries = [
    Card { keyword: "A", value: :undefined, comment: "unknown" },
    Card { keyword: "F", value: :logical(false) },
    Card { keyword: "B", value: :numeral("18446744073709551616") },
    Card { keyword: "C", value: :numeral("(1.5, -2)") },
    Card { keyword: "D", value: :integer(1), comment: "c".repeat(68) },
    Card { keyword: "HISTORY", value: :commentary("= {"h".repeat(70)}") },
    Card { keyword: "", value: :commentary("") },
  ]
  expect read_back(entries) == entries
}

test "what wouldn't come back is refused" {
  expect written(:text(each("end ", "café", "a\nb"))) fails Problem { reason: :bad_text, .. }
  expect written(:integer(1), "\n") fails Problem { reason: :bad_text, .. }
  expect written(:commentary("\n")) fails Problem { reason: :bad_text, .. }
  expect written(:integer(1), "c".repeat(69)) fails Problem { reason: :too_long, .. }
  expect written(:text("a"), "c".repeat(70)) fails Problem { reason: :too_long, .. }
  expect written(:commentary("h".repeat(73))) fails Problem { reason: :too_long, .. }
  expect written(:commentary("h"), "c") fails Problem { reason: :bad_value, .. }
}

test "a value that would be read as another is refused" {
  value: Value = each(:numeral("5"), :numeral("x"), :commentary("= 1"), :commentary("="))
  expect written(value) fails Problem { reason: :bad_value, place: "KEY" }
  expect written(:malformed([])) fails Problem { reason: :bad_value, .. }
  expect written(:real(F64.nan())) fails Problem { reason: :bad_value, .. }
  expect lines_of(Card { keyword: "COMMENT", value: :integer(1) }) fails Problem {
    reason: :bad_value,
    ..,
  }
}

test "a bad keyword is refused" {
  entry = Card { keyword: each("lower", "NINECHARS", "A B", "END"), value: :integer(1) }
  expect lines_of(entry) fails Problem { reason: :bad_keyword, .. }
}

test "a sender's real is saved with its whole comment" {
  (start, real, comment) = each(
    (
      "RESTFRQ = 1.42E9",
      1420000000.0,
      "[Hz] rest frequency of the hydrogen line, as set at the dish",
    ),
    ("NH      =              1.0E+20", 1e20, "[cm-2] column density of hydrogen on this line."),
  )
  sent = card.read_cards(typed(["{start} / {comment}"]))
  expect sent[0].value == :real(real) and sent[0].comment == comment
  expect read_back(sent) == sent
}

test "a real is spelled as usual wherever that fits" {
  expect written(:real(1420000000.0), "short") == ["KEY     =         1420000000.0 / short"]
  comment = "c".repeat(57)
  expect written(:real(1420000000.0), comment) == ["KEY     = 1420000000.0/{comment}"]
  expect written(:real(1420000000.0), "c".repeat(70)) fails Problem { reason: :too_long, .. }
}

// Returns a line that starts with this, and whose comment is one word that fills it.
fn filled(start: Str) -> Text { "{start}/".pad_end(80, 'c') }

fn expect_saved(lines: [Text]) {
  sent = card.read_cards(typed(lines.map(line => line[..])))
  expect sent.all(entry => entry.value is not :malformed(_))

  // Cards are left out of a table, so this can come next whatever did in the sender's file.
  orphan = Card { keyword: "CONTINUE", value: :commentary("  'not mine'") }
  expect read_back(sent + [orphan]) == sent + [orphan]
}

test "any number that a sender fits in a card is saved" (noise: u64, width: u8, power: i16) {
  digits = copy "{noise}".first_bytes(1 + width % 20)
  mantissa = each(digits, "{digits}00", "00{digits}")
  at = each(0, 1, mantissa.size)
  point = "{mantissa[..at]}.{mantissa[at..]}"
  exponent = "E{power % each(12, 120, 350)}"
  number = each(mantissa, point, "{mantissa}{exponent}", "{point}{exponent}")
  expect_saved([filled("KEY     = {each("", "-")}{number}")])
}

test "so is every other kind of value, and a real at any edge" {
  token: Text = each(
    each("", "T", "(1,2)", "''", "'&'", "''''", "'{"x".repeat(each(1, 65, 66))}&'"),
    each("0.", "-0.", "1E23", "5E-324", "22250738585072014E-324", "17976931348623157E292"),
  )
  expect_saved([filled("KEY     = {token}")])
}

// One card of a continued string: the spaces before its quote, its text, and how much of the card
// its comment leaves, if it has one.
data Piece { gap: Gap, text: List<u8>, spare: u8? }

type Gap = Size where it <= 2

fn Piece.line(self, is_first: Bool, end: Str) -> Text {
  text = @text.first_items(30).map(pick => ["''", "&", " ", "/", "ab"][pick % 5]).join("")
  value = "{if is_first { "KEY     = " } else { "CONTINUE" }}{" ".repeat(@gap)}'{text}{end}'"
  spare = @spare else return value
  filled(value).first_bytes(max(80 - Int(spare), value.size))
}

test "any string that a sender continues is saved" (pieces: List<Piece>, last: Piece) {
  lines = List.filled_by(pieces.size, i => pieces[i].line(i == 0, "&"))
  expect_saved(lines + [last.line(pieces.is_empty(), each("", "&"))])
}
