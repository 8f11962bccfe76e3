import ./helpers { read_whole }
import ./samples { stored_7232, typed }

fn cards_of(lines: [Str]) -> List<Card> { read_cards(typed(lines)) }

fn value_of(field: Str) -> Value { cards_of(["KEY     = {field}"])[0].value }

// ## One card

test "each kind of value" {
  expect value_of("") == :undefined
  expect value_of("                   T") == :logical(true)
  expect value_of("F / no") == :logical(false)
  expect value_of("+007") == :integer(7)
  expect value_of("-9223372036854775808") == :integer(Int.min_value())
  expect value_of("1.420405751D9") == :real(1420405751.0)
  expect value_of("-.5") == :real(-0.5)
  expect value_of("5.") == :real(5.0)
  expect value_of("+2.e-1") == :real(0.2)
  expect value_of("0.0E-999") == :real(0.0)
  expect value_of("'O''HARA  '") == :text("O'HARA")
  expect value_of("'  km/s'") == :text("  km/s")
  expect value_of("''") == :text("")
}

test "a number that would change is kept as it's written" {
  token = each("9223372036854775808", "-9223372036854775809", "1E999", "1D-999", "(1, -2.5E3)")
  expect value_of(token) == :numeral(token)
}

test "a value that breaks the rules is kept as bytes" {
  field = each("'open", "'a' b", "TRUE", "1 2", ".", "1E", "1.2.3", "NaN", "(1)", "--1", "'\t'")
  expect value_of(field) is :malformed(bytes) and bytes.starts_with("KEY     = {field}")
}

test "both parts of a complex number have to be reals" {
  expect value_of(each("(x, 1)", "(1, x)", "(1, \t2)")) is :malformed(_)
}

test "a bad keyword can still be found" {
  expect cards_of(["tzero1=5"]) is [Card { keyword: "TZERO1", value: :malformed(_), .. }]
}

test "comments" {
  expect cards_of(["RESTFRQ =  1.5 / [Hz] a / b"])[0].comment == "[Hz] a / b"
  expect cards_of(["BUNIT   = 'K/s'/rate"])[0].comment == "rate"
  expect read_cards(concat(["A       = 1 / ", [u8(0xb0)], "C".pad_end(65)]))[0].comment == "?C"
}

test "commentary" {
  expect cards_of(["COMMENT = 'not a value'", "", "HIERARCH DISH SIZE = 3"]) == [
    Card { keyword: "COMMENT", value: :commentary("= 'not a value'") },
    Card { keyword: "", value: :commentary("") },
    Card { keyword: "HIERARCH", value: :commentary(" DISH SIZE = 3") },
  ]
}

test "commentary has to be printable" {
  expect cards_of(["COMMENT a\tb"]) is [Card { keyword: "COMMENT", value: :malformed(_), .. }]
}

test "CONTINUE never has a value of its own" {
  expect cards_of(["CONTINUE= 5"]) == [Card { keyword: "CONTINUE", value: :commentary("= 5") }]
}

// ## Continued strings

test "a continued string is joined, and so are its comments" {
  lines = [
    "WEATHER = 'Partly cloudy &'  / from the",
    "CONTINUE  'in the evening&   '",
    "CONTINUE  ', then clear. &'",
    "CONTINUE  '' / log",
  ]
  text = "Partly cloudy in the evening, then clear."
  expect cards_of(lines)
    == [Card { keyword: "WEATHER", value: :text(text), comment: "from the log" }]
}

test "an ampersand stays unless a string continues it" {
  expect cards_of(["A       = 'R&'", "B       = 'x'"])[0].value == :text("R&")
  expect cards_of(["A       = 'R&'", "CONTINUE  5"]).map(card => card.value)
    == [:text("R&"), :commentary("  5")]
  expect cards_of(["A       = 'R&&'", "CONTINUE  ''", "CONTINUE  'x'"]).map(card => card.value)
    == [:text("R&"), :commentary("  'x'")]
}

test "a string that goes on in a malformed card isn't cut short" {
  lines: List<Str> = ["OBJECT  = 'abc&'", "CONTINUE  'd?f&'", "CONTINUE  'ghi'", "TELESCOP= 'Dish'"]
  found = read_whole(stored_7232(1, lines))
  expect found.columns[0].values == :integers([7232])
  expect found.cards == [
    Card { keyword: "OBJECT", value: :malformed(typed([lines[0]])) },
    Card { keyword: "CONTINUE", value: :malformed(typed([lines[1]])) },
    Card { keyword: "CONTINUE", value: :malformed(typed([lines[2]])) },
    Card { keyword: "TELESCOP", value: :text("Dish") },
  ]

  expect read_whole(stored_7232(1, [lines[0], "CONTINUE  'def&'", lines[2]])).cards[0].value
    == :text("abcdefghi")
  expect read_whole(stored_7232(1, [lines[0], lines[3]])).cards[0].value == :text("abc&")
}

// Each way that a CONTINUE card can be spoiled while it's still plain what it was.
table Damage  | line: Str {
  bad_byte    | "CONTINUE  'd?f&'"
  unclosed    | "CONTINUE  'def&"
  stray_text  | "CONTINUE  'def&' x"
  equals_sign | "CONTINUE= 'def&'"
  small       | "continue  'def&'"
  indented    | "  CONTINUE  'def&'"
  only_bad    | "CONTINUE  ?"
}

// A card of a string that's whole, and goes on in the next, or else is damaged.
fn piece_line(damage: Damage?) -> Str {
  if damage is some(kind) { kind.line } else { "CONTINUE  'def&' / note" }
}

test "a continued string is whole, or else all of its cards are malformed" (pieces: List<Damage?>) {
  first: List<Str> = ["KEY     = 'abc&'"]
  last: List<Str> = ["CONTINUE  'ghi'"]
  orphans: List<Str> = each([], ["CONTINUE  'x'"], ["CONTINUE  5", "CONTINUE  ?"])
  string = first + pieces.map(piece => piece_line(piece)) + last
  before: List<Str> = ["A       = 'a&'", "CONTINUE  'b&'"]
  after: List<Str> = each([], ["B       = 'c&'", "CONTINUE  'd'"], ["", "CONTINUE  'e'"])

  var expected = cards_of(before)
  if pieces.all(piece => piece is none) {
    value: Value = :text("abc{"def".repeat(pieces.size)}ghi")
    expected.push(Card { keyword: "KEY", value, comment: "note ".repeat(pieces.size).trim() })
    expected.append(cards_of(orphans))
  } else {
    for index, line in string + orphans {
      keyword = if index == 0 { "KEY" } else { "CONTINUE" }
      expected.push(Card { keyword, value: :malformed(typed([line])) })
    }
  }

  expect cards_of(before + string + orphans + after) == expected + cards_of(after)
}
