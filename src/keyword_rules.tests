import ./column { Column, Table }
import ./description { describe_table }
import ./header
import ./helpers { read_cell, read_whole, refusal, select }
import ./part
import ./problem { Problem, Reason }
import ./row_choice { RowRange }
import ./samples { empty_primary, like_columns, stored_7232, survey, table_file, typed }
import ./selection { read_selection }
import ./table_reader { read_table }
import ./table_writer

// ## Mistyped cards

fn expect_7232(file: [u8], column: Str) {
  expect select(file, column, "1").columns[0].values == :integers([7232])
}

test "an indented card counts as its own column's, until it's commentary" {
  (keyword, value) = each(("TZERO12", 32768), ("TNULL12", 7232))
  indent = each(1..=8)
  line = "{" ".repeat(indent)}{keyword} = {value}"
  file = stored_7232(12, [line])
  expect_7232(file, "1")
  if indent == 8 {
    expect read_table(file, 2880, 12).columns.all(each => each.values == :integers([7232]))
  } else {
    expect refusal(file, "12", "1") == (:bad_value, keyword)
    expect read_table(file, 2880, 12) fails Problem { reason: :bad_value, place }
      and place == keyword
  }
}

test "a mistyped offset, scale or marker refuses its column" {
  (line, keyword) = each(
    ("TZERO1 32768", "TZERO1"),
    ("tzero1 32768", "TZERO1"),
    ("TZERO 1 = 32768", "TZERO1"),
    ("TSCAL1 2", "TSCAL1"),
    ("TNULL1 7232", "TNULL1"),
  )
  expect refusal(stored_7232(12, [line]), "1", "1") == (:bad_value, keyword)
  expect_7232(stored_7232(12, [line]), "12")
  expect_7232(stored_7232(12, ["COMMENT TZERO1 = 32768"]), each("1", "12"))
}

test "a mistyped unit goes by its first eight characters" {
  file = stored_7232(12, ["  TUNIT12 = 'Jy'"])
  expect refusal(file, "1", "1") == (:bad_value, "TUNIT1")
  expect select(file, "12", "1") == Table {
    rows: 1,
    columns: [Column { name: "", values: :integers([7232]), missing: [false] }],
  }
}

test "a mistyped THEAP refuses the whole table" {
  area: List<u8> = [0, 0, 0, 2, 0, 0, 0, 0, 0, 0, 0, 0, 7, 8]
  file = table_file(8, 1, ["TFIELDS=1", "TFORM1='1PB(2)'"], area, ["THEAP 12"])
  expect read_table(file, 2880, 10) fails Problem { reason: :bad_value, place: "THEAP" }
  expect describe_table(file, 2880) fails Problem { reason: :bad_value, place: "THEAP" }
  expect refusal(file, each("", "1"), "1") == (:bad_value, "THEAP")
}

test "the mistyped cards that README.md lists count as absent" {
  line = each(
    each(
      "HISTORY TZERO1 = 5",
      "HIERARCH TZERO1 = 5",
      "TZERO   1 = 5",
      "TZER01  = 5",
      "T ZERO1 = 5",
    ),
    each("TZERO_1 = 5", "#TZERO1 = 5", "TZERO1A = 5", "THEAP1  = 12", "tzero = 5", "TZERO2 5"),
    each("TZERO1  =", "ZTABLE  = 'T'", "ZTABLE  =T", "TUNIT1 Jy"),
  )
  expect_7232(stored_7232(1, [line]), "1")
}

// The ways to type a card that's meant to give a keyword its value.
data Typing { indent: Spaces, is_small: List<Bool>, gap: Spaces, zeros: Zeros }

type Spaces = Size where it <= 9
type Zeros = Size where it <= 3

// Returns such a line that's malformed, by a bad byte at its end if by nothing else.
fn Typing.line(self, stem: Str, number: Str, rest: Str) -> Text {
  letters = List.filled_by(stem.size, i => {
    if @is_small.get(i) == true { stem[i].lower_ascii() } else { stem[i] }
  })

  line = "{" ".repeat(@indent)}{letters.utf8_lossy()}{" ".repeat(@gap)}{number}{rest}"
  is_malformed = card.read_cards(typed([line]))[0].value is :malformed(_)
  if is_malformed { line } else { "{line} ?" }
}

// Returns each refused column's number, the reason, and the keyword that's named, in capitals.
fn refused_columns(file: [u8]) -> List<(Int, Reason, Text)> {
  var refused = List<(Int, Reason, Text)>()
  for index, each in describe_table(file, 2880).columns {
    if each.contents is :refused(problem) {
      refused.push((index + 1, problem.reason, problem.place.upper_ascii()))
    }
  }

  refused
}

test "however a column's card is mistyped, that column is refused and no other" (typing: Typing) {
  stem = each("TZERO", "TSCAL", "TNULL")
  number = each(1, 10, 12, 100, 102, 1000)
  figures = "{"0".repeat(typing.zeros)}{number}"
  file = stored_7232(101, [typing.line(stem, figures, each("", " 7", "=7", "  = 7", "A = 7"))])
  reason: Reason = if typing.zeros > 0 { :bad_keyword } else { :bad_value }
  expect refused_columns(file)
    == if number <= 101 { [(number, reason, "{stem}{figures}")] } else { [] }
}

test "however a card that all columns depend on is mistyped, the table is refused" (
  typing: Typing,
) {
  (keyword, value) = each(("THEAP", "2"), ("ZTABLE", "T"))
  file = stored_7232(1, [typing.line(keyword, "", each("", "=", "= ", "S = ") + value)])
  expect refusal(file, "", "") == (:bad_value, keyword)
}

// ## Numbers with a leading zero

test "an offset, a scale or a marker with a leading zero isn't ignored" {
  stored: List<u8> = [0x1c, 0x40]
  expect read_cell("1I", ["TZERO1=32768"], stored).values == :integers([40000])

  (cards, keyword): (List<Str>, Str) = each(
    (["TZERO01=32768"], "TZERO01"),
    (["TZERO1=32768", "TZERO01=32768"], "TZERO01"),
    (["TSCAL001=0.5"], "TSCAL001"),
    (["TNULL01=7232"], "TNULL01"),
  )
  expect read_cell("1I", cards, stored) fails Problem { reason: :bad_keyword, place }
    and place == keyword
}

test "the header of a table with a leading zero can be read by itself" {
  file = table_file(2, 1, ["TFIELDS=1", "TFORM1='1I'", "TZERO01=32768"], [0x1c, 0x40])
  found = part.read_part(file, 2880)
  expect found.cards.has(header.integer_card("TZERO01", 32768)) and found.end == file.size
}

test "a card that scales or marks a column is applied or refused, however it's numbered" {
  (count, number) = each((1, 0), (1, 1), (1, 2), (1, 10), (12, 10), (12, 12), (12, 13), (101, 100))
  stem = each("TZERO", "TSCAL", "TNULL", "tzero")
  zeros = each(0..5)
  keyword = "{stem}{"0".repeat(zeros)}{number}"
  given = "{keyword}=7"
  code = each("B", "8X")
  without = read_whole(like_columns(count, code, [7], []))
  if not (1 <= number <= count) {
    expect read_whole(like_columns(count, code, [7], [given])) == without
  } else if zeros > 0 {
    expect read_whole(like_columns(count, code, [7], [given])) fails Problem {
      reason: :bad_keyword,
      place,
    } and place == keyword
  } else if code == "B" and stem != "tzero" {
    expect read_whole(like_columns(count, code, [7], [given])).columns[number - 1]
      != without.columns[number - 1]
  }
}

test "a caller's card that only looks like a misnumbered one comes back" {
  entry = each(header.integer_card(each("TZERO01A", "TDIM01", "XTZERO01"), 7), Card {
    keyword: each("", "TZERO", "COMMENT"),
    value: :commentary(each("01= 7", "TZERO01 = 7")),
  })

  columns: List<Column> = [Column { name: "A", values: :integers([7]), missing: [false] }]
  source = Table { cards: [entry], rows: 1, columns }
  expect read_whole(empty_primary() + table_writer.write_table(source)) == source
}

test "a name or a unit with a leading zero is neither a column's nor the caller's" {
  file = stored_7232(1, ["TTYPE01 = 'A'", "TUNIT01 = 'Jy'", "TDISP01 = 'I6'"])
  found = read_table(file, 2880, 1)
  expect found == Table {
    cards: [Card { keyword: "TDISP01", value: :text("I6") }],
    rows: 1,
    columns: [Column { name: "", values: :integers([7232]), missing: [false] }],
  }

  cards: List<Card> = [Card { keyword: "TUNIT01", value: :text("Jy") }]
  expect table_writer.write_table(Table { ..found, cards }) fails Problem {
    reason: :reserved_keyword,
    place: "TUNIT01",
  }
}

// ## Cards that follow their column

fn keywords_of(found: Table) -> Text { found.cards.map(entry => entry.keyword).join(" ") }

test "the survey's cards follow their columns" {
  expect select(survey(), "data,1", "3,1").cards == [
    Card { keyword: "TELESCOP", value: :text("Dish") },
    Card { keyword: "TDISP2", value: :text("I6") },
    Card { keyword: "TDIM1", value: :text("(2,2)") },
    Card { keyword: "1CRVL1", value: :real(1.42e9) },
  ]
  expect keywords_of(select(survey(), "DATA", "3-4,1-2")) == "TELESCOP TDIM1 1CRVL1 TDMAX1"
}

test "each card that's listed takes its column's new number, or goes with it" {
  stem = each(
    each("TDIM", "TDISP", "TCOMM", "TUCD", "TLMIN", "TLMAX", "TDMIN", "TDMAX")[..],
    "{each("T", "1", "5", "9")}{each("CTYP", "CUNI", "CRVL", "CDLT", "CRPX", "CROT")}",
  )
  given = [1, 2, 12].map(number => "{stem}{number}={number} / note")
  file = like_columns(12, "B", [7], given.map(entry => entry[..]))
  expect select(file, "12,3,4,5,6,7,8,9,10,1", "1").cards == [
    Card { keyword: "{stem}10", value: :integer(1), comment: "note" },
    Card { keyword: "{stem}1", value: :integer(12), comment: "note" },
  ]
}

test "any other card stays as it is" {
  keyword = each(
    each("TDISP02", "TDISP0", "TDISP3", "TDMAX3", "TDISP", "TDISP-2", "TDIM2A", "TCTYP2A"),
    each("0CRVL2", "12CRVL2", "XCRVL2", "CRVL2", "1DISP2", "1DIM2", "TCRVL", "TBCOL2", "T2"),
  )
  given = "{keyword}=5"
  expect select(like_columns(2, "B", [7], [given], rows: 2), each("", "1", "2", "2,1"), "2").cards
    == [Card { keyword, value: :integer(5) }]
}

test "a text column's TDIM isn't passed on to the column that takes its number" {
  cards = ["TFIELDS=2", "TFORM1='2A'", "TDIM1='(1,2)'", "TFORM2='2B'", "TDIM2='(2,1)'"]
  found = select(table_file(4, 1, cards, "abcd"), each("2", "2,1"), "1")
  expect found.cards == [Card { keyword: "TDIM1", value: :text("(2,1)") }]
}

test "a malformed card follows its column too" {
  file = like_columns(2, "B", [7], ["TCOMM2='45uu'"]).replace("uu", "°")
  expect select(file, "1", "1").cards == []
  expect select(file, "2", "1").cards is [Card { keyword: "TCOMM1", value: :malformed(_), .. }]
}

type RowNumber = Int where 1 <= it <= 5

test "the extremes go just when a row is left out" (ends: List<(RowNumber, RowNumber)>) {
  ranges = ends.map(((a, b)) => RowRange { first: min(a, b), last: max(a, b) })
  is_whole = [1, 2, 3, 4, 5].all(row => ranges.any(range => range.first <= row <= range.last))
  file = like_columns(1, "B", [7], ["TDMIN1=7", "TLMIN1=0", "TDMAX1=7"], rows: 5)
  expect keywords_of(read_selection(file, 2880, [:number(1)], ranges, Int.max_value()))
    == if is_whole { "TDMIN1 TLMIN1 TDMAX1" } else { "TLMIN1" }
}

test "no row is left out of a table that has none" {
  expect keywords_of(select(like_columns(1, "B", [7], ["TDMIN1=7"], rows: 0), "1", "")) == "TDMIN1"
}
