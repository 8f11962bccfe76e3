import ./card { Card }
import ./column { Complex, Scaled }
import ./header
import ./helpers { read_cell, read_whole }
import ./part { Part }
import ./problem { Reason }
import ./samples {
  empty_primary, like_columns, lists_file, odd_number, stored_7232, table_file, typed,
}
import ./table_writer

fn sample() -> List<u8> {
  cards = [
    "TFIELDS=3",
    "TFORM1='I'",
    "TTYPE1='POWER' / raw",
    "TUNIT1='count'",
    "TZERO1=32768",
    "TNULL1=-1",
    "TFORM2='2L'",
    "TFORM3='1E'",
    "TELESCOP='Dish'",
    "CHECKSUM='stale'",
  ]
  table_file(8, 2, cards, [0x80, 1, 'T', 0, 0x3f, 0x80, 0, 0, 0xff, 0xff, 'F', 'T', 0xc0, 0, 0, 0])
}

test "a table that was made by hand" {
  expect read_whole(sample()) == Table {
    cards: [Card { keyword: "TELESCOP", value: :text("Dish") }],
    rows: 2,
    columns: [
      Column {
        name: "POWER",
        unit: "count",
        comment: "raw",
        values: :integers([1, 0]),
        missing: [false, true],
      },
      Column {
        name: "",
        shape: :fixed(2),
        values: :logicals([true, false, false, true]),
        missing: [false, true, false, false],
      },
      Column { name: "", values: :reals([1.0, -2.0]), missing: [false, false] },
    ],
  }
}

// The claims share the table of letters with the code, so only a test can check it.
test "each letter names the standard's type" {
  expect read_cell("B", [], [0xfe]).values == :integers([254])
  expect read_cell("I", [], [0xff, 0xfe]).values == :integers([-2])
  expect read_cell("J", [], [0xff, 0xff, 0xff, 0xfe]).values == :integers([-2])
  expect read_cell("K", [], [0, 0, 0, 1, 0, 0, 0, 2]).values == :integers([4294967298])
  expect read_cell("E", [], [0xc0, 0, 0, 0]).values == :reals([-2.0])
  expect read_cell("X", [], [0x80]).values == :bits([true])

  two: List<u8> = [0x40, 0, 0, 0, 0, 0, 0, 0]
  expect read_cell("D", [], two).values == :reals([2.0])
  expect read_cell("C", [], two).values == :complex([Complex { real: 2.0, imaginary: 0.0 }])
  expect read_cell("M", [], two + two).values == :complex([Complex { real: 2.0, imaginary: 2.0 }])
}

test "a name or a unit that isn't ASCII refuses the table" {
  keyword = each("TTYPE1", "TUNIT1")
  file = table_file(1, 1, ["TFIELDS=1", "TFORM1='B'", "{keyword}='uuJy'"], [7])
  expect read_whole(file.replace("uuJy", "µJy")) fails Problem { reason: :bad_value, place }
    and place == keyword
}

test "a logical is T, F or zero" {
  expect read_cell("L", [], [1]) fails Problem { reason: :bad_value, place: "column 1, row 1" }
}

test "the columns have to add up to a row" {
  expect read_cell(each("B", "3B"), [], [1, 2]) fails Problem {
    reason: :bad_value,
    place: "NAXIS1",
  }
}

test "a form has to be known" {
  expect read_cell(each("", "1", "Z", "-1B", "99999999999999999999B"), [], [1]) fails Problem {
    reason: :bad_value,
    place: "TFORM1",
  }

  expect read_whole(table_file(0, 0, ["TFIELDS=1"], [])) fails Problem {
    reason: :missing_keyword,
    place: "TFORM1",
  }
}

test "a table has one group of bytes, in two axes" {
  (keyword, usual, other) = each(("BITPIX", 8, 16), ("NAXIS", 2, 1), ("GCOUNT", 1, 0))
  file = table_file(1, 1, ["TFIELDS=1", "TFORM1='B'"], [7])
  table_part = file[2880..].replace(
    "{keyword.pad_end(8)}= {usual} ",
    "{keyword.pad_end(8)}= {"{other}".pad_end(2)}",
  )
  expect read_whole(file[..2880] + table_part) fails Problem { reason: :bad_value, place }
    and place == keyword
}

test "only a table is read as one" {
  expect read_table(empty_primary(), 0, 1000) fails Problem { reason: :not_a_table, .. }
}

test "the caller's limit counts the values of every column" {
  expect read_table(sample(), 2880, 8).rows == 2
  expect read_table(sample(), 2880, each(7, -1)) fails Problem { reason: :over_limit, .. }
}

test "rows that take no bytes take no time" {
  expect read_whole(table_file(0, 1 << 56, ["TFIELDS=1", "TFORM1='0J'"], [])).rows == 1 << 56
}

test "lists may be out of order, shared, empty, or longer than their form says" {
  file = lists_file(each("PB", "1PB(1)", "1QB(3)"), [(2, 2), (0, -1), (3, 0)], [1, 2, 3, 4])
  lists = read_whole(file).columns[0]
  expect lists.shape == :lists([2, 0, 3]) and lists.values == :integers([3, 4, 1, 2, 3])
}

test "a list can't reach the padding, or the rows" {
  bad = each((2, 1), (3, 0), (1, 4), (1, -2), (-1, 0))
  expect read_whole(lists_file(each("1PI", "1QI"), [(2, 0), bad], [0, 1, 0, 2])) fails Problem {
    reason: :outside_heap,
    place: "column 1, row 2",
  }
}

test "no bit of a count or an offset is ignored" {
  (code, bits) = each(("1PB", 32), ("1QB", 64))
  number = Int.wrap(u64(1) << each(0..bits))
  expect read_whole(lists_file(code, [each((1, number), (number + 1, 0))], [7])) fails Problem {
    reason: :outside_heap,
    place: "column 1, row 1",
  }
}

test "THEAP moves the heap's start, and not its end" {
  expect read_whole(lists_file("PB", [(1, 0)], [9, 9, 5], ["THEAP=10"])).columns[0].values
    == :integers([5])
  expect read_whole(lists_file("PB", [(2, 0)], [9, 9, 5], ["THEAP=10"])) fails Problem {
    reason: :outside_heap,
    ..,
  }

  expect read_whole(
    lists_file("PB", [(0, 0)], [9, 9, 5], [each("THEAP=7", "THEAP=12")])
  ) fails Problem { reason: :bad_value, place: "THEAP" }
}

test "a row has at most one list in a column" {
  expect read_cell("0PJ", [], []).shape == :fixed(0)
  expect read_cell("2PJ", [], [0; 16]) fails Problem { reason: :bad_value, place: "TFORM1" }
}

test "shared lists count toward the limit each time" {
  expect read_whole(lists_file("PB", List.filled(11, (100, 0)), [0; 100])) fails Problem {
    reason: :over_limit,
    ..,
  }
}

test "a text ends at a zero, and loses its padding" {
  expect read_cell("6A", [], " Sun  ").values == :texts([" Sun"])
  expect read_cell("4A", [], ['M', '1', 0, 0xff]).values == :texts(["M1"])
  expect read_cell("2A", [], ['M', each(0xff, 0x7f, '\t')]) fails Problem {
    reason: :bad_text,
    place: "column 1, row 1",
  }
}

test "a bad text or logical names its row, wherever it is in its cell" {
  (letter, reason): (Str, Reason) = each(("L", :bad_value), ("A", :bad_text))
  at = each(0..6)
  bytes = List.filled_by(6, i => if i == at { u8(0xb0) } else { 'T' })
  (file, row) = each(
    (table_file(2, 3, ["TFIELDS=1", "TFORM1='2{letter}{each("", "1")}'"], bytes), at / 2 + 1),
    (lists_file("P{letter}", [(0, 0), (1, 5), (0, 0), (5, 0)], bytes), if at == 5 { 2 } else { 4 }),
  )
  expect read_whole(file) fails Problem { reason: found, place }
    and found == reason
    and place == "column 1, row {row}"
}

test "a cell can hold several texts" {
  expect read_cell("7A", ["TDIM1='(3, 1, 2)'"], "XX YY ?").values == :texts(["XX", "YY"])
  expect read_cell("7A3", [], "XX YY Z").values == :texts(["XX", "YY", "Z"])
  expect read_cell(
    "4A",
    ["TDIM1='{each("(3,2)", "(0,2)", "(2,-1)", "2,2", "()")}'"],
    "XXYY",
  ) fails Problem { reason: :bad_value, place: "TDIM1" }
}

test "no substring is lost" {
  cell = each("XX\0\0YY\0\0", "XX  YY  ")
  found = read_cell("8A:SSTR4", [], cell)
  expect found.shape == :fixed(2) and found.values == :texts(["XX", "YY"])
  expect read_cell("10A:SSTR4", [], "{cell}ZZ").values == :texts(["XX", "YY", "ZZ"])
}

type Width = Size where 1 <= it <= 12

test "each text that's packed into a cell is read, however its width is declared" (
  width: Width,
  first: List<u8>,
  others: List<List<u8>>,
) {
  sent = ([first] + others).map(word => word.first_items(width).map(byte => 'A' + byte % 26))
  fill: u8 = each(0, ' ')
  fields = sent.flat_map(word => word + List.filled(width - word.size, fill))

  // Without a TDIM, the last field may be cut short.
  spare = width - max(sent[sent.size - 1].size, 1)
  (suffix, cards, cut): (Text, List<Text>, Int) = each(
    ("", ["TDIM1='({width},{sent.size})'"], 0),
    ("{width}", [], each(0, spare)),
    (":SSTR{width}", [], each(0, spare)),
  )
  cell = fields[..fields.size - cut]
  form_card = "TFORM1='{cell.size}A{suffix}'"
  file = table_file(
    cell.size,
    2,
    (["TFIELDS=1", form_card] + cards).map(entry => entry[..]),
    cell + cell,
  )
  found = read_table(file, 2880, Int.max_value()).columns[0]
  expect found.shape == :fixed(sent.size)
  expect found.values == :texts((sent + sent).map(word => word.utf8_lossy()))
}

test "substrings with a separator, or in a list, are one text" {
  expect read_cell("8A:SSTR4/032", [], "XX YY\0\0\0").values == :texts(["XX YY"])
  file = lists_file(each("1PA(8):SSTR4", "1PA:SSTR4"), [(8, 0)], "XX  YY  ")
  expect read_whole(file).columns[0].values == :texts(["XX  YY"])
}

test "a TDIM comes before a width for substrings" {
  expect read_cell("8A:SSTR4", ["TDIM1='(2,4)'"], "AABBCCDD").values
    == :texts(["AA", "BB", "CC", "DD"])
}

test "a width of 0, or a cell of no characters, divides nothing" {
  expect read_cell(each("3A0", "3A:SSTR0"), [], "Sun").values == :texts(["Sun"])
  expect read_cell("0A", ["TDIM1='(3,2)'"], []).values == :texts([])
}

test "a list of characters is one text" {
  expect read_whole(lists_file("PA", [(3, 0), (0, 0)], "Sun")).columns[0].values
    == :texts(["Sun", ""])
  expect read_whole(lists_file("PA", [(4, 0)], "XXYY", ["TDIM1='(2,2)'"])) fails Problem {
    reason: :bad_value,
    place: "TDIM1",
  }
}

test "a complex number is missing if either part is" {
  found = read_cell("2C", [], [0x3f, 0x80, 0, 0, 0xc0, 0, 0, 0, 0, 0, 0, 0, 255, 255, 255, 255])
  expect found.values is :complex([first, _]) and first.real == 1.0 and first.imaginary == -2.0
  expect found.missing == [false, true]
}

test "an empty list takes room too, so it counts toward the limit" {
  file = lists_file("PA", List.filled(3, (0, 0)), [])
  expect read_table(file, 2880, 3).rows == 3
  expect read_table(file, 2880, 2) fails Problem { reason: :over_limit, .. }
}

test "a table that's compressed, or may be, is refused, but its header is read" {
  (given, reason): (List<Str>, Reason) = each(
    (["ZTABLE=T"], :compressed),
    (["ZTABLE=F", "ZTABLE=T"], :compressed),
    (["ZTABLE=TRUE"], :bad_value),
    (["ztable=T"], :bad_value),
  )
  start: List<Str> = ["TFIELDS=1", "TFORM1='B'"]
  file = table_file(1, 1, start + given, [7])
  expect read_whole(file) fails Problem { reason: found, place: "ZTABLE" } and found == reason
  expect part.read_part(file, 2880) is Part { kind: :binary_table, end: 8640, .. }
}

test "a card that's named END doesn't end the header" {
  times: List<Str> = ["START   = '12:00'", "END     = '12:30'"]
  (later, reading): (List<Str>, Int) =
    each((["TZERO1  = 32768"], 40000), (List.filled(30, "COMMENT"), 7232))
  file = stored_7232(1, times + later)
  expect read_whole(file).columns[0].values == :integers([reading])
  expect read_whole(file).cards[..2] == [
    Card { keyword: "START", value: :text("12:00") },
    Card { keyword: "END", value: :malformed(typed(times[1..])) },
  ]

  endless = file[..2880] + file[2880..].replace(typed(["END"]), typed([""]))
  expect read_whole(endless) fails Problem { reason: :truncated, .. }
}

test "anything but spaces after END makes it one more malformed card, wherever it is" (mark: u8) {
  var line = typed(["END"])
  line[each(8, 9, 40, 79)] = if mark == ' ' { '=' } else { mark }

  // The last card is in the second block. Whether it's refused goes by its digits, and not its
  // Card.
  (zero, is_exact) = each(("TZERO1  = 32768.0", true), ("TZERO1  = 32768.0000000000000001", false))
  lines: List<Str> = List.filled(30, "COMMENT") + [zero]
  position = each(0, 26, 27, 31)
  stand_in: List<Str> = ["HERE"]
  file =
    stored_7232(1, lines[..position] + stand_in + lines[position..]).replace(typed(stand_in), line)
  if is_exact {
    var expected = read_whole(stored_7232(1, lines))
    expected.cards.insert(min(position, 30), Card { keyword: "END", value: :malformed(line) })
    expect read_whole(file) == expected
  } else {
    expect read_whole(file) fails Problem { reason: :out_of_range, place: "TZERO1" }
  }
}

test "a string that goes on in a malformed card isn't cut short" {
  lines: List<Str> = ["OBJECT  = 'abc&'", "CONTINUE  'd?f&'", "CONTINUE  'ghi'", "TELESCOP= 'Dish'"]
  found = read_whole(stored_7232(1, lines))
  expect found.columns[0].values == :integers([7232])
  expect found.cards == [
    Card { keyword: "OBJECT", value: :malformed(typed([lines[0]])) },
    Card { keyword: "CONTINUE", value: :malformed(typed([lines[1]])) },
    Card { keyword: "CONTINUE", value: :malformed(typed([lines[2]])) },
    Card { keyword: "TELESCOP", value: :text("Dish") },
  ]

  expect read_whole(stored_7232(1, [lines[0], "CONTINUE  'def&'", lines[2]])).cards[0].value
    == :text("abcdefghi")
  expect read_whole(stored_7232(1, [lines[0], lines[3]])).cards[0].value == :text("abc&")
}
