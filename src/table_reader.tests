import ./card { Card }
import ./column { Complex }
import ./helpers { read_cell, read_whole }
import ./problem { Reason }
import ./samples { lists_file, table_file }

fn sample() -> List<u8> {
  cards = [
    "TFIELDS=3",
    "TFORM1='I'",
    "TTYPE1='POWER' / raw",
    "TUNIT1='count'",
    "TZERO1=32768",
    "TNULL1=-1",
    "TFORM2='2L'",
    "TFORM3='1E'",
    "TELESCOP='Dish'",
    "CHECKSUM='stale'",
  ]
  table_file(8, 2, cards, [0x80, 1, 'T', 0, 0x3f, 0x80, 0, 0, 0xff, 0xff, 'F', 'T', 0xc0, 0, 0, 0])
}

// ## Cells

test "a table that was made by hand" {
  expect read_whole(sample()) == Table {
    cards: [Card { keyword: "TELESCOP", value: :text("Dish") }],
    rows: 2,
    columns: [
      Column {
        name: "POWER",
        unit: "count",
        comment: "raw",
        values: :integers([1, 0]),
        missing: [false, true],
      },
      Column {
        name: "",
        shape: :fixed(2),
        values: :logicals([true, false, false, true]),
        missing: [false, true, false, false],
      },
      Column { name: "", values: :reals([1.0, -2.0]), missing: [false, false] },
    ],
  }
}

// The claims share the table of letters with the code, so only a test can check it.
test "each letter names the standard's type" {
  expect read_cell("B", [], [0xfe]).values == :integers([254])
  expect read_cell("I", [], [0xff, 0xfe]).values == :integers([-2])
  expect read_cell("J", [], [0xff, 0xff, 0xff, 0xfe]).values == :integers([-2])
  expect read_cell("K", [], [0, 0, 0, 1, 0, 0, 0, 2]).values == :integers([4294967298])
  expect read_cell("E", [], [0xc0, 0, 0, 0]).values == :reals([-2.0])
  expect read_cell("X", [], [0x80]).values == :bits([true])

  two: List<u8> = [0x40, 0, 0, 0, 0, 0, 0, 0]
  expect read_cell("D", [], two).values == :reals([2.0])
  expect read_cell("C", [], two).values == :complex([Complex { real: 2.0, imaginary: 0.0 }])
  expect read_cell("M", [], two + two).values == :complex([Complex { real: 2.0, imaginary: 2.0 }])
}

test "a complex number is missing if either part is" {
  found = read_cell("2C", [], [0x3f, 0x80, 0, 0, 0xc0, 0, 0, 0, 0, 0, 0, 0, 255, 255, 255, 255])
  expect found.values is :complex([first, _]) and first.real == 1.0 and first.imaginary == -2.0
  expect found.missing == [false, true]
}

test "a logical is T, F or zero" {
  expect read_cell("L", [], [1]) fails Problem { reason: :bad_value, place: "column 1, row 1" }
}

test "a bad text or logical names its row, wherever it is in its cell" {
  (letter, reason): (Str, Reason) = each(("L", :bad_value), ("A", :bad_text))
  at = each(0..6)
  bytes = List.filled_by(6, i => if i == at { u8(0xb0) } else { 'T' })
  (file, row) = each(
    (table_file(2, 3, ["TFIELDS=1", "TFORM1='2{letter}{each("", "1")}'"], bytes), at / 2 + 1),
    (lists_file("P{letter}", [(0, 0), (1, 5), (0, 0), (5, 0)], bytes), if at == 5 { 2 } else { 4 }),
  )
  expect read_whole(file) fails Problem { reason: found, place }
    and found == reason
    and place == "column 1, row {row}"
}

test "a name or a unit that isn't ASCII refuses the table" {
  keyword = each("TTYPE1", "TUNIT1")
  file = table_file(1, 1, ["TFIELDS=1", "TFORM1='B'", "{keyword}='uuJy'"], [7])
  expect read_whole(file.replace("uuJy", "µJy")) fails Problem { reason: :bad_value, place }
    and place == keyword
}

// ## Lists

test "lists may be out of order, shared, empty, or longer than their form says" {
  file = lists_file(each("PB", "1PB(1)", "1QB(3)"), [(2, 2), (0, -1), (3, 0)], [1, 2, 3, 4])
  lists = read_whole(file).columns[0]
  expect lists.shape == :lists([2, 0, 3]) and lists.values == :integers([3, 4, 1, 2, 3])
}

test "a list can't reach the padding, or the rows" {
  bad = each((2, 1), (3, 0), (1, 4), (1, -2), (-1, 0))
  expect read_whole(lists_file(each("1PI", "1QI"), [(2, 0), bad], [0, 1, 0, 2])) fails Problem {
    reason: :outside_heap,
    place: "column 1, row 2",
  }
}

test "no bit of a count or an offset is ignored" {
  (code, bits) = each(("1PB", 32), ("1QB", 64))
  number = Int.wrap(u64(1) << each(0..bits))
  expect read_whole(lists_file(code, [each((1, number), (number + 1, 0))], [7])) fails Problem {
    reason: :outside_heap,
    place: "column 1, row 1",
  }
}

// ## The caller's limit

test "the caller's limit counts the values of every column" {
  expect read_table(sample(), 2880, 8).rows == 2
  expect read_table(sample(), 2880, each(7, -1)) fails Problem { reason: :over_limit, .. }
}

test "shared lists count toward the limit each time" {
  expect read_whole(lists_file("PB", List.filled(11, (100, 0)), [0; 100])) fails Problem {
    reason: :over_limit,
    ..,
  }
}

test "an empty list takes room too, so it counts toward the limit" {
  file = lists_file("PA", List.filled(3, (0, 0)), [])
  expect read_table(file, 2880, 3).rows == 3
  expect read_table(file, 2880, 2) fails Problem { reason: :over_limit, .. }
}

test "rows that take no bytes take no time" {
  expect read_whole(table_file(0, 1 << 56, ["TFIELDS=1", "TFORM1='0J'"], [])).rows == 1 << 56
}
