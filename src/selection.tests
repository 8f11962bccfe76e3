import random
import ./helpers { refusal, select }
import ./problem { Reason }
import ./samples { like_columns, lists_file, misnumbered_pair, survey, table_file }
import ./table_reader { read_table }

// ## Choosing

test "columns and rows come in the order that they're asked for" {
  found = select(survey(), "data,1", "3,1")
  expect found.rows == 2
    and found.columns == [
      Column {
        name: "DATA",
        shape: :fixed(4),
        values: :integers([40009, 0, 40011, 40012, 40001, 40002, 40003, 40004]),
        missing: [false, true, false, false, false, false, false, false],
      },
      Column { name: "TIME", values: :integers([30, 10]), missing: [false, false] },
    ]
}

test "either choice may be empty" {
  times = select(survey(), "TIME", "")
  expect times.rows == 0 and times.columns == [Column { name: "TIME", values: :integers([]) }]
  expect select(survey(), "", "2-4,1", 0) is Table { rows: 4, columns: [], .. }
}

test "a name chooses the first column that can be read to have it" {
  forms: List<Str> = ["TFIELDS=4", "TFORM1='B'", "TFORM2='B'", "TFORM3='B'", "TFORM4='B'"]
  names: List<Str> = ["TTYPE1='A'", "TTYPE1='B'", "TTYPE2='a'", "TTYPE3='A'"]
  file = table_file(4, 1, forms + names, [1, 2, 3, 4])
  found = read_selection(file, 2880, [:name("A"), :name("")], [RowRange { first: 1, last: 1 }], 2)
  expect found.columns.map(each => each.values) == [:integers([2]), :integers([4])]
  expect refusal(file, "B", "1") == (:bad_selection, "column B")
}

test "a bad selection is named" {
  (columns, rows, place) = each(
    ("FLUX", "1", "column FLUX"),
    ("5", "1", "column 5"),
    ("0", "1", "column 0"),
    ("-9223372036854775808", "1", "column -9223372036854775808"),
    ("TIME,1", "1", "column 1"),
    ("1,DATA,time", "", "column time"),
    ("TIME", "0", "row 0"),
    ("TIME", "4-5", "rows 4-5"),
    ("TIME", "1,3-2", "rows 3-2"),
    ("", "1-9223372036854775807", "rows 1-9223372036854775807"),
  )
  expect refusal(survey(), columns, rows) == (:bad_selection, place)
}

test "the chosen values alone decide between signed and unsigned" {
  file = misnumbered_pair()
  expect select(file, "A", "1").columns[0].values == :integers([5])
  expect select(file, "A", "1-2").columns[0].values == :unsigned([5, u64.max_value()])

  // These stand for -1 and 2^63, which no one type holds.
  cards = ["TFIELDS=1", "TFORM1='K'", "TZERO1=1"]
  mixed = table_file(8, 2, cards, concat([u64.wrap(-2).be_bytes(), u64((1 << 63) - 1).be_bytes()]))
  expect select(mixed, "1", "1").columns[0].values == :integers([-1])
  expect select(mixed, "1", "2").columns[0].values == :unsigned([1 << 63])
  expect refusal(mixed, "1", "1-2") == (:out_of_range, "column 1")
}

// ## Faults in what isn't chosen

test "a bad text only refuses its own row, by the file's numbers" {
  expect select(survey(), "OBJECT", "3-4,4").columns[0].values == :texts(["Moon", "Sun", "Sun"])
  expect refusal(survey(), "OBJECT", each("2-3", "4,3-4,1-2")) == (:bad_text, "column 2, row 2")
  expect read_table(survey(), 2880, 1000) fails Problem {
    reason: :bad_text,
    place: "column 2, row 2",
  }
}

test "a list outside the heap only refuses its own row" {
  peaks = select(survey(), "PEAKS", "1-3").columns[0]
  expect peaks.shape == :lists([1, 2, 0]) and peaks.values == :integers([1, 2, 3])
  expect refusal(survey(), "PEAKS", each("4", "2,3-4")) == (:outside_heap, "column 4, row 4")
}

test "a bad logical only refuses its own row" {
  file = table_file(3, 3, ["TFIELDS=2", "TFORM1='B'", "TFORM2='2L'"], "aTFbF?cFT")
  expect select(file, "2", "3,1").columns[0].values == :logicals([false, true, true, false])
  expect refusal(file, "2", "3,1,2") == (:bad_value, "column 2, row 2")
}

test "a column's own cards only refuse that column, even with no rows" {
  rows = each("", "1")
  expect refusal(misnumbered_pair(), "B", rows) == (:bad_keyword, "TZERO02")

  (code, bad, reason): (Str, Str, Reason) = each(
    ("B", "TNULL002=1", :bad_keyword),
    ("B", "TNULL2='x'", :bad_value),
    ("B", "TSCAL2=1.0000000000000001", :out_of_range),
    ("B", "TTYPE2=5", :bad_value),
    ("B", "TUNIT2='uuJy'", :bad_value),
    ("A", "TDIM2='(2,2)'", :bad_value),
  )
  form_card = "TFORM2='{code}'"
  file = table_file(2, 1, ["TFIELDS=2", "TFORM1='B'", form_card, bad], "ab").replace("uu", "µ")
  expect refusal(file, "1", rows) is none
  expect refusal(file, "1,2", rows) == (reason, bad.cut('=').0)
}

// ## Limits

test "just the chosen values count towards the limit, each time that they're returned" {
  (columns, rows, needed) = each(
    ("data,1", "3,1", 10),
    ("TIME", "1,1,1-4", 6),
    ("OBJECT", "1,1", 8),
    ("PEAKS", "2,2,3", 5),
    ("PEAKS", "3,3,3", 3),
  )
  expect refusal(survey(), columns, rows, needed) is none
  expect refusal(survey(), columns, rows, needed - 1) == (:over_limit, "max_values")
}

test "rows that take no bytes take no time, and can't add up to more than a table can have" {
  file = table_file(0, 1 << 56, ["TFIELDS=1", "TFORM1='0J'"], [])
  expect select(file, "1", "2-{1 << 56},7").rows == 1 << 56
  expect refusal(file, "1", "1-{1 << 56},7") == (:too_large, "NAXIS2")
}

test "repeated rows are refused before they take any room" {
  // Either column's cells would come to 80 GB.
  rows = 100_000
  form_card = "TFORM1='{each("K", "PB")}'"
  file = table_file(8, rows, ["TFIELDS=1", form_card], List.filled(8 * rows, u8(0)))
  ranges = List.filled(rows, RowRange { first: 1, last: rows })
  expect read_selection(file, 2880, [:number(1)], ranges, 1 << 30) fails Problem {
    reason: :over_limit,
    ..,
  }
}

// ## Which problem is named first

test "a whole table names a leading zero first, and a selection when it comes to that column" {
  cards: List<Str> = ["TFIELDS=2", "TFORM1='1L'", "TFORM2='1I'", "TZERO02=32768"]
  (more, place): (List<Str>, Str) = each(([], "column 1, row 1"), (["THEAP=99"], "THEAP"))
  file = table_file(3, 1, cards + more, ['x', 0x1c, 0x40])
  expect read_table(file, 2880, 1000) fails Problem { reason: :bad_keyword, place: "TZERO02" }
  expect refusal(file, "1,2", "1") == (:bad_value, place)
}

test "a whole table names the header's first leading zero, and a selection its first column's" {
  file = like_columns(2, "B", [7], ["TNULL02=1", "TZERO01=1", "TSCAL01=1"])
  expect read_table(file, 2880, 1000) fails Problem { reason: :bad_keyword, place: "TNULL02" }
  expect refusal(file, "1,2", "1") == (:bad_keyword, "TZERO01")
}

// Three lists, of which the first is outside the heap.
fn three_lists(cards: [Str]) -> List<u8> { lists_file("1PB", [(1, 0), (0, 0), (0, 0)], [], cards) }

test "a selection counts its lists before it looks at them, and a whole table after" {
  file = three_lists([])
  expect read_table(file, 2880, each(2, 3)) fails Problem {
    reason: :outside_heap,
    place: "column 1, row 1",
  }

  expect refusal(file, "1", "1-3", 2) == (:over_limit, "max_values")
  expect refusal(file, "1", "1-3", 3) == (:outside_heap, "column 1, row 1")
}

test "a selection counts its lists before it looks at their cards, and its cells after" {
  cards: List<Str> = ["TZERO01=32768"]
  expect refusal(three_lists(cards), "1", "1-3", 2) == (:over_limit, "max_values")
  expect refusal(three_lists(cards), "1", "1-3", 3) == (:bad_keyword, "TZERO01")
  expect refusal(like_columns(1, "B", [7], cards), "1", "1", 0) == (:bad_keyword, "TZERO01")
}

// ## Any selection from a table of every kind

// Each kind of column, with the size of its cell.
const varied_forms: List<(Text, Size)> = [
  ("2I", 4),
  ("K", 8),
  ("B", 1),
  ("E", 4),
  ("C", 8),
  ("2L", 2),
  ("11X", 2),
  ("4A", 4),
  ("0J", 0),
  ("PI", 8),
  ("QX", 16),
  ("PA", 8),
  ("PL", 8),
]

const varied_cards: List<Text> = [
  "TZERO1=32768",
  "TNULL1=0",
  "TZERO2=9223372036854775808",
  "TSCAL3=0.5",
  "TNULL3=0",
  "TDIM8='(2,2)'",
  "TNULL10=0",
  "TTYPE2='COUNT' / raw",
  "TUNIT2='adu'",
  "OBJECT='Sun'",
  "TDMAX1=7",
  "TDISP13='L1'",
  "TDISP14='I1'",
  "2CRVL4=1.5",
]

// A table's data, and for each row and column, where all of that cell's bytes are in it.
data Varied { rows: Size, area: List<u8>, places: List<List<List<Size>>> }

fn any_byte_for(code: Str, edit rng: random.Rng) -> u8 {
  usual: List<u8> = if code.has('L') or code.has('A') {
    [0, 'T', 'F']
  } else {
    [0, 0, 0x7f, 0xff, 5]
  }

  usual[rng.below(usual.size)]
}

// Returns a table that can be read whole. Its lists are apart, with a spare byte after each.
fn varied(rows: Size, edit rng: random.Rng) -> Varied {
  rows_size = rows * varied_forms.sum(each => each.1)
  var area = List<u8>(), lists = List<u8>(), places = List.filled(rows, List<List<Size>>())
  for edit row in places {
    for (code, size) in varied_forms {
      var cell = List<Size>.filled_by(size, i => area.size + i)
      if code.has('P') or code.has('Q') {
        count = rng.below(if code == "QX" { 20 } else { 4 })
        for number in [count, lists.size] {
          if code == "QX" { area.put_be64(u64(number)) } else { area.put_be32(u32(number)) }
        }

        for _ in 0..match code {
          "PI" => 2 * count
          "QX" => count.ceil_div(8)
          else => count
        } {
          cell.push(rows_size + lists.size)
          lists.push(any_byte_for(code, edit rng))
        }

        lists.push(0)
      } else {
        for _ in 0..size { area.push(any_byte_for(code, edit rng)) }
      }

      row.push(cell)
    }
  }

  Varied { rows, area: area + lists, places }
}

fn Varied.file(self) -> List<u8> {
  forms = List.filled_by(varied_forms.size, i => "TFORM{i + 1}='{varied_forms[i].0}'")
  cards = ["TFIELDS={forms.size}"] + forms + varied_cards
  table_file(varied_forms.sum(each => each.1), @rows, cards.map(entry => entry[..]), @area)
}

// Returns some columns' numbers, and some ranges of these rows.
fn any_choice(rows: Size, edit rng: random.Rng) -> (List<Int>, List<RowRange>) {
  var numbers = List.filled_by(varied_forms.size, i => i + 1), ranges = List<RowRange>()
  rng.shuffle(edit numbers)
  numbers.truncate(rng.below(numbers.size + 1))
  for _ in 0..if rows == 0 { 0 } else { rng.below(4) } {
    (a, b) = (rng.below(rows) + 1, rng.below(rows) + 1)
    ranges.push(RowRange { first: min(a, b), last: max(a, b) })
  }

  (numbers, ranges)
}

fn select_numbers(file: [u8], numbers: [Int], ranges: [RowRange]) -> Table {
  read_selection(file, 2880, numbers.map(number => :number(number)), ranges, Int.max_value())
}

// Spells out each row's values and gaps, in a way that tells any two apart but signed and unsigned.
fn spelled_rows(source: Column, rows: Size) -> List<List<Text>> {
  words: List<Text> = match source.values {
    :integers(numbers) => numbers.map(number => "{number}")
    :unsigned(numbers) => numbers.map(number => "{number}")
    :scaled(scaled) => scaled.stored.map(number => "{scaled.zero} + {scaled.scale} * {number}")
    :reals(numbers) => numbers.map(number => "real {number.bits()}")
    :complex(numbers) => numbers.map(number => "{number.real.bits()} {number.imaginary.bits()}i")
    :logicals(flags) => flags.map(flag => "logical {flag}")
    :bits(flags) => flags.map(flag => "bit {flag}")
    :texts(texts) => texts.map(text => "'{text}'")
  }

  var spelled = List<List<Text>>(), at = 0
  for row in 0..rows {
    count = match source.shape {
      :fixed(count) => count
      :lists(lengths) => lengths[row]
    }

    spelled.push(List.filled_by(count, i => "{words[at + i]} {source.missing[at + i]}"))
    at += count
  }

  expect at == words.size
  spelled
}

type FewRows = Size where it <= 6

test "a selection has just what the whole table has there" (rows: FewRows, seed: u64) {
  var rng = random.new(seed)
  file = varied(rows, edit rng).file()
  whole = read_table(file, 2880, Int.max_value())
  (numbers, ranges) = any_choice(rows, edit rng)
  found = select_numbers(file, numbers, ranges)

  picked =
    ranges.flat_map(range => List.filled_by(range.last - range.first + 1, i => range.first + i))
  expect found.rows == picked.size and found.columns.size == numbers.size
  for index, back in found.columns {
    source = whole.columns[numbers[index] - 1]
    all = spelled_rows(source, rows)
    expect spelled_rows(back, found.rows) == picked.map(row => all[row - 1])
    expect (back.name, back.unit, back.comment) == (source.name, source.unit, source.comment)
    expect if source.shape is :fixed(_) {
      back.shape == source.shape
    } else {
      back.shape is :lists(_)
    }

    if back.values is :unsigned(counts) { expect counts.any(count => count > Int.max_value()) }
  }
}

// These are compared as text, since a NaN doesn't equal itself.
fn answer(file: [u8], numbers: [Int], ranges: [RowRange]) -> Text {
  "{select_numbers(file, numbers, ranges)}" catch Problem(problem) { problem.message() }
}

test "choosing everything gives the whole table" (rows: FewRows, seed: u64) {
  var rng = random.new(seed)
  file = varied(rows, edit rng).file()
  split = rng.below(rows + 1)
  ranges = [RowRange { first: 1, last: split }, RowRange { first: split + 1, last: rows }]
  numbers = List.filled_by(varied_forms.size, i => i + 1)
  expect answer(file, numbers, ranges.filter(range => range.first <= range.last))
    == "{read_table(file, 2880, Int.max_value())}"
}

test "a cell that isn't chosen never changes the answer" (rows: FewRows, seed: u64) {
  var rng = random.new(seed)
  var source = varied(rows, edit rng)
  (numbers, ranges) = any_choice(rows, edit rng)
  var kept = Set<Size>()
  for range in ranges {
    for row in range.first..=range.last {
      for number in numbers {
        cell = source.places[row - 1][number - 1]
        kept.extend(cell)

        // Some answers are refusals. In a descriptor, this byte makes the list far too long.
        if not cell.is_empty() and rng.below(30) == 0 { source.area[cell[0]] = 0xb0 }
      }
    }
  }

  before = answer(source.file(), numbers, ranges)
  for at in 0..source.area.size {
    if not kept.has(at) { source.area[at] = u8(rng.below(256)) }
  }

  expect answer(source.file(), numbers, ranges) == before
}
