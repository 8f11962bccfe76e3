import ./helpers { read_cell, read_whole }
import ./problem { Problem }
import ./samples { lists_file, table_file }
import ./table_reader { read_table }

test "a text ends at a zero, and loses its padding" {
  expect read_cell("6A", [], " Sun  ").values == :texts([" Sun"])
  expect read_cell("4A", [], ['M', '1', 0, 0xff]).values == :texts(["M1"])
  expect read_cell("2A", [], ['M', each(0xff, 0x7f, '\t')]) fails Problem {
    reason: :bad_text,
    place: "column 1, row 1",
  }
}

test "a list of characters is one text" {
  expect read_whole(lists_file("PA", [(3, 0), (0, 0)], "Sun")).columns[0].values
    == :texts(["Sun", ""])
  expect read_whole(lists_file("PA", [(4, 0)], "XXYY", ["TDIM1='(2,2)'"])) fails Problem {
    reason: :bad_value,
    place: "TDIM1",
  }
}

test "a cell can hold several texts" {
  expect read_cell("7A", ["TDIM1='(3, 1, 2)'"], "XX YY ?").values == :texts(["XX", "YY"])
  expect read_cell("7A3", [], "XX YY Z").values == :texts(["XX", "YY", "Z"])
  expect read_cell(
    "4A",
    ["TDIM1='{each("(3,2)", "(0,2)", "(2,-1)", "2,2", "()")}'"],
    "XXYY",
  ) fails Problem { reason: :bad_value, place: "TDIM1" }
}

test "no substring is lost" {
  cell = each("XX\0\0YY\0\0", "XX  YY  ")
  found = read_cell("8A:SSTR4", [], cell)
  expect found.shape == :fixed(2) and found.values == :texts(["XX", "YY"])
  expect read_cell("10A:SSTR4", [], "{cell}ZZ").values == :texts(["XX", "YY", "ZZ"])
}

type Width = Size where 1 <= it <= 12

test "each text that's packed into a cell is read, however its width is declared" (
  width: Width,
  first: List<u8>,
  others: List<List<u8>>,
) {
  sent = ([first] + others).map(word => word.first_items(width).map(byte => 'A' + byte % 26))
  fill: u8 = each(0, ' ')
  fields = sent.flat_map(word => word + List.filled(width - word.size, fill))

  // Without a TDIM, the last field may be cut short.
  spare = width - max(sent[sent.size - 1].size, 1)
  (suffix, cards, cut): (Text, List<Text>, Int) = each(
    ("", ["TDIM1='({width},{sent.size})'"], 0),
    ("{width}", [], each(0, spare)),
    (":SSTR{width}", [], each(0, spare)),
  )
  cell = fields[..fields.size - cut]
  form_card = "TFORM1='{cell.size}A{suffix}'"
  file = table_file(
    cell.size,
    2,
    (["TFIELDS=1", form_card] + cards).map(entry => entry[..]),
    cell + cell,
  )
  found = read_table(file, 2880, Int.max_value()).columns[0]
  expect found.shape == :fixed(sent.size)
  expect found.values == :texts((sent + sent).map(word => word.utf8_lossy()))
}

test "substrings with a separator, or in a list, are one text" {
  expect read_cell("8A:SSTR4/032", [], "XX YY\0\0\0").values == :texts(["XX YY"])
  file = lists_file(each("1PA(8):SSTR4", "1PA:SSTR4"), [(8, 0)], "XX  YY  ")
  expect read_whole(file).columns[0].values == :texts(["XX  YY"])
}

test "a TDIM comes before a width for substrings" {
  expect read_cell("8A:SSTR4", ["TDIM1='(2,4)'"], "AABBCCDD").values
    == :texts(["AA", "BB", "CC", "DD"])
}

test "a width of 0, or a cell of no characters, divides nothing" {
  expect read_cell(each("3A0", "3A:SSTR0"), [], "Sun").values == :texts(["Sun"])
  expect read_cell("0A", ["TDIM1='(3,2)'"], []).values == :texts([])
}
