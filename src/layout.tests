import ./description { describe_table }
import ./helpers { read_cell, read_whole, refusal }
import ./problem { Reason }
import ./samples { empty_primary, lists_file, misnumbered_pair, survey, table_file }
import ./table_reader { read_table }

test "only a table is read as one" {
  expect read_table(empty_primary(), 0, 1000) fails Problem { reason: :not_a_table, .. }
}

test "a table that's compressed, or may be, is refused, but its header is read" {
  (given, reason): (List<Str>, Reason) = each(
    (["ZTABLE=T"], :compressed),
    (["ZTABLE=F", "ZTABLE=T"], :compressed),
    (["ZTABLE=TRUE"], :bad_value),
    (["ztable=T"], :bad_value),
  )
  start: List<Str> = ["TFIELDS=1", "TFORM1='B'"]
  file = table_file(1, 1, start + given, [7])
  expect read_whole(file) fails Problem { reason: found, place: "ZTABLE" } and found == reason
  expect part.read_part(file, 2880) is Part { kind: :binary_table, end: 8640, .. }
}

test "a table has one group of bytes, in two axes" {
  (keyword, usual, other) = each(("BITPIX", 8, 16), ("NAXIS", 2, 1), ("GCOUNT", 1, 0))
  file = table_file(1, 1, ["TFIELDS=1", "TFORM1='B'"], [7])
  table_part = file[2880..].replace(
    "{keyword.pad_end(8)}= {usual} ",
    "{keyword.pad_end(8)}= {"{other}".pad_end(2)}",
  )
  expect read_whole(file[..2880] + table_part) fails Problem { reason: :bad_value, place }
    and place == keyword
}

test "a form has to be known" {
  expect read_cell(each("", "1", "Z", "-1B", "99999999999999999999B"), [], [1]) fails Problem {
    reason: :bad_value,
    place: "TFORM1",
  }

  expect read_whole(table_file(0, 0, ["TFIELDS=1"], [])) fails Problem {
    reason: :missing_keyword,
    place: "TFORM1",
  }
}

test "a row has at most one list in a column" {
  expect read_cell("0PJ", [], []).shape == :fixed(0)
  expect read_cell("2PJ", [], [0; 16]) fails Problem { reason: :bad_value, place: "TFORM1" }
}

test "the columns have to add up to a row" {
  expect read_cell(each("B", "3B"), [], [1, 2]) fails Problem {
    reason: :bad_value,
    place: "NAXIS1",
  }
}

test "THEAP moves the heap's start, and not its end" {
  expect read_whole(lists_file("PB", [(1, 0)], [9, 9, 5], ["THEAP=10"])).columns[0].values
    == :integers([5])
  expect read_whole(lists_file("PB", [(2, 0)], [9, 9, 5], ["THEAP=10"])) fails Problem {
    reason: :outside_heap,
    ..,
  }

  expect read_whole(
    lists_file("PB", [(0, 0)], [9, 9, 5], [each("THEAP=7", "THEAP=12")])
  ) fails Problem { reason: :bad_value, place: "THEAP" }
}

// Returns each file whose layout is at fault, with the reason and the place that are named.
fn any_layout_fault() -> (List<u8>, (Reason, Text)) {
  each(
    (misnumbered_pair("1Z"), (:bad_value, "TFORM2")),
    (misnumbered_pair("1J"), (:bad_value, "NAXIS1")),
    (table_file(1, 1, ["TFIELDS=1", "TFORM1='B'", "THEAP=2"], [7]), (:bad_value, "THEAP")),
    (copy survey()[..5760], (:truncated, "byte 2880")),
  )
}

test "a fault in the layout refuses the description" {
  (file, problem) = any_layout_fault()
  expect describe_table(file, 2880) fails Problem { reason, place } and (reason, place) == problem
}

test "a fault in the layout refuses every selection" {
  (file, problem) = any_layout_fault()
  expect refusal(file, each("", "1", "FLUX"), each("", "1", "9")) == problem
}
