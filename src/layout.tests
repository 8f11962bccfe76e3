import ./description { describe_table }
import ./helpers { refusal }
import ./problem { Reason }
import ./samples { misnumbered_pair, survey, table_file }

// Returns each file whose layout is at fault, with the reason and the place that are named.
fn any_layout_fault() -> (List<u8>, (Reason, Text)) {
  each(
    (misnumbered_pair("1Z"), (:bad_value, "TFORM2")),
    (misnumbered_pair("1J"), (:bad_value, "NAXIS1")),
    (table_file(1, 1, ["TFIELDS=1", "TFORM1='B'", "THEAP=2"], [7]), (:bad_value, "THEAP")),
    (copy survey()[..5760], (:truncated, "byte 2880")),
  )
}

test "a fault in the layout refuses the description" {
  (file, problem) = any_layout_fault()
  expect describe_table(file, 2880) fails Problem { reason, place } and (reason, place) == problem
}

test "a fault in the layout refuses every selection" {
  (file, problem) = any_layout_fault()
  expect refusal(file, each("", "1", "FLUX"), each("", "1", "9")) == problem
}
