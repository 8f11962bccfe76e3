#!/bin/sh
# What `show` and `columns` print.
. test/support/checks.sh

# ---- Whole tables ----

check_each_kind_of_value_is_shown() {
  table_file '\007\077\300\0\0\300\0\0\0TF\0\240M1  \177\300\0\0' 21 1 0 "TFIELDS = 6" \
    "TTYPE1  = 'A'" "TFORM1  = '1B'" "TSCAL1  = 0.5" "TZERO1  = 10" \
    "TTYPE2  = 'B'" "TFORM2  = '1C'" "TTYPE3  = 'C'" "TFORM3  = '3L'" \
    "TTYPE4  = 'D'" "TFORM4  = '3X'" "TTYPE5  = 'E'" "TFORM5  = '4A'" \
    "TTYPE6  = 'F'" "TFORM6  = '1E'" >values.fits
  expect_success recorder show values.fits
  diff - output <<END
A table of 1 rows, at byte 2880
A (): 13.5
B (): 1.5-2i
C (): [T F -]
D (): [1 0 1]
E (): "M1"
F (): -
END
}

check_an_empty_file_is_refused() {
  : >empty.fits
  expect_refusal "byte 0: the file ends before" recorder show empty.fits
}

check_a_scan_is_shown_though_the_next_is_cut_short() {
  for size in $cut_sizes; do
    cut_log_file "$size" >cut.fits
    expect_refusal "byte 8640: the file ends before" recorder show cut.fits
    shown_scan 2880 "Cas A" | diff - output
  done
}

check_a_scan_whose_list_leaves_its_heap_is_refused_and_the_next_is_shown() {
  outside_heap_file >outside.fits
  expect_refusal "column 3, row 1: the list doesn't lie inside" recorder show outside.fits
  shown_scan 8640 "$long_name" | diff - output
}

check_a_table_with_TZERO01_is_refused_by_that_name_and_the_next_is_shown() {
  { file_of_7232 1 "TZERO01 = 32768"; scan_part; } >misspelled.fits
  expect_refusal "recorder: TZERO01: " recorder show misspelled.fits
  shown_scan 8640 "Cas A" | diff - output
}

# ---- Selections ----

check_columns_are_chosen_by_name_or_number_and_rows_by_ranges() {
  log_file >log.fits
  expect_success recorder show log.fits 1 POWER,TIME 2-3
  shown_selection 2880 | diff - output
  expect_success recorder show log.fits 01 2,time 2,03
  shown_selection 2880 | diff - output
  expect_success recorder show log.fits 2 all all
  shown_scan 8640 "$long_name" | diff - output
}

check_a_bad_cell_that_isnt_chosen_doesnt_matter() {
  outside_heap_file >outside.fits
  expect_last_line "PEAKS (chan): [141] [127 128] [] [141]" recorder show outside.fits 1 all 4,2-4
}

check_a_selection_may_have_no_rows_or_no_columns() {
  log_file >log.fits
  expect_last_line "TIME (ns):" recorder show log.fits 1 TIME ""
  expect_last_line "RESTFRQ: 1420405751.768" recorder show log.fits 1 "" all
  kinds_file >kinds.fits
  expect_last_line " ():" recorder show kinds.fits 1 all all
}

check_only_binary_tables_are_counted_even_if_they_cant_be_read() {
  pair_file 1I >pair.fits
  expect_last_line "A (): 5 18446744073709551615" recorder show pair.fits 1 A all
  pair_file 1Z >formless.fits
  expect_last_line "POWER (adu): 40000" recorder show formless.fits 2 POWER 1
}

# ---- Columns ----

# What `columns` prints for a scan that's this table, at this byte.
listed_scan() {
  cat <<END
Table $1: 4 rows, at byte $2
1 TIME (ns): integers, 1 a row
2 POWER (adu): integers, 1 a row
3 PEAKS (chan): integers, lists
END
}

check_each_table_is_described_whatever_is_in_its_cells() {
  for file in log_file outside_heap_file; do
    $file >$file.fits
    expect_success recorder columns $file.fits
    { listed_scan 1 2880; listed_scan 2 8640; } | diff - output
  done
}

check_a_scan_is_described_though_the_next_is_cut_short() {
  for size in $cut_sizes; do
    cut_log_file "$size" >cut.fits
    expect_refusal "byte 8640: the file ends before" recorder columns cut.fits
    listed_scan 1 2880 | diff - output
  done
}

check_each_kind_of_column_is_described() {
  kinds_file >kinds.fits
  expect_success recorder columns kinds.fits
  diff - output <<END
Table 1: 0 rows, at byte 2880
1  (): scaled, 1 a row
2  (): reals, 1 a row
3  (): complex, 1 a row
4  (): logicals, 2 a row
5  (): bits, 9 a row
6  (): texts, lists
END
}

check_a_column_that_would_be_refused_is_listed_with_its_problem() {
  pair_file 1I >pair.fits
  expect_exit 1 recorder columns pair.fits
  diff - output <<END
Table 1: 2 rows, at byte 5760
1 A (): integers, 1 a row
2 B (): TZERO02: a keyword has up to 8 capitals, digits, hyphens or underscores, and a column's \
number can't start with 0
$(listed_scan 2 11520)
END
}

check_a_table_that_cant_be_described_keeps_its_number() {
  pair_file 1Z >formless.fits
  expect_refusal "TFORM2: the value isn't" recorder columns formless.fits
  listed_scan 2 11520 | diff - output
}

run_checks "$@"
