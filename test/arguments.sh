#!/bin/sh
# Arguments that the recorder refuses before it looks for any file.
. test/support/checks.sh

vast=99999999999999999999

# ---- The wrong form ----

expect_usage() {
  expect_exit 2 recorder "$@"
  expect_empty output
  expect_absent unmade.fits
}

check_a_command_needs_its_own_number_of_arguments() {
  log_file >log.fits
  expect_usage
  expect_usage columns
  expect_usage show log.fits 1 all
  expect_usage show log.fits 1 all all -999
  expect_usage extract log.fits 1 all all
  expect_usage extract log.fits 1 all all unmade.fits -999 -999
}

check_a_table_is_a_number() {
  for table in "" x -1 1x 1,2 all; do expect_usage show absent.fits "$table" all all; done
}

check_no_column_is_empty() {
  for columns in , TIME, ,TIME 1,,2; do expect_usage show absent.fits 1 "$columns" all; done
}

check_rows_are_numbers_and_ranges() {
  log_file >log.fits
  for rows in 2- x -2 1-2-3 1, ,1 1,,2 +1 " 1" 1.5 1-x ALL all,1 $vast-; do
    expect_usage show absent.fits 1 TIME "$rows"
    expect_usage extract log.fits 1 TIME "$rows" unmade.fits
  done
}

check_a_marker_is_a_whole_number() {
  scans_file "Cas A" >one.fits
  for marker in x 1.5 - "" +1 " 1" "1 " --1 1- 1e3 0x10 ${vast}x; do
    expect_usage extract one.fits 1 all all unmade.fits "$marker"
  done
}

# ---- Numbers beyond 64 bits ----

check_a_table_a_column_or_a_row_thats_too_large_is_named() {
  scans_file "Cas A" >one.fits
  expect_refused_selection "$vast: " one.fits $vast all all
  expect_refused_selection "$vast: " one.fits 1 $vast all
  expect_refused_selection "$vast: " one.fits 1 all 1-$vast
}

check_a_marker_thats_too_large_is_refused_even_if_no_column_would_get_it() {
  scans_file "Cas A" >one.fits
  expect_refused_extract "MARKER has to fit" one.fits 1 all all 9223372036854775808
  expect_refused_extract "MARKER has to fit" one.fits 1 all all -9223372036854775809
  kinds_file >kinds.fits
  expect_refused_extract "MARKER has to fit" kinds.fits 1 all all $vast
}

check_of_several_that_are_too_large_the_last_before_the_marker_is_named() {
  marker=77777777777777777777
  expect_refused_extract "$vast" absent.fits 1 88888888888888888888 $vast $marker
  expect_equal "$(cat errors)" \
    "recorder: $vast: no file has a table, a column or a row with that number"
  expect_refused_extract MARKER absent.fits 1 all all $marker
  expect_equal "$(cat errors)" "recorder: MARKER has to fit in a signed 64-bit number"
}

check_the_wrong_form_comes_before_a_number_thats_too_large() {
  scans_file "Cas A" >one.fits
  expect_usage extract one.fits $vast all all unmade.fits x
  expect_usage extract one.fits 1 all x unmade.fits $vast
}

run_checks "$@"
