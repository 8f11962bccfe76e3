#!/bin/sh
# How much memory the recorder takes, and what it does when there isn't enough.
. test/support/checks.sh

compile_recorder scarce_recorder test/support/scarce_memory.c
compile_recorder small_recorder test/support/small_machine.c -Wl,--wrap=sysconf
compile_recorder frugal_recorder test/support/frugal.c \
  -Wl,--wrap=malloc,--wrap=calloc,--wrap=realloc

# ---- A small file that stands for a vast table ----

# A table of 250 KB, in which this many rows share one list of 10,000 complex numbers, and then a
# scan. With 10,000 rows, that comes to gigabytes.
shared_list_file() {
  lists_size=$((241920 - 8 * $1))
  primary_header
  table_header 8 "$1" "$lists_size" "TFIELDS = 1" "TFORM1  = '1PM'"
  printf '\000\000\047\020\000\000\000\000%.0s' $(seq "$1")
  head -c "$lists_size" /dev/zero
  scan_part
}

expect_only_the_scan() {
  shared_list_file 10000 >vast.fits
  expect_refusal "not enough memory" "$@" show vast.fits
  shown_scan 247680 "Cas A" | diff - output
}

check_a_table_that_memory_cant_hold_is_refused_and_the_next_is_shown() {
  expect_only_the_scan env LARGEST_BLOCK=10000000 scarce_recorder
}

# A small machine never refuses a request, and kills a program that takes too much.
check_the_recorders_own_limit_keeps_it_from_being_killed() { expect_only_the_scan small_recorder; }

check_that_limit_leaves_room_for_a_table_of_100_MB() {
  shared_list_file 200 >large.fits
  expect_success small_recorder show large.fits
  expect_equal "$(head -n 1 output)" "A table of 200 rows, at byte 2880"
}

# ---- A little of a large file, which has to take under 20 MB ----

# Makes spectra.fits, with a table of this many spectra. It's all zeros, which take no room on the
# disk, apart from the time and the first and last readings of row 5000.
make_spectra() {
  table_file "" 65560 "$1" 0 "TFIELDS = 3" "TTYPE1  = 'TIME'" "TFORM1  = '1D'" \
    "TTYPE2  = 'OBJECT'" "TFORM2  = '16A'" "TTYPE3  = 'DATA'" "TFORM3  = '16384E'" >spectra.fits
  truncate -s $((5760 + (65560 * $1 + 2879) / 2880 * 2880)) spectra.fits
  for offset in 0 24 65556; do poke '\100' $((5760 + 65560 * 4999 + offset)) spectra.fits; done
}

zeros() { printf ' 0%.0s' $(seq "$1"); }

expect_small_reads() {
  expect_success frugal_recorder columns spectra.fits
  diff - output <<END
Table 1: $1 rows, at byte 2880
1 TIME (): reals, 1 a row
2 OBJECT (): texts, 1 a row
3 DATA (): reals, 16384 a row
END
  expect_last_line "DATA (): [2$(zeros 16382) 2]" frugal_recorder show spectra.fits 1 DATA 5000
}

check_reading_a_little_of_a_large_table_takes_little_memory() {
  make_spectra 8000
  expect_equal "$(wc -c <spectra.fits)" 524488320
  expect_small_reads 8000
  expect_last_line "TIME ():$(zeros 4999) 2$(zeros 3000)" \
    frugal_recorder show spectra.fits 1 TIME all
  expect_success frugal_recorder extract spectra.fits 1 all 4999-5001 spectra.fits
  expect_last_line "TIME (): 0 2 0" recorder show spectra.fits 2 TIME all
}

check_a_file_of_131_GB_can_be_read_from() {
  make_spectra 2000000
  expect_small_reads 2000000
}

check_refusing_a_large_table_takes_little_memory() {
  make_spectra 8000
  expect_refusal "more values than the caller allowed" frugal_recorder show spectra.fits
}

check_data_isnt_copied_as_cards_on_the_way_to_a_later_END() {
  make_spectra 8000
  scan_part >>spectra.fits
  poke D $((2880 + 14 * 80)) spectra.fits
  expect_refusal "END: the header needs this keyword" frugal_recorder columns spectra.fits
}

# Otherwise the checks above could pass because the library's memory wasn't being counted.
check_a_selection_that_needs_more_is_killed() {
  make_spectra 8000
  expect_exit 137 frugal_recorder show spectra.fits 1 DATA 1-400
}

# ---- Running out at every point ----

# Runs the recorder with one more block of memory each time, until it has enough. Until then, it has
# to say so and leave starved.fits alone. The last run has to end with this status.
starve() {
  final_status=$1
  shift
  cp starved.fits before
  blocks=0
  while attempt env BLOCKS=$blocks scarce_recorder "$@"; grep -qF "not enough memory" errors; do
    expect_status 1
    cmp before starved.fits
    blocks=$((blocks + 1))
  done
  test "$blocks" -gt 0 || fail "$1 gave $status with no memory"
  expect_status "$final_status"
}

check_record_can_run_out_anywhere() {
  : >starved.fits
  starve 0 record starved.fits "Cas A"
  starve 0 record starved.fits "$long_name"
  log_file | cmp - starved.fits
}

check_show_can_run_out_anywhere() {
  log_file >starved.fits
  starve 0 show starved.fits
  shown_log | diff - output
  starve 0 show starved.fits 1 POWER,TIME 2-3
  shown_selection 2880 | diff - output
}

check_a_refusal_can_run_out_anywhere() {
  outside_heap_file >starved.fits
  starve 1 show starved.fits
  expect_in "the list doesn't lie inside" errors
}

check_columns_can_run_out_anywhere() {
  pair_file 1I >starved.fits
  starve 1 columns starved.fits
  expect_in "2 B (): TZERO02" output
}

check_extract_can_run_out_anywhere() {
  scans_file "Cas A" | tee starved.fits >ample.fits
  recorder extract ample.fits 1 POWER,TIME 2-3 ample.fits
  starve 0 extract starved.fits 1 POWER,TIME 2-3 starved.fits
  cmp ample.fits starved.fits
}

check_extract_with_a_marker_and_malformed_cards_can_run_out_anywhere() {
  two_malformed_cards_file >starved.fits
  starve 0 extract starved.fits 1 all all starved.fits -999
  expect_equal "$(grep -cF "left out" errors)" 2
  expect_equal "$(storage_cards starved.fits)" "TFORM1=B TFORM1=1I TNULL1=-999"
}

run_checks "$@"
