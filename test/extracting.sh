#!/bin/sh
# What `extract` saves, and which selections it and `show` refuse.
. test/support/checks.sh

# ---- Saving a selection ----

check_a_selection_can_start_a_new_file() {
  scans_file "Cas A" >one.fits
  expect_success recorder extract one.fits 1 POWER,TIME 2-3 new.fits
  expect_empty output
  expect_success recorder show new.fits
  shown_selection 2880 | diff - output
}

check_a_selection_can_go_after_the_table_that_it_came_from() {
  scans_file "Cas A" >same.fits
  recorder extract same.fits 1 POWER,TIME 2-3 same.fits
  expect_success recorder show same.fits
  { shown_scan 2880 "Cas A"; shown_selection 8640; } | diff - output
}

check_extracting_all_of_each_scan_gives_the_same_file() {
  log_file >log.fits
  for table in 1 2; do recorder extract log.fits $table all all copy.fits; done
  cmp log.fits copy.fits
}

check_an_A3DTABLE_is_read_as_a_binary_table_and_saved_as_one() {
  file_of_7232 1 | LC_ALL=C sed s/BINTABLE/A3DTABLE/ >aips.fits
  expect_in "XTENSION= 'A3DTABLE'" aips.fits
  expect_last_line " (): 7232" recorder show aips.fits 1 all all
  expect_success recorder extract aips.fits 1 all all new.fits
  expect_in "XTENSION= 'BINTABLE'" new.fits
}

# ---- Refusing one ----

check_a_choice_that_the_file_doesnt_have_is_named() {
  scans_file "Cas A" >one.fits
  expect_refused_selection "column FLUX: a column has to be" one.fits 1 FLUX all
  expect_refused_selection "column 5: " one.fits 1 5 all
  expect_refused_selection "column 1x: " one.fits 1 1x all
  expect_refused_selection "column 1: " one.fits 1 TIME,1 all
  expect_refused_selection "row 0: " one.fits 1 TIME 0
  expect_refused_selection "rows 4-5: " one.fits 1 TIME 4-5
  expect_refused_selection "rows 2-5: " one.fits 1 POWER,TIME 2-5
  expect_refused_selection "rows 3-2: " one.fits 1 TIME 3-2
  expect_refused_selection "table 2: " one.fits 2 all all
  expect_refused_selection "table 0: " one.fits 0 all all
  expect_refused_selection "recorder: " one.fits 1 "$(printf 'T\351')" all
  expect_refused_selection "absent.fits: " absent.fits 1 all all
}

check_a_fault_in_whats_chosen_is_named() {
  outside_heap_file >outside.fits
  expect_refused_selection "column 3, row 1: " outside.fits 1 PEAKS 2,1
  pair_file 1I >pair.fits
  expect_refused_selection "TZERO02: " pair.fits 1 B ""
  expect_refused_selection "TZERO02: " pair.fits 1 all all
  pair_file 1Z >formless.fits
  expect_refused_selection "TFORM2: " formless.fits 1 A 1
}

check_damage_after_a_table_doesnt_matter_to_it_but_nothing_is_added_there() {
  for size in $cut_sizes; do
    cut_log_file "$size" >cut.fits
    expect_success recorder show cut.fits 1 all all
    shown_scan 2880 "Cas A" | diff - output
    expect_refused_selection "byte 8640: the file ends before" cut.fits 2 all all
    expect_only_message "byte 8640: the file ends" recorder extract cut.fits 1 all all cut.fits
    cut_log_file "$size" | cmp - cut.fits
  done
}

check_a_compressed_table_is_refused_but_keeps_its_number() {
  table_file '\0\0\0\0\0\0\0\032\0\0\0\0\0\0\0\0\037\213\010' 16 1 26 "TFIELDS = 1" \
    "TTYPE1  = 'POWER'" "TFORM1  = '1QB(26)'" "TZERO1  = 32768" "ZTABLE  = T" "ZTILELEN= 3" \
    "ZNAXIS1 = 2" "ZNAXIS2 = 3" "ZPCOUNT = 0" "ZFORM1  = '1I'" "ZCTYP1  = 'GZIP_1'" >packed.fits
  refusal="ZTABLE: the table is compressed"
  for command in columns show; do expect_only_message "$refusal" recorder $command packed.fits; done
  expect_refused_selection "$refusal" packed.fits 1 all all
  expect_refused_selection "$refusal" packed.fits 1 POWER 1
  recorder record packed.fits "Cas A"
  expect_last_line "POWER (adu): 40000" recorder show packed.fits 2 POWER 1
}

# ---- Another program's cards ----

# Extracts these columns of theirs.fits into a new mended.fits, and then shows that. Expects just
# the cards that follow to be named.
expect_left_out() {
  rm -f mended.fits
  expect_success recorder extract theirs.fits 1 "$1" all mended.fits
  expect_empty output
  shift
  for card in "$@"; do printf 'recorder: left out a malformed card: %s\n' "$card"; done |
    diff - errors
  expect_success recorder show mended.fits
}

# Expects the output to be a table with this many rows, at byte 2880, and then these lines.
expect_shown() {
  heading="A table of $1 rows, at byte 2880"
  shift
  printf '%s\n' "$heading" "$@" | diff - output
}

check_malformed_cards_are_left_out_and_named() {
  two_malformed_cards_file >theirs.fits
  expect_left_out all "COMMENT elevation 45?" "DATE-OBS= 2026-01-01"
  expect_shown 2 "TELESCOP: Dish" "A (): 7 9"
}

check_a_malformed_card_is_only_named_if_it_would_be_kept_and_by_its_old_number() {
  table_file "" 2 0 0 "TFIELDS = 2" "TFORM1  = 'B'" "TFORM2  = 'B'" "TCOMM2  = 'unclosed" \
    >theirs.fits
  for columns in all 2; do
    expect_left_out $columns "TCOMM2  = 'unclosed"
    expect_equal "$(grep -c TCOMM output)" 0
  done
  expect_left_out 1
}

check_malformed_cards_are_shown_and_arent_named_if_nothing_is_saved() {
  two_malformed_cards_file >theirs.fits
  expect_success recorder show theirs.fits 1 all all
  expect_equal "$(grep -cF "(malformed)" output)" 2
  cut_log_file 11520 >cut.fits
  expect_only_message "byte 8640: the file ends" recorder extract theirs.fits 1 all all cut.fits
  expect_refused_extract "column 1: a reading" theirs.fits 1 all all 7
}

check_leaving_a_card_out_doesnt_join_its_neighbors_or_print_a_control_byte() {
  file_of_7_and_9 "OBJECT  = 'R&'" "NOTE    = '45\260&'" "CONTINUE  'north'" \
    '        \033[2J\000.' >theirs.fits
  expect_left_out all "NOTE    = '45?&'" "        ?[2J?."
  expect_shown 2 "OBJECT: R&" "CONTINUE:   'north'" "A (): 7 9"
}

check_a_string_thats_damaged_partway_is_left_out_whole() {
  file_of_7_and_9 "OBJECT  = 'abc&'" "CONTINUE  'd\260f&'" "CONTINUE  'ghi'" "TELESCOP= 'Dish'" \
    >theirs.fits
  expect_left_out all "OBJECT  = 'abc&'" "CONTINUE  'd?f&'" "CONTINUE  'ghi'"
  expect_shown 2 "TELESCOP: Dish" "A (): 7 9"
}

check_a_card_thats_named_END_is_only_a_malformed_card() {
  file_of_7232 1 "START   = '12:00'" "END     = '12:30'" "TZERO1  = 32768" >theirs.fits
  expect_left_out all "END     = '12:30'"
  expect_shown 1 "START: 12:00" " (): 40000"
}

check_a_malformed_card_that_leaves_a_columns_values_in_doubt_refuses_it() {
  for keyword in TZERO1 TSCAL1 TNULL1; do
    file_of_7_and_9 "$keyword  = 7 adu" >doubtful.fits
    expect_refused_selection "$keyword: " doubtful.fits 1 all all
  done
}

check_a_mistyped_offset_refuses_its_own_column_and_no_other() {
  file_of_7232 12 "  TZERO12 = 32768" >indented.fits
  expect_refused_selection "TZERO12: " indented.fits 1 12 all
  expect_last_line " (): 7232" recorder show indented.fits 1 1 all
}

check_a_card_that_only_just_fits_in_the_senders_file_fits_in_ours() {
  frequency="[Hz] rest frequency of the hydrogen line, as set at the dish"
  density="[cm-2] column density of hydrogen on this line."
  file_of_7232 1 "RESTFRQ = 1.42E9 / $frequency" "NH      =              1.0E+20 / $density" \
    >theirs.fits
  expect_left_out all
  expect_shown 1 "RESTFRQ: 1420000000" "NH: 1e+20" " (): 7232"
  for comment in "$frequency" "$density"; do expect_in "$comment" mended.fits; done
}

# ---- Markers ----

check_without_a_marker_a_scan_has_the_bytes_that_it_has_always_had() {
  expect_equal "$(scans_file "Cas A" | cksum)" "3682312373 8640"
}

check_each_column_declares_the_marker_and_has_the_same_values() {
  scans_file "Cas A" >one.fits
  expect_marked one.fits all -999 \
    "TFORM1=1K TNULL1=-999 TFORM2=1J TNULL2=-999 TFORM3=1PI(2) TNULL3=-999"
  expect_success recorder show marked.fits
  shown_scan 2880 "Cas A" | diff - output

  # The third row's POWER is the gap. A row has 8 bytes of TIME, 4 of POWER and 8 for its list.
  expect_equal "$(od -An -tx1 -j $((5760 + 2 * 20 + 8)) -N 4 marked.fits)" " ff ff fc 19"
}

# Extracts these columns of this file into a new marked.fits, with this marker. Expects these cards.
expect_marked() {
  rm -f marked.fits
  recorder extract "$1" 1 "$2" all marked.fits "$3"
  expect_equal "$(storage_cards marked.fits)" "$4"
}

check_a_marker_isnt_read_back_so_the_next_extract_picks_its_own() {
  scans_file "Cas A" >one.fits
  recorder extract one.fits 1 all all marked.fits -999
  recorder extract marked.fits 1 all all unmarked.fits
  cmp one.fits unmarked.fits
}

check_a_marker_can_be_any_signed_64_bit_number() {
  scans_file "Cas A" >one.fits
  expect_marked one.fits POWER -0 "TFORM1=1I TZERO1=32768 TNULL1=-32768"
  expect_marked one.fits POWER 00000000000000000000065535 "TFORM1=1I TZERO1=32768 TNULL1=32767"
  expect_marked one.fits POWER 9223372036854775807 "TFORM1=1K TNULL1=9223372036854775807"
  expect_marked one.fits POWER -9223372036854775808 "TFORM1=1K TNULL1=-9223372036854775808"
  pair_file 1I >pair.fits
  expect_marked pair.fits A 0 "TFORM1=1K TZERO1=9223372036854775808 TNULL1=-9223372036854775808"
}

check_scaled_columns_and_other_kinds_dont_get_the_marker() {
  kinds_file >kinds.fits
  recorder extract kinds.fits 1 all all plain.fits
  recorder extract kinds.fits 1 all all marked.fits -999
  cmp plain.fits marked.fits
}

check_a_marker_that_a_column_cant_have_is_refused() {
  pair_file 1I >pair.fits
  expect_refused_extract "column 1: a value doesn't fit" pair.fits 1 A all -999
  scans_file "Cas A" >one.fits
  expect_refused_extract "column 2: a reading equals the chosen marker" one.fits 1 all all 41500
  expect_refused_extract "column 1: a reading equals the chosen marker" one.fits 1 PEAKS all 127
}

check_only_the_chosen_rows_can_clash_with_the_marker() {
  scans_file "Cas A" | tee one.fits >marked.fits
  recorder extract one.fits 1 POWER 3-4 marked.fits 41500
  expect_last_line "POWER (adu): - 44500" recorder show marked.fits 2 all all
}

run_checks "$@"
