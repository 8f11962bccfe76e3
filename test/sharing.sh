#!/bin/sh
# Recorders that use one file at the same time.
. test/support/checks.sh

compile_recorder cut_recorder test/support/cut_back.c -Wl,--wrap=lseek

# ---- Several that write ----

running=

start_recorder() {
  recorder "$@" &
  running="$running $!"
}

# Expects each recorder that was started to succeed, and the file to have a scan from all 20 dishes.
expect_every_dish() {
  failed=0
  for process in $running; do wait "$process" || failed=$((failed + 1)); done
  running=
  test "$failed" -eq 0 || fail "$failed of the recorders failed"
  expect_success recorder show shared.fits
  expect_equal "$(sed -n 's/^OBJECT: Dish //p' output | sort -n)" "$(seq 20)"
}

check_recorders_that_share_a_file_from_its_first_byte_each_save_a_whole_scan() {
  for round in $(seq 10); do
    rm -f shared.fits
    for dish in $(seq 20); do start_recorder record shared.fits "Dish $dish"; done
    expect_every_dish
  done
}

check_a_file_can_be_extracted_into_itself_while_others_record_in_it() {
  scans_file "Cas A" >shared.fits
  for dish in $(seq 20); do
    start_recorder extract shared.fits 1 POWER 2 shared.fits
    start_recorder record shared.fits "Dish $dish"
  done
  expect_every_dish
  expect_equal "$(grep -cx "POWER (adu): 41500" output)" 20
}

# ---- One that reads while another takes a scan back ----

# Runs a command on a copy of log.fits. That's cut to this size, once the recorder has asked for its
# size this many times.
attempt_with_cut() {
  cut_to=$1 cut_after=$2 cut_command=$3
  shift 3
  cp log.fits shrinking.fits
  attempt env CUT_FILE=shrinking.fits CUT_TO="$cut_to" CUT_AFTER="$cut_after" \
    cut_recorder "$cut_command" shrinking.fits "$@"
}

# Cuts the log to each of these sizes, at each point of a command in turn. The second scan's data is
# lost at all of them, so it either prints what it would have, or prints the start of that and exits
# with 1.
survives_cuts() {
  command=$1
  shift
  log_file >log.fits
  recorder "$command" log.fits "$@" >uncut
  for size in 0 2880 8192 8640 9000 11520 11530; do
    calls=1
    while attempt_with_cut "$size" "$calls" "$command" "$@"; test "$status" -ne 0; do
      expect_status 1
      expect_in "the file was cut back" errors
      head -c "$(wc -c <output)" uncut | cmp - output
      calls=$((calls + 1))
    done
    test "$calls" -gt 1 || fail "$command never noticed a cut to $size"
    cmp uncut output
  done
}

check_show_survives_a_cut() { survives_cuts show; }

check_columns_survives_a_cut() { survives_cuts columns; }

check_a_selection_survives_a_cut() {
  survives_cuts show 2 all all
  survives_cuts show 2 PEAKS,TIME 4,2
}

check_the_scans_before_a_cut_are_still_printed() {
  log_file >log.fits
  attempt_with_cut 8640 1 show
  expect_status 1
  expect_in "the file was cut back" errors
  shown_scan 2880 "Cas A" | diff - output
}

check_a_file_is_shown_while_real_recorders_keep_taking_their_scans_back() {
  log_file >full.fits
  shown_log >expected
  trap wait EXIT
  for round in $(seq 200); do
    with_room 38 recorder record full.fits "Moon" 2>/dev/null || true
  done &
  for round in $(seq 200); do
    attempt recorder show full.fits
    test "$status" -eq 0 || expect_status 1
    diff expected output
  done
}

run_checks "$@"
