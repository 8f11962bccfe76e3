#!/bin/sh
# A save either adds a whole table where it can be found, or leaves its file as it was.
. test/support/checks.sh

compile_recorder upset_recorder test/support/mishap.c -Wl,--wrap=write,--wrap=close

# ---- Recording ----

check_two_scans_go_in_one_file_and_a_long_name_is_continued() {
  recorder record log.fits "Cas A"
  recorder record log.fits "$long_name"
  expect_equal "$(wc -c <log.fits)" 14400
  expect_in "CONTINUE  '" log.fits
  expect_success recorder show log.fits
  shown_log | diff - output
}

check_a_name_that_FITS_cant_hold_leaves_the_file_alone() {
  log_file >log.fits
  expect_refusal "OBJECT: text has to be printable ASCII" recorder record log.fits "Véga"
  expect_refusal "recorder: " recorder record log.fits "$(printf 'V\351ga')"
  log_file | cmp - log.fits
}

# ---- A file that's already broken ----

check_nothing_is_added_after_a_scan_thats_cut_short() {
  for size in $cut_sizes; do
    cut_log_file "$size" >cut.fits
    expect_refusal "byte 8640: the file ends before" recorder record cut.fits "Sun"
    cut_log_file "$size" | cmp - cut.fits
  done
}

expect_scan_found() {
  expect_success recorder record "$1" "Moon"
  expect_success recorder show "$1"
  tail -n 6 output >last
  shown_scan $(($(wc -c <"$1") - 5760)) "Moon" | diff - last
}

expect_scan_refused() {
  cp "$1" before
  expect_exit 1 recorder record "$1" "Moon"
  cmp before "$1"
}

check_a_scan_is_only_added_to_a_file_thats_cut_between_its_parts() {
  for size in $(seq 0 720 14400); do
    cut_log_file "$size" >"cut_at_$size.fits"
    case $size in
      0 | 2880 | 8640 | 14400) expect_scan_found "cut_at_$size.fits" ;;
      *) expect_scan_refused "cut_at_$size.fits" ;;
    esac
  done
}

check_a_scan_isnt_added_after_a_header_thats_wiped() {
  for block in 0 1 3; do
    log_file >"wiped_$block.fits"
    dd if=/dev/zero of="wiped_$block.fits" bs=2880 seek="$block" count=1 conv=notrunc status=none
    expect_scan_refused "wiped_$block.fits"
  done
}

without_errors() { "$@" 2>&-; }

check_with_nowhere_to_print_a_refusal_it_doesnt_go_into_the_file() {
  echo "my notes" >notes
  expect_exit 1 without_errors recorder record notes "Cas A"
  echo "my notes" | cmp - notes
}

# ---- Running out of room ----

# Expects a save with this much room to be refused and taken back, and not to stop the next.
expect_too_large() {
  cp full.fits before
  expect_refusal "File too large" with_room "$1" recorder record full.fits B
  cmp before full.fits
  expect_refusal "File too large" with_room "$1" recorder extract full.fits 1 all all full.fits
  cmp before full.fits
  recorder record full.fits C
  expect_success recorder show full.fits
}

check_a_save_that_doesnt_fit_is_taken_back_and_the_next_is_added() {
  scans_file "Cas A" >full.fits
  expect_too_large 20
  { shown_scan 2880 "Cas A"; shown_scan 8640 C; } | diff - output

  log_file >full.fits
  expect_too_large 32
  { shown_log; shown_scan 14400 C; } | diff - output
}

check_wherever_the_room_runs_out_a_new_file_or_an_old_one_is_left_as_it_was() {
  for size in 0 2880 8640; do
    cut_log_file "$size" >before
    needed=$((size == 0 ? 8640 : size + 5760))
    for units in $(seq 0 $(((needed - 1) / 512))); do
      cp before full.fits
      expect_exit 1 with_room "$units" recorder record full.fits "Moon"
      cmp before full.fits
    done
  done
}

check_a_listing_that_doesnt_fit_isnt_reported_as_a_success() {
  log_file >log.fits
  expect_exit 1 with_room 0 recorder show log.fits
}

# ---- Signals and failed calls ----

# Runs each command that saves, after these words, with a mishap at each of several places in its
# save, to a new file and to an old one. It has to end with this status. Its file then has the whole
# scan if that's 0, and else none of it.
upset_saves() {
  outcome=$1
  shift
  scans_file >0_scans.fits
  scans_file "Cas A" >1_scans.fits
  scans_file "Cas A" "Cas A" >2_scans.fits
  for scans in 0 1; do
    for AFTER in 1440 2880 4320; do
      export AFTER
      upset "$@" upset_recorder record upset.fits "Cas A"
      upset "$@" upset_recorder extract 1_scans.fits 1 all all upset.fits
    done
  done
}

upset() {
  cp "${scans}_scans.fits" upset.fits
  expect_exit "$outcome" "$@"
  cmp "$((scans + (outcome == 0)))_scans.fits" upset.fits ||
    fail "$*: left the wrong bytes when upset after $AFTER"
}

check_whatever_signal_comes_short_of_a_crash_or_a_pause_a_save_is_finished_or_taken_back() {
  for number in $(seq 31) 34 64; do
    case $(kill -l "$number") in
      KILL | ILL | TRAP | ABRT | BUS | FPE | SEGV | SYS | STOP | TSTP | TTIN | TTOU) ;;
      CHLD | CONT | URG | WINCH | XFSZ) upset_saves 0 env MISHAP="$number" ;;
      *) upset_saves $((128 + number)) env MISHAP="$number" ;;
    esac
  done
}

check_a_signal_thats_ignored_as_under_nohup_stays_so() { upset_saves 0 env MISHAP=1 IGNORED=1; }

check_whichever_call_fails_a_save_is_taken_back_even_if_the_reason_cant_be_printed() {
  for call in write close; do
    upset_saves 1 env MISHAP=$call
    test -s errors || fail "a failed $call gave no reason"
    upset_saves 1 without_errors env MISHAP=$call
    upset_saves 141 env MISHAP=$call UNHEARD=yes
  done
}

run_checks "$@"
