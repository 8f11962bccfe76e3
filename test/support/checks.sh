# What every script in test/ starts with. It builds the library for C, and runs the script's checks.
#
# A check is a function whose name starts with `check_`. Each runs in an empty folder of its own, so
# it makes every file that it needs. To run only some, name them:
#
#     test/memory.sh check_refusing_a_large_table_takes_little_memory
set -eu
ulimit -c 0

project=$PWD
work=$(mktemp -d)
trap 'rm -rf "$work"' EXIT
mkdir "$work/bin"
PATH=$work/bin:$PATH

. test/support/files.sh

stet build --lib c fits.stet -o "$work/library"

# ---- Building ----

# Builds a program of this name from these files and flags, and puts it on the PATH.
compile() {
  program=$1
  shift
  cc -O2 -Wall -Wextra -Werror -iquote "$work/library" "$@" "$work/library/fits_rt.c" \
    "$work/library/libfits.a" -pthread -lm -o "$work/bin/$program"
}

# The same, with the recorder's own files too.
compile_recorder() { compile "$@" hosts/c/recorder/*.c; }

compile_recorder recorder

# ---- Running ----

# Runs the checks that are named, or else all of the script's. One that fails doesn't stop the rest.
run_checks() {
  test $# -gt 0 || set -- $(sed -n 's/^\(check_[A-Za-z0-9_]*\)().*/\1/p' "$0")
  test $# -gt 0 || fail "$0 has no checks"
  failures=0
  for check in "$@"; do
    mkdir "$work/$check"

    # The shell would ignore `set -e` in a subshell that stood in a condition.
    set +e
    (set -e; cd "$work/$check"; "$check")
    test $? -eq 0 || { echo "FAILED: $0 $check" >&2; failures=$((failures + 1)); }
    set -e
  done
  test "$failures" -eq 0
}

# Runs a command, and leaves its exit status in $status, and what it prints in the files `output`
# and `errors`.
attempt() {
  attempted=$*
  status=0
  "$@" >output 2>errors || status=$?
}

# Runs a command with room for only this many 512-byte units in any file. The limit sends SIGXFSZ,
# as it does in a user's shell, even if whatever runs the tests ignores that.
with_room() { (ulimit -f "$1"; shift; exec env --default-signal=XFSZ "$@"); }

# ---- Expecting ----

fail() {
  printf '%s\n' "$1" >&2
  exit 1
}

# Expects the last attempt to have ended with this status.
expect_status() {
  test "$status" -eq "$1" || fail "$attempted: gave $status, and not $1: $(cat errors)"
}

expect_exit() {
  wanted_status=$1
  shift
  attempt "$@"
  expect_status "$wanted_status"
}

expect_success() { expect_exit 0 "$@"; }

expect_equal() { test "$1" = "$2" || fail "found '$1', and not '$2'"; }

expect_empty() { test ! -s "$1" || fail "$attempted: $1 isn't empty: $(head -c 500 "$1")"; }

expect_absent() { test ! -e "$1" || fail "$attempted: made $1"; }

# Expects these words in this file.
expect_in() { grep -qaF -- "$1" "$2" || fail "$2 lacks '$1': $(head -c 500 "$2")"; }

# Expects this command to exit with 1, and give a message that has these words.
expect_refusal() {
  wanted_words=$1
  shift
  expect_exit 1 "$@"
  expect_in "$wanted_words" errors
}

# The same, and it prints nothing but that one line.
expect_only_message() {
  expect_refusal "$@"
  expect_empty output
  expect_equal "$(wc -l <errors)" 1
}

# Takes the words, then FILE, TABLE, COLUMNS and ROWS, and perhaps MARKER. Expects `extract` to be
# refused with just that message, and neither to make OUT nor to change it.
expect_refused_extract() {
  expect_only_message "$1" recorder extract "$2" "$3" "$4" "$5" unmade.fits ${6+"$6"}
  expect_absent unmade.fits
  log_file >kept.fits
  expect_only_message "$1" recorder extract "$2" "$3" "$4" "$5" kept.fits ${6+"$6"}
  log_file | cmp - kept.fits
}

# Takes the same without MARKER, and expects `show` to refuse that selection too.
expect_refused_selection() {
  expect_only_message "$1" recorder show "$2" "$3" "$4" "$5"
  expect_refused_extract "$@"
}

# Expects a command to succeed, and end with this line.
expect_last_line() {
  wanted_line=$1
  shift
  expect_success "$@"
  expect_equal "$(tail -n 1 output)" "$wanted_line"
}
