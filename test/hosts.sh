#!/bin/sh
# Builds the library for C, and tests the programs in hosts/c/. It runs in the package's folder.
set -eu

work=$(mktemp -d)
trap 'rm -rf "$work"' EXIT

stet build --lib c fits.stet -o "$work/c"

compile() {
  program=$1
  shift
  cc -O2 -Wall -Wextra -Werror -iquote "$work/c" "$@" "$work/c/fits_rt.c" "$work/c/libfits.a" \
    -pthread -lm -o "$work/$program"
}

# Runs the recorder, and expects it to fail with a message that has these words.
expect_refusal() {
  words=$1
  shift
  status=0
  "$work/recorder" "$@" >"$work/output" 2>"$work/errors" || status=$?
  test "$status" -eq 1
  grep -qF "$words" "$work/errors"
}

compile tests hosts/c/tests.c
"$work/tests"
"$work/tests" 2000000

compile recorder hosts/c/recorder.c

# Two scans go in one file, and a long name is continued.
long_name="The Sun, as it drifted through the beam of the club's dish on the roof of the gym"
"$work/recorder" record "$work/log.fits" "Cas A"
"$work/recorder" record "$work/log.fits" "$long_name"
test "$(wc -c <"$work/log.fits")" -eq 14400
grep -qa "CONTINUE  '" "$work/log.fits"

scan() {
  cat <<END
A table of 4 rows, at byte $1
OBJECT: $2
RESTFRQ: 1420405751.768
TIME (ns): 1799366400000000001 1799366400250000001 1799366400500000001 1799366400750000001
POWER (adu): 40000 41500 - 44500
PEAKS (chan): [120] [127 128] [] [141]
END
}
{ scan 2880 "Cas A"; scan 8640 "$long_name"; } >"$work/expected"
"$work/recorder" show "$work/log.fits" >"$work/output"
diff "$work/expected" "$work/output"

# If the second scan is cut short, the first can still be read.
head -c 12000 "$work/log.fits" >"$work/cut.fits"
expect_refusal "byte 8640: the file ends before" show "$work/cut.fits"
scan 2880 "Cas A" | diff - "$work/output"

# If a list in the first scan leaves its heap, that scan is refused, and the second is still shown.
# The first row's offset comes after 8 bytes of TIME, 2 of POWER and 4 of the list's count.
cp "$work/log.fits" "$work/outside.fits"
printf '\001' | dd of="$work/outside.fits" bs=1 seek=$((5760 + 14)) conv=notrunc 2>/dev/null
expect_refusal "column 3, row 1: the list doesn't lie inside" show "$work/outside.fits"
scan 8640 "$long_name" | diff - "$work/output"

# A table whose offset is spelled TZERO01 is refused by that name, and the scan after it is shown.
{
  head -c 2880 "$work/log.fits"
  printf '%-8s= %-70s' XTENSION "'BINTABLE'" BITPIX 8 NAXIS 2 NAXIS1 2 NAXIS2 1 PCOUNT 0 GCOUNT 1 \
    TFIELDS 1 TFORM1 "'1I'" TZERO01 32768
  printf '%-2080s\034\100' END
  head -c 2878 /dev/zero
  head -c 8640 "$work/log.fits" | tail -c 5760
} >"$work/misspelled.fits"
expect_refusal "recorder: TZERO01: " show "$work/misspelled.fits"
scan 8640 "Cas A" | diff - "$work/output"

# Prints what `columns` says of a scan that's this table, at this byte.
scan_columns() {
  cat <<END
Table $1: 4 rows, at byte $2
1 TIME (ns): integers, 1 a row
2 POWER (adu): integers, 1 a row
3 PEAKS (chan): integers, lists
END
}

# Each table is described, whatever is in its cells.
for file in log outside; do
  "$work/recorder" columns "$work/$file.fits" >"$work/output"
  { scan_columns 1 2880; scan_columns 2 8640; } | diff - "$work/output"
done

expect_refusal "byte 8640: the file ends before" columns "$work/cut.fits"
scan_columns 1 2880 | diff - "$work/output"

# Prints the header of a table with this row size and this many rows, and then these cards.
table_header() {
  sizes="NAXIS1 $1 NAXIS2 $2"
  shift 2
  printf '%-8s= %-70s' XTENSION "'BINTABLE'" BITPIX 8 NAXIS 2 $sizes PCOUNT 0 GCOUNT 1 "$@"
  printf "%-$((2880 - 80 * (7 + $# / 2)))s" END
}

# Prints a file with an image, then a table whose column B has a TZERO02 and this form, and a scan.
pair_file() {
  head -c 2880 "$work/log.fits"
  printf '%-8s= %-70s' XTENSION "'IMAGE'" BITPIX 8 NAXIS 0 PCOUNT 0 GCOUNT 1
  printf '%-2480s' END
  table_header 10 2 TFIELDS 2 TTYPE1 "'A'" TFORM1 "'1K'" TZERO1 9223372036854775808 \
    TTYPE2 "'B'" TFORM2 "'$1'" TZERO02 32768
  printf '\200\0\0\0\0\0\0\005..\177\377\377\377\377\377\377\377..'
  head -c 2860 /dev/zero
  head -c 8640 "$work/log.fits" | tail -c 5760
}

# A column that would be refused is listed with its problem.
pair_file 1I >"$work/pair.fits"
status=0
"$work/recorder" columns "$work/pair.fits" >"$work/output" || status=$?
test "$status" -eq 1
diff - "$work/output" <<END
Table 1: 2 rows, at byte 5760
1 A (): integers, 1 a row
2 B (): TZERO02: a keyword has up to 8 capitals, digits, hyphens or underscores, and a column's \
number can't start with 0
$(scan_columns 2 11520)
END

# A table that can't be described keeps its number.
pair_file 1Z >"$work/formless.fits"
expect_refusal "TFORM2: the value isn't" columns "$work/formless.fits"
scan_columns 2 11520 | diff - "$work/output"

{
  head -c 2880 "$work/log.fits"
  table_header 25 0 TFIELDS 6 TFORM1 "'B'" TSCAL1 2 TFORM2 "'E'" TFORM3 "'C'" TFORM4 "'2L'" \
    TFORM5 "'9X'" TFORM6 "'PA'"
} >"$work/kinds.fits"
"$work/recorder" columns "$work/kinds.fits" >"$work/output"
diff - "$work/output" <<END
Table 1: 0 rows, at byte 2880
1  (): scaled, 1 a row
2  (): reals, 1 a row
3  (): complex, 1 a row
4  (): logicals, 2 a row
5  (): bits, 9 a row
6  (): texts, lists
END

cat >"$work/selected" <<END
A table of 2 rows, at byte 2880
OBJECT: Cas A
RESTFRQ: 1420405751.768
POWER (adu): 41500 -
TIME (ns): 1799366400250000001 1799366400500000001
END

# Runs `show` on this file and selection, and expects it to end with this line.
expect_last_line() {
  line=$1
  shift
  "$work/recorder" show "$@" >"$work/output"
  test "$(tail -n 1 "$work/output")" = "$line"
}

"$work/recorder" show "$work/log.fits" 1 POWER,TIME 2-3 >"$work/output"
diff "$work/selected" "$work/output"
"$work/recorder" show "$work/log.fits" 01 2,time 2,03 >"$work/output"
diff "$work/selected" "$work/output"
"$work/recorder" show "$work/log.fits" 2 all all >"$work/output"
scan 8640 "$long_name" | diff - "$work/output"
expect_last_line "PEAKS (chan): [141] [127 128] [] [141]" "$work/outside.fits" 1 all 4,2-4
expect_last_line "TIME (ns):" "$work/log.fits" 1 TIME ""
expect_last_line "RESTFRQ: 1420405751.768" "$work/log.fits" 1 "" all
expect_last_line " ():" "$work/kinds.fits" 1 all all

# Only binary tables are counted, and one that can't be read doesn't hide the next.
expect_last_line "A (): 5 18446744073709551615" "$work/pair.fits" 1 A all
expect_last_line "POWER (adu): 40000" "$work/formless.fits" 2 POWER 1

: >"$work/empty.fits"
expect_refusal "byte 0: the file ends before" show "$work/empty.fits"
