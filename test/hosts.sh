#!/bin/sh
# Builds the library for C, and tests the programs in hosts/c/. It runs in the package's folder.
set -eu

work=$(mktemp -d)
trap 'rm -rf "$work"' EXIT

stet build --lib c fits.stet -o "$work/c"

compile() {
  program=$1
  shift
  cc -O2 -Wall -Wextra -Werror -iquote "$work/c" "$@" "$work/c/fits_rt.c" "$work/c/libfits.a" \
    -pthread -lm -o "$work/$program"
}

# Runs the recorder, and expects it to fail with a message that has these words.
expect_refusal() {
  words=$1
  shift
  status=0
  "$work/recorder" "$@" >"$work/output" 2>"$work/errors" || status=$?
  test "$status" -eq 1
  grep -qF "$words" "$work/errors"
}

compile tests hosts/c/tests.c
"$work/tests"
"$work/tests" 2000000

compile recorder hosts/c/recorder.c

# Two scans go in one file, and a long name is continued.
long_name="The Sun, as it drifted through the beam of the club's dish on the roof of the gym"
"$work/recorder" record "$work/log.fits" "Cas A"
"$work/recorder" record "$work/log.fits" "$long_name"
test "$(wc -c <"$work/log.fits")" -eq 14400
grep -qa "CONTINUE  '" "$work/log.fits"

scan() {
  cat <<END
A table of 4 rows, at byte $1
OBJECT: $2
RESTFRQ: 1420405751.768
TIME (ns): 1799366400000000001 1799366400250000001 1799366400500000001 1799366400750000001
POWER (adu): 40000 41500 - 44500
PEAKS (chan): [120] [127 128] [] [141]
END
}
{ scan 2880 "Cas A"; scan 8640 "$long_name"; } >"$work/expected"
"$work/recorder" show "$work/log.fits" >"$work/output"
diff "$work/expected" "$work/output"

# If the second scan is cut short, the first can still be read.
head -c 12000 "$work/log.fits" >"$work/cut.fits"
expect_refusal "byte 8640: the file ends before" show "$work/cut.fits"
scan 2880 "Cas A" | diff - "$work/output"

# If a list in the first scan leaves its heap, that scan is refused, and the second is still shown.
# The first row's offset comes after 8 bytes of TIME, 2 of POWER and 4 of the list's count.
cp "$work/log.fits" "$work/outside.fits"
printf '\001' | dd of="$work/outside.fits" bs=1 seek=$((5760 + 14)) conv=notrunc 2>/dev/null
expect_refusal "column 3, row 1: the list doesn't lie inside" show "$work/outside.fits"
scan 8640 "$long_name" | diff - "$work/output"

# A table whose offset is spelled TZERO01 is refused by that name, and the scan after it is shown.
{
  head -c 2880 "$work/log.fits"
  printf '%-8s= %-70s' XTENSION "'BINTABLE'" BITPIX 8 NAXIS 2 NAXIS1 2 NAXIS2 1 PCOUNT 0 GCOUNT 1 \
    TFIELDS 1 TFORM1 "'1I'" TZERO01 32768
  printf '%-2080s\034\100' END
  head -c 2878 /dev/zero
  head -c 8640 "$work/log.fits" | tail -c 5760
} >"$work/misspelled.fits"
expect_refusal "recorder: TZERO01: " show "$work/misspelled.fits"
scan 8640 "Cas A" | diff - "$work/output"

# Prints what `columns` says of a scan that's this table, at this byte.
scan_columns() {
  cat <<END
Table $1: 4 rows, at byte $2
1 TIME (ns): integers, 1 a row
2 POWER (adu): integers, 1 a row
3 PEAKS (chan): integers, lists
END
}

# Each table is described, whatever is in its cells.
for file in log outside; do
  "$work/recorder" columns "$work/$file.fits" >"$work/output"
  { scan_columns 1 2880; scan_columns 2 8640; } | diff - "$work/output"
done

expect_refusal "byte 8640: the file ends before" columns "$work/cut.fits"
scan_columns 1 2880 | diff - "$work/output"

# Prints the header of a table with this row size and this many rows, and then these cards.
table_header() {
  sizes="NAXIS1 $1 NAXIS2 $2"
  shift 2
  printf '%-8s= %-70s' XTENSION "'BINTABLE'" BITPIX 8 NAXIS 2 $sizes PCOUNT 0 GCOUNT 1 "$@"
  printf "%-$((2880 - 80 * (7 + $# / 2)))s" END
}

# Prints a file with an image, then a table whose column B has a TZERO02 and this form, and a scan.
pair_file() {
  head -c 2880 "$work/log.fits"
  printf '%-8s= %-70s' XTENSION "'IMAGE'" BITPIX 8 NAXIS 0 PCOUNT 0 GCOUNT 1
  printf '%-2480s' END
  table_header 10 2 TFIELDS 2 TTYPE1 "'A'" TFORM1 "'1K'" TZERO1 9223372036854775808 \
    TTYPE2 "'B'" TFORM2 "'$1'" TZERO02 32768
  printf '\200\0\0\0\0\0\0\005..\177\377\377\377\377\377\377\377..'
  head -c 2860 /dev/zero
  head -c 8640 "$work/log.fits" | tail -c 5760
}

# A column that would be refused is listed with its problem.
pair_file 1I >"$work/pair.fits"
status=0
"$work/recorder" columns "$work/pair.fits" >"$work/output" || status=$?
test "$status" -eq 1
diff - "$work/output" <<END
Table 1: 2 rows, at byte 5760
1 A (): integers, 1 a row
2 B (): TZERO02: a keyword has up to 8 capitals, digits, hyphens or underscores, and a column's \
number can't start with 0
$(scan_columns 2 11520)
END

# A table that can't be described keeps its number.
pair_file 1Z >"$work/formless.fits"
expect_refusal "TFORM2: the value isn't" columns "$work/formless.fits"
scan_columns 2 11520 | diff - "$work/output"

{
  head -c 2880 "$work/log.fits"
  table_header 25 0 TFIELDS 6 TFORM1 "'B'" TSCAL1 2 TFORM2 "'E'" TFORM3 "'C'" TFORM4 "'2L'" \
    TFORM5 "'9X'" TFORM6 "'PA'"
} >"$work/kinds.fits"
"$work/recorder" columns "$work/kinds.fits" >"$work/output"
diff - "$work/output" <<END
Table 1: 0 rows, at byte 2880
1  (): scaled, 1 a row
2  (): reals, 1 a row
3  (): complex, 1 a row
4  (): logicals, 2 a row
5  (): bits, 9 a row
6  (): texts, lists
END

cat >"$work/selected" <<END
A table of 2 rows, at byte 2880
OBJECT: Cas A
RESTFRQ: 1420405751.768
POWER (adu): 41500 -
TIME (ns): 1799366400250000001 1799366400500000001
END

# Runs `show` on this file and selection, and expects it to end with this line.
expect_last_line() {
  line=$1
  shift
  "$work/recorder" show "$@" >"$work/output"
  test "$(tail -n 1 "$work/output")" = "$line"
}

"$work/recorder" show "$work/log.fits" 1 POWER,TIME 2-3 >"$work/output"
diff "$work/selected" "$work/output"
"$work/recorder" show "$work/log.fits" 01 2,time 2,03 >"$work/output"
diff "$work/selected" "$work/output"
"$work/recorder" show "$work/log.fits" 2 all all >"$work/output"
scan 8640 "$long_name" | diff - "$work/output"
expect_last_line "PEAKS (chan): [141] [127 128] [] [141]" "$work/outside.fits" 1 all 4,2-4
expect_last_line "TIME (ns):" "$work/log.fits" 1 TIME ""
expect_last_line "RESTFRQ: 1420405751.768" "$work/log.fits" 1 "" all
expect_last_line " ():" "$work/kinds.fits" 1 all all

# Only binary tables are counted, and one that can't be read doesn't hide the next.
expect_last_line "A (): 5 18446744073709551615" "$work/pair.fits" 1 A all
expect_last_line "POWER (adu): 40000" "$work/formless.fits" 2 POWER 1

# A selection can start a new file, or go after the table that it came from.
head -c 8640 "$work/log.fits" >"$work/one.fits"
"$work/recorder" extract "$work/one.fits" 1 POWER,TIME 2-3 "$work/new.fits" >"$work/output"
test ! -s "$work/output"
"$work/recorder" show "$work/new.fits" >"$work/output"
diff "$work/selected" "$work/output"

cp "$work/one.fits" "$work/same.fits"
"$work/recorder" extract "$work/same.fits" 1 POWER,TIME 2-3 "$work/same.fits"
"$work/recorder" show "$work/same.fits" >"$work/output"
{ scan 2880 "Cas A"; sed 's/byte 2880/byte 8640/' "$work/selected"; } | diff - "$work/output"

# Extracting all of each scan gives the same file.
for table in 1 2; do "$work/recorder" extract "$work/log.fits" $table all all "$work/copy.fits"; done
cmp "$work/log.fits" "$work/copy.fits"

# A refused selection prints its message, and nothing else. It neither makes OUT nor changes it.
expect_refused_selection() {
  words=$1
  file=$work/$2.fits
  shift 2
  expect_only_message "$words" show "$file" "$@"
  expect_only_message "$words" extract "$file" "$@" "$work/unmade.fits"
  test ! -e "$work/unmade.fits"
  expect_only_message "$words" extract "$file" "$@" "$work/copy.fits"
  cmp "$work/log.fits" "$work/copy.fits"
}

expect_only_message() {
  expect_refusal "$@"
  test ! -s "$work/output"
  test "$(wc -l <"$work/errors")" -eq 1
}

vast=99999999999999999999
expect_refused_selection "column FLUX: a column has to be" one 1 FLUX all
expect_refused_selection "column 5: " one 1 5 all
expect_refused_selection "column 1x: " one 1 1x all
expect_refused_selection "column 1: " one 1 TIME,1 all
expect_refused_selection "row 0: " one 1 TIME 0
expect_refused_selection "rows 4-5: " one 1 TIME 4-5
expect_refused_selection "rows 2-5: " one 1 POWER,TIME 2-5
expect_refused_selection "rows 3-2: " one 1 TIME 3-2
expect_refused_selection "table 2: " one 2 all all
expect_refused_selection "table 0: " one 0 all all
expect_refused_selection "$vast: " one $vast all all
expect_refused_selection "$vast: " one 1 $vast all
expect_refused_selection "$vast: " one 1 all 1-$vast
expect_refused_selection "recorder: " one 1 "$(printf 'T\351')" all
expect_refused_selection "absent.fits: " absent 1 all all
expect_refused_selection "column 3, row 1: " outside 1 PEAKS 2,1
expect_refused_selection "TZERO02: " pair 1 B ""
expect_refused_selection "TZERO02: " pair 1 all all
expect_refused_selection "TFORM2: " formless 1 A 1

# Damage after a table doesn't matter to it.
head -c 11520 "$work/log.fits" >"$work/cut.fits"
"$work/recorder" show "$work/cut.fits" 1 all all >"$work/output"
scan 2880 "Cas A" | diff - "$work/output"
expect_refused_selection "byte 8640: the file ends before" cut 2 all all

# As with a scan, nothing is added after that damage.
expect_only_message "byte 8640: the file ends" extract "$work/cut.fits" 1 all all "$work/cut.fits"
head -c 11520 "$work/log.fits" | cmp - "$work/cut.fits"

# Runs `extract` into a new file, and expects it to name just the cards on standard input.
expect_left_out() {
  rm -f "$work/mended.fits"
  "$work/recorder" extract "$work/$1.fits" 1 "$2" all "$work/mended.fits" >"$work/output" \
    2>"$work/errors"
  test ! -s "$work/output"
  sed 's/^/recorder: left out a malformed card: /' | diff - "$work/errors"
  "$work/recorder" show "$work/mended.fits" >"$work/output"
}

# A malformed card is only named by the extracts that would have had it, and by its old number.
{
  head -c 2880 "$work/log.fits"
  table_header 2 0 TFIELDS 2 TFORM1 "'B'" TFORM2 "'B'" TCOMM2 "'unclosed"
} >"$work/malformed.fits"
for columns in all 2; do
  echo "TCOMM2  = 'unclosed" | expect_left_out malformed $columns
  test "$(grep -c TCOMM "$work/output")" -eq 0
done
expect_left_out malformed 1 </dev/null

# Prints a file whose table has the readings 7 and 9, and these lines as its own cards.
file_with_lines() {
  head -c 2880 "$work/log.fits"
  {
    table_header 1 2 TFIELDS 1 TTYPE1 "'A'" TFORM1 "'B'" | head -c 800
    for line in "$@" END; do printf "$line%80s" "" | head -c 80; done
    printf '%2880s' ""
  } | head -c 2880
  printf '\007\011'
  head -c 2878 /dev/zero
}

file_with_lines 'COMMENT elevation 45\260' "TELESCOP= 'Dish'" "DATE-OBS= 2026-01-01" \
  >"$work/theirs.fits"
expect_left_out theirs all <<END
COMMENT elevation 45?
DATE-OBS= 2026-01-01
END
diff - "$work/output" <<END
A table of 2 rows, at byte 2880
TELESCOP: Dish
A (): 7 9
END

# They're still shown, and they aren't named if the selection isn't saved.
"$work/recorder" show "$work/theirs.fits" 1 all all >"$work/output"
test "$(grep -cF "(malformed)" "$work/output")" -eq 2
expect_only_message "byte 8640: the file ends" extract "$work/theirs.fits" 1 all all "$work/cut.fits"
expect_only_message "column 1: a reading" extract "$work/theirs.fits" 1 all all "$work/unmade.fits" 7
test ! -e "$work/unmade.fits"

# Leaving a card out doesn't join the cards on each side of it, and no control byte is printed.
file_with_lines "OBJECT  = 'R&'" "NOTE    = '45\260&'" "CONTINUE  'north'" '        \033[2J\000.' \
  >"$work/split.fits"
expect_left_out split all <<END
NOTE    = '45?&'
        ?[2J?.
END
diff - "$work/output" <<END
A table of 2 rows, at byte 2880
OBJECT: R&
CONTINUE:   'north'
A (): 7 9
END

# A string that's damaged partway is left out whole.
file_with_lines "OBJECT  = 'abc&'" "CONTINUE  'd\260f&'" "CONTINUE  'ghi'" "TELESCOP= 'Dish'" \
  >"$work/damaged.fits"
expect_left_out damaged all <<END
OBJECT  = 'abc&'
CONTINUE  'd?f&'
CONTINUE  'ghi'
END
diff - "$work/output" <<END
A table of 2 rows, at byte 2880
TELESCOP: Dish
A (): 7 9
END

# A malformed card that a column depends on still refuses it, since its values are in doubt.
for keyword in TZERO1 TSCAL1 TNULL1; do
  file_with_lines "$keyword  = 7 adu" >"$work/doubtful.fits"
  expect_refused_selection "$keyword: " doubtful 1 all all
done

# Prints a file whose table has one row of this many `1I` columns, each of which stores 7232, and
# then these lines.
file_of_7232() {
  count=$1
  shift
  head -c 2880 "$work/log.fits"
  {
    table_header $((2 * count)) 1 TFIELDS "$count" | head -c 640
    for number in $(seq "$count"); do printf '%-8s= %-70s' "TFORM$number" "'1I'"; done
    for line in "$@" END; do printf "$line%80s" "" | head -c 80; done
    printf '%2880s' ""
  } | head -c 2880
  printf '\034\100%.0s' $(seq "$count")
  head -c $((2880 - 2 * count)) /dev/zero
}

# A card that's named END is only a malformed card.
file_of_7232 1 "START   = '12:00'" "END     = '12:30'" "TZERO1  = 32768" >"$work/timed.fits"
echo "END     = '12:30'" | expect_left_out timed all
diff - "$work/output" <<END
A table of 1 rows, at byte 2880
START: 12:00
 (): 40000
END

# A mistyped offset refuses its own column, and no other.
file_of_7232 12 "  TZERO12 = 32768" >"$work/indented.fits"
expect_refused_selection "TZERO12: " indented 1 12 all
expect_last_line " (): 7232" "$work/indented.fits" 1 1 all

# A card that only just fits in the sender's file fits in ours.
frequency="[Hz] rest frequency of the hydrogen line, as set at the dish"
density="[cm-2] column density of hydrogen on this line."
file_of_7232 1 "RESTFRQ = 1.42E9 / $frequency" "NH      =              1.0E+20 / $density" \
  >"$work/crowded.fits"
expect_left_out crowded all </dev/null
diff - "$work/output" <<END
A table of 1 rows, at byte 2880
RESTFRQ: 1420000000
NH: 1e+20
 (): 7232
END
for comment in "$frequency" "$density"; do grep -qaF "$comment" "$work/mended.fits"; done

# A compressed table's bytes aren't its readings. It keeps its number, so a scan can follow it.
{
  head -c 2880 "$work/log.fits"
  printf '%-8s= %-70s' XTENSION "'BINTABLE'" BITPIX 8 NAXIS 2 NAXIS1 16 NAXIS2 1 PCOUNT 26 \
    GCOUNT 1 TFIELDS 1 TTYPE1 "'POWER'" TFORM1 "'1QB(26)'" TZERO1 32768 ZTABLE T ZTILELEN 3 \
    ZNAXIS1 2 ZNAXIS2 3 ZPCOUNT 0 ZFORM1 "'1I'" ZCTYP1 "'GZIP_1'"
  printf '%-1440s\0\0\0\0\0\0\0\032\0\0\0\0\0\0\0\0\037\213\010' END
  head -c 2861 /dev/zero
} >"$work/compressed.fits"
for command in columns show; do
  expect_only_message "ZTABLE: the table is compressed" $command "$work/compressed.fits"
done
expect_refused_selection "ZTABLE: the table is compressed" compressed 1 all all
expect_refused_selection "ZTABLE: the table is compressed" compressed 1 POWER 1
"$work/recorder" record "$work/compressed.fits" "Cas A"
expect_last_line "POWER (adu): 40000" "$work/compressed.fits" 2 POWER 1

# An argument of the wrong form is noticed before the file is looked for.
expect_usage() {
  status=0
  "$work/recorder" "$@" >"$work/output" 2>"$work/errors" || status=$?
  test "$status" -eq 2 || { echo "$* gave $status, and not 2" >&2; exit 1; }
  test ! -s "$work/output"
}

for rows in 2- x -2 1-2-3 1, ,1 1,,2 +1 " 1" 1.5 1-x ALL all,1 $vast-; do
  expect_usage show "$work/absent.fits" 1 TIME "$rows"
  expect_usage extract "$work/log.fits" 1 TIME "$rows" "$work/unmade.fits"
  test ! -e "$work/unmade.fits"
done
for columns in , TIME, ,TIME 1,,2; do expect_usage show "$work/absent.fits" 1 "$columns" all; done
for table in "" x -1 1x 1,2 all; do expect_usage show "$work/absent.fits" "$table" all all; done
expect_usage show "$work/log.fits" 1 all
expect_usage extract "$work/log.fits" 1 all all
expect_usage columns
expect_usage

# Prints the cards that say how a file's columns are stored, without their spaces.
storage_cards() {
  fold -b -w 80 "$1" | grep -aE '^T(FORM|ZERO|SCAL|NULL)' | tr -d " '" | paste -sd ' '
}

# Without a marker, a scan has the bytes that it had before markers could be chosen.
test "$(cksum <"$work/one.fits")" = "3682312373 8640"

# With one, each column declares it, and has the same values.
"$work/recorder" extract "$work/one.fits" 1 all all "$work/marked.fits" -999
test "$(storage_cards "$work/marked.fits")" = \
  "TFORM1=1K TNULL1=-999 TFORM2=1J TNULL2=-999 TFORM3=1PI(2) TNULL3=-999"
"$work/recorder" show "$work/marked.fits" >"$work/output"
scan 2880 "Cas A" | diff - "$work/output"

# The third row's POWER is the gap. A row has 8 bytes of TIME, 4 of POWER and 8 for its list.
test "$(od -An -tx1 -j $((5760 + 2 * 20 + 8)) -N 4 "$work/marked.fits")" = " ff ff fc 19"

# A marker isn't read back, so the next extract picks its own again.
"$work/recorder" extract "$work/marked.fits" 1 all all "$work/unmarked.fits"
cmp "$work/one.fits" "$work/unmarked.fits"

# Extracts this column of this file with this marker, and expects these cards.
expect_marked() {
  rm -f "$work/marked.fits"
  "$work/recorder" extract "$work/$1.fits" 1 "$2" all "$work/marked.fits" "$3"
  test "$(storage_cards "$work/marked.fits")" = "$4"
}

expect_marked one POWER -0 "TFORM1=1I TZERO1=32768 TNULL1=-32768"
expect_marked one POWER 00000000000000000000065535 "TFORM1=1I TZERO1=32768 TNULL1=32767"
expect_marked one POWER 9223372036854775807 "TFORM1=1K TNULL1=9223372036854775807"
expect_marked one POWER -9223372036854775808 "TFORM1=1K TNULL1=-9223372036854775808"
expect_marked pair A 0 "TFORM1=1K TZERO1=9223372036854775808 TNULL1=-9223372036854775808"

# Scaled columns and those of other kinds don't get it.
"$work/recorder" extract "$work/kinds.fits" 1 all all "$work/kinds_plain.fits"
"$work/recorder" extract "$work/kinds.fits" 1 all all "$work/kinds_marked.fits" -999
cmp "$work/kinds_plain.fits" "$work/kinds_marked.fits"

# A marker that's refused neither makes OUT nor changes it.
expect_refused_marker() {
  expect_only_message "$1" extract "$work/$2.fits" 1 "$3" all "$work/unmade.fits" "$4"
  test ! -e "$work/unmade.fits"
  expect_only_message "$1" extract "$work/$2.fits" 1 "$3" all "$work/copy.fits" "$4"
  cmp "$work/log.fits" "$work/copy.fits"
}

expect_refused_marker "MARKER has to fit" one all 9223372036854775808
expect_refused_marker "MARKER has to fit" one all -9223372036854775809
expect_refused_marker "MARKER has to fit" kinds all $vast
expect_refused_marker "column 1: a value doesn't fit" pair A -999
expect_refused_marker "column 2: a reading equals the chosen marker" one all 41500
expect_refused_marker "column 1: a reading equals the chosen marker" one PEAKS 127

# Only the chosen rows can clash with it.
"$work/recorder" extract "$work/one.fits" 1 POWER 3-4 "$work/marked.fits" 41500
expect_last_line "POWER (adu): - 44500" "$work/marked.fits" 2 all all

for marker in x 1.5 - "" +1 " 1" "1 " --1 1- 1e3 0x10 ${vast}x; do
  expect_usage extract "$work/one.fits" 1 all all "$work/unmade.fits" "$marker"
  test ! -e "$work/unmade.fits"
done
expect_usage extract "$work/one.fits" $vast all all "$work/unmade.fits" x
expect_usage extract "$work/one.fits" 1 all x "$work/unmade.fits" $vast
expect_usage extract "$work/one.fits" 1 all all "$work/unmade.fits" -999 -999
expect_usage show "$work/one.fits" 1 all all -999

: >"$work/empty.fits"
expect_refusal "byte 0: the file ends before" show "$work/empty.fits"
