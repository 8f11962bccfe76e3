# The files that checks are run on, and what the recorder prints for them. Each function prints its
# bytes, so a check saves them under any name that it likes.

# ---- By hand, as another program would write them ----

# Prints a header of one block. Each argument is a card, and may have printf's escapes.
header() {
  {
    for card in "$@" END; do printf "$card%80s" "" | head -c 80; done
    printf '%2880s' ""
  } | head -c 2880
}

primary_header() { header "SIMPLE  = T" "BITPIX  = 8" "NAXIS   = 0" "EXTEND  = T"; }

# Takes the size of a row, the number of rows, the size of the heap, and then the other cards.
table_header() {
  row_size=$1 row_count=$2 heap_size=$3
  shift 3
  header "XTENSION= 'BINTABLE'" "BITPIX  = 8" "NAXIS   = 2" "NAXIS1  = $row_size" \
    "NAXIS2  = $row_count" "PCOUNT  = $heap_size" "GCOUNT  = 1" "$@"
}

# Copies its input, and fills the last block with zeros.
padded() { dd bs=2880 iflag=fullblock conv=sync status=none; }

# Prints a file whose only table has this data, in printf's escapes. The rest is for table_header.
table_file() {
  table_data=$1
  shift
  primary_header
  table_header "$@"
  printf "$table_data" | padded
}

# Puts this byte, as printf's escape, at this offset in this file.
poke() { printf "$1" | dd of="$3" bs=1 seek="$2" conv=notrunc status=none; }

# A table whose column A has the readings 7 and 9, and which has these cards of its own.
file_of_7_and_9() {
  table_file '\007\011' 1 2 0 "TFIELDS = 1" "TTYPE1  = 'A'" "TFORM1  = 'B'" "$@"
}

# One row of this many `1I` columns, each of which stores 7232, and then these cards.
file_of_7232() {
  count=$1
  shift
  for number in $(seq "$count" -1 1); do set -- "$(printf "%-8s= '1I'" "TFORM$number")" "$@"; done
  table_file "$(printf '\\034\\100%.0s' $(seq "$count"))" $((2 * count)) 1 0 "TFIELDS = $count" "$@"
}

two_malformed_cards_file() {
  file_of_7_and_9 'COMMENT elevation 45\260' "TELESCOP= 'Dish'" "DATE-OBS= 2026-01-01"
}

# An image, then a table whose column B has a TZERO02 and this form, and then a scan. Column A has 5
# and the largest unsigned integer.
pair_file() {
  primary_header
  header "XTENSION= 'IMAGE'" "BITPIX  = 8" "NAXIS   = 0" "PCOUNT  = 0" "GCOUNT  = 1"
  table_header 10 2 0 "TFIELDS = 2" "TTYPE1  = 'A'" "TFORM1  = '1K'" \
    "TZERO1  = 9223372036854775808" "TTYPE2  = 'B'" "TFORM2  = '$1'" "TZERO02 = 32768"
  printf '\200\0\0\0\0\0\0\005..\177\377\377\377\377\377\377\377..' | padded
  scan_part
}

# No rows, and a column of each kind but plain integers.
kinds_file() {
  table_file "" 25 0 0 "TFIELDS = 6" "TFORM1  = 'B'" "TSCAL1  = 2" "TFORM2  = 'E'" "TFORM3  = 'C'" \
    "TFORM4  = '2L'" "TFORM5  = '9X'" "TFORM6  = 'PA'"
}

# Prints the cards that say how this file's columns are stored, without their spaces.
storage_cards() {
  fold -b -w 80 "$1" | grep -aE '^T(FORM|ZERO|SCAL|NULL)' | tr -d " '" | paste -sd ' '
}

# ---- By the recorder ----

long_name="The Sun, as it drifted through the beam of the club's dish on the roof of the gym"

# A file with a scan of each of these sources.
scans_file() {
  recorded=$(mktemp ./recorded.XXXXXX)
  for source in "$@"; do recorder record "$recorded" "$source"; done
  cat "$recorded"
  rm "$recorded"
}

# A scan by itself, to go after another part.
scan_part() { scans_file "Cas A" | tail -c 5760; }

# Two scans, at bytes 2880 and 8640. The second's data starts at 11520, and ends at 14400.
log_file() { scans_file "Cas A" "$long_name"; }

# The log's first bytes. At each of `cut_sizes`, the second scan has its header but lacks data.
cut_log_file() { log_file | head -c "$1"; }
cut_sizes="11520 12000"

# The log, with the first scan's first list outside its heap. That list's offset comes after 8 bytes
# of TIME, 2 of POWER and 4 of its count.
outside_heap_file() {
  log_file >spoiled
  poke '\001' $((5760 + 14)) spoiled
  cat spoiled
}

# What `show` prints for a scan at this byte, of this source.
shown_scan() {
  cat <<END
A table of 4 rows, at byte $1
OBJECT: $2
RESTFRQ: 1420405751.768
TIME (ns): 1799366400000000001 1799366400250000001 1799366400500000001 1799366400750000001
POWER (adu): 40000 41500 - 44500
PEAKS (chan): [120] [127 128] [] [141]
END
}

shown_log() {
  shown_scan 2880 "Cas A"
  shown_scan 8640 "$long_name"
}

# What it prints for POWER and TIME in rows 2 and 3 of a scan of Cas A, at this byte.
shown_selection() {
  cat <<END
A table of 2 rows, at byte $1
OBJECT: Cas A
RESTFRQ: 1420405751.768
POWER (adu): 41500 -
TIME (ns): 1799366400250000001 1799366400500000001
END
}
