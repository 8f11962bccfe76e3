import ./samples { empty_primary, header_of, padded }

fn with_data(cards: [Str], size: Size) -> List<u8> {
  header_of(cards) + padded(List.filled(size, u8(1)))
}

// ## Writing a primary header

test "the primary header, byte for byte" {
  lines = [
    "SIMPLE  =                    T",
    "BITPIX  =                    8",
    "NAXIS   =                    0",
    "EXTEND  =                    T",
    "ORIGIN  = 'Club    '",
    "END",
  ]
  expect write_primary([Card { keyword: "ORIGIN", value: :text("Club") }])
    == lines.map(line => line.pad_end(80)).join("").pad_end(2880).bytes
}

test "END starts a new block when the cards fill one" {
  (count, size) = each((31, 2880), (32, 5760))
  cards = List.filled_by(count, i => integer_card("K{i}", i))
  file = write_primary(cards)
  part = read_part(file, 0)
  expect file.size == size and part.end == size and part.cards[4..] == cards
}

test "a final ampersand is only closed off where a CONTINUE card follows" {
  entry = Card { keyword: "A", value: :text("R&") }
  orphan = Card { keyword: "CONTINUE", value: :commentary("  'not mine'") }
  (cards, closings): (List<Card>, Int) = each(([entry, entry], 0), ([entry, entry, orphan], 1))
  file = write_primary(cards)
  expect read_part(file, 0).cards[4..] == cards
  expect file.utf8_lossy().count("CONTINUE  '' ") == closings
}

test "a caller can't give a structural keyword" {
  keyword = each("SIMPLE", "NAXIS", "NAXIS1", "GROUPS", "TZERO12", "CHECKSUM")
  expect write_primary([integer_card(keyword, 1)]) fails Problem { reason: :reserved_keyword, .. }
  _ = write_primary([integer_card("TZEROING", 1)])
}

// ## Walking through a file

test "a walk passes over images" {
  first = ["SIMPLE=T", "BITPIX=-32", "NAXIS=2", "NAXIS1=100", "NAXIS2=8"]
  second = ["XTENSION='IMAGE'", "BITPIX=16", "NAXIS=1", "NAXIS1=1440", "PCOUNT=0", "GCOUNT=1"]
  file = with_data(first, 3200) + with_data(second, 2880)
  expect read_part(file, 0) is Part { kind: :primary, data_size: 3200, end: 8640, .. }
  expect read_part(file, 8640) is Part { kind: :other_extension, data_start: 11520, end: 14400, .. }
}

test "a walk passes over random groups" {
  axes: List<Str> = ["SIMPLE=T", "BITPIX=32", "NAXIS=3", "NAXIS1=0", "NAXIS2=3", "NAXIS3=4"]
  file = with_data(axes + ["GROUPS=T", "PCOUNT=6", "GCOUNT=50"], 3600)
  expect read_part(file, 0).data_size == 3600
  expect read_part(header_of(axes), 0).data_size == 0
}

test "an axis of 0 leaves no data, however large the others are" {
  axes: List<Str> = ["NAXIS=3", "NAXIS1=4294967296", "NAXIS2=4294967296", "NAXIS3=0"]
  start: List<Str> = ["SIMPLE=T", "BITPIX=8"]
  expect read_part(header_of(start + axes), 0).data_size == 0
}

// ## What's refused

test "a file that's cut short anywhere is refused" {
  file = with_data(["SIMPLE=T", "BITPIX=8", "NAXIS=1", "NAXIS1=10"], 10)
  expect read_part(file[..each(0, 5, 80, 400, 2879, 2880, 2890, 5759)], 0) fails Problem {
    reason: :truncated,
    ..,
  }
}

test "a size that overflows is refused" {
  cards = ["SIMPLE=T", "BITPIX=64", "NAXIS=2", "NAXIS1=4294967296", "NAXIS2=4294967296"]
  expect read_part(header_of(cards), 0) fails Problem { reason: :truncated, .. }
}

test "only a header can be read as one" {
  file = empty_primary() + empty_primary()
  expect read_part(file, each(-2880, 80, 2880, 8640)) fails Problem { reason: :not_fits, .. }
  expect read_part("GIF89a", 0) fails Problem { reason: :not_fits, .. }
  expect read_part(header_of(["SIMPLE=F"]), 0) fails Problem { reason: :not_fits, .. }
}

test "a problem names its keyword" {
  expect read_part(header_of(["SIMPLE=T", "BITPIX=8", "NAXIS=1"]), 0) fails Problem {
    reason: :missing_keyword,
    place: "NAXIS1",
  }

  expect read_part(header_of(["SIMPLE=T", "BITPIX=7", "NAXIS=0"]), 0) fails Problem {
    reason: :bad_value,
    place: "BITPIX",
  }

  expect read_part(
    header_of(["SIMPLE=T", "BITPIX=8", "NAXIS={each("-1", "'0'")}"]),
    0,
  ) fails Problem { reason: :bad_value, place: "NAXIS" }
  expect read_part(
    header_of(["SIMPLE=T", "BITPIX=8", "NAXIS=0", "NAXIS=1", "NAXIS=0"]),
    0,
  ) fails Problem { reason: :conflicting_keyword, place: "NAXIS" }
  expect Problem(:missing_keyword, "NAXIS1").message() == "NAXIS1: the header needs this keyword"
}

test "only a block's first card can start another part" {
  start: List<Str> = ["XTENSION='IMAGE'", "BITPIX=8", "NAXIS=0"]
  others = each(0, 32, 33, 34, 68, 69, 70)
  filler: List<Str> = List.filled(others, "A=1")
  file = empty_primary() + header_of(start + filler + start[..1])
  if others is 33 | 69 {
    expect read_part(file, 2880) fails Problem { reason: :missing_keyword, place: "END" }
  } else {
    expect read_part(file, 2880).end == file.size
  }
}
