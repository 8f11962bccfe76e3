// A file is a series of parts, which the standard calls HDUs. Each has a header and then its data.
// The first is the primary part, and tables come after it.

import ./block
import ./card { Card }
import ./header { Keywords, integer_card, integer_of }
import ./problem { Problem }
import ./standard

const extension_signature = "XTENSION= "

pub type PartKind = primary | binary_table | other_extension

pub data Part {
  kind: PartKind,
  // Every card of the header, apart from END.
  cards: List<Card>,
  // Where the data starts in the file, and its size without padding.
  data_start: Size,
  data_size: Size,
  // Where the next part starts. That's the file's size, if this part is the last.
  end: Size,
}

// The part's data, without its padding.
pub spec fn Part.area_in(self, file: [u8]) -> [u8] {
  standard.between(file, @data_start, @data_start + @data_size)
}

// Returns the start of a file: a primary header with these cards, and no image.
export fn write_primary(cards: [Card]) -> List<u8> fails Problem {
  claim if succeeds { result.size > 0 and result.size % 2880 == 0 }

  header.refuse_structural(cards)
  required: List<Card> = [
    Card { keyword: "SIMPLE", value: :logical(true) },
    integer_card("BITPIX", 8),
    integer_card("NAXIS", 0),
    Card { keyword: "EXTEND", value: :logical(true) },
  ]
  header.write(required + cards)
}

// Reads the header of the part that starts at this byte of the file. The first starts at 0, and
// each of the others at the `end` of the one before.
export fn read_part(file: [u8], start: Int) -> Part fails Problem {
  claim terminates

  // A walk through a file always moves on, by whole blocks, and stays inside the file.
  claim if succeeds { 0 <= start < result.data_start }
  claim if succeeds {
    result.data_start + result.data_size <= result.end <= file.size
  }

  claim if succeeds { result.data_start % 2880 == 0 and result.end % 2880 == 0 }

  // Its header doesn't take in the start of another part, whose data would pass for its own.
  claim if succeeds {
    every at in start + 1..result.data_start {
      if at % 2880 == 0 { not appears_at(file, "XTENSION= ", at) }
    }
  }

  // Its cards are those of the header that's there, and it ends with its data's last block.
  claim if succeeds {
    header.read(file[start..]) returns _
      and header.read(file[start..]) is some((cards, size))
      and identical(cards, result.cards)
      and result.data_start == start + size
      and result.end < result.data_start + result.data_size + 2880
  }

  claim if succeeds and result.kind == :binary_table {
    is_table_size(result.cards, result.data_size)
  }

  place = "byte {start}"
  if not (0 <= start <= file.size) or start % block.block_size != 0 {
    fail Problem(:not_fits, place)
  }

  // Only as much as is there is compared, so that a file that's cut short is reported as that.
  signature = if start == 0 { "SIMPLE  = " } else { extension_signature }
  if not signature.starts_with(file[start..].first_items(signature.size)) {
    fail Problem(:not_fits, place)
  }

  (_, header_size) = header.measure(file[start..]) else fail Problem(:truncated, place)
  data_start = start + header_size

  // If its END is damaged, a header runs on to the next one's, and would get that part's data.
  // This comes before its cards are read, since they'd be a copy of all that lies between.
  if has_extension(file, start + block.block_size, data_start) {
    fail Problem(:missing_keyword, "END")
  }

  (cards, _) = header.read(file[start..]) else fail Problem(:truncated, place)
  keywords = Keywords(cards)
  kind = kind_of(keywords, start)
  data_size = declared_size(keywords, kind) else fail Problem(:truncated, place)
  end = data_start + block.padded_size(data_size)
  if end > file.size { fail Problem(:truncated, place) }
  Part { kind, cards, data_start, data_size, end }
}

// Whether one of the blocks from `start` to `end` begins as an extension does.
fn has_extension(file: [u8], start: Size, end: Size) -> Bool {
  proved require end <= file.size

  for index in start / block.block_size..end / block.block_size {
    if file[index * block.block_size..].starts_with(extension_signature) { return true }
  }

  false
}

fn kind_of(keywords: Keywords, start: Int) -> PartKind fails Problem {
  if start == 0 {
    if keywords.value("SIMPLE") != :logical(true) { fail Problem(:not_fits, "SIMPLE") }
    return :primary
  }

  // A3DTABLE is the name that AIPS gave to binary tables before they were standard.
  name = keywords.text("XTENSION") else fail Problem(:missing_keyword, "XTENSION")
  if name is "BINTABLE" | "A3DTABLE" { :binary_table } else { :other_extension }
}

// Returns the size of a part's data (FITS 4.0, equations 1, 2 and 4), or none if no file is so
// large.
fn declared_size(keywords: Keywords, kind: PartKind) -> Size? fails Problem {
  claim if succeeds and kind == :binary_table and result is some(size) {
    is_table_size(keywords.cards, size)
  }

  bits = keywords.integer("BITPIX") else fail Problem(:missing_keyword, "BITPIX")
  if bits is not 8 | 16 | 32 | 64 | -32 | -64 { fail Problem(:bad_value, "BITPIX") }

  var axes = List<Size>()
  for axis in 1..=keywords.count("NAXIS") {
    invariant axes.size == axis - 1
    invariant if axes.size > 0 { integer_of(keywords.cards, "NAXIS1") == axes[0] }
    invariant if axes.size > 1 { integer_of(keywords.cards, "NAXIS2") == axes[1] }

    axes.push(keywords.count("NAXIS{axis}"))
  }

  if axes.is_empty() { return 0 }

  // Interferometers write "random groups", whose first axis is a placeholder.
  has_groups = kind == :primary and axes[0] == 0 and keywords.value("GROUPS") == :logical(true)
  items = try product(if has_groups { axes[1..] } else { axes[..] })
  if kind == :primary and not has_groups { return product([bits.abs() / 8, items]) }

  group = try Size.of(keywords.count("PCOUNT") + items)
  product([bits.abs() / 8, keywords.count("GCOUNT"), group])
}

// If the cards are those of a table, its data is its rows and then PCOUNT more bytes.
pub spec fn is_table_size(cards: [Card], size: Int) -> Bool {
  if integer_of(cards, "BITPIX") == 8
      and integer_of(cards, "NAXIS") == 2
      and integer_of(cards, "GCOUNT") == 1 {
    integer_of(cards, "NAXIS1") is some(row_size)
      and integer_of(cards, "NAXIS2") is some(rows)
      and integer_of(cards, "PCOUNT") is some(rest)
      and rest >= 0
      and size == row_size * rows + rest
  }
}

fn product(factors: [Size]) -> Size? {
  claim if result is some(total) { total == exact_product(factors) }

  if factors.has(0) { return 0 }
  var total: Size = 1
  for factor in factors { total = try Size.of(try total.checked_mul(factor)) }
  total
}

spec fn exact_product(factors: [Size]) -> Int {
  claim if factors.has(0) { result == 0 }

  last = factors.last() else return 1
  exact_product(factors[..factors.size - 1]) * last
}
