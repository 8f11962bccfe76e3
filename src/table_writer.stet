// Writes a binary table: its header, its rows and then its heap (FITS 4.0, section 7.3).

import ./block
import ./card { Card }
import ./card_writer
import ./column { Column, Table }
import ./encoder { Encoded }
import ./form { Form }
import ./header { integer_card, lacks }
import ./heap
import ./keyword_rules { is_text_axes }
import ./problem { Problem }
import ./spelling
import ./standard

part proofs/table_writer

// A keyword such as TFORM999 has room for only three digits.
const max_columns = 999

// What a column puts in the file.
data Share {
  form: Form,
  // Its part of each row, one row after another.
  cells: List<u8>,
  // Its part of the heap, and the length of its longest list there.
  lists: List<u8> = [],
  longest: Size = 0,
  // Its part of the header.
  cards: List<Card> = [],
}

spec fn Share.stored(self, rows: Int) -> standard.Field {
  standard.Field { form: @form, rows, cells: @cells }
}

// Returns a table as one whole part of a file, to go after the primary header or any later part.
export fn write_table(source: Table) -> List<u8> fails Problem {
  claim if succeeds { result.size > 0 and result.size % 2880 == 0 }
  claim if succeeds { standard.is_uncompressed(source.cards) }

  // In any file, it's read as a header, then data that stores just this table, and then zeros to
  // the end of the block. Its lists lie inside the PCOUNT that it gives, and never overlap.
  claim every file: List<u8> {
    if succeeds and result.is_prefix_of(file) and header.read(file) returns found {
      found is some((cards, size)) and is_table(cards, size, file, result, source)
    }
  }

  if source.columns.size > max_columns { fail Problem(:too_many_columns, "TFIELDS") }
  header.refuse_structural(source.cards)
  header.refuse_compressed(source.cards)
  holds_texts = source.columns.map(each => each.values is :texts(_))
  if source.cards.first_where(entry => is_text_axes(entry.keyword, holds_texts)) is some(entry) {
    fail Problem(:reserved_keyword, entry.keyword)
  }

  shares = shares_of(source)
  cards = cards_for(source, shares)
  var bytes = header.write(cards)
  spec start = bytes
  add_data(edit bytes, shares, source.rows)
  spec area = bytes[start.size..]
  proof table_is_kept(source, shares, area)
  block.pad(edit bytes, 0)
  prove standard.between(bytes, start.size, start.size + area.size) == area
  prove every file: List<u8> {
    if bytes.is_prefix_of(file) and header.read(file) returns found {
      found is some((back, size)) and is_table(back, size, file, bytes, source)
    }
  } by {
    prove start.is_prefix_of(file)
    header.reads_back(cards, file)
    prove standard.between(file, start.size, start.size + area.size) == area
    if header.read(file) returns found and found is some((back, _)) {
      standard.table_is_still_kept(cards, back, area, source)
    }
  }

  bytes
}

// Whether a header of this size is followed by the table's data, and then by the last of the bytes
// that were written, which are padding.
pub spec fn is_table(cards: [Card], size: Int, file: [u8], written: [u8], source: Table) -> Bool {
  standard.declared_by(cards) is some(declared)
    and declared.keeps(standard.between(file, size, size + declared.heap_end), source)
    and block.is_padded(written, size + declared.heap_end, 0)
}

fn shares_of(source: Table) -> List<Share> fails Problem {
  claim if succeeds {
    result.size == source.columns.size and are_shares_of(result, source)
  }

  var shares = List<Share>(), heap_size: Size = 0
  for index, each in source.columns {
    invariant shares.size == index and heap_size == heap_of(shares).size

    // Each share stores its column, with its lists just after those of the shares before it.
    invariant are_shares_of(shares, source)

    share = share_for_column(each, index + 1, source.rows, heap_size)
    heap_size = Size.of(heap_size + share.lists.size) else fail Problem(:too_large, "PCOUNT")
    shares.push(share)
  }

  shares
}

fn cards_for(source: Table, shares: [Share]) -> List<Card> fails Problem {
  proved require every index, share in shares { share.has_cards_for(index + 1) }
  proved require every entry in source.cards { not standard.is_table_keyword(entry.keyword) }
  claim if succeeds {
    standard.declared_by(result) == declared_for(shares, source.rows)
  }

  claim if succeeds {
    every entry in result { standard.is_followed(entry) }
  }

  row_size = Size.of(shares.sum(share => i128(share.form.cell_size())))
    else fail Problem(:too_large, "NAXIS1")
  heap_size =
    Size.of(shares.sum(share => i128(share.lists.size))) else fail Problem(:too_large, "PCOUNT")
  required: List<Card> = [
    text_card("XTENSION", "BINTABLE"),
    integer_card("BITPIX", 8),
    integer_card("NAXIS", 2),
    integer_card("NAXIS1", row_size),
    integer_card("NAXIS2", source.rows),
    integer_card("PCOUNT", heap_size),
    integer_card("GCOUNT", 1),
    integer_card("TFIELDS", shares.size),
  ]

  spec before = required
  cards = required + shares.flat_map(share => share.cards) + source.cards
  prove row_size == form.row_size_of(forms_of(shares)) and heap_size == heap_of(shares).size
  prove every index, share in shares {
    standard.form_of(cards, index + 1) == share.form
      and standard.coding_of(cards, index + 1) == standard.coding_of(share.cards, index + 1)
  } by {
    own_cards_decide(before, shares, source.cards, index)
  }

  proof forms_are_declared(cards, shares, shares.size)
  proof no_share_moves_the_heap(shares)
  prove header.value_of(cards, "THEAP") is :undefined
  prove header.integer_of(cards, "NAXIS1") == row_size
  prove header.integer_of(cards, "NAXIS2") == source.rows
  prove header.integer_of(cards, "PCOUNT") == heap_size
  prove header.integer_of(cards, "TFIELDS") == shares.size
  cards
}

// The number is the column's position, from 1, as its keywords give it.
fn share_for_column(source: Column, number: Size, rows: Size, heap_start: Size) -> Share
    fails Problem {
  claim if succeeds { result.has_cards_for(number) }
  claim if succeeds { result.stores(source, number, rows, heap_start) }

  encoded = encoder.encode(source, number, rows)
  storage_cards = encoded.cards
  var share = place_elements(encoded, rows, heap_start)
  code = share.form.code(share.longest)
  proof form.code_reads_back(share.form, share.longest)
  first_cards = naming_cards(source, number, code)
  share.cards = first_cards + storage_cards
  prove standard.coding_of(share.cards, number) == standard.coding_of(storage_cards, number)
  share
}

// Puts a column's elements in its cells, or else in lists that start at this place in the heap.
fn place_elements(take encoded: Encoded, rows: Size, heap_start: Size) -> Share fails Problem {
  proved require encoded.shape.takes(rows, encoded.element, encoded.bytes.size)
  claim if succeeds {
    result.form.element == old encoded.element
      and result.cells.size == result.form.cell_size() * rows
      and result.stored(rows).has_shape(old encoded.shape)
      and result.stored(rows).has_lists_in(heap_start, heap_start + result.lists.size)
  }

  // Its descriptors lead back to its bytes, whatever is in the heap around them.
  claim if succeeds {
    every heap_bytes: List<u8> {
      if appears_at(heap_bytes, result.lists, heap_start) {
        result.stored(rows).bytes(heap_bytes) == old encoded.bytes
      }
    }
  }

  Encoded { element, shape, bytes, .. } = take encoded
  match shape {
    :fixed(count) => Share { form: Form { element, placement: :repeated(count) }, cells: bytes }
    :lists(lengths) => {
      heap_end = Size.of(heap_start + bytes.size) else fail Problem(:too_large, "PCOUNT")
      spans = heap.lay_out(lengths, element, heap_start, heap_end) else never
      (descriptor, cells) = heap.write_spans(spans)
      prove every heap_bytes: List<u8> {
        if appears_at(heap_bytes, bytes, heap_start) {
          standard.lists_of(heap_bytes, cells, descriptor, element, rows) == bytes
        }
      } by {
        lists_join_up(heap_bytes, cells, descriptor, element, lengths, heap_start, rows)
      }

      longest = lengths.max() else 0
      Share {
        form: Form { element, placement: :in_heap(descriptor) },
        cells,
        lists: bytes,
        longest,
      }
    }
  }
}

// Returns a column's TTYPE, TFORM and TUNIT.
fn naming_cards(source: Column, number: Size, code: Str) -> List<Card> fails Problem {
  proved require spelling.is_word(code)
  claim if succeeds { standard.are_for_column(result, number) }
  claim if succeeds {
    header.value_of(result, "TFORM{number}") == :text(code) and every entry in result {
      entry.keyword == "TTYPE{number}"
        or entry.keyword == "TFORM{number}"
        or entry.keyword == "TUNIT{number}"
    }
  }

  var cards = List<Card>()
  if not source.name.is_empty() or not source.comment.is_empty() {
    cards.push(text_card("TTYPE{number}", source.name, source.comment))
  }

  cards.push(text_card("TFORM{number}", code))
  if not source.unit.is_empty() { cards.push(text_card("TUNIT{number}", source.unit)) }

  // The standard doesn't let these keywords be continued, so other programs would cut them short.
  for entry in cards {
    lines = card_writer.lines_of(entry, may_precede_continue: false)
    if lines.size > 1 { fail Problem(:too_long, entry.keyword) }
  }

  cards
}

fn text_card(keyword: Str, text: Str, comment: Str = "") -> Card {
  Card { keyword, value: :text(text), comment }
}

// Adds the rows, and then the heap.
fn add_data(edit bytes: List<u8>, shares: [Share], rows: Size) {
  proved require are_whole(shares, rows)
  claim (old bytes).is_prefix_of(bytes) and has_shares(bytes[old bytes.size..], shares, rows)

  add_rows(edit bytes, shares, rows)
  spec with_rows = bytes
  for index, share in shares {
    invariant bytes == with_rows + heap_of(shares[..index])

    bytes.extend(share.lists)
  }

  proof shares_come_back(shares, rows)
}

fn add_rows(edit bytes: List<u8>, shares: [Share], rows: Size) {
  proved require are_whole(shares, rows)
  claim bytes == old bytes + rows_of(shares, rows)

  // Rows that take no bytes can be too many to count through.
  if shares.all(share => share.cells.is_empty()) {
    proof rows_have_one_size(shares, rows, rows)
    return
  }

  for row in 0..rows {
    invariant bytes == old bytes + rows_of(shares, row)

    for index, share in shares {
      invariant bytes == old bytes + rows_of(shares, row) + row_of(shares[..index], row)

      size = share.cells.size / rows
      bytes.extend(share.cells[row * size..(row + 1) * size])
    }
  }
}
