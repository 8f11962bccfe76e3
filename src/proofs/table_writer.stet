// Why a reader finds each column where the writer put it.

part of table_writer

spec fn forms_of(shares: [Share]) -> [Form] { shares.map(share => share.form) }

spec fn heap_of(shares: [Share]) -> [u8] { shares.flat_map(share => share.lists) }

// The first rows, one after another.
spec fn rows_of(shares: [Share], rows: Int) -> [u8] {
  if rows <= 0 { [] } else { rows_of(shares, rows - 1) + row_of(shares, rows - 1) }
}

spec fn row_of(shares: [Share], row: Int) -> [u8] {
  last = shares.last() else return []
  row_of(shares[..shares.size - 1], row) + cell_of(last, row)
}

spec fn cell_of(share: Share, row: Int) -> [u8] {
  size = share.form.cell_size()
  standard.between(share.cells, row * size, row * size + size)
}

spec fn are_whole(shares: [Share], rows: Int) -> Bool {
  every share in shares { share.cells.size == share.form.cell_size() * rows }
}

// What a header has to declare for these shares.
spec fn declared_for(shares: [Share], rows: Int) -> standard.Declared {
  row_size = form.row_size_of(forms_of(shares))
  standard.Declared {
    rows,
    row_size,
    heap_start: row_size * rows,
    heap_end: row_size * rows + heap_of(shares).size,
    forms: forms_of(shares),
    codings: range_list(0, shares.size).map(index => coding_at(shares, index)),
  }
}

spec fn coding_at(shares: [Share], index: Int) -> standard.Coding {
  standard.coding_of(if shares.get(index) is some(share) { share.cards[..] } else { [] }, index + 1)
}

// Whether a reader would find just these shares in a table's data.
spec fn has_shares(area: [u8], shares: [Share], rows: Int) -> Bool {
  declared = declared_for(shares, rows)
  declared.matches(area)
    and declared.heap(area) == heap_of(shares)
    and every index, share in shares { declared.field(area, index) == share.stored(rows) }
}

proof fn shares_come_back(shares: [Share], rows: Int) {
  require are_whole(shares, rows) and 0 <= rows

  spec area = rows_of(shares, rows) + heap_of(shares)
  claim has_shares(area, shares, rows)

  rows_have_one_size(shares, rows, rows)
  declared = declared_for(shares, rows)
  prove every index, share in shares { declared.field(area, index) == share.stored(rows) } by {
    cells_come_back(shares, rows, index, rows_of(shares, rows), rows)
  }
}

proof fn row_has_every_cell(shares: [Share], rows: Int, row: Int) {
  require are_whole(shares, rows) and 0 <= row < rows
  claim row_of(shares, row).size == form.row_size_of(forms_of(shares))

  if shares.last() is some(last) { row_has_every_cell(shares[..shares.size - 1], rows, row) }
}

proof fn rows_have_one_size(shares: [Share], rows: Int, done: Int) {
  require are_whole(shares, rows) and 0 <= done <= rows
  claim rows_of(shares, done).size == form.row_size_of(forms_of(shares)) * done

  if done > 0 {
    rows_have_one_size(shares, rows, done - 1)
    row_has_every_cell(shares, rows, done - 1)
  }
}

proof fn cell_is_in_its_row(shares: [Share], rows: Int, row: Int, index: Int) {
  require are_whole(shares, rows) and 0 <= row < rows and 0 <= index < shares.size

  spec start = form.row_size_of(forms_of(shares)[..index])
  claim appears_at(row_of(shares, row), cell_of(shares[index], row), start)

  others = shares[..shares.size - 1]
  if index < others.size {
    cell_is_in_its_row(others, rows, row, index)
  } else {
    row_has_every_cell(others, rows, row)
  }
}

// Taking a column out of the rows gives the cells that were put in.
proof fn cells_come_back(shares: [Share], rows: Int, index: Int, area: [u8], done: Int) {
  require are_whole(shares, rows) and 0 <= done <= rows and 0 <= index < shares.size
  require rows_of(shares, done).is_prefix_of(area)

  spec row_size = form.row_size_of(forms_of(shares))
  spec start = form.row_size_of(forms_of(shares)[..index])
  spec size = shares[index].form.cell_size()
  claim standard.cells_of(area, done, row_size, start, start + size)
    == standard.between(shares[index].cells, 0, size * done)

  if done > 0 {
    row = done - 1
    cells_come_back(shares, rows, index, area, row)
    rows_have_one_size(shares, rows, row)
    cell_is_in_its_row(shares, rows, row, index)
  }
}

// Lists that lie end to end make up one stretch of the heap.
proof fn lists_join_up(
  heap_bytes: [u8],
  cells: [u8],
  descriptor: form.Descriptor,
  element: form.Element,
  lengths: [Size],
  start: Int,
  rows: Int,
) {
  require 0 <= start and 0 <= rows <= lengths.size
  require start + form.room_for(element, lengths[..rows]) <= heap_bytes.size
  require every row, length in lengths {
    heap.count_at(cells, descriptor, row) == length
      and heap.offset_at(cells, descriptor, row) == start + form.room_for(element, lengths[..row])
  }

  claim standard.lists_of(heap_bytes, cells, descriptor, element, rows)
    == heap_bytes[start..start + form.room_for(element, lengths[..rows])]

  if rows > 0 {
    lists_join_up(heap_bytes, cells, descriptor, element, lengths, start, rows - 1)
  }
}

// ## A whole table

// Whether it stores the column, once its lists are at this place in a heap.
spec fn Share.stores(self, source: Column, number: Int, rows: Int, heap_start: Int) -> Bool {
  coding = standard.coding_of(@cards, number)
  @cells.size == @form.cell_size() * rows
    and @stored(rows).has_lists_in(heap_start, heap_start + @lists.size)
    and coding.is_plain_for(source.values)
    and coding.marks(source)
    and standard.is_narrowest(@form.element, source)
    and every heap_bytes: List<u8> {
      if appears_at(heap_bytes, @lists, heap_start) {
        @stored(rows).means(heap_bytes, coding, source)
      }
    }
}

// Whether its cards give its form, and leave the other columns alone.
spec fn Share.has_cards_for(self, number: Int) -> Bool {
  standard.form_of(@cards, number) == @form and standard.are_for_column(@cards, number)
}

// Whether these are the shares of the table's first columns.
spec fn are_shares_of(shares: [Share], source: Table) -> Bool {
  shares.size <= source.columns.size and every index, share in shares {
    share.has_cards_for(index + 1)
      and share.stores(source.columns[index], index + 1, source.rows, heap_of(shares[..index]).size)
  }
}

proof fn lists_are_in_the_heap(shares: [Share], index: Int) {
  require 0 <= index < shares.size
  claim appears_at(heap_of(shares), shares[index].lists, heap_of(shares[..index]).size)

  if index < shares.size - 1 { lists_are_in_the_heap(shares[..shares.size - 1], index) }
}

proof fn table_is_kept(source: Table, shares: [Share], area: [u8]) {
  require shares.size == source.columns.size and are_shares_of(shares, source)
  require has_shares(area, shares, source.rows) and area.size <= 1 << 48
  claim declared_for(shares, source.rows).keeps(area, source)

  rows = source.rows
  declared = declared_for(shares, rows)
  prove every index, share in shares {
    share.stored(rows).means(heap_of(shares), declared.codings[index], source.columns[index])
      and share.stored(rows).has_lists_in(0, heap_of(shares).size)
      and declared.codings[index].is_plain_for(source.columns[index].values)
      and declared.codings[index].marks(source.columns[index])
  } by {
    lists_are_in_the_heap(shares, index)
  }

  prove every index, share in shares {
    every earlier in 0..index {
      shares[earlier].stored(rows).comes_before(share.stored(rows))
    }
  } by {
    lists_are_in_the_heap(shares[..index], earlier)
  }
}

// ## Its header

spec fn cards_of(shares: [Share]) -> [Card] { shares.flat_map(share => share.cards) }

proof fn only_its_share_has(shares: [Share], index: Size, keyword: [u8]) {
  require every at, share in shares { share.has_cards_for(at + 1) }
  require standard.is_column_keyword(keyword, index + 1) and index < 1 << 48
  claim if index >= shares.size { lacks(cards_of(shares), keyword) }
  claim if index < shares.size {
    identical(
      header.value_of(cards_of(shares), keyword),
      header.value_of(shares[index].cards, keyword),
    )
  }

  if shares.last() is some(last) {
    others = shares[..shares.size - 1]
    only_its_share_has(others, index, keyword)
    prove standard.is_table_keyword(keyword)
  }
}

proof fn own_card_decides(
  before: [Card],
  shares: [Share],
  after: [Card],
  index: Size,
  keyword: [u8],
) {
  require every at, share in shares { share.has_cards_for(at + 1) }
  require standard.is_column_keyword(keyword, index + 1) and index < shares.size <= 1 << 48
  require lacks(before, keyword) and lacks(after, keyword)
  claim identical(
    header.value_of(before + cards_of(shares) + after, keyword),
    header.value_of(shares[index].cards, keyword),
  )

  only_its_share_has(shares, index, keyword)
}

// In the whole header, a column's form and coding are those that its own cards give.
proof fn own_cards_decide(before: [Card], shares: [Share], after: [Card], index: Size) {
  require every at, share in shares { share.has_cards_for(at + 1) }
  require index < shares.size <= 1 << 48
  require every entry in before { not standard.is_column_keyword(entry.keyword, index + 1) }
  require every entry in after { not standard.is_table_keyword(entry.keyword) }

  spec cards = before + cards_of(shares) + after
  spec number = index + 1
  claim standard.form_of(cards, number) == shares[index].form
  claim standard.coding_of(cards, number) == standard.coding_of(shares[index].cards, number)

  own_card_decides(before, shares, after, index, "TFORM{number}")
  own_card_decides(before, shares, after, index, "TNULL{number}")
  own_card_decides(before, shares, after, index, "TZERO{number}")
  own_card_decides(before, shares, after, index, "TSCAL{number}")
}

proof fn forms_are_declared(cards: [Card], shares: [Share], count: Int) {
  require 0 <= count <= shares.size
  require every index, share in shares { standard.form_of(cards, index + 1) == share.form }
  claim standard.forms_of(cards, count) == forms_of(shares)[..count]

  if count > 0 { forms_are_declared(cards, shares, count - 1) }
}

proof fn no_share_moves_the_heap(shares: [Share]) {
  require every at, share in shares { share.has_cards_for(at + 1) }
  claim lacks(cards_of(shares), "THEAP")

  if shares.size > 0 { no_share_moves_the_heap(shares[..shares.size - 1]) }
}
