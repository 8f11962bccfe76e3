// Why a header declares the same table once it has been written and read.

part of standard

spec fn is_read_back(cards: [Card], back: [Card]) -> Bool {
  header.are_kept(cards, back) and every entry in cards { is_followed(entry) }
}

proof fn value_is_kept(cards: [Card], back: [Card], keyword: [u8]) {
  require is_read_back(cards, back) and is_table_keyword(keyword) and spelling.is_valued(keyword)
  claim value_of(back, keyword) == value_of(cards, keyword)
    or (value_of(cards, keyword) is :real(_)
      and (keyword.starts_with("TZERO") or keyword.starts_with("TSCAL")))
}

// The same TNULL, and the same offset if it had a plain one.
spec fn Coding.is_kept_in(self, back: Coding) -> Bool {
  back.null == @null and (@zero is none or back.zero == @zero)
}

proof fn column_is_kept(cards: [Card], back: [Card], number: Size) {
  require is_read_back(cards, back) and number <= 999
  claim form_of(back, number) == form_of(cards, number)
  claim coding_of(cards, number).is_kept_in(coding_of(back, number))

  value_is_kept(cards, back, "TFORM{number}")
  value_is_kept(cards, back, "TNULL{number}")
  value_is_kept(cards, back, "TZERO{number}")
  value_is_kept(cards, back, "TSCAL{number}")
}

proof fn forms_are_kept(cards: [Card], back: [Card], count: Int) {
  require is_read_back(cards, back) and count <= 999
  claim forms_of(back, count) == forms_of(cards, count)

  if count > 0 {
    forms_are_kept(cards, back, count - 1)
    column_is_kept(cards, back, count)
  }
}

spec fn Declared.is_kept_in(self, back: Declared) -> Bool {
  back == Declared { ..self, codings: back.codings }
    and back.codings.size == @codings.size
    and every index, coding in @codings { coding.is_kept_in(back.codings[index]) }
}

proof fn declaration_is_kept(cards: [Card], back: [Card], declared: Declared) {
  require is_read_back(cards, back)
    and declared_by(cards) == declared
    and declared.forms.size <= 999
  claim declared_by(back) is some(found) and declared.is_kept_in(found)

  value_is_kept(cards, back, "NAXIS1")
  value_is_kept(cards, back, "NAXIS2")
  value_is_kept(cards, back, "PCOUNT")
  value_is_kept(cards, back, "THEAP")
  value_is_kept(cards, back, "TFIELDS")
  forms_are_kept(cards, back, integer_of(cards, "TFIELDS") else 0)
  prove every index, coding in declared.codings {
    coding.is_kept_in(coding_of(back, index + 1))
  } by {
    column_is_kept(cards, back, index + 1)
  }
}

proof fn keeping_carries_over(declared: Declared, back: Declared, area: [u8], source: Table) {
  require declared.keeps(area, source) and declared.is_kept_in(back)
  claim back.keeps(area, source)

  prove every index in 0..source.columns.size {
    back.field(area, index) == declared.field(area, index)
  }
}

pub proof fn table_is_still_kept(cards: [Card], back: [Card], area: [u8], source: Table) {
  require is_read_back(cards, back) and source.columns.size <= 999
  require declared_by(cards) is some(declared) and declared.keeps(area, source)
  claim declared_by(back) is some(found) and found.keeps(area, source)

  if declared_by(cards) is some(declared) {
    declaration_is_kept(cards, back, declared)
    if declared_by(back) is some(found) { keeping_carries_over(declared, found, area, source) }
  }
}
