// Ties a column's readings to the column itself, and to the cards that describe it.

part of encoder

// Whether a reader that goes by the cards would find just these readings.
spec fn Encoded.stores(self, readings: Readings, number: Size) -> Bool {
  coding = standard.coding_of(@cards, number)
  width = form.width_of(@element) else return false
  zero = coding.zero else return false
  @bytes.size == readings.missing.size * width.size and every i, is_missing in readings.missing {
    stored = integers.stored_at(@bytes, width, i)
    is_missing == (coding.null == stored)
      and (is_missing or stored + zero == readings.numbers.at(i))
  }
}

// A type that's the narrowest for a column's readings is the narrowest for the column.
proof fn narrowest_is_alike(source: Column, readings: Readings, may_offset: Bool) {
  require may_offset == (source.values is not :scaled(_))
  require readings.missing.size == source.values.size() and readings.marker == source.marker
  require source.missing.is_empty() or source.missing.size == source.values.size()
  require every i, is_missing in readings.missing {
    is_missing == source.is_missing(i)
      and source.values.integer_at(i) is some(value)
      and value == readings.numbers.at(i)
  }

  claim every element: Element {
    if form.width_of(element) is some(width) and readings.need(width, may_offset) {
      standard.is_narrowest(element, source)
    }
  }

  prove every other: Format {
    (start, end) = standard.range_of(other)
    if standard.fits(source, start, end) { readings.fit(other) }
  }
}
