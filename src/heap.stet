// Variable-length lists are stored in a heap after the rows. In a list's place, its row has a
// descriptor: the number of elements, and the offset of the first in the heap (FITS 4.0, 7.3.5).

import ./form { Descriptor, Element, bytes_needed, room_for }

// Where a list lies in the heap.
pub data Span { count: Size, start: Size, end: Size } where start <= end

// Returns the span that a descriptor names, or none if any of it is outside the heap.
pub fn locate(count: u64, offset: u64, element: Element, heap_size: Size) -> Span? {
  claim (result is not none)
    == (count == 0 or (count <= 1 << 56 and offset + bytes_needed(element, count) <= heap_size))
  claim if result is some(span) {
    span.end <= heap_size
      and span.count == count
      and span.end - span.start == bytes_needed(element, count)
      and (count == 0 or span.start == offset)
  }

  // The standard leaves an empty list's offset undefined.
  if count == 0 { return Span { count: 0, start: 0, end: 0 } }
  length = try Size.of(count)
  start = try Size.of(offset)
  end = start + element.bytes_for(length)
  if end > heap_size { return none }
  Span { count: length, start, end }
}

// The count in a row's descriptor, as the standard defines it.
pub spec fn count_at(cells: [u8], descriptor: Descriptor, row: Int) -> Int {
  claim result >= 0

  number_at(cells, descriptor, 2 * row)
}

// The offset in a row's descriptor.
pub spec fn offset_at(cells: [u8], descriptor: Descriptor, row: Int) -> Int {
  claim result >= 0

  number_at(cells, descriptor, 2 * row + 1)
}

spec fn number_at(cells: [u8], descriptor: Descriptor, index: Int) -> Int {
  claim result >= 0

  (start, end) = match descriptor {
    :narrow => (4 * index, 4 * index + 4)
    :wide => (8 * index, 8 * index + 8)
  }

  if 0 <= start and end <= cells.size { big_endian(cells[start..end]) } else { 0 }
}

// Whether the list that a row's descriptor names is empty, or lies inside a heap of this size.
pub spec fn is_inside(
  cells: [u8],
  descriptor: Descriptor,
  row: Int,
  element: Element,
  heap_size: Int,
) -> Bool {
  count = count_at(cells, descriptor, row)
  count == 0 or offset_at(cells, descriptor, row) + bytes_needed(element, count) <= heap_size
}

pub type Outside { pub row: Size }

// Reads a column's descriptors, one for each row.
pub fn read_spans(
  cells: [u8],
  descriptor: Descriptor,
  element: Element,
  heap_size: Size,
) -> List<Span> fails Outside {
  claim if succeeds { result.size == cells.size / descriptor.size }

  // Each span is the one that its descriptor's bytes name.
  claim if succeeds {
    every row, span in result {
      span.count == count_at(cells, descriptor, row)
        and (span.count == 0 or span.start == offset_at(cells, descriptor, row))
        and span.end - span.start == bytes_needed(element, span.count)
        and span.end <= heap_size
    }
  }

  // It fails just when a list is outside, in any heap that memory could hold.
  claim if succeeds {
    every row in 0..result.size { is_inside(cells, descriptor, row, element, heap_size) }
  }

  claim if fails Outside { row } { row < cells.size / descriptor.size }
  claim if heap_size <= 1 << 48 and fails Outside { row } {
    row < cells.size / descriptor.size and not is_inside(cells, descriptor, row, element, heap_size)
  }

  var spans = List<Span>()
  for row in 0..cells.size / descriptor.size {
    // A negative number reads as a very large one.
    (count, offset) = match descriptor {
      :narrow => (u64(cells.load_be32(8 * row)), u64(cells.load_be32(8 * row + 4)))
      :wide => (cells.load_be64(16 * row), cells.load_be64(16 * row + 8))
    }

    spans.push(locate(count, offset, element, heap_size) else fail Outside { row })
  }

  spans
}

// Lays lists of these lengths end to end, from `start` in the heap. Returns none unless they fill
// it exactly as far as `end`.
pub fn lay_out(lengths: [Size], element: Element, start: Size, end: Size) -> List<Span>? {
  claim if result is some(spans) {
    spans.size == lengths.size and every row, span in spans {
      start <= span.start
        and span.start == start + room_for(element, lengths[..row])
        and span.end <= end
        and span.count == lengths[row]
        and span.end - span.start == bytes_needed(element, span.count)
    }
  }

  claim (result is not none) == (start + room_for(element, lengths) == end)

  // No two lists overlap.
  claim if result is some(spans) {
    every later in 0..spans.size {
      every earlier in 0..later { spans[earlier].end <= spans[later].start }
    }
  }

  var spans = List<Span>(), at = start
  for row, count in lengths {
    invariant at == start + room_for(element, lengths[..row])

    next = at + element.bytes_for(count)
    if next > end { return none }
    spans.push(Span { count, start: at, end: next })
    at = next
  }

  if at == end { spans } else { none }
}

// Returns each row's descriptor, in 32 bits if every number fits there as a signed one.
pub fn write_spans(spans: [Span]) -> (Descriptor, List<u8>) {
  claim result.1.size == spans.size * result.0.size
  claim every row, span in spans {
    count_at(result.1, result.0, row) == span.count
      and offset_at(result.1, result.0, row) == span.start
  }

  claim (result.0 == :narrow)
    == every span in spans { span.count < 1 << 31 and span.start < 1 << 31 }

  var cells = List<u8>()
  if spans.all(span => span.count <= i32.max_value() and span.start <= i32.max_value()) {
    for span in spans {
      cells.put_be32(u32(span.count))
      cells.put_be32(u32(span.start))
    }

    return (:narrow, cells)
  }

  for span in spans {
    cells.put_be64(u64(span.count))
    cells.put_be64(u64(span.start))
  }

  (:wide, cells)
}
