test "a list may end at the heap's last byte, and no later" {
  expect locate(2, 2, :long, 10) == Span { count: 2, start: 2, end: 10 }
  expect locate(2, 3, :long, 10) is none
  expect locate(0, 999, :long, 0) == Span { count: 0, start: 0, end: 0 }
}

test "a size that would wrap around is outside" {
  expect locate(1 << 61, 0, :double, 100) is none
  expect locate(1, u64.max_value(), :byte, 100) is none
}

test "descriptors are widened just past 31 bits" {
  (start, expected) = each((0x7fff_ffff, Descriptor.narrow), (0x8000_0000, Descriptor.wide))
  spans = lay_out([3], :short, start, start + 6) else panic("it fills the room")
  (descriptor, cells) = write_spans(spans)
  expect descriptor == expected and read_spans(cells, descriptor, :short, start + 6) == spans
}

test "lists have to fill their room" { expect lay_out([1, 2], :short, 4, each(9, 11)) is none }
