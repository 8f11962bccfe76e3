// Chooses a column's type from its values, and turns them into bytes.

import ./bits
import ./card { Card }
import ./card_writer
import ./column { Column, Scaled, Shape }
import ./form { Element }
import ./header { integer_card }
import ./integer_format { Format, Readings }
import ./integers
import ./problem { Problem, Reason }
import ./reals
import ./scaling { Scaling }
import ./standard { Coding }
import ./texts

part proofs/encoder

pub data Encoded {
  element: Element,
  // How many elements each row has.
  shape: Shape,
  // Each row's bytes, one row after another.
  bytes: List<u8>,
  // What a reader needs besides TFORM, such as TZERO.
  cards: List<Card> = [],
}

// The number is the column's position, from 1, as its keywords give it.
pub fn encode(source: Column, number: Size, rows: Size) -> Encoded fails Problem {
  claim if succeeds { result.shape.takes(rows, result.element, result.bytes.size) }
  claim if succeeds and result.element != :character { result.shape == source.shape }

  claim if succeeds { standard.are_for_column(result.cards, number) }

  claim if succeeds { standard.is_narrowest(result.element, source) }

  // Its cards give a reader just the offset and the marker that its integers were stored with.
  claim if succeeds {
    coding = standard.coding_of(result.cards, number)
    coding.means(result.element, result.bytes, source)
      and coding.is_plain_for(source.values)
      and coding.allows(source.values)
      and coding.marks(source)
  }

  place = "column {number}"
  size = source.values.size()
  if source.shape.total(rows) != some(size) { fail Problem(:wrong_count, place) }
  missing = source.flags() else fail Problem(:wrong_count, place)

  marker = source.marker
  if marker is not none and source.values is not :integers(_) | :unsigned(_) | :scaled(_) {
    fail Problem(:wrong_kind, place)
  }

  shape = source.shape
  prove every element: Element {
    if element != :bit { shape.takes(rows, element, element.size * size) }
  }

  match source.values {
    :integers(numbers) => {
      readings = Readings { numbers: :signed(numbers), missing, marker }
      proof narrowest_is_alike(source, readings, true)
      encode_integers(readings, shape, number)
    }
    :unsigned(numbers) => {
      readings = Readings { numbers: :unsigned(numbers), missing, marker }
      proof narrowest_is_alike(source, readings, true)
      encode_integers(readings, shape, number)
    }
    :scaled(scaled) => {
      spec readings = Readings { numbers: :signed(scaled.stored), missing, marker }
      proof narrowest_is_alike(source, readings, false)
      encode_scaled(scaled, missing, marker, shape, number)
    }
    :reals(numbers) => {
      (precision, bytes) = reals.pack(numbers, missing)
      Encoded { element: if precision == :single { :single } else { :double }, shape, bytes }
    }
    :complex(numbers) => {
      parts = numbers.flat_map(each => [each.real, each.imaginary])
      (precision, bytes) = reals.pack(parts, missing.flat_map(flag => [flag, flag]))
      element: Element = if precision == :single { :single_complex } else { :double_complex }
      Encoded { element, shape, bytes }
    }
    :bits(flags) => {
      if missing.has(true) { fail Problem(:cant_be_missing, place) }
      Encoded { element: :bit, shape, bytes: bits.pack(flags, shape, rows) }
    }
    :logicals(flags) => {
      bytes = List.filled_by(flags.size, i => logical_byte(flags[i], missing[i]))
      Encoded { element: :logical, shape, bytes }
    }
    :texts(strings) => {
      if missing.has(true) { fail Problem(:cant_be_missing, place) }
      encode_texts(strings, shape, number, rows)
    }
  }
}

fn encode_integers(
  readings: Readings,
  shape: Shape,
  number: Size,
  may_offset: Bool = true,
) -> Encoded fails Problem {
  proved require may_offset or readings.numbers is :signed(_)
  claim if readings.marker is none { succeeds }
  claim if succeeds { standard.are_for_column(result.cards, number) }
  claim if succeeds {
    form.width_of(result.element) is some(width) and readings.need(width, may_offset)
  }

  claim if succeeds { result.shape == shape and result.stores(readings, number) }
  claim if succeeds and readings.marker is some(chosen) {
    standard.coding_of(result.cards, number) is Coding { null: some(null), zero: some(zero) }
      and null + zero == chosen
  }

  claim if succeeds and not may_offset {
    standard.zero_of(result.cards, number) == 0
      and every entry in result.cards { entry.keyword == "TNULL{number}" }
  }

  packed = integers.pack(readings, may_offset) else {
    reason: Reason = if readings.is_marker_in_use() { :marker_in_use } else { :out_of_range }
    fail Problem(reason, "column {number}")
  }

  var cards = List<Card>()
  if packed.zero != 0 {
    cards.push(
      if Int.of(packed.zero) is some(zero) {
        integer_card("TZERO{number}", zero)
      } else {
        Card { keyword: "TZERO{number}", value: :numeral("{packed.zero}") }
      }
    )
  }

  if packed.null is some(null) { cards.push(integer_card("TNULL{number}", null)) }
  Encoded { element: form.element_of(packed.width), shape, bytes: packed.bytes, cards }
}

fn encode_scaled(
  scaled: Scaled,
  missing: [Bool],
  marker: Int?,
  shape: Shape,
  number: Size,
) -> Encoded fails Problem {
  require missing.size == scaled.stored.size

  // This would be read as plain integers, which is how the caller should give them.
  if (Scaling { scale: scaled.scale, zero: scaled.zero }).whole_zero() is not none {
    fail Problem(:bad_value, "TSCAL{number}")
  }

  // TZERO is taken, so it can't make the column unsigned too.
  readings = Readings { numbers: :signed(scaled.stored), missing, marker }
  var encoded = encode_integers(readings, shape, number, may_offset: false)
  encoded.cards.push(Card { keyword: "TSCAL{number}", value: :real(scaled.scale) })
  encoded.cards.push(Card { keyword: "TZERO{number}", value: :real(scaled.zero) })
  encoded
}

fn encode_texts(strings: [Text], shape: Shape, number: Size, rows: Size) -> Encoded fails Problem {
  proved require shape.holds(rows, strings.size)
  claim if succeeds { result.shape.takes(rows, result.element, result.bytes.size) }

  place = "column {number}"
  if not strings.all(text => card_writer.is_storable_text(text)) { fail Problem(:bad_text, place) }

  match shape {
    :fixed(count) => {
      (width, bytes) = texts.pack(strings)
      repeat = Size.of(i128(width) * count) else fail Problem(:too_large, place)
      var cards = List<Card>()
      if count > 1 {
        cards.push(Card { keyword: "TDIM{number}", value: :text("({width},{count})") })
      }

      Encoded { element: :character, shape: :fixed(repeat), bytes, cards }
    }
    :lists(lengths) => {
      if lengths.any(length => length != 1) { fail Problem(:wrong_count, place) }
      sizes: List<Size> = strings.map(text => text.size)
      bytes = strings.join("").into_bytes()
      prove bytes.size == strings.sum(text => text.size)
      Encoded { element: :character, shape: :lists(sizes), bytes }
    }
  }
}

table logical_byte(is_true: Bool, is_missing: Bool) -> u8 {
  _     | true  => 0
  true  | false => 'T'
  false | false => 'F'
}
