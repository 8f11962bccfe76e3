// Turns a column's bytes back into values, by what the header says of that column.

import ./bits
import ./column { Column, Complex, Scaled, Shape, Values }
import ./form { Element }
import ./header { Keywords }
import ./integer_format { Width }
import ./integers { Packed, Unpacked }
import ./problem { Problem }
import ./reals { Precision }
import ./row_choice { Rows }
import ./scaling { Digits, Scaling }
import ./standard
import ./texts

// A column as it's stored, taken out of the rows.
pub data Stored {
  // The column's position, from 1, as its keywords give it.
  number: Size,
  element: Element,
  rows: Rows,
  // How many elements each row has.
  shape: Shape,
  // Each row's bytes, one row after another.
  bytes: List<u8>,
}

// Whether it has just the bytes that its rows take.
pub spec fn Stored.is_whole(self) -> Bool { @shape.takes(@rows.count, @element, @bytes.size) }

// The most values that it can stand for. An empty list can be a text.
pub spec fn Stored.most_values(self) -> Int {
  match @shape {
    :fixed(count) => count * @rows.count
    :lists(lengths) => lengths.sum(each => max(each, 1))
  }
}

fn Stored.place(self) -> Text { "column {@number}" }

// Names a cell by the file's own numbers. The position is among the rows that are read.
pub fn cell_place(number: Size, rows: Rows, position: Size) -> Text {
  proved require position < rows.count

  "column {number}, row {rows.number_at(position)}"
}

// Returns the column without its name, unit and comment.
pub fn decode(take stored: Stored, keywords: Keywords, written: Digits) -> Column fails Problem {
  proved require stored.is_whole()
  claim if succeeds { result.is_whole(old stored.rows.count) }
  claim if succeeds { result.values.size() <= (old stored).most_values() }
  claim if succeeds and old stored.element != :character { result.shape == old stored.shape }
  claim if succeeds {
    coding = standard.coding_of(keywords.cards, old stored.number)
    coding.means(old stored.element, old stored.bytes, result) and coding.allows(result.values)
  }

  claim if succeeds {
    standard.is_beyond_doubt(keywords.cards, old stored.number, result.values)
  }

  if stored.element != :bit {
    proof column.size_goes_by_values(stored.shape, stored.rows.count, stored.element)
  }

  shape = stored.shape
  (values, missing) = match stored.element {
    :bit => decode_bits(stored)
    :logical => decode_logicals(stored)
    :character => return decode_texts(stored, keywords)
    :byte => decode_integers(stored, :bits_8, keywords, written)
    :short => decode_integers(stored, :bits_16, keywords, written)
    :long => decode_integers(stored, :bits_32, keywords, written)
    :long_long => decode_integers(stored, :bits_64, keywords, written)
    :single => decode_reals(stored, :single, keywords)
    :double => decode_reals(stored, :double, keywords)
    :single_complex => decode_complex(stored, :single, keywords)
    :double_complex => decode_complex(stored, :double, keywords)
  }

  Column { name: "", shape, values, missing }
}

fn decode_bits(stored: Stored) -> (Values, List<Bool>) {
  proved require stored.is_whole() and stored.element == :bit

  flags = bits.unpack(stored.bytes, stored.shape, stored.rows.count)
  missing = List.filled(flags.size, false)
  (:bits(flags), missing)
}

fn decode_logicals(stored: Stored) -> (Values, List<Bool>) fails Problem {
  proved require stored.shape.holds(stored.rows.count, stored.bytes.size)

  if stored.bytes.find_where(byte => byte is not 'T' | 'F' | 0) is some(index) {
    row = stored.shape.row_of(index, stored.rows.count)
    fail Problem(:bad_value, cell_place(stored.number, stored.rows, row))
  }

  (:logicals(stored.bytes.map(byte => byte == 'T')), stored.bytes.map(byte => byte == 0))
}

fn decode_integers(
  take stored: Stored,
  width: Width,
  keywords: Keywords,
  written: Digits,
) -> (Values, List<Bool>) fails Problem {
  place = stored.place()
  null = keywords.integer("TNULL{stored.number}")
  whole_zero = scaling.whole_zero(keywords, written, stored.number)
  packed = Packed { width, zero: whole_zero else 0, null, bytes: take stored.bytes }
  Unpacked { numbers, missing } = integers.unpack(packed) else fail Problem(:out_of_range, place)

  // Without a zero, every stored number is a signed one.
  values: Values = match take numbers {
    :signed(signed) if whole_zero is none => {
      Scaling { scale, zero } = scaling.read_exactly(keywords, stored.number)
      :scaled(Scaled { stored: signed, scale, zero })
    }
    :signed(signed) => :integers(signed)
    :unsigned(unsigned) => :unsigned(unsigned)
  }

  (values, missing)
}

fn decode_reals(stored: Stored, precision: Precision, keywords: Keywords) -> (Values, List<Bool>)
    fails Problem {
  factors = scaling.read(keywords, stored.number)
  var numbers = reals.unpack(stored.bytes, precision)
  for edit number in numbers { number = factors.apply(number) }
  missing = numbers.map(number => number.is_nan())
  (:reals(numbers), missing)
}

fn decode_complex(stored: Stored, precision: Precision, keywords: Keywords) -> (Values, List<Bool>)
    fails Problem {
  factors = scaling.read(keywords, stored.number)
  parts = reals.unpack(stored.bytes, precision)

  // TZERO is a real number, so it leaves the imaginary part alone.
  numbers = List.filled_by(parts.size / 2, i => {
    Complex { real: factors.apply(parts[2 * i]), imaginary: factors.scale * parts[2 * i + 1] }
  })

  missing = numbers.map(number => number.real.is_nan() or number.imaginary.is_nan())
  (:complex(numbers), missing)
}

fn decode_texts(stored: Stored, keywords: Keywords) -> Column fails Problem {
  proved require stored.is_whole() and stored.element == :character
  claim if succeeds { result.is_whole(stored.rows.count) }
  claim if succeeds { result.values.size() <= stored.most_values() }

  (shape, values) = match stored.shape {
    :fixed(cell_size) => {
      division = text_division(keywords, stored.number, cell_size)
      strings = texts.unpack(stored.bytes, stored.rows.count, cell_size, division)
      (Shape.fixed(division.count), strings)
    }
    :lists(sizes) => {
      // Reading several texts as one would lose all but the first.
      keyword = "TDIM{stored.number}"
      if keywords.text(keyword) is some(axes) and axes.has(',') {
        fail Problem(:bad_value, keyword)
      }

      (Shape.lists(List.filled(sizes.size, 1)), texts.unpack_lists(stored.bytes, sizes))
    }
  } catch texts.Unprintable(bad) {
    fail Problem(:bad_text, cell_place(stored.number, stored.rows, bad.row))
  }

  Column { name: "", shape, missing: List.filled(values.size, false), values: :texts(values) }
}

fn text_division(keywords: Keywords, number: Size, cell_size: Size) -> texts.Division
    fails Problem {
  if keywords.text("TDIM{number}") is some(axes) {
    return texts.division_by_axes(axes, cell_size) else fail Problem(:bad_value, "TDIM{number}")
  }

  code = keywords.text("TFORM{number}") else fail Problem(:missing_keyword, "TFORM{number}")
  texts.division_by_form(code, cell_size)
}
