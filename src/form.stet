// A column's TFORM, which says what each row holds of it (FITS 4.0, table 18).

import ./integer_format { Width }
import ./spelling

pub table Element | letter: u8 | size: Size {
  bit             | 'X'        | 1  // This is the size of eight.
  logical         | 'L'        | 1
  character       | 'A'        | 1
  byte            | 'B'        | 1
  short           | 'I'        | 2
  long            | 'J'        | 4
  long_long       | 'K'        | 8
  single          | 'E'        | 4
  double          | 'D'        | 8
  single_complex  | 'C'        | 8
  double_complex  | 'M'        | 16
}

pub table element_of(width: Width) -> Element {
  :bits_8  => :byte
  :bits_16 => :short
  :bits_32 => :long
  :bits_64 => :long_long
}

// The standard's integer types, written out again for the claims.
pub spec fn width_of(element: Element) -> Width? {
  match element {
    :byte => :bits_8
    :short => :bits_16
    :long => :bits_32
    :long_long => :bits_64
    else => none
  }
}

// Returns how many bytes a run of these elements takes.
pub fn Element.bytes_for(self, count: Size) -> Int {
  claim result == bytes_needed(self, count)

  (if self == :bit { (count + 7) / 8 } else { count }) * @size
}

// The standard's sizes, written out again so that the claims don't depend on the code's table.
pub spec fn bytes_needed(element: Element, count: Int) -> Int {
  match element {
    :bit => count.ceil_div(8)
    :logical | :character | :byte => count
    :short => 2 * count
    :long | :single => 4 * count
    :long_long | :double | :single_complex => 8 * count
    :double_complex => 16 * count
  }
}

// How many bytes lists of these lengths take, end to end.
pub spec fn room_for(element: Element, lengths: [Size]) -> Int {
  claim result >= 0

  lengths.sum(count => bytes_needed(element, count))
}

// What a row holds in place of a list: two numbers of 32 bits, or of 64.
pub table Descriptor | letter: u8 | size: Size {
  narrow             | 'P'        | 8
  wide               | 'Q'        | 16
}

pub data Form { element: Element, placement: Placement }

pub type Placement = repeated(Size) | in_heap(Descriptor)

// Returns how many bytes of each row the column takes.
pub fn Form.cell_size(self) -> Int {
  claim result == match @placement {
    :repeated(count) => bytes_needed(@element, count)
    :in_heap(:narrow) => 8
    :in_heap(:wide) => 16
  }

  match @placement {
    :repeated(count) => @element.bytes_for(count)
    :in_heap(descriptor) => descriptor.size
  }
}

// How many bytes of each row these columns take.
pub spec fn row_size_of(forms: [Form]) -> Int {
  claim result >= 0

  forms.sum(each => each.cell_size())
}

// Returns the TFORM. Only a column of lists gives its longest.
pub fn Form.code(self, longest: Size) -> Text {
  claim spelling.is_word(result)

  match @placement {
    :repeated(count) => "{count}{Char(@element.letter)}"
    :in_heap(descriptor) => "1{Char(descriptor.letter)}{Char(@element.letter)}({longest})"
  }
}

pub proof fn code_reads_back(written: Form, longest: Size) {
  claim parse(written.code(longest)) == written

  code = written.code(longest)
  match written.placement {
    :repeated(count) => {
      prove code.bytes == decimal(count) + [written.element.letter]
      prove code.trim() == code
    }
    :in_heap(descriptor) => {
      prove code.bytes
        == ['1', descriptor.letter, written.element.letter, '('] + decimal(longest) + [')']
      prove code.trim() == code
      prove code.bytes.span(ascii_set("0123456789")).size == 1
    }
  }
}

// The standard lets other characters follow the element's letter, and a reader needs none of them.
pub fn parse(code: Str) -> Form? {
  text = code.trim().bytes
  digits = text.span(ascii_set("0123456789")).size
  repeat = if digits == 0 { 1 } else { try Size.of(try text[..digits].to_int()) }
  letter = try text.get(digits)
  if letter is not 'P' | 'Q' {
    return Form { element: try element_named(letter), placement: :repeated(repeat) }
  }

  element = try element_named(try text.get(digits + 1))
  match repeat {
    0 => Form { element, placement: :repeated(0) }
    1 => Form { element, placement: :in_heap(if letter == 'P' { :narrow } else { :wide }) }
    else => none
  }
}

fn element_named(letter: u8) -> Element? {
  claim every element: Element { (result == element) == (element.letter == letter) }

  for element in Element.all {
    if element.letter == letter { return element }
  }

  none
}
