// A column's TFORM, which says what each row holds of it (FITS 4.0, table 18).

import ./integer_format { Width }

pub table Element | letter: u8 | size: Size {
  logical         | 'L'        | 1
  byte            | 'B'        | 1
  short           | 'I'        | 2
  long            | 'J'        | 4
  long_long       | 'K'        | 8
  single          | 'E'        | 4
  double          | 'D'        | 8
}

pub table element_of(width: Width) -> Element {
  :bits_8  => :byte
  :bits_16 => :short
  :bits_32 => :long
  :bits_64 => :long_long
}

// Returns how many bytes a run of these elements takes.
pub fn Element.bytes_for(self, count: Size) -> Int { count * @size }

pub data Form { repeat: Size, element: Element }

// Returns how many bytes of each row the column takes.
pub fn Form.cell_size(self) -> Int { @element.bytes_for(@repeat) }

pub fn Form.code(self) -> Text { "{@repeat}{Char(@element.letter)}" }

pub fn parse(code: Str) -> Form? {
  text = code.trim().bytes
  digits = text.span(ascii_set("0123456789")).size
  repeat = if digits == 0 { 1 } else { try Size.of(try text[..digits].to_int()) }

  // The standard lets other characters follow the letter, and gives them no meaning.
  Form { repeat, element: try element_named(try text.get(digits)) }
}

fn element_named(letter: u8) -> Element? {
  for element in Element.all {
    if element.letter == letter { return element }
  }

  none
}
