// Why a file couldn't be read, or a table couldn't be written.

pub table Reason      | explanation: Str {
  not_fits            | "no FITS header starts here"
  truncated           | "the file ends before this part's last block does"
  missing_keyword     | "the header needs this keyword"
  conflicting_keyword | "the header gives this keyword two different values"
  reserved_keyword    | "the library writes this keyword itself, or it doesn't belong in this header"
  bad_keyword         | "a keyword has up to 8 capitals, digits, hyphens or underscores, and a column's number can't start with 0"
  bad_value           | "the value isn't one that FITS allows here"
  bad_text            | "text has to be printable ASCII, and can't end in a space"
  too_long            | "it doesn't fit in a card"
  wrong_count         | "the number of values or flags doesn't match the rows and the shape"
  too_many_columns    | "a table has at most 999 columns"
  too_large           | "no file could hold that much"
  not_a_table         | "this part isn't a binary table"
  out_of_range        | "a value doesn't fit exactly in the type that it's returned as"
  over_limit          | "the table has more values than the caller allowed"
  outside_heap        | "the list doesn't lie inside the table's storage area"
  cant_be_missing     | "FITS has no marker for a missing value of this kind"
  wrong_kind          | "the column holds another kind of value"
  bad_selection       | "a column has to be in the table and be chosen once, and a range has to run forwards within the table's rows"
  marker_in_use       | "a reading equals the chosen marker, so it would be taken for a gap"
  compressed          | "the table is compressed, and the library neither packs nor unpacks one"
}

// The place is a keyword, a column or a part of the file, in words for a person.
pub data Problem { reason: Reason, place: Text }

pub fn Problem.new(reason: Reason, place: Str) -> Problem { Problem { reason, place } }

// Returns a line that says what went wrong, and where.
export fn Problem.message(self) -> Text { "{@place}: {@reason.explanation}" }

Problem is Shown {
  fn text(self) -> Text { @message() }
}
