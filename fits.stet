// Reads and writes the header cards and binary tables of FITS files.
//
// The library only turns bytes into values and back, and the caller keeps the files. To make a
// file, save what `write_primary` returns, and then what `write_table` returns for each table. To
// read one, walk through it with `read_part`, and call `read_table` at each table that you want.
// For only some of a table, call `describe_table` and then `read_selection`.

// A panic would end the recorder, so it has to be proved that no call can reach one.
must not panic

import ./src/card { Card }
import ./src/column { Column, Scaled, Table }
import ./src/description
import ./src/part
import ./src/problem { Problem }
import ./src/scaling { Scaling }
import ./src/selection
import ./src/table_reader
import ./src/table_writer

// Returns the position of the first card with this keyword.
export fn find_card(cards: [Card], keyword: Str) -> Int? {
  cards.find_where(entry => entry.keyword == keyword)
}

// Returns the position of the first column with this name. As the standard asks, case is ignored.
export fn find_column(source: Table, name: Str) -> Int? {
  source.columns.find_where(each => each.name.equals_no_case_ascii(name))
}

// Returns a column of numbers as reals, with any scaling applied, and NaN for each that's missing.
// Fails if an integer would be rounded before that. The scaling itself rounds as doubles do.
export fn to_reals(source: Column) -> List<F64> fails Problem {
  missing = source.flags() else fail Problem(:wrong_count, source.name)
  List.filled_by(missing.size, i => {
    match source.values {
      :complex(_) | :logicals(_) | :bits(_) | :texts(_) => fail Problem(:wrong_kind, source.name)
      _ if missing[i] => F64.nan()
      :reals(numbers) => numbers[i]
      :integers(numbers) => exact_real(numbers[i], source.name)
      :unsigned(numbers) => exact_real(numbers[i], source.name)
      :scaled(Scaled { stored, scale, zero }) =>
        (Scaling { scale, zero }).apply(exact_real(stored[i], source.name))
    }
  })
}

// A double has 53 significant bits, and then any number of zeros.
fn exact_real(number: i128, place: Str) -> F64 fails Problem {
  require Int.min_value() <= number <= u64.max_value()

  size = u64(number.abs())
  if size.bit_width() - size.trailing_zeros() > 53 { fail Problem(:out_of_range, place) }
  if number < 0 { -F64(size) } else { F64(size) }
}

// Returns a column of integers as unsigned ones, however they were read, with 0 for each that's
// missing. Fails if one is negative.
export fn to_unsigned(source: Column) -> List<u64> fails Problem {
  // A scaled column's integers aren't its values, so they're never returned.
  claim succeeds
    == (source.flags() is not none and every i in 0..source.values.size() {
      source.values is :integers(_) | :unsigned(_)
        and (source.is_missing(i) or (source.values.integer_at(i) is some(number) and number >= 0))
    })

  claim if succeeds {
    result.size == source.values.size() and every i, number in result {
      if source.is_missing(i) { number == 0 } else { source.values.integer_at(i) == Int(number) }
    }
  }

  missing = source.flags() else fail Problem(:wrong_count, source.name)
  List.filled_by(missing.size, i => {
    match source.values {
      :integers(_) | :unsigned(_) if missing[i] => u64(0)
      :unsigned(numbers) => numbers[i]
      :integers(numbers) => u64.of(numbers[i]) else fail Problem(:out_of_range, source.name)
      else => fail Problem(:wrong_kind, source.name)
    }
  })
}
