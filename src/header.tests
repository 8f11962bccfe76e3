// Where a header ends.

import ./column { Table }
import ./helpers { integer_column, read_whole }
import ./part
import ./samples { stored_7232, typed }
import ./table_reader
import ./table_writer

test "a card that's named END doesn't end the header" {
  times: List<Str> = ["START   = '12:00'", "END     = '12:30'"]
  (later, reading): (List<Str>, Int) =
    each((["TZERO1  = 32768"], 40000), (List.filled(30, "COMMENT"), 7232))
  file = stored_7232(1, times + later)
  expect read_whole(file).columns[0].values == :integers([reading])
  expect read_whole(file).cards[..2] == [
    Card { keyword: "START", value: :text("12:00") },
    Card { keyword: "END", value: :malformed(typed(times[1..])) },
  ]

  endless = file[..2880] + file[2880..].replace(typed(["END"]), typed([""]))
  expect read_whole(endless) fails Problem { reason: :truncated, .. }
}

test "anything but spaces after END makes it one more malformed card, wherever it is" (mark: u8) {
  var line = typed(["END"])
  line[each(8, 9, 40, 79)] = if mark == ' ' { '=' } else { mark }

  // The last card is in the second block. Whether it's refused goes by its digits, and not its
  // Card.
  (zero, is_exact) = each(("TZERO1  = 32768.0", true), ("TZERO1  = 32768.0000000000000001", false))
  lines: List<Str> = List.filled(30, "COMMENT") + [zero]
  position = each(0, 26, 27, 31)
  stand_in: List<Str> = ["HERE"]
  file =
    stored_7232(1, lines[..position] + stand_in + lines[position..]).replace(typed(stand_in), line)
  if is_exact {
    var expected = read_whole(stored_7232(1, lines))
    expected.cards.insert(min(position, 30), Card { keyword: "END", value: :malformed(line) })
    expect read_whole(file) == expected
  } else {
    expect read_whole(file) fails Problem { reason: :out_of_range, place: "TZERO1" }
  }
}

fn scan_of(name: Str, reading: Int) -> List<u8> {
  cards: List<Card> = [Card { keyword: "OBJECT", value: :text(name) }]
  table_writer.write_table(Table { cards, rows: 1, columns: [integer_column("A", [reading])] })
}

test "a table whose END is damaged doesn't get the next table's readings" {
  damaged = scan_of("Cas A", 1).replace("END     ", "DND     ")
  file = part.write_primary([]) + damaged + scan_of("Sun", 2)
  expect table_reader.read_table(file, 2880, 10) fails Problem {
    reason: :missing_keyword,
    place: "END",
  }

  expect table_reader.read_table(file, 8640, 10).columns[0].values == :integers([2])
}
