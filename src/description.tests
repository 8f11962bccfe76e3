import ./problem { Reason }
import ./samples { misnumbered_pair, survey, table_file }

fn readable(name: Str, kind: Kind, count: Size?) -> ColumnDescription {
  ColumnDescription { name, unit: "", comment: "", contents: :readable(Cells { kind, count }) }
}

test "the survey is described, whatever is in its cells" {
  file = each(survey(), survey()[..5760] + List.filled(2880, u8(0xff)))
  found = describe_table(file, 2880)
  expect found.rows == 4
  expect found.cards.map(entry => entry.keyword).join(" ") == "TELESCOP TDISP1 TDIM3 1CRVL3 TDMAX3"
  expect found.columns == [
    readable("TIME", :integers, 1),
    readable("OBJECT", :texts, 1),
    readable("DATA", :integers, 4),
    readable("PEAKS", :integers, none),
  ]
}

test "each kind of column is described as it would be read" {
  (code, size, extra, kind, count): (Str, Int, Str, Kind, Size?) = each(
    ("2J", 8, "TZERO1=5.0", :integers, 2),
    ("2J", 8, "TSCAL1=0.5", :scaled, 2),
    ("QB", 16, "TZERO1=0.5", :scaled, none),
    ("0PJ", 0, "A=1", :integers, 0),
    ("3E", 12, "TSCAL1=0.5", :reals, 3),
    ("M", 16, "A=1", :complex, 1),
    ("3L", 3, "A=1", :logicals, 3),
    ("11X", 2, "A=1", :bits, 11),
    ("8A", 8, "TDIM1='(2,3)'", :texts, 3),
    ("8A:SSTR4", 8, "A=1", :texts, 2),
    ("PA", 8, "A=1", :texts, none),
  )
  form_card = "TFORM1='{code}'"
  cards: List<Str> = ["TFIELDS=1", "TTYPE1='A' / raw", "TUNIT1='Jy'", form_card, extra]
  file = table_file(size, 1, cards, List.filled(size, u8(0)))
  found = describe_table(file, 2880)
  expect found.columns
    == [ColumnDescription { ..readable("A", kind, count), unit: "Jy", comment: "raw" }]
  expect found.cards == table_reader.read_table(file, 2880, 100).cards
}

test "a column that would be refused is listed with its problem" {
  expect describe_table(misnumbered_pair(), 2880).columns == [
    readable("A", :integers, 1),
    ColumnDescription {
      name: "B",
      unit: "",
      comment: "",
      contents: :refused(Problem(:bad_keyword, "TZERO02")),
    },
  ]
}

test "a refused column keeps whichever of its name and unit can be read" {
  (bad, name, unit, reason): (Str, Str, Str, Reason) = each(
    ("TTYPE1='B'", "", "Jy", :conflicting_keyword),
    ("TUNIT1='K'", "A", "", :conflicting_keyword),
    ("TDIM1='(9)'", "A", "Jy", :bad_value),
  )
  file = table_file(1, 1, ["TFIELDS=1", "TTYPE1='A'", "TUNIT1='Jy'", "TFORM1='A'", bad], "a")
  contents: Contents = :refused(Problem(reason, bad.cut('=').0))
  expect describe_table(file, 2880) == Description {
    cards: [],
    rows: 1,
    columns: [ColumnDescription { name, unit, comment: "", contents }],
  }
}
