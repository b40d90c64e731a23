import random { Rng }
import ./helpers { papers }

pub const header = "person,id,kind,employer,department,start,end,exception\n"

test "rows are gathered by person, however the name is capitalized" {
  text = header + """
    Anouk,c1,contract,Delft,Parks,2024-01-01,2024-12-31,training
    Bram,c1,placement,Flexwerk,,2024-01-01,2024-01-01,
     ANOUK ,,departure,Delft,,,2024-06-30,
    """
  [anouk, bram] = parse(text.replace(",", each(",", ";"))) else panic("there are two people")
  expect anouk.name == "Anouk" and anouk.is_named("anouk") and not bram.is_named("anouk")
  expect anouk.file == papers(["Delft 2024-01-01 2024-12-31 training", "Delft left 2024-06-30"])
  expect bram.file.contracts[0].kind == :placement
}

test "a notice's row may come before its contract's, and its id is read in the same way" {
  text = header + """
    Anouk,c1\u{200b},notice,Delft,,,2024-11-15,
    anouk,c1,contract,Delft,,2024-01-01,2024-12-31,
    """
  expect parse(text).map(person => person.file)
    == [papers(["Delft 2024-01-01 2024-12-31", "Delft told c1 2024-11-15"])]
}

test "a bad row is refused, with its line" {
  (row, flaw) = each(
    (" ,c1,contract,Delft,,2024-01-01,2024-12-31,", Flaw.no_person),
    ("Anouk, ,contract,Delft,,2024-01-01,2024-12-31,", Flaw.no_id),
    ("Anouk,c1,contract,Delft,,,2024-12-31,", Flaw.no_start),
    ("Anouk,c1,contract,Delft,,2024-01-02,2024-01-01,", Flaw.backward),
    ("Anouk,c1,loan,Delft,,2024-01-01,2024-12-31,", Flaw.unknown_kind),
    ("Anouk,c1,departure,Delft,,2024-01-01,2024-12-31,", Flaw.overfilled_departure),
    ("Anouk,\u{200b},notice,Delft,,,2024-12-31,", Flaw.no_notice_id),
    ("Anouk,c1,notice,Delft,,2024-01-01,2024-12-31,", Flaw.overfilled_notice),
    ("Anouk,c1,notice,Delft,,,2024-12-31,training", Flaw.overfilled_notice),
  )
  expect parse(header + row) fails BadRow { line: 2, flaw: found } and found == flaw
}

test "a date that doesn't exist, or a missing column, is refused" {
  expect parse(header + "Anouk,c1,contract,Delft,,2023-02-29,2023-12-31,") fails csv.RecordError {
    column: "start",
    line: 2,
    ..,
  }

  expect parse(
    header.replace("exception", "exeption") + "Anouk,c1,contract,Delft,,2023-01-01,2023-12-31,"
  ) fails MissingColumn { name: "exception" }
}

test "a sheet needs its header, and may have empty rows" {
  expect parse(each("", "Anouk,c1,contract,Delft,2023-01-01,2023-12-31,")) fails MissingColumn {
    name: "person",
  }

  expect parse(header + ",,,,,,,\n").is_empty()
}

type Column = person | id | kind | employer | start | end | exception

const anouks_rows: List<Str> = [
  "person,id,kind,employer,start,end,exception",
  "Anouk,c1,contract,Delft,2024-01-01,2024-12-31,training",
  "Anouk,c1,notice,Delft,,2024-11-15,",
  "Anouk,,departure,Delft,,2024-11-30,",
]

fn quoted(cell: Str) -> Text { "\"{cell.replace("\"", "\"\"")}\"" }

// Lines that look like the header or the rows of a sheet with any separator, among other things.
fn drawn_note(edit rng: Rng) -> Text {
  separator = [",", ";", "\t", "|"][rng.below(4)]
  pieces = [anouks_rows[0], anouks_rows[1], "Mon, Tue", "1,5", "\"", "\r", "\u{0}", " ", ""]
  var note = ""
  for _ in 0..rng.below(12) {
    note += pieces[rng.below(pieces.size)].replace(",", separator)
    note += ["\n", "\n", "\r\n", ""][rng.below(4)]
  }

  note
}

// Anouk's rows, with these columns and one of notes, in any order. Its heading is a note too.
fn drawn_sheet(columns: [Column], separator: Str, edit rng: Rng) -> Text {
  var order = columns.map(column => some(column))
  order.push(none)
  rng.shuffle(edit order)
  (quotes_all, line_end) = (rng.chance(0.3), ["\n", "\r\n"][rng.below(2)])
  var text = Text(["", "", "\u{feff}", "\n"][rng.below(4)])
  for row in anouks_rows {
    var cells = List<Text>()
    for place in order {
      if place is some(column) {
        cell = row.split(',').list()[Int(column)]
        cells.push(if quotes_all { quoted(cell) } else { cell })
      } else {
        cells.push(quoted(drawn_note(edit rng)))
      }
    }

    text += cells.join(separator) + line_end
  }

  text
}

test "a sheet is read alike with each separator, whatever its notes hold" (seed: u32) {
  var rng = random.new(seed)
  file = papers([
    "Delft 2024-01-01 2024-12-31 training",
    "Delft told c1 2024-11-15",
    "Delft left 2024-11-30",
  ])
  for separator in [",", ";", "\t", "|"] {
    expect parse(drawn_sheet(Column.all, separator, edit rng)) == [Person { name: "Anouk", file }]
  }
}

test "the column that's said to be missing really is" (seed: u32) {
  var rng = random.new(seed)
  for separator in [",", ";", "\t", "|"] {
    for count in 0..Column.all.size {
      kept = rng.sample(Column.all, count)
      expect parse(drawn_sheet(kept, separator, edit rng)) fails MissingColumn { name }
        and Column.from_name(name) is some(column)
        and not kept.has(column)
    }
  }
}
