// These read whole sheets, to show that the separator that's chosen is one that works.
import random { Rng }
import ./helpers { papers }
import ./identity { Person }
import ./sheet { MissingColumn, parse }

type Column = person | id | kind | employer | start | end | exception

const anouks_rows: List<Str> = [
  "person,id,kind,employer,start,end,exception",
  "Anouk,c1,contract,Delft,2024-01-01,2024-12-31,training",
  "Anouk,c1,notice,Delft,,2024-11-15,",
  "Anouk,,departure,Delft,,2024-11-30,",
]

fn quoted(cell: Str) -> Text { "\"{cell.replace("\"", "\"\"")}\"" }

// Lines that look like the header or the rows of a sheet with any separator, among other things.
fn drawn_note(edit rng: Rng) -> Text {
  separator = [",", ";", "\t", "|"][rng.below(4)]
  pieces = [anouks_rows[0], anouks_rows[1], "Mon, Tue", "1,5", "\"", "\r", "\u{0}", " ", ""]
  var note = ""
  for _ in 0..rng.below(12) {
    note += pieces[rng.below(pieces.size)].replace(",", separator)
    note += ["\n", "\n", "\r\n", ""][rng.below(4)]
  }

  note
}

// Anouk's rows, with these columns and one of notes, in any order. Its heading is a note too.
fn drawn_sheet(columns: [Column], separator: Str, edit rng: Rng) -> Text {
  var order = columns.map(column => some(column))
  order.push(none)
  rng.shuffle(edit order)
  (quotes_all, line_end) = (rng.chance(0.3), ["\n", "\r\n"][rng.below(2)])
  var text = Text(["", "", "\u{feff}", "\n"][rng.below(4)])
  for row in anouks_rows {
    var cells = List<Text>()
    for place in order {
      if place is some(column) {
        cell = row.split(',').list()[Int(column)]
        cells.push(if quotes_all { quoted(cell) } else { cell })
      } else {
        cells.push(quoted(drawn_note(edit rng)))
      }
    }

    text += cells.join(separator) + line_end
  }

  text
}

test "a sheet is read alike with each separator, whatever its notes hold" (seed: u32) {
  var rng = random.new(seed)
  file = papers([
    "Delft 2024-01-01 2024-12-31 training",
    "Delft told c1 2024-11-15",
    "Delft left 2024-11-30",
  ])
  for separator in [",", ";", "\t", "|"] {
    expect parse(drawn_sheet(Column.all, separator, edit rng)) == [Person { name: "Anouk", file }]
  }
}

test "the column that's said to be missing really is" (seed: u32) {
  var rng = random.new(seed)
  for separator in [",", ";", "\t", "|"] {
    for count in 0..Column.all.size {
      kept = rng.sample(Column.all, count)
      expect parse(drawn_sheet(kept, separator, edit rng)) fails MissingColumn { name }
        and Column.from_name(name) is some(column)
        and not kept.has(column)
    }
  }
}
