// Works out which character separates the cells of a sheet.
import csv

const candidates: List<csv.Separator> = [',', ';', '\t', '|']

// The separator that finds the most of these columns in the first row. Later rows have no say,
// since their notes may hold anything. If none can read that row, the guess only affects the
// message.
pub fn for_columns(text: Str, columns: [Text]) -> csv.Separator {
  readings = candidates.filter_map(candidate => {
    var reader = csv.reader(text, candidate)
    _ = reader.next() catch _ { return none }
    (candidate, columns.count(name => not reader.row.has(name)))
  })

  readings.min_by(((_, missing)) => missing)?.0 else csv.guess_separator(text)
}
