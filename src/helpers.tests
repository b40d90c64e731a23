// Short ways for tests to write their inputs.
import time
import ./calendar { Day, Period, Span }
import ./dossier { Contract, Departure, Dossier, GivenNotice }
import ./policy { Policy }

pub fn day(text: Str) -> Day {
  (time.Date.parse(text) else panic("not a date")).day_number()
}

pub fn span(first: Str, last: Str) -> Span { Span { first: day(first), last: day(last) } }

pub fn period(text: Str) -> Period { Period.read(text) else panic("not a period") }

// It looks through Unicode's basic plane.
pub fn chars_where(is_wanted: fn(Char) -> Bool) -> List<Char> {
  List.filled_by(0x10000, code => u32(code)).filter_map(code => Char.of(code)).filter(is_wanted)
}

const policy_file: [u8] = embed "../examples/policy.json"

pub fn policy_text() -> Text { policy_file.utf8_lossy() }

// The same, with more fields in its `notice`.
pub fn policy_text_with(fields: Str) -> Text {
  policy_text().replace(`"min_contract"`, fields + `, "min_contract"`)
}

// It allows 3 contracts in 36 months, with a break of 6 months.
pub fn example_policy() -> Policy { Policy.parse(policy_text()) }

// Each line is "EMPLOYER FIRST LAST [EXCEPTION]", "EMPLOYER left LAST" or "EMPLOYER told ID DAY".
// Ids are c1, c2 and so on.
pub fn papers(lines: [Str]) -> Dossier {
  var file = Dossier {}
  for line in lines {
    words = line.words().list()
    match words {
      [employer, "left", last] => file.departures.push(Departure { employer, last_day: day(last) })
      [employer, "told", contract, told] =>
        file.notices.push(GivenNotice { contract, employer, day: day(told) })
      [employer, first, last, ..] => file.contracts.push(Contract {
        id: "c{file.contracts.size + 1}",
        employer,
        span: span(first, last),
        exception: words.get(3),
      })
      else => panic("not a line of paperwork")
    }
  }

  file
}
