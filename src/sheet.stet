// Reads the office's paperwork from CSV, with a row for each contract, departure or notice.
import csv
import time
import ./calendar { Span }
import ./dossier { Contract, Departure, Dossier, GivenNotice, Kind }
import ./identity { Person, person_key, visible }
import ./separator

pub data MissingColumn { name: Text }

pub MissingColumn is Shown {
  fn text(self) -> Text { "the first row has no column \"{@name}\"" }
}

pub data BadRow { line: Int, flaw: Flaw }

pub BadRow is Shown {
  fn text(self) -> Text { "line {@line}: {@flaw.message}" }
}

pub table Flaw         | message: Str {
  no_person            | "the person is missing"
  no_id                | "a contract needs an id"
  no_start             | "a contract needs a start"
  backward             | "the end is before the start"
  unknown_kind         | "the kind must be contract, extension, placement, departure or notice"
  overfilled_departure | "a departure has an end, but no start or exception"
  no_notice_id         | "a notice needs the id of its contract"
  overfilled_notice    | "a notice has an end, but no start or exception"
}

data Row {
  person: Text,
  id: Text,
  kind: Text,
  employer: Text,
  start: time.Date?,
  end: time.Date,
  exception: Text?,
}

Row is csv.Csv

// Returns the people in the order that they first appear.
pub fn parse(text: Str) -> List<Person> {
  var people = Map<Text, Person>()
  columns = csv.column_names<Row>()
  var reader = csv.named_reader(text, separator.for_columns(text, columns))
  if columns.first_where(name => not reader.names.has(name)) is some(name) {
    fail MissingColumn { name }
  }

  while reader.next() {
    // Spreadsheets export their empty rows.
    if reader.row.all(cell => cell.is_blank()) { continue }
    row = reader.decode<Row>(csv.RecordOptions { trim_cells: true })

    // A stray capital, space or zero mustn't split one person's chain in two.
    edit person =
      people.get_or_insert_by(person_key(row.person), () => Person { name: visible(row.person) })

    add_row(edit person.file, row) catch flaw { fail BadRow { line: reader.line, flaw } }
  }

  people.values()
}

fn add_row(edit file: Dossier, row: Row) {
  if visible(row.person).is_empty() { fail Flaw.no_person }

  if Kind.from_name(row.kind) is some(kind) {
    file.contracts.push(row.to_contract(kind))
  } else if row.kind == "departure" {
    file.departures.push(row.to_departure())
  } else if row.kind == "notice" {
    file.notices.push(row.to_notice())
  } else {
    fail Flaw.unknown_kind
  }
}

fn Row.to_contract(self, kind: Kind) -> Contract {
  id = visible(@id)
  if id.is_empty() { fail Flaw.no_id }

  first = @start?.day_number() else fail Flaw.no_start
  last = @end.day_number()
  if last < first { fail Flaw.backward }

  Contract { id, kind, employer: @employer, span: Span { first, last }, exception: @exception }
}

fn Row.to_departure(self) -> Departure {
  if @looks_like_contract() { fail Flaw.overfilled_departure }

  Departure { employer: @employer, last_day: @end.day_number() }
}

fn Row.to_notice(self) -> GivenNotice {
  id = visible(@id)
  if id.is_empty() { fail Flaw.no_notice_id }
  if @looks_like_contract() { fail Flaw.overfilled_notice }

  GivenNotice { contract: id, employer: @employer, day: @end.day_number() }
}

// Such a row may be a contract whose kind was overwritten, which would drop it from the count.
fn Row.looks_like_contract(self) -> Bool { @start is not none or @exception is not none }
