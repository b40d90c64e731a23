import ./helpers { papers }

pub const header = "person,id,kind,employer,department,start,end,exception\n"

test "rows are gathered by person, however the name is capitalized" {
  text = header + """
    Anouk,c1,contract,Delft,Parks,2024-01-01,2024-12-31,training
    Bram,c1,placement,Flexwerk,,2024-01-01,2024-01-01,
     ANOUK ,,departure,Delft,,,2024-06-30,
    """
  [anouk, bram] = parse(text.replace(",", each(",", ";"))) else panic("there are two people")
  expect anouk.name == "Anouk" and anouk.is_named("anouk") and not bram.is_named("anouk")
  expect anouk.file == papers(["Delft 2024-01-01 2024-12-31 training", "Delft left 2024-06-30"])
  expect bram.file.contracts[0].kind == :placement
}

test "a notice's row may come before its contract's, and its id is read in the same way" {
  text = header + """
    Anouk,c1\u{200b},notice,Delft,,,2024-11-15,
    anouk,c1,contract,Delft,,2024-01-01,2024-12-31,
    """
  expect parse(text).map(person => person.file)
    == [papers(["Delft 2024-01-01 2024-12-31", "Delft told c1 2024-11-15"])]
}

test "a bad row is refused, with its line" {
  (row, flaw) = each(
    (" ,c1,contract,Delft,,2024-01-01,2024-12-31,", Flaw.no_person),
    ("Anouk, ,contract,Delft,,2024-01-01,2024-12-31,", Flaw.no_id),
    ("Anouk,c1,contract,Delft,,,2024-12-31,", Flaw.no_start),
    ("Anouk,c1,contract,Delft,,2024-01-02,2024-01-01,", Flaw.backward),
    ("Anouk,c1,loan,Delft,,2024-01-01,2024-12-31,", Flaw.unknown_kind),
    ("Anouk,c1,departure,Delft,,2024-01-01,2024-12-31,", Flaw.overfilled_departure),
    ("Anouk,\u{200b},notice,Delft,,,2024-12-31,", Flaw.no_notice_id),
    ("Anouk,c1,notice,Delft,,2024-01-01,2024-12-31,", Flaw.overfilled_notice),
    ("Anouk,c1,notice,Delft,,,2024-12-31,training", Flaw.overfilled_notice),
  )
  expect parse(header + row) fails BadRow { line: 2, flaw: found } and found == flaw
}

test "a date that doesn't exist, or a missing column, is refused" {
  expect parse(header + "Anouk,c1,contract,Delft,,2023-02-29,2023-12-31,") fails csv.RecordError {
    column: "start",
    line: 2,
    ..,
  }

  expect parse(
    header.replace("exception", "exeption") + "Anouk,c1,contract,Delft,,2023-01-01,2023-12-31,"
  ) fails MissingColumn { name: "exception" }
}

test "a sheet needs its header, and may have empty rows" {
  expect parse(each("", "Anouk,c1,contract,Delft,2023-01-01,2023-12-31,")) fails MissingColumn {
    name: "person",
  }

  expect parse(header + ",,,,,,,\n").is_empty()
}
