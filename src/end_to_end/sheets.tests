// How the commands read a sheet: its separator, and which of its rows belong to one person.
import shlex
import server/scenarios { CommandResult, run_command, write_file }
import ../helpers { chars_where }
import ../main { printed, refused, with_tool, write_staff }

test "a semicolon sheet is read, though a note has a comma on each of its lines" with scenarios {
  with_tool(() => {
    text = """
      person;id;kind;employer;start;end;exception;note
      1001;C1;contract;Delft;2026-03-01;2027-02-28;;"Parks: Mon, Tue
      Roads: Wed, Thu
      Archive: Fri, Sat"
      """
    write_file("staff", text + "\n")
    expect run_command("due policy staff --on 2027-01-08") == printed([
      "Due from 2027-01-08 to 2027-03-07",
      "2027-01-31 1001 at Delft: notice for C1 is due",
      "2027-02-28 1001 at Delft: work ends; a renewal stays temporary to 2029-02-28",
    ])

    write_file("staff", text.replace("employer", "office"))
    expect run_command("due policy staff --on 2027-01-08")
      == refused("staff: the first row has no column \"employer\"")
  })
}

// Four back-to-back contracts, which make one worker permanent from 2026-09-01.
fn four_contracts(first_three: Str, last: Str) -> Text {
  [
    "{first_three},C1,contract,Delft,2025-03-01,2025-08-31,",
    "{first_three},C2,contract,Delft,2025-09-01,2026-02-28,",
    "{first_three},C3,contract,Delft,2026-03-01,2026-08-31,",
    "{last},C4,contract,Delft,2026-09-01,2027-02-28,",
  ].join("\n")
}

fn report_of_four_contracts(name: Str) -> CommandResult {
  printed([
    "On 2027-01-08",
    "",
    "{name} at Delft: permanent since 2026-09-01",
    "  chain: 4 of 3 contracts, 730 of 1096 days",
    "    C1 contract with Delft, 2025-03-01 to 2025-08-31",
    "    C2 contract with Delft, 2025-09-01 to 2026-02-28",
    "    C3 contract with Delft, 2026-03-01 to 2026-08-31",
    "    C4 contract with Delft, 2026-09-01 to 2027-02-28",
    "  permanent from 2026-09-01, by the number of contracts",
  ])
}

test "a personnel number that loses its leading zero keeps its permanence" with scenarios {
  with_tool(() => {
    write_staff([four_contracts("0123", "123"), "1230,C1,contract,Delft,2026-03-01,2027-02-28,"])
    expect run_command("report policy staff --on 2027-01-08 --person 00123")
      == report_of_four_contracts("0123")
  })
}

test "leading zeros are ignored in a number of any length, but not after a letter" with scenarios {
  with_tool(() => {
    write_staff([
      "000,C1,contract,Delft,2026-03-01,2026-08-31,",
      "0,C2,contract,Delft,2026-09-01,2027-02-28,",
      "00,C2,notice,Delft,,2027-01-05,",
      "A0123,C1,contract,Delft,2026-03-01,2027-02-28,",
      "A123,C1,contract,Delft,2026-03-01,2027-02-28,",
      "1234567890123456789012345,C1,contract,Delft,2026-03-01,2026-08-31,",
      "01234567890123456789012345,C2,contract,Delft,2026-09-01,2027-02-28,",
    ])
    expect run_command("due policy staff --on 2027-01-08") == printed([
      "Due from 2027-01-08 to 2027-03-07",
      "2027-01-31 A0123 at Delft: notice for C1 is due",
      "2027-01-31 A123 at Delft: notice for C1 is due",
      "2027-01-31 1234567890123456789012345 at Delft: notice for C2 is due",
      "2027-02-28 000 at Delft: work ends; a renewal stays temporary to 2029-02-28",
      "2027-02-28 A0123 at Delft: work ends; a renewal stays temporary to 2029-02-28",
      "2027-02-28 A123 at Delft: work ends; a renewal stays temporary to 2029-02-28",
      "2027-02-28 1234567890123456789012345 at Delft: work ends; a renewal stays temporary to 2029-02-28",
    ])
    expect run_command("report policy staff --person ''")
      == refused("there are no contracts for \"\"")
  })
}

test "a Turkish name in capitals keeps its permanence" with scenarios {
  with_tool(() => {
    write_staff([four_contracts("Yılmaz", "YILMAZ")])
    expect run_command("report policy staff --on 2027-01-08 --person yilmaz")
      == report_of_four_contracts("Yılmaz")
  })
}

test "the dot on an i doesn't tell people apart, but other accents do" with scenarios {
  with_tool(() => {
    write_staff([
      "Çelik,C1,contract,Delft,2025-09-01,2026-02-28,",
      "Çelik,C2,contract,Delft,2026-03-01,2026-08-31,",
      "ÇELİK,C3,contract,Delft,2026-09-01,2027-02-28,",
      "Celik,C1,contract,Delft,2026-03-01,2027-02-28,",
      "İpek,C1,contract,Delft,2026-03-01,2027-02-28,",
      "ipek,C1,notice,Delft,,2027-01-05,",
    ])
    expect run_command("due policy staff --on 2027-01-08") == printed([
      "Due from 2027-01-08 to 2027-03-07",
      "2027-01-31 Çelik at Delft: notice for C3 is due",
      "2027-01-31 Celik at Delft: notice for C1 is due",
      "2027-02-28 Çelik at Delft: work ends; no renewal is left; a fresh chain can begin on 2027-09-02",
      "2027-02-28 Celik at Delft: work ends; a renewal stays temporary to 2029-02-28",
      "2027-02-28 İpek at Delft: work ends; a renewal stays temporary to 2029-02-28",
    ])
  })
}

test "a name is printed without what doesn't show, and is found by that" with scenarios {
  with_tool(() => {
    write_staff([
      "\u{200e}Anouk,C1,contract,Delft,2026-03-01,2027-02-28,",
      "\"Eva\nde  Wit\",C1,contract,Delft,2026-03-01,2027-02-28,",
      "Bram\u{1},C1,contract,Delft,2026-03-01,2026-08-31,",
      "Bram,C2,contract,Delft,2026-09-01,2027-02-28,",
    ])
    for name in ["Anouk", "Eva de Wit", "Bram"] {
      expect run_command("report policy staff --on 2027-01-08 --person '{name}'").stdout
        .starts_with("On 2027-01-08\n\n{name} at Delft: temporary, on a contract to 2027-02-28\n")
    }

    expect run_command("due policy staff --on 2027-01-08") == printed([
      "Due from 2027-01-08 to 2027-03-07",
      "2027-01-31 Anouk at Delft: notice for C1 is due",
      "2027-01-31 Eva de Wit at Delft: notice for C1 is due",
      "2027-01-31 Bram at Delft: notice for C2 is due",
      "2027-02-28 Anouk at Delft: work ends; a renewal stays temporary to 2029-02-28",
      "2027-02-28 Eva de Wit at Delft: work ends; a renewal stays temporary to 2029-02-28",
      "2027-02-28 Bram at Delft: work ends; a renewal stays temporary to 2029-02-28",
    ])
  })
}

// Characters that the command won't print as they are, and some that it will.
const awkward: List<Char> = chars_where(c => c.is_unsafe_to_print())
  + "\u{10fe80}\u{10feff}0iIıİ -'\",\u{a0}\u{200b}\u{307}\u{fffd}".char_list()

test "--person finds each person, and no other, by the name that's printed" with scenarios {
  with_tool(() => {
    var rows = List<Text>()
    for at, c in awkward {
      name = "{c}{at}{c}{c}x{c}".replace("\"", "\"\"")
      rows.push("\"{name}\",{at},contract,Delft,2026-03-01,2027-02-28,")
    }

    for some_rows in rows.chunks(20) {
      write_staff([some_rows.join("\n")])
      sections = run_command("report policy staff --on 2027-01-08").stdout.trim().split_text("\n\n")
      expect sections.size == 1 + some_rows.size
      for section in sections[1..] {
        (name, _) = section.cut_text(" at Delft: ")
        expect run_command("report policy staff --on 2027-01-08 {shlex.join(["--person", name])}")
          == printed([sections[0], "", section])
      }
    }
  })
}
