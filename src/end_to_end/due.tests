// What `due` lists, for which days, and what it warns of. notices.tests has its moved deadlines.
import server/scenarios { run_command }
import ../main { printed, refused, three_gouda_contracts, with_tool, write_staff }

fn write_winter_staff() {
  write_staff([
    "Anouk,A1,placement,Flexwerk,2025-01-01,2025-12-31,",
    "Anouk,A2,contract,Delft,2026-03-01,2027-02-28,",
    three_gouda_contracts("Wim"),
    "Renske,R1,contract,Gouda,2026-02-01,2027-01-31,",
    "Renske,R1,notice,Gouda,,2026-12-15,",
    "Renske,R2,extension,Gouda,2027-02-01,2027-04-30,",
    "Daan,D1,placement,Flexwerk,2024-02-01,2025-01-31,",
    "Daan,D2,contract,Delft,2025-02-01,2027-02-28,",
    "Chaima,C1,contract,Rijswijk,2025-03-01,2027-02-28,training",
    "Chaima,C1,notice,Rijswijk,,2027-01-09,",
    "Lars,L1,contract,Delft,2026-03-01,2027-02-28,",
    "Lars,,departure,Delft,,2027-01-31,",
  ])
}

test "due lists permanences, notices and ends of work by date" with scenarios {
  with_tool(() => {
    write_winter_staff()
    expect run_command("due policy staff --on 2027-01-08") == printed([
      "Due from 2027-01-08 to 2027-03-07",
      "2026-12-31 Wim at Gouda: notice for W3 is overdue",
      "2027-01-31 Anouk at Delft: notice for A2 is due",
      "2027-01-31 Wim at Gouda: work ends; no renewal is left; a fresh chain can begin on 2027-08-02",
      "2027-01-31 Chaima at Rijswijk: notice for C1 is due",
      "2027-02-01 Daan at Delft: turns permanent, by total duration",
      "2027-02-28 Anouk at Delft: work ends; a renewal stays temporary to 2027-12-31",
      "2027-02-28 Chaima at Rijswijk: work ends; a renewal stays temporary to 2030-02-28",
    ])
  })
}

test "due keeps to the days and the employer that it's given" with scenarios {
  with_tool(() => {
    write_winter_staff()
    expect run_command("due policy staff --on 2027-01-31 --until 2027-02-28 --employer Delft")
      == printed([
        "Due from 2027-01-31 to 2027-02-28",
        "2027-01-31 Anouk at Delft: notice for A2 is due",
        "2027-02-01 Daan at Delft: turns permanent, by total duration",
        "2027-02-28 Anouk at Delft: work ends; a renewal stays temporary to 2027-12-31",
      ])
    expect run_command("due policy staff --on 2027-01-09 --until 2027-02-27 --employer Rijswijk")
      == printed(["Due from 2027-01-09 to 2027-02-27", "nothing is due"])
    expect run_command("due policy staff --on 2027-01-08 --employer Leiden")
      == refused("the policy has no employer \"Leiden\"")
    expect run_command("due policy staff --on 2027-01-08 --until 2027-01-07")
      == refused("--until is before --on, which is 2027-01-08")
  })
}

test "due covers two months from today, or what's left of the calendar" with scenarios {
  with_tool(() => {
    write_staff([])
    (options, days) = each(
      ("", "2027-03-01 to 2027-04-30"),
      (" --until 2027-03-01", "2027-03-01 to 2027-03-01"),
      (" --on 2026-12-31", "2026-12-31 to 2027-02-28"),
      (" --on 9999-12-01", "9999-12-01 to 9999-12-31"),
    )
    expect run_command("due policy staff{options}")
      == printed(["Due from {days}", "nothing is due"])
    expect run_command("due policy staff --until 2027-02-28")
      == refused("--until is before --on, which is 2027-03-01")
  })
}

test "due warns of what a renewal would set off, even with an employer that's left out"
    with scenarios {
  with_tool(() => {
    write_staff([
      "Daan,D1,placement,Flexwerk,2026-09-01,2026-10-31,",
      "Daan,D2,placement,Flexwerk,2026-11-01,2027-01-31,",
      "Daan,D3,contract,Delft,2027-03-01,2028-02-29,",
    ])
    expect run_command("due policy staff --on 2027-01-08 --employer Flexwerk") == printed([
      "Due from 2027-01-08 to 2027-03-07",
      "2027-01-31 Daan at Flexwerk: work ends; a renewal stays temporary to 2029-08-31; sets off at Delft: permanent from 2027-03-01, by the number of contracts",
    ])
  })
}

test "due has all of a report's warnings on one line, in the same words and order" with scenarios {
  with_tool(() => {
    write_staff([
      "Daan,D1,placement,Flexwerk,2026-09-01,2026-10-31,",
      "Daan,D2,placement,Flexwerk,2026-11-01,2027-01-31,",
      "Daan,D3,contract,Delft,2027-04-01,2028-02-29,",
      "Daan,D4,contract,Gouda,2027-03-01,2030-02-28,",
      "Daan,,departure,Gouda,,2029-12-31,",
    ])
    gouda = "sets off at Gouda: permanent from 2027-03-01, by the number of contracts, until leaving on 2029-12-31 (instead of from 2029-09-01)"
    delft = "sets off at Delft: permanent from 2027-04-01, by the number of contracts"
    expect run_command("report policy staff --on 2027-01-08").stdout
      .contains("2027-02-01 to 2029-08-31\n    {gouda}\n    {delft}\n")
    expect run_command("due policy staff --on 2027-01-08 --until 2027-01-31") == printed([
      "Due from 2027-01-08 to 2027-01-31",
      "2027-01-31 Daan at Flexwerk: work ends; a renewal stays temporary to 2029-08-31; {gouda}; {delft}",
    ])
  })
}

// Notice has been given, so that only the end of work is on the list.
fn told_at_gouda(name: Str) -> Text {
  three_gouda_contracts(name) + "\n{name},{name.first_bytes(1)}3,notice,Gouda,,2026-12-01,"
}

test "due says how long to wait when no renewal is left" with scenarios {
  with_tool(() => {
    write_staff([
      told_at_gouda("Wim"),
      told_at_gouda("Iris"),
      "Iris,I4,placement,Flexwerk,2027-05-01,2027-08-30,",
      told_at_gouda("Joost"),
      "Joost,J4,contract,Delft,2027-05-01,2027-08-30,",
      told_at_gouda("Kim"),
      "Kim,K4,placement,Flexwerk,2027-02-01,2030-06-30,",
      told_at_gouda("Mila"),
      "Mila,M4,placement,Flexwerk,2027-08-03,2027-10-31,",
      told_at_gouda("Niels"),
      "Niels,N4,contract,Gouda,2027-02-01,2027-02-28,training",
      told_at_gouda("Olga"),
      "Olga,O4,contract,Gouda,2027-02-01,2027-02-28,study",
    ])
    expect run_command("due policy staff --on 2027-01-08") == printed([
      "Due from 2027-01-08 to 2027-03-07",
      "2027-01-31 Wim at Gouda: work ends; no renewal is left; a fresh chain can begin on 2027-08-02",
      "2027-01-31 Iris at Gouda: work ends; no renewal is left; a fresh chain can begin on 2028-03-02",
      "2027-01-31 Joost at Gouda: work ends; no renewal is left; a fresh chain can begin on 2027-08-02",
      "2027-01-31 Kim at Gouda: work ends; no renewal is left; no fresh chain is possible",
      "2027-01-31 Mila at Gouda: work ends; no renewal is left; a fresh chain can begin on 2027-08-02",
      "2027-02-28 Niels at Gouda: work ends; no renewal is left; a fresh chain can begin on 2027-08-02",
      "2027-02-28 Olga at Gouda: work ends; no renewal is left; a fresh chain can begin on 2027-09-02",
    ])
  })
}

test "due judges each of two renewals for one person without the other" with scenarios {
  with_tool(() => {
    write_staff([
      "Tess,T1,contract,Delft,2026-03-01,2027-02-28,",
      "Tess,T2,contract,Rijswijk,2026-03-01,2027-02-28,",
    ])
    expect run_command("due policy staff --on 2027-01-08") == printed([
      "Due from 2027-01-08 to 2027-03-07",
      "2027-01-31 Tess at Delft: notice for T1 is due",
      "2027-01-31 Tess at Rijswijk: notice for T2 is due",
      "2027-02-28 Tess at Delft: work ends; a renewal stays temporary to 2029-02-28",
      "2027-02-28 Tess at Rijswijk: work ends; a renewal stays temporary to 2029-02-28",
    ])
  })
}
