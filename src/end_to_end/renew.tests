// What `renew` says that one more contract would set off or take away.
import server/scenarios { run_command }
import ../main { printed, refused, with_tool, write_staff }

test "renew says what a contract would set off" with scenarios {
  with_tool(() => {
    anouk = "renew policy staff --person Anouk --employer Delft --start 2027-03-01"
    expect run_command("{anouk} --end 2027-12-31").stdout.lines()
      == ["Anouk at Delft, 2027-03-01 to 2027-12-31: stays temporary", "  sets off nothing new"]
    expect run_command("{anouk} --end 2028-01-01").stdout.lines() == [
      "Anouk at Delft, 2027-03-01 to 2028-01-01: permanent from 2028-01-01",
      "  sets off at Delft: permanent from 2028-01-01, by total duration",
    ]
    expect run_command("{anouk} --end 2029-01-01 --exception training").stdout
      .contains("stays temporary")
    expect run_command("{anouk} --end 2029-01-01 --exception x")
      == refused("Anouk: the policy has no exception \"x\"")
    expect run_command("{anouk} --end 2027-02-28").stderr.contains("--end is before --start")
  })
}

test "renew says when it would bring permanence forward, and when a departure ends that"
    with scenarios {
  with_tool(() => {
    write_staff([
      "Eva,1,placement,Flexwerk,2023-01-01,2023-12-31,",
      "Eva,2,contract,Delft,2024-01-01,2024-12-31,",
      "Eva,3,extension,Delft,2025-01-01,2026-12-31,",
      "Eva,,departure,Delft,,2026-06-30,",
    ])
    agency = "renew policy staff --person Eva --employer Flexwerk"
    expect run_command("{agency} --start 2024-06-01 --end 2024-08-31").stdout.lines() == [
      "Eva at Flexwerk, 2024-06-01 to 2024-08-31: stays temporary",
      "  sets off at Delft: permanent from 2025-01-01, by the number of contracts, until leaving on 2026-06-30 (instead of from 2026-01-01)",
    ]
  })
}

test "renew says when its answer rests on a departure that cuts the contract short" with scenarios {
  with_tool(() => {
    write_staff([
      "Eva,1,contract,Delft,2025-01-01,2027-06-30,", "Eva,,departure,Delft,,2027-03-31,",
    ])
    eva = "renew policy staff --person Eva --employer Delft"
    expect run_command("{eva} --start 2027-03-31 --end 2035-06-30").stdout.lines() == [
      "Eva at Delft, 2027-03-31 to 2035-06-30: stays temporary",
      "  a recorded departure ends it on 2027-03-31",
      "  sets off nothing new",
    ]
  })
}

test "renew says when a backdated pause would take permanence away" with scenarios {
  with_tool(() => {
    write_staff([
      "Sanne,S1,contract,Gouda,2023-10-01,2024-09-30,",
      "Sanne,S2,contract,Gouda,2025-03-01,2027-02-28,",
      "Tom,T1,contract,Rijswijk,2023-10-01,2024-09-30,",
      "Tom,T2,contract,Delft,2025-03-01,2027-02-28,",
    ])
    study = "renew policy staff --exception study --start 2024-10-01"
    expect run_command("{study} --end 2025-02-28 --person Sanne --employer Gouda") == printed([
      "Sanne at Gouda, 2024-10-01 to 2025-02-28: stays temporary",
      "  takes away at Gouda: permanent from 2026-10-01, by total duration",
    ])
    expect run_command("{study} --end 2024-11-30 --person Tom --employer Rijswijk") == printed([
      "Tom at Rijswijk, 2024-10-01 to 2024-11-30: stays temporary",
      "  takes away at Delft: permanent from 2026-10-01, by total duration (put off to 2026-12-01)",
    ])
  })
}

test "renew lists losses last, by their old first days and then by employer" with scenarios {
  with_tool(() => {
    write_staff([
      "Eva,1,placement,Flexwerk,2023-10-01,2024-09-30,",
      "Eva,2,contract,Gouda,2025-02-01,2027-02-28,",
      "Eva,3,contract,Delft,2025-03-01,2026-10-15,",
      "Eva,4,placement,Flexwerk,2025-04-01,2026-09-30,",
      "Eva,5,placement,Flexwerk,2026-10-10,2026-10-20,",
      "Eva,,departure,Flexwerk,,2024-10-31,",
      "Eva,,departure,Gouda,,2026-12-31,",
    ])
    study = "renew policy staff --person Eva --employer Flexwerk --exception study"
    expect run_command("{study} --start 2024-10-01 --end 2024-11-30") == printed([
      "Eva at Flexwerk, 2024-10-01 to 2024-11-30: stays temporary",
      "  a recorded departure ends it on 2024-10-31",
      "  takes away at Delft: permanent from 2026-10-01, by total duration",
      "  takes away at Gouda: permanent from 2026-10-01, by total duration, until leaving on 2026-12-31 (put off to 2026-11-01)",
      "  takes away at Flexwerk: permanent from 2026-10-10, by total duration",
    ])
  })
}

test "a placement in a gap can bring a later extension's permanence forward" with scenarios {
  with_tool(() => {
    write_staff([
      "Eva,E1,placement,Flexwerk,2025-01-01,2025-12-31,",
      "Eva,E2,contract,Delft,2026-01-01,2026-12-31,",
      "Eva,E3,extension,Delft,2027-07-01,2028-12-31,",
      "Eva,,departure,Delft,,2028-06-30,",
    ])
    eva = "renew policy staff --person Eva --employer Flexwerk"
    expect run_command("{eva} --start 2027-02-01 --end 2027-04-30") == printed([
      "Eva at Flexwerk, 2027-02-01 to 2027-04-30: stays temporary",
      "  sets off at Delft: permanent from 2027-07-01, by the number of contracts, until leaving on 2028-06-30 (instead of from 2028-01-01)",
    ])
  })
}

test "a contract that begins on the day of a departure lasts one day" with scenarios {
  with_tool(() => {
    write_staff([
      "Mees,M1,contract,Delft,2026-03-01,2027-02-28,",
      "Mees,,departure,Delft,,2027-02-28,",
    ])
    mees = "renew policy staff --person Mees --employer Delft"
    expect run_command("{mees} --start 2027-02-28 --end 2030-02-28") == printed([
      "Mees at Delft, 2027-02-28 to 2030-02-28: stays temporary",
      "  a recorded departure ends it on 2027-02-28",
      "  sets off nothing new",
    ])
  })
}
