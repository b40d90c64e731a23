// What `report` says of chains, permanence and renewals. notices.tests has its notices.
import server/scenarios { CommandResult, run_command, write_file }
import ../helpers { policy_text }
import ../main { printed, three_gouda_contracts, with_tool, write_staff }

const example_report: [u8] = embed "../../examples/report.txt"

test "the example's report" with scenarios {
  with_tool(() => {
    expect run_command("report policy staff --on 2027-01-08")
      == CommandResult { stdout: example_report.utf8_lossy() }

    one = run_command("report policy staff --on 2027-02-01 --person anouk").stdout
    expect one.contains("notice for A2 was due by 2027-01-31") and not one.contains("Bram")
  })
}

test "a report with no date is for today" with scenarios {
  with_tool(() => {
    expect run_command("report policy staff") == run_command("report policy staff --on 2027-03-01")
  })
}

test "a report warns of what a renewal would set off" with scenarios {
  with_tool(() => {
    write_staff([
      "Eva,1,placement,Flexwerk,2023-01-01,2023-12-31,",
      "Eva,2,contract,Delft,2024-01-01,2024-12-31,",
      "Eva,3,contract,Rijswijk,2025-03-01,2025-03-31,",
    ])
    text = run_command("report policy staff --on 2024-10-01").stdout
    expect text.contains("sets off at Rijswijk: permanent from 2025-03-01, by the number of")
    expect text.contains("any renewal from 2025-04-01 is permanent at once, by the number of")
  })
}

test "when no renewal is left, a report gives the day for a fresh chain" with scenarios {
  with_tool(() => {
    write_staff([
      three_gouda_contracts("Wim"),
      "Wim,W3,notice,Gouda,,2026-12-01,",
      "Pim,P1,contract,Delft,2024-03-01,2027-02-28,",
    ])
    expect run_command("report policy staff --on 2027-01-08") == printed([
      "On 2027-01-08",
      "",
      "Wim at Gouda: temporary, on a contract to 2027-01-31",
      "  chain: 3 of 3 contracts, 761 of 1095 days",
      "    W1 contract with Gouda, 2025-01-01 to 2025-06-30",
      "    W2 extension with Gouda, 2025-07-01 to 2025-12-31",
      "    W3 extension with Gouda, 2026-01-01 to 2027-01-31",
      "  notice for W3 was given on 2026-12-01",
      "  any renewal from 2027-02-01 is permanent at once, by the number of contracts",
      "    a fresh chain can begin on 2027-08-02",
      "",
      "Pim at Delft: temporary, on a contract to 2027-02-28",
      "  chain: 1 of 3 contracts, 1095 of 1095 days",
      "    P1 contract with Delft, 2024-03-01 to 2027-02-28",
      "  notice for P1 is due by 2027-01-31",
      "  any renewal from 2027-03-01 is permanent at once, by total duration",
      "    a fresh chain can begin on 2027-09-02",
    ])
  })
}

test "an extension may follow a rehire, or a departure from a predecessor" with scenarios {
  with_tool(() => {
    write_staff([
      "Ravi,R1,contract,Gouda,2026-01-01,2026-06-30,",
      "Ravi,,departure,Gouda,,2026-03-31,",
      "Ravi,R2,contract,Gouda,2026-07-01,2026-12-31,",
      "Ravi,R3,extension,Gouda,2027-01-01,2027-06-30,",
      "Vera,V1,contract,Rijswijk,2026-01-01,2026-12-31,",
      "Vera,,departure,Rijswijk,,2026-12-31,",
      "Vera,V2,extension,Delft,2027-01-01,2027-12-31,",
    ])
    expect run_command("report policy staff --on 2027-01-08") == printed([
      "On 2027-01-08",
      "",
      "Ravi at Gouda: temporary, on a contract to 2027-06-30",
      "  chain: 3 of 3 contracts, 546 of 1096 days",
      "    R1 contract with Gouda, 2026-01-01 to 2026-03-31 (left early)",
      "    R2 contract with Gouda, 2026-07-01 to 2026-12-31",
      "    R3 extension with Gouda, 2027-01-01 to 2027-06-30",
      "  notice for R3 is due by 2027-05-31",
      "  any renewal from 2027-07-01 is permanent at once, by the number of contracts",
      "    a fresh chain can begin on 2028-01-02",
      "",
      "Vera at Rijswijk: not employed",
      "  chain: 1 of 3 contracts, 365 of 1096 days",
      "    V1 contract with Rijswijk, 2026-01-01 to 2026-12-31",
      "  longest temporary renewal: 2027-01-08 to 2028-12-31",
      "    a longer one turns permanent, by total duration",
      "",
      "Vera at Delft: temporary, on a contract to 2027-12-31",
      "  chain: 2 of 3 contracts, 730 of 1096 days",
      "    V1 contract with Rijswijk, 2026-01-01 to 2026-12-31",
      "    V2 extension with Delft, 2027-01-01 to 2027-12-31",
      "  notice for V2 is due by 2027-11-30",
      "  longest temporary renewal: 2028-01-01 to 2028-12-31",
      "    a longer one turns permanent, by total duration",
    ])
  })
}

fn leave_gaps_uncounted() {
  write_file("policy", policy_text().replace(`"gaps_count": true`, `"gaps_count": false`))
}

test "three contracts of twelve months don't exceed 36 months" with scenarios {
  with_tool(() => {
    leave_gaps_uncounted()
    write_staff([
      "Eva,E1,contract,Gouda,2021-01-01,2021-12-31,",
      "Eva,E2,contract,Gouda,2022-07-01,2023-06-30,",
      "Eva,E3,contract,Gouda,2024-01-01,2024-12-31,",
    ])
    expect run_command("report policy staff --on 2024-12-31") == printed([
      "On 2024-12-31",
      "",
      "Eva at Gouda: temporary, on a contract to 2024-12-31",
      "  chain: 3 of 3 contracts, 1096 of 1096 days",
      "    E1 contract with Gouda, 2021-01-01 to 2021-12-31",
      "    E2 contract with Gouda, 2022-07-01 to 2023-06-30",
      "    E3 contract with Gouda, 2024-01-01 to 2024-12-31",
      "  notice for E3 was due by 2024-11-30",
      "  any renewal from 2025-01-01 is permanent at once, by the number of contracts",
      "    a fresh chain can begin on 2025-07-02",
    ])
  })
}

test "after two years around a pause, the longest renewal is one year" with scenarios {
  with_tool(() => {
    write_staff([
      "Piet,P1,contract,Gouda,2022-09-01,2023-08-31,",
      "Piet,P2,contract,Gouda,2023-09-01,2024-08-31,study",
      "Piet,P3,contract,Gouda,2024-09-01,2025-08-31,",
    ])
    expect run_command("report policy staff --on 2025-07-01") == printed([
      "On 2025-07-01",
      "",
      "Piet at Gouda: temporary, on a contract to 2025-08-31",
      "  chain: 2 of 3 contracts, 730 of 1095 days",
      "    P1 contract with Gouda, 2022-09-01 to 2023-08-31",
      "    P2 contract with Gouda, 2023-09-01 to 2024-08-31 (study)",
      "    P3 contract with Gouda, 2024-09-01 to 2025-08-31",
      "  notice for P3 is due by 2025-07-31",
      "  longest temporary renewal: 2025-09-01 to 2026-08-31",
      "    a longer one turns permanent, by total duration",
    ])
  })
}

test "a stretch takes only its whole months, and all its days are used" with scenarios {
  with_tool(() => {
    leave_gaps_uncounted()
    write_staff([
      "Omar,O1,contract,Gouda,2025-02-01,2025-03-10,",
      "Omar,O2,contract,Gouda,2025-07-01,2028-06-30,",
    ])
    expect run_command("report policy staff --on 2027-01-08") == printed([
      "On 2027-01-08",
      "",
      "Omar at Gouda: temporary, on a contract to 2028-06-30",
      "  chain: 2 of 3 contracts, 1134 of 1094 days",
      "    O1 contract with Gouda, 2025-02-01 to 2025-03-10",
      "    O2 contract with Gouda, 2025-07-01 to 2028-06-30",
      "  permanent from 2028-05-22, by total duration",
    ])
  })
}

test "a report keeps an old chain, and the permanence that a departure ended" with scenarios {
  with_tool(() => {
    write_staff([
      "Sem,S1,contract,Gouda,2019-01-01,2022-06-30,",
      "Sem,,departure,Gouda,,2022-03-31,",
      "Sem,S2,contract,Gouda,2025-01-01,2025-12-31,",
      "Sem,S3,contract,Gouda,2026-09-01,2027-08-31,training",
    ])
    expect run_command("report policy staff --on 2027-01-08") == printed([
      "On 2027-01-08",
      "",
      "Sem at Gouda: under an exception, on a contract to 2027-08-31",
      "  chain: 1 of 3 contracts, 1186 of 1096 days",
      "    S1 contract with Gouda, 2019-01-01 to 2022-03-31 (left early)",
      "  chain: 1 of 3 contracts, 365 of 1095 days",
      "    S2 contract with Gouda, 2025-01-01 to 2025-12-31",
      "  outside any chain: S3 contract with Gouda, 2026-09-01 to 2027-08-31 (training)",
      "  permanent from 2022-01-01, by total duration, until leaving on 2022-03-31",
      "  notice for S3 is due by 2027-07-31",
      "  longest temporary renewal: 2027-09-01 to 2030-08-31",
      "    a longer one turns permanent, by total duration",
    ])
  })
}

test "a report says when a renewal would bring a permanence forward" with scenarios {
  with_tool(() => {
    write_staff([
      "Daan,D1,placement,Flexwerk,2026-09-01,2026-10-31,",
      "Daan,D2,placement,Flexwerk,2026-11-01,2027-01-31,",
      "Daan,D3,contract,Gouda,2027-03-01,2030-02-28,",
    ])
    expect run_command("report policy staff --on 2027-01-08") == printed([
      "On 2027-01-08",
      "",
      "Daan at Flexwerk: temporary, on a contract to 2027-01-31",
      "  chain: 2 of 3 contracts, 153 of 1096 days",
      "    D1 placement with Flexwerk, 2026-09-01 to 2026-10-31",
      "    D2 placement with Flexwerk, 2026-11-01 to 2027-01-31",
      "  longest temporary renewal: 2027-02-01 to 2029-08-31",
      "    sets off at Gouda: permanent from 2027-03-01, by the number of contracts (instead of from 2029-09-01)",
      "    a longer one turns permanent, by total duration",
      "",
      "Daan at Gouda: not employed",
      "  chain: 3 of 3 contracts, 1277 of 1096 days",
      "    D1 placement with Flexwerk, 2026-09-01 to 2026-10-31",
      "    D2 placement with Flexwerk, 2026-11-01 to 2027-01-31",
      "    D3 contract with Gouda, 2027-03-01 to 2030-02-28",
      "  permanent from 2029-09-01, by total duration",
    ])
  })
}

test "a policy's periods may be in weeks and days" with scenarios {
  with_tool(() => {
    in_weeks = """
      \{
        "limits": \{ "contracts": 6, "duration": "78 weeks", "gaps_count": false },
        "break": "26 weeks",
        "notice": \{ "period": "14 days", "min_contract": "13 weeks" },
        "employers": \{ "Flexwerk": \{} },
        "exceptions": \{}
      }
      """
    write_file("policy", in_weeks)
    write_staff([
      "Lotte,L1,placement,Flexwerk,2026-01-05,2026-07-05,",
      "Lotte,L2,placement,Flexwerk,2026-08-03,2027-01-31,",
    ])
    expect run_command("report policy staff --on 2027-01-08") == printed([
      "On 2027-01-08",
      "",
      "Lotte at Flexwerk: temporary, on a contract to 2027-01-31",
      "  chain: 2 of 6 contracts, 364 of 546 days",
      "    L1 placement with Flexwerk, 2026-01-05 to 2026-07-05",
      "    L2 placement with Flexwerk, 2026-08-03 to 2027-01-31",
      "  notice for L2 is due by 2027-01-17",
      "  longest temporary renewal: 2027-02-01 to 2027-08-01",
      "    a longer one turns permanent, by total duration",
    ])
  })
}
