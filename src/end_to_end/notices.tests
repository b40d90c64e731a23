// Notices in `report` and `due`: when they were given, and how closed days move their deadlines.
import server/scenarios { run_command, write_file }
import ../helpers { policy_text_with }
import ../main { printed, with_tool, write_staff }

test "a report says when notice was given, and how late" with scenarios {
  with_tool(() => {
    write_staff([
      "Eva,E1,notice,Delft,,2027-01-07,",
      "Eva,E1,contract,Delft,2026-02-01,2027-01-31,",
      "Eva,E1,notice,Delft,,2027-01-05,",
      "Femke,F1,contract,Delft,2026-02-01,2027-01-31,",
      "Femke,F1,notice,Delft,,2027-01-01,",
      "Gijs,G1,contract,Gouda,2026-02-01,2027-01-31,",
      "Gijs,G1,notice,Gouda,,2026-12-31,",
      "Gijs,G2,extension,Gouda,2027-02-01,2028-01-31,",
      "Gijs,G2,notice,Gouda,,2027-01-08,",
      "Hanna,H1,contract,Gouda,2026-02-01,2027-01-31,",
      "Hanna,H1,notice,Gouda,,2027-01-09,",
      "Hanna,H2,extension,Gouda,2027-02-01,2027-03-31,",
      "Hanna,H2,notice,Gouda,,2027-01-04,",
    ])
    expect run_command("report policy staff --on 2027-01-08") == printed([
      "On 2027-01-08",
      "",
      "Eva at Delft: temporary, on a contract to 2027-01-31",
      "  chain: 1 of 3 contracts, 365 of 1096 days",
      "    E1 contract with Delft, 2026-02-01 to 2027-01-31",
      "  notice for E1 was given on 2027-01-05, 5 days late",
      "  longest temporary renewal: 2027-02-01 to 2029-01-31",
      "    a longer one turns permanent, by total duration",
      "",
      "Femke at Delft: temporary, on a contract to 2027-01-31",
      "  chain: 1 of 3 contracts, 365 of 1096 days",
      "    F1 contract with Delft, 2026-02-01 to 2027-01-31",
      "  notice for F1 was given on 2027-01-01, 1 day late",
      "  longest temporary renewal: 2027-02-01 to 2029-01-31",
      "    a longer one turns permanent, by total duration",
      "",
      "Gijs at Gouda: temporary, on a contract to 2027-01-31",
      "  chain: 2 of 3 contracts, 730 of 1096 days",
      "    G1 contract with Gouda, 2026-02-01 to 2027-01-31",
      "    G2 extension with Gouda, 2027-02-01 to 2028-01-31",
      "  notice for G1 was given on 2026-12-31",
      "  notice for G2 was given on 2027-01-08",
      "  longest temporary renewal: 2028-02-01 to 2029-01-31",
      "    a longer one turns permanent, by total duration",
      "",
      "Hanna at Gouda: temporary, on a contract to 2027-01-31",
      "  chain: 2 of 3 contracts, 424 of 1096 days",
      "    H1 contract with Gouda, 2026-02-01 to 2027-01-31",
      "    H2 extension with Gouda, 2027-02-01 to 2027-03-31",
      "  notice for H1 was due by 2026-12-31",
      "  longest temporary renewal: 2027-04-01 to 2029-01-31",
      "    a longer one turns permanent, by total duration",
    ])
  })
}

fn with_closed_weekends(scene: fn()) {
  with_tool(() => {
    write_file("policy", policy_text_with(`"closed_weekends": true`))
    scene()
  })
}

test "a Sunday's deadline moves to the Friday, since notice on the Monday is late" with scenarios {
  with_closed_weekends(() => {
    write_staff([
      "Anouk,A2,contract,Delft,2026-03-01,2027-02-28,", "Anouk,A2,notice,Delft,,2027-02-01,",
    ])
    expect run_command("report policy staff --on 2027-01-29").stdout
      .contains("  notice for A2 is due by 2027-01-29\n")
    expect run_command("report policy staff --on 2027-02-01").stdout
      .contains("  notice for A2 was given on 2027-02-01, 1 day late\n")
  })
}

test "a notice was due once its moved deadline has passed, but can still be given in time"
    with scenarios {
  with_closed_weekends(() => {
    write_staff([
      "Sanne,S1,contract,Delft,2026-09-01,2027-08-31,",
      "Tess,T1,contract,Delft,2026-09-01,2027-08-31,",
      "Tess,T1,notice,Delft,,2027-07-31,",
    ])
    expect run_command("report policy staff --on 2027-07-31") == printed([
      "On 2027-07-31",
      "",
      "Sanne at Delft: temporary, on a contract to 2027-08-31",
      "  chain: 1 of 3 contracts, 365 of 1096 days",
      "    S1 contract with Delft, 2026-09-01 to 2027-08-31",
      "  notice for S1 was due by 2027-07-30",
      "  longest temporary renewal: 2027-09-01 to 2029-08-31",
      "    a longer one turns permanent, by total duration",
      "",
      "Tess at Delft: temporary, on a contract to 2027-08-31",
      "  chain: 1 of 3 contracts, 365 of 1096 days",
      "    T1 contract with Delft, 2026-09-01 to 2027-08-31",
      "  notice for T1 was given on 2027-07-31",
      "  longest temporary renewal: 2027-09-01 to 2029-08-31",
      "    a longer one turns permanent, by total duration",
    ])
  })
}

test "days late are counted from the unmoved deadline" with scenarios {
  with_closed_weekends(() => {
    write_staff([
      "Sanne,S1,contract,Delft,2026-09-01,2027-08-31,",
      "Sanne,S1,notice,Delft,,2027-08-02,",
    ])
    expect run_command("report policy staff --on 2027-08-03") == printed([
      "On 2027-08-03",
      "",
      "Sanne at Delft: temporary, on a contract to 2027-08-31",
      "  chain: 1 of 3 contracts, 365 of 1096 days",
      "    S1 contract with Delft, 2026-09-01 to 2027-08-31",
      "  notice for S1 was given on 2027-08-02, 2 days late",
      "  longest temporary renewal: 2027-09-01 to 2029-08-31",
      "    a longer one turns permanent, by total duration",
    ])
  })
}

test "due orders its lines by the moved deadlines" with scenarios {
  with_closed_weekends(() => {
    write_staff([
      "Sanne,S1,contract,Delft,2026-09-01,2027-08-31,",
      "Femke,F1,contract,Gouda,2026-08-31,2027-08-30,",
      "Wout,W1,contract,Gouda,2026-08-01,2027-07-31,",
    ])
    expect run_command("due policy staff --on 2027-06-14 --until 2027-07-31") == printed([
      "Due from 2027-06-14 to 2027-07-31",
      "2027-06-30 Wout at Gouda: notice for W1 is due",
      "2027-07-30 Sanne at Delft: notice for S1 is due",
      "2027-07-30 Femke at Gouda: notice for F1 is due",
      "2027-07-31 Wout at Gouda: work ends; a renewal stays temporary to 2029-07-31",
    ])
  })
}

test "a moved deadline decides whether --until takes its notice in" with scenarios {
  with_closed_weekends(() => {
    write_staff(["Sanne,S1,contract,Delft,2026-09-01,2027-08-31,"])
    expect run_command("due policy staff --on 2027-07-26 --until 2027-07-30") == printed([
      "Due from 2027-07-26 to 2027-07-30",
      "2027-07-30 Sanne at Delft: notice for S1 is due",
    ])
  })
}

test "holidays move a deadline, which can make its notice overdue" with scenarios {
  with_tool(() => {
    write_file("policy", policy_text_with(`"holidays": ["2027-05-06", "2027-04-27", "2027-05-06"]`))
    write_staff([
      "Koen,K1,contract,Delft,2026-05-28,2027-05-27,",
      "Hugo,H1,contract,Gouda,2026-06-07,2027-06-06,",
      "Sanne,S1,contract,Delft,2026-09-01,2027-08-31,",
    ])
    expect run_command("due policy staff --on 2027-04-27 --until 2027-07-31") == printed([
      "Due from 2027-04-27 to 2027-07-31",
      "2027-04-26 Koen at Delft: notice for K1 is overdue",
      "2027-05-05 Hugo at Gouda: notice for H1 is due",
      "2027-05-27 Koen at Delft: work ends; a renewal stays temporary to 2029-05-27",
      "2027-06-06 Hugo at Gouda: work ends; a renewal stays temporary to 2029-06-06",
      "2027-07-31 Sanne at Delft: notice for S1 is due",
    ])
  })
}

test "a deadline moves past several closed days" with scenarios {
  with_tool(() => {
    write_file(
      "policy",
      policy_text_with(`"closed_weekends": true, "holidays": ["2027-12-31", "2027-12-30"]`),
    )
    write_staff(["Noor,N1,contract,Rijswijk,2027-02-01,2028-01-31,"])
    expect run_command("due policy staff --on 2027-12-01") == printed([
      "Due from 2027-12-01 to 2028-01-31",
      "2027-12-29 Noor at Rijswijk: notice for N1 is due",
      "2028-01-31 Noor at Rijswijk: work ends; a renewal stays temporary to 2030-01-31",
    ])
  })
}
