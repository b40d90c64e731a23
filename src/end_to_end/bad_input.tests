// What the commands refuse, in their options, the policy and the sheet, and what they then say.
import server/scenarios { run_command, write_file }
import ../helpers { policy_text, policy_text_with }
import ../main { refused, with_tool, write_staff }

test "every command refuses an option that's given twice" with scenarios {
  with_tool(() => {
    report_line = "report policy staff --on 2027-01-08 --person Anouk"
    due_line = "due policy staff --on 2027-01-08 --until 2027-03-01 --employer Delft"
    renew_line = "renew policy staff --person Anouk --employer Delft --start 2027-03-01 --end 2030-01-01 --exception study"
    (command, option, same, other) = each(
      (report_line, "--on", "2027-01-08", "2027-01-09"),
      (report_line, "--person", "Anouk", "Bram"),
      (due_line, "--on", "2027-01-08", "2027-01-09"),
      (due_line, "--until", "2027-03-01", "2027-04-01"),
      (due_line, "--employer", "Delft", "Gouda"),
      (renew_line, "--person", "Anouk", "Bram"),
      (renew_line, "--employer", "Delft", "Gouda"),
      (renew_line, "--start", "2027-03-01", "2031-01-01"),
      (renew_line, "--end", "2030-01-01", "2027-04-01"),
      (renew_line, "--exception", "study", "training"),
    )
    expect run_command(command).exit_code == 0
    expect run_command("{command} {option}{each(" ", "=")}{each(same, other)}")
      == refused("{option} was given twice (see --help)")
  })
}

test "bad input is named, and gives no report" with scenarios {
  with_tool(() => {
    expect run_command("report policy x") == refused("\"x\": no such file or folder")
    expect run_command("report policy staff --person Eva")
      == refused("there are no contracts for \"Eva\"")

    write_staff(["Eva,1,contract,Delft,2024-01-01,2023-12-31,"])
    expect run_command("report policy staff")
      == refused("staff: line 2: the end is before the start")

    write_staff(["Eva,1,contract,Ede,2024-01-01,2024-12-31,"])
    expect run_command("report policy staff") == refused("Eva: the policy has no employer \"Ede\"")

    row = "Eva,1,contract,Delft,2024-01-01,2024-12-31,"
    write_staff([row, row])
    expect run_command("report policy staff") == refused("Eva: two contracts have the id \"1\"")

    write_file("staff", row)
    expect run_command("report policy staff")
      == refused("staff: the first row has no column \"person\"")
  })
}

test "a policy that's missing or wrong gives no report" with scenarios {
  with_tool(() => {
    expect run_command("report x staff") == refused("\"x\": no such file or folder")

    write_file("policy", policy_text().replace(`["Delft"]`, `["Delf"]`))
    expect run_command("report policy staff")
      == refused("policy: an employer succeeds one that isn't listed")
  })
}

test "every command refuses a mistake in the closed days, and names the field" with scenarios {
  with_tool(() => {
    (field, value) = each(
      ("closed_weekends", `"true"`),
      ("closed_weekends", "1"),
      ("closed_weekends", "null"),
      ("holidays", `["2027-02-30"]`),
      ("holidays", `["2027-04-27", "27-04-2027"]`),
      ("holidays", `"2027-04-27"`),
      ("holidays", "[20935]"),
      ("holidays", "[null]"),
      ("holidays", `{}`),
      ("holidays", "null"),
    )
    write_file("policy", policy_text_with("\"{field}\": {value}"))
    outcome = run_command(
      each(
        "report policy staff",
        "due policy staff --on 2027-01-08",
        "renew policy staff --person Anouk --employer Delft --start 2027-03-01 --end 2027-03-31",
      )
    )
    expect outcome.exit_code == 2 and outcome.stdout.is_empty()
    expect outcome.stderr.contains("notice.{field}")
  })
}

test "an extension that was signed before a departure is refused" with scenarios {
  with_tool(() => {
    write_staff([
      "Noor,N1,contract,Gouda,2025-01-01,2025-06-30,",
      "Noor,N2,extension,Gouda,2025-07-01,2025-12-31,",
      "Noor,N3,extension,Gouda,2026-01-01,2026-06-30,",
      "Noor,N4,extension,Gouda,2026-07-01,2026-12-31,",
      "Noor,,departure,Gouda,,2026-06-15,",
    ])
    command = each(
      "report policy staff --on 2027-01-08",
      "renew policy staff --person Noor --employer Gouda --start 2027-01-08 --end 2027-01-31",
    )
    expect run_command(command) == refused(
      "Noor: extension \"N4\" begins after the departure from Gouda on 2026-06-15: remove the row, or record it as a contract"
    )
  })
}

test "a notice that matches no contract is refused" with scenarios {
  with_tool(() => {
    write_staff([
      "Anouk,A2,contract,Delft,2026-03-01,2027-02-28,", "Anouk,A2,notice,Gouda,,2027-01-05,",
    ])
    command = each(
      "report policy staff --on 2027-01-01",
      "due policy staff --on 2027-01-08",
      "due policy staff --on 2027-01-08 --employer Rijswijk",
      "renew policy staff --person Anouk --employer Delft --start 2027-03-01 --end 2027-03-31",
    )
    expect run_command(command)
      == refused("Anouk: the notice for \"A2\" matches no contract with \"Gouda\"")
  })
}

test "a missing column is named, whatever the separator" with scenarios {
  with_tool(() => {
    write_file(
      "staff",
      "person|id|kind|start|end|exception\n1001|C1|contract|2026-03-01|2027-02-28|\n",
    )
    expect run_command("due policy staff --on 2027-01-08")
      == refused("staff: the first row has no column \"employer\"")
  })
}

test "a row that has text only in an ignored column is refused" with scenarios {
  with_tool(() => {
    text = """
      person,id,kind,employer,start,end,exception,note
      1001,C1,contract,Delft,2026-03-01,2027-02-28,,
      ,,,,,,,ask payroll
      """
    write_file("staff", text + "\n")
    outcome = run_command("due policy staff --on 2027-01-08")
    expect outcome.exit_code == 2 and outcome.stdout.is_empty()
    expect outcome.stderr.contains("line 3")
  })
}
