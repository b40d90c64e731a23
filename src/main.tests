// Runs the real main on a simulated machine, for the tests in end_to_end/.
import server/scenarios { CommandResult, write_file }
import ./helpers { day, example_policy, policy_text }

const example_contracts: [u8] = embed "../examples/contracts.csv"

// The machine has the example's files, as "policy" and "staff".
pub fn with_tool(scene: fn()) {
  scenarios.run(main, autostart: false, () => {
    write_file("policy", policy_text())
    write_file("staff", example_contracts)
    scene()
  })
}

pub fn write_staff(rows: [Str]) {
  write_file("staff", "person,id,kind,employer,start,end,exception\n" + rows.join("\n"))
}

// Rows that leave no renewal when they end, on 2027-01-31. Wim's ids are W1, W2 and W3.
pub fn three_gouda_contracts(name: Str) -> Text {
  initial = name.first_bytes(1)
  [
    "{name},{initial}1,contract,Gouda,2025-01-01,2025-06-30,",
    "{name},{initial}2,extension,Gouda,2025-07-01,2025-12-31,",
    "{name},{initial}3,extension,Gouda,2026-01-01,2027-01-31,",
  ].join("\n")
}

pub fn printed(lines: [Str]) -> CommandResult { CommandResult { stdout: lines.join("\n") + "\n" } }

pub fn refused(message: Str) -> CommandResult {
  CommandResult { exit_code: 2, stderr: "chains: {message}\n" }
}

// This one is here because it calls main's private functions.
test "a damaged sheet is refused or reported on, without a panic" (position: u16, new_byte: u8?) {
  var input = copy example_contracts
  index = Int(position) % input.size
  if new_byte is some(byte) { input[index] = byte } else { input.truncate(index) }

  people = sheet.parse(input.utf8_lossy()) catch _ { return }
  options = Report { on: calendar.date(day("2027-01-08")), person: none }
  lines = run_report(example_policy(), people, options) catch _ { return }
  expect lines[0] == "On 2027-01-08"
}
