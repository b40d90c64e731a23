import server/scenarios { CommandResult, run_command }
import ../main { with_tool }

const readme: [u8] = embed "../../README.md"

test "the README's examples print just what it shows" with scenarios {
  with_tool(() => {
    examples = readme.utf8_lossy().replace("\\\n", "").split_text("```console\n$ out/chains ")
    expect examples.size == 1 + 3
    for example in examples[1..] {
      (command, some(output)) = example.cut_text("```").0.cut('\n') else panic("it has output")
      on_machine =
        command.replace("examples/policy.json", "policy").replace("examples/contracts.csv", "staff")
      expect run_command(on_machine) == CommandResult { stdout: output }
    }
  })
}
