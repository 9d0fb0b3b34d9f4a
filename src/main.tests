// These tests run the real main on a simulated machine.
import server/scenarios { CommandResult, run_command }
import ./samples

fn with_tool(scene: fn()) {
  scenarios.run(main, autostart: false, files: [("tour", samples.tour)], scene)
}

fn refusal(message: Str) -> CommandResult {
  CommandResult { exit_code: 2, stderr: "whittle: {message}\n" }
}

test "convert reads a file or standard input" with scenarios {
  with_tool(() => {
    expect run_command("convert tour") == CommandResult { stdout: samples.tour }
    expect run_command("convert -", input: samples.tour) == CommandResult { stdout: samples.tour }
  })
}

test "input that can't be read is refused" with scenarios {
  with_tool(() => {
    expect run_command("convert x") == refusal("\"x\": no such file or folder")
    expect run_command("convert -", input: "\nhalt")
      == refusal("-: line 2: expected an instruction")
  })
}
