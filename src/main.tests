// These tests run the real main on a simulated machine.
import server/scenarios { CommandResult, read_file, run_command }
import ./samples

fn with_tool(scene: fn()) {
  scenarios.run(main, autostart: false, files: [("tour", samples.tour)], scene)
}

fn refusal(message: Str) -> CommandResult {
  CommandResult { exit_code: 2, stderr: "whittle: {message}\n" }
}

test "convert reads a file or standard input" with scenarios {
  with_tool(() => {
    expect run_command("convert tour") == CommandResult { stdout: samples.tour }
    expect run_command("convert -", input: samples.tour) == CommandResult { stdout: samples.tour }
  })
}

test "input that can't be read is refused" with scenarios {
  with_tool(() => {
    expect run_command("convert x") == refusal("\"x\": no such file or folder")
    expect run_command("convert -", input: "\nhalt")
      == refusal("-: line 2: expected an instruction")
  })
}

test "convert goes to binary and back" with scenarios {
  with_tool(() => {
    expect run_command("convert tour --binary -o packed") == CommandResult {}
    expect run_command("convert packed") == CommandResult { stdout: samples.tour }
    expect run_command("convert -", input: [0, 'w', 'b', 2])
      == refusal("-: byte 0: this isn't version 1 of the binary format")
  })
}

test "convert doesn't overwrite its input" with scenarios {
  with_tool(() => {
    expect run_command("convert tour --binary -o ./tour")
      == refusal("the output would overwrite the input")
    expect read_file("tour") == samples.tour
  })
}

test "a program that isn't well formed is refused" with scenarios {
  with_tool(() => {
    expect run_command("convert -", input: "func @f(%a: bool) -> int\n\nret %a")
      == refusal("-: line 3: 'ret' has an operand of the wrong type")
    expect run_command("convert -", input: [0, 'w', 'b', 1, 2, 0x40, 0, 0x13, 1, 0x10])
      == refusal("-: instruction 1: 'ret' uses a value that doesn't exist")
  })
}

test "generate writes a program that can be read" with scenarios {
  with_tool(() => {
    expect run_command("generate --functions 3 --binary -o made") == CommandResult {}
    text = run_command("generate --functions 3").stdout
    expect text.count("func ") == 3
    expect run_command("convert made") == CommandResult { stdout: text }
    expect run_command("generate --functions 10000 --blocks 10000").exit_code == 2
  })
}

const folds_to_zero = """
  func @main(%n: int) -> int
    %four: int = add 2, 2
    %zero: int = sub %four, 4
    print %n
    %ratio: int = div 100, %zero
    ret %ratio
  """

test "run says whether a pass fails" with scenarios {
  with_tool(() => {
    expect run_command("run tour --pass fold") == CommandResult { stdout: "fold: ok\n" }
    expect run_command("run - --pass fold", input: folds_to_zero)
      == CommandResult { exit_code: 1, stdout: "fold: crash: division by zero\n" }
    expect run_command("run tour --pass polish").exit_code == 2
    expect run_command("passes").stdout.starts_with("fold    works out")
  })
}
