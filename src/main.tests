// These tests run the real main on a simulated machine. Those of `reduce` are in command/.
import server/scenarios { CommandResult, read_file, run_command }
import ./samples { folds_to_zero, swaps, waits }

pub fn with_tool(scene: fn()) {
  scenarios.run(main, autostart: false, files: [("tour", samples.tour)], scene)
}

pub fn refusal(message: Str) -> CommandResult {
  CommandResult { exit_code: 2, stderr: "whittle: {message}\n" }
}

// ## convert

test "convert reads a file or standard input" with scenarios {
  with_tool(() => {
    expect run_command("convert tour") == CommandResult { stdout: samples.tour }
    expect run_command("convert -", input: samples.tour) == CommandResult { stdout: samples.tour }
  })
}

test "input that can't be read is refused" with scenarios {
  with_tool(() => {
    expect run_command("convert x") == refusal("\"x\": no such file or folder")
    expect run_command("convert -", input: "\nhalt")
      == refusal("-: line 2: expected an instruction")
  })
}

test "convert goes to binary and back" with scenarios {
  with_tool(() => {
    expect run_command("convert tour --binary -o packed") == CommandResult {}
    expect run_command("convert packed") == CommandResult { stdout: samples.tour }
    expect run_command("convert -", input: [0, 'w', 'b', 2])
      == refusal("-: byte 0: this isn't version 1 of the binary format")
  })
}

test "convert doesn't overwrite its input" with scenarios {
  with_tool(() => {
    expect run_command("convert tour --binary -o ./tour")
      == refusal("the output would overwrite the input")
    expect read_file("tour") == samples.tour
  })
}

test "a program that isn't well formed is refused" with scenarios {
  with_tool(() => {
    expect run_command("convert -", input: "func @f(%a: bool) -> int\n\nret %a")
      == refusal("-: line 3: 'ret' has an operand of the wrong type")
    expect run_command("convert -", input: [0, 'w', 'b', 1, 2, 0x40, 0, 0x13, 1, 0x10])
      == refusal("-: instruction 1: 'ret' uses a value that doesn't exist")
  })
}

// ## generate

test "generate writes a program that can be read" with scenarios {
  with_tool(() => {
    expect run_command("generate --functions 3 --binary -o made") == CommandResult {}
    text = run_command("generate --functions 3").stdout
    expect text.count("func ") == 3
    expect run_command("convert made") == CommandResult { stdout: text }
    expect run_command("generate --functions 10000 --blocks 10000").exit_code == 2
  })
}

test "generate writes a program that returns, if it's asked to" with scenarios {
  with_tool(() => {
    expect run_command("generate --runnable --functions 20 -o made") == CommandResult {}
    expect run_command("exec made").exit_code == 0
  })
}

// ## exec

const traps = """
  func @main(%zero: int) -> int
    %less: bool = lt %zero, 0
    %at_least: bool = not %less
    %shown: int = select %at_least, 1, 2
    print %shown
    %unused: int = div 7, %zero
    print 3
    ret 0
  """

test "exec writes what's printed, and allows exactly its steps" with scenarios {
  with_tool(() => {
    printed = "1\n2147483647\n1\n-1073741820\n"
    expect run_command("exec - --steps 37", input: swaps)
      == CommandResult { stdout: "{printed}returns -1073741820\n" }
    expect run_command("exec - --steps 36", input: swaps)
      == CommandResult { exit_code: 1, stdout: "{printed}runs out of steps\n" }
    expect run_command("exec - --steps -1", input: swaps).exit_code == 2
  })
}

test "exec says why a program doesn't return" with scenarios {
  with_tool(() => {
    expect run_command("exec -", input: traps)
      == CommandResult { exit_code: 1, stdout: "1\ndivides by zero\n" }
    expect run_command("exec -", input: "")
      == CommandResult { exit_code: 1, stdout: "has no function\n" }
  })
}

// ## run

const overflows = "func @main() -> int\n{samples.overflow(2)}\nprint %d\nret %d"

test "run says whether a pass fails" with scenarios {
  with_tool(() => {
    expect run_command("run - --pass fold", input: swaps) == CommandResult { stdout: "fold: ok\n" }
    expect run_command("run tour --pass fold --steps 1000")
      == CommandResult { stdout: "fold: ok\n", stderr: "not compared: runs out of steps\n" }
    expect run_command("run - --pass fold", input: folds_to_zero)
      == CommandResult { exit_code: 1, stdout: "fold: crash: division by zero\n" }
    expect run_command("run tour --pass polish").exit_code == 2
  })
}

test "run finds wrong code" with scenarios {
  with_tool(() => {
    expect run_command("run - --pass peephole", input: overflows)
      == CommandResult { exit_code: 1, stdout: "peephole: wrong code: prints something else\n" }
    expect run_command("run - --pass peephole --steps 1000", input: waits)
      == CommandResult { exit_code: 1, stdout: "peephole: wrong code: runs out of steps\n" }
  })
}

test "run says why a program wasn't compared" with scenarios {
  with_tool(() => {
    (options, input, reason) = each(
      ("", traps, "divides by zero"),
      ("", "", "has no function"),
      (" --steps 4", overflows, "runs out of steps"),
    )
    expect run_command("run - --pass peephole{options}", input)
      == CommandResult { stdout: "peephole: ok\n", stderr: "not compared: {reason}\n" }
  })
}

// ## passes and cuts

test "passes starts every summary in column 10" with scenarios {
  listing = """
    fold     works out instructions whose inputs are constants
    cse      reuses a value in place of working it out again
    dce      removes the values and parameters that nothing needs
    inliner  replaces the calls of short functions with their bodies
    peephole rewrites three patterns of arithmetic to simpler ones

    """
  with_tool(() => expect run_command("passes") == CommandResult { stdout: listing })
}

test "cuts lists each kind, and marks those for wrong code" with scenarios {
  listing = """
    drop_function    drop a function, and use 0 or false for its calls
    drop_uncalled    for wrong code, drop a function that was never called
    tied_operand     for wrong code, use the number that a comparison's input had at its last tie
    drop_outer_call  for wrong code, use the last answer of one of several outermost calls
    call_directly    for wrong code, repeat a function's last call without those that led to it
    call_at_corner   for wrong code, do so with an earlier call, where an instruction tied or wrapped
    keep_last_edge   for wrong code, collapse a branch to the side that it last took
    merge_function   for wrong code, merge a function that has one ret into its only call
    last_value       for wrong code, use the value that a result or a parameter last had
    add_difference   for wrong code, drop a step of arithmetic, and add the difference that it made
    forward_chain    use the value before it in its chain for a result
    add_along_chain  for wrong code, drop a step, and add its difference to the value before it
    keep_major_edge  collapse a branch to the side that leads to more blocks
    return_early     return 0 or false in place of a jump or a branch
    zero_result      drop a print, or use 0 or false for a result or a parameter
    known_result     use the constant or the value that a result works out to
    return_truth     for wrong code, return a branch's condition in place of the branch
    keep_minor_edge  collapse a branch to its other side
    merge_block      merge a block into the only jump that leads to it
    bypass_block     drop a block that only jumps to another
    forward_first    use an instruction's first input for its result
    forward_second   use its second input
    forward_third    use its third input
    one_result       use 1 or true for a result or a parameter
    zero_operand     use 0 or false for an operand
    one_operand      use 1 or true for an operand
    halve_operand    halve a number

    """
  expect listing.lines().size == Kind.all.size
  with_tool(() => expect run_command("cuts") == CommandResult { stdout: listing })
}
