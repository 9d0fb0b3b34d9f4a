// These tests run the real main on a simulated machine.
import server/scenarios {
  CommandResult, check_all_or_nothing, main_host, read_file, run_command, write_file,
}
import tasks
import ./samples

fn with_tool(scene: fn()) {
  scenarios.run(main, autostart: false, files: [("tour", samples.tour)], scene)
}

fn refusal(message: Str) -> CommandResult {
  CommandResult { exit_code: 2, stderr: "whittle: {message}\n" }
}

test "convert reads a file or standard input" with scenarios {
  with_tool(() => {
    expect run_command("convert tour") == CommandResult { stdout: samples.tour }
    expect run_command("convert -", input: samples.tour) == CommandResult { stdout: samples.tour }
  })
}

test "input that can't be read is refused" with scenarios {
  with_tool(() => {
    expect run_command("convert x") == refusal("\"x\": no such file or folder")
    expect run_command("convert -", input: "\nhalt")
      == refusal("-: line 2: expected an instruction")
  })
}

test "convert goes to binary and back" with scenarios {
  with_tool(() => {
    expect run_command("convert tour --binary -o packed") == CommandResult {}
    expect run_command("convert packed") == CommandResult { stdout: samples.tour }
    expect run_command("convert -", input: [0, 'w', 'b', 2])
      == refusal("-: byte 0: this isn't version 1 of the binary format")
  })
}

test "convert doesn't overwrite its input" with scenarios {
  with_tool(() => {
    expect run_command("convert tour --binary -o ./tour")
      == refusal("the output would overwrite the input")
    expect read_file("tour") == samples.tour
  })
}

test "a program that isn't well formed is refused" with scenarios {
  with_tool(() => {
    expect run_command("convert -", input: "func @f(%a: bool) -> int\n\nret %a")
      == refusal("-: line 3: 'ret' has an operand of the wrong type")
    expect run_command("convert -", input: [0, 'w', 'b', 1, 2, 0x40, 0, 0x13, 1, 0x10])
      == refusal("-: instruction 1: 'ret' uses a value that doesn't exist")
  })
}

test "generate writes a program that can be read" with scenarios {
  with_tool(() => {
    expect run_command("generate --functions 3 --binary -o made") == CommandResult {}
    text = run_command("generate --functions 3").stdout
    expect text.count("func ") == 3
    expect run_command("convert made") == CommandResult { stdout: text }
    expect run_command("generate --functions 10000 --blocks 10000").exit_code == 2
  })
}

test "generate writes a program that returns, if it's asked to" with scenarios {
  with_tool(() => {
    expect run_command("generate --runnable --functions 20 -o made") == CommandResult {}
    expect run_command("exec made").exit_code == 0
  })
}

const folds_to_zero = """
  func @main(%n: int) -> int
    %four: int = add 2, 2
    %zero: int = sub %four, 4
    print %n
    %ratio: int = div 100, %zero
    ret %ratio
  """

test "run says whether a pass fails" with scenarios {
  with_tool(() => {
    expect run_command("run - --pass fold", input: swaps) == CommandResult { stdout: "fold: ok\n" }
    expect run_command("run tour --pass fold --steps 1000")
      == CommandResult { stdout: "fold: ok\n", stderr: "not compared: runs out of steps\n" }
    expect run_command("run - --pass fold", input: folds_to_zero)
      == CommandResult { exit_code: 1, stdout: "fold: crash: division by zero\n" }
    expect run_command("run tour --pass polish").exit_code == 2
  })
}

test "passes starts every summary in column 10" with scenarios {
  listing = """
    fold     works out instructions whose inputs are constants
    cse      reuses a value in place of working it out again
    dce      removes the values and parameters that nothing needs
    inliner  replaces the calls of short functions with their bodies
    peephole rewrites three patterns of arithmetic to simpler ones

    """
  with_tool(() => expect run_command("passes") == CommandResult { stdout: listing })
}

const tiny_division = "func @f0() -> int\n  %0: int = sub 0, 0\n  %1: int = div 0, %0\n  ret 0\n"

test "reduce writes a tiny example that fails in the same way" with scenarios {
  with_tool(() => {
    reduced = run_command("reduce - --pass fold", input: folds_to_zero)
    report = """
      fold: crash: division by zero
      7 -> 4 instructions in 38 tests, and 17 saved by remembering
      minimal: no single cut keeps the error

      """
    expect reduced == CommandResult { stdout: tiny_division, stderr: report }
    expect run_command("reduce - -p fold --binary -o tiny", input: folds_to_zero).stdout == ""
    expect run_command("convert tiny").stdout == tiny_division
    expect run_command("run tiny -p fold").stdout == "fold: crash: division by zero\n"
  })
}

test "when the budget runs out, reduce writes the best so far" with scenarios {
  with_tool(() => {
    report = """
      fold: crash: division by zero
      test 1: drop_function at 1 site leaves 0: no failure
      test 2: zero_result at 5 sites leaves 2: no failure
      7 -> 7 instructions in 2 tests, and 0 saved by remembering
      the budget ran out: to go on, reduce the output with --budget 4

      """
    expect run_command("reduce - -p fold --budget 2 -v -o part", input: folds_to_zero)
      == CommandResult { exit_code: 3, stderr: report }
    expect run_command("reduce part -p fold --budget 20 -o less").exit_code == 3
    expect run_command("convert less").stdout.size < run_command("convert part").stdout.size
    expect run_command("run less -p fold").stdout == "fold: crash: division by zero\n"
    expect run_command("reduce less -p fold").stdout == tiny_division
    expect run_command("reduce part -p fold --budget -1").exit_code == 2
  })
}

test "a candidate with another error is reported, and isn't written" with scenarios {
  with_tool(() => {
    input = "func @same(%n: int) -> bool\n%a: bool = eq %n, %n\nret %a\n{folds_to_zero}"
    reduced = run_command("reduce - -p fold -v", input)
    expect reduced.exit_code == 0 and reduced.stdout == tiny_division
    other = "another error: bad output: 'ret' has an operand of the wrong type"
    expect reduced.stderr.lines()[7..9] == [
      "test 7: drop_function at 1 site leaves 4: {other}",
      "test 8: drop_function at 1 site leaves 7: accepted",
    ]
  })
}

test "reduce writes nothing if the pass doesn't fail" with scenarios {
  with_tool(() => {
    message = "whittle: fold doesn't fail on this program\n"
    expect run_command("reduce - -p fold -o tiny", input: swaps)
      == CommandResult { exit_code: 1, stderr: message }
    expect run_command("reduce tour -p fold -o tiny --steps 1000")
      == CommandResult { exit_code: 1, stderr: "{message}not compared: runs out of steps\n" }
    expect read_file("tiny") is none
  })
}

test "reduce doesn't overwrite its input" with scenarios {
  with_tool(() => {
    expect run_command("reduce tour -p fold -o tour")
      == refusal("the output would overwrite the input")
  })
}

test "reduce finds a bad output before it searches" with scenarios {
  with_tool(() => {
    expect run_command("reduce - -p fold -o nowhere/tiny", input: folds_to_zero)
      == refusal("\"nowhere/tiny\": no such file or folder")
  })
}

test "whatever fails, the output is written whole or not at all" with scenarios {
  with_tool(() => check_all_or_nothing("reduce - -p fold -o tiny", input: folds_to_zero))
}

test "cuts lists each kind" with scenarios {
  with_tool(() => expect run_command("cuts").stdout.lines().size == Kind.all.size)
}

test "reduce doesn't advise a run that would only repeat this one" with scenarios {
  with_tool(() => {
    first = run_command("reduce - -p fold --budget 2", input: folds_to_zero)
    expect run_command("reduce - -p fold --budget 2", input: first.stdout) == first
    expect first.stderr.lines().last()
      == "the budget ran out: to go on, reduce the output with --budget 4"
  })
}

test "following the advice ends in a minimal example" (first_budget: u8) with scenarios {
  set_time_limit(120s)
  with_tool(() => {
    var program = copy folds_to_zero, budget = Int(first_budget) % 40
    for _ in 0..10 {
      reduced = run_command("reduce - -p fold --budget {budget}", input: program)
      program = reduced.stdout
      if reduced.exit_code == 0 { return }
      expect reduced.exit_code == 3
      advised = reduced.stderr.cut_text("--budget ").1 else panic("the advice names a budget")
      budget = advised.trim().to_int() else panic("the advice ends with a number")
    }

    panic("ten runs weren't enough")
  })
}

const swaps = """
  func @main(%unused: bool) -> int
    jump ^loop(1, 2147483647, 0)
  ^loop(%a: int, %b: int, %i: int):
    print %a
    %next: int = add %i, 1
    %more: bool = lt %next, 3
    branch %more, ^loop(%b, %a, %next), ^done
  ^done:
    %r: int = call @half_of_sum(%b, 8)
    print %r
    ret %r

  func @half_of_sum(%x: int, %y: int) -> int
    %s: int = add %x, %y
    %h: int = div %s, 2
    ret %h
  """

test "exec writes what's printed, and allows exactly its steps" with scenarios {
  with_tool(() => {
    printed = "1\n2147483647\n1\n-1073741820\n"
    expect run_command("exec - --steps 37", input: swaps)
      == CommandResult { stdout: "{printed}returns -1073741820\n" }
    expect run_command("exec - --steps 36", input: swaps)
      == CommandResult { exit_code: 1, stdout: "{printed}runs out of steps\n" }
    expect run_command("exec - --steps -1", input: swaps).exit_code == 2
  })
}

const traps = """
  func @main(%zero: int) -> int
    %less: bool = lt %zero, 0
    %at_least: bool = not %less
    %shown: int = select %at_least, 1, 2
    print %shown
    %unused: int = div 7, %zero
    print 3
    ret 0
  """

test "exec says why a program doesn't return" with scenarios {
  with_tool(() => {
    expect run_command("exec -", input: traps)
      == CommandResult { exit_code: 1, stdout: "1\ndivides by zero\n" }
    expect run_command("exec -", input: "")
      == CommandResult { exit_code: 1, stdout: "has no function\n" }
  })
}

const overflows = """
  func @main() -> int
    %m: int = mul 1073741824, 2
    %d: int = div %m, 2
    print %d
    ret %d
  """

const waits = """
  func @main() -> int
    jump ^wait
  ^wait:
    %less: bool = lt 5, 5
    %ready: bool = not %less
    branch %ready, ^done, ^again
  ^again:
    print 1
    jump ^wait
  ^done:
    ret 0
  """

test "run finds wrong code" with scenarios {
  with_tool(() => {
    expect run_command("run - --pass peephole", input: overflows)
      == CommandResult { exit_code: 1, stdout: "peephole: wrong code: prints something else\n" }
    expect run_command("run - --pass peephole --steps 1000", input: waits)
      == CommandResult { exit_code: 1, stdout: "peephole: wrong code: runs out of steps\n" }
  })
}

test "run says why a program wasn't compared" with scenarios {
  with_tool(() => {
    (options, input, reason) = each(
      ("", traps, "divides by zero"),
      ("", "", "has no function"),
      (" --steps 4", overflows, "runs out of steps"),
    )
    expect run_command("run - --pass peephole{options}", input)
      == CommandResult { stdout: "peephole: ok\n", stderr: "not compared: {reason}\n" }
  })
}

const has_junk = """
  func @main() -> bool
    print 5
    %a: int = call @seven
    print %a
    %less: bool = lt 0, 0
    %at_least: bool = not %less
    ret %at_least

  func @seven() -> int
    %s: int = add 3, 4
    ret %s
  """

test "reduce shrinks wrong code" with scenarios {
  with_tool(() => {
    reduced = run_command("reduce - --pass peephole", input: has_junk)
    expect reduced.exit_code == 0
    expect reduced.stdout
      == "func @f0() -> bool\n  %0: bool = lt 0, 0\n  %1: bool = not %0\n  ret %1\n"
    expect reduced.stderr.starts_with("peephole: wrong code: returns something else\n")
  })
}

// If any candidate that keeps this loop were run, the test wouldn't end.
test "no program is run to shrink a crash" with scenarios {
  with_tool(() => {
    input = "func @spin() -> int\n%a: int = add 1, 1\njump ^x\n^x:\njump ^x\n{folds_to_zero}"
    expect run_command("reduce - -p fold --steps 1000000000000000", input).stdout == tiny_division
  })
}

// Many of this program's candidates loop for ever, both before the pass and after it.
test "an example of wrong code returns within the same steps" with scenarios {
  with_tool(() => {
    expect run_command("reduce - -p peephole --steps 8 -o tiny", input: waits).exit_code == 0
    expect run_command("exec tiny --steps 8") == CommandResult { stdout: "returns 0\n" }
    expect run_command("run tiny -p peephole --steps 8").stdout
      == "peephole: wrong code: runs out of steps\n"
  })
}

const has_spare = """
  func @main(%n: int) -> int
    print %n
    %z: int = sub 5, 5
    %q: int = div 9, %z
    ret %q

  func @spare() -> int
    ret 1
  """

const without_spare = """
  func @f0(%0: int) -> int
    print %0
    %1: int = sub 5, 5
    %2: int = div 9, %1
    ret %2

  """

fn files_in(folder: Str) -> List<Text> {
  paths = main_host().edit_disk(disk => disk.files.keys())
  paths.filter(path => path.starts_with("{folder}/")).sorted()
}

test "--keep saves the last accepted candidate of each count, and nothing else" with scenarios {
  with_tool(() => {
    write_file("zero.w", has_spare)
    write_file("kept/4.w", "left from another day\n")
    write_file("kept/9.w", "func @mine() -> int\n  ret 9\n")
    reduced = run_command("reduce zero.w --pass fold --keep kept")
    expect reduced.exit_code == 0 and reduced.stdout == tiny_division
    expect reduced.stderr.contains("33 tests")
    expect files_in("kept") == ["kept/4.w", "kept/6.w", "kept/9.w"]
    expect read_file("kept/6.w") == without_spare
    expect read_file("kept/4.w") == tiny_division
    expect run_command("exec kept/9.w") == CommandResult { stdout: "returns 9\n" }
  })
}

const wraps = """
  func @main() -> int
    %a: int = call @quiet(7)
    print %a
    %m: int = mul 1073741824, 4
    %d: int = div %m, 4
    ret %d

  func @quiet(%x: int) -> int
    %y: int = add %x, 1
    ret %y
  """

test "--keep makes its folders, and saves binary" with scenarios {
  with_tool(() => {
    options = "--pass peephole --budget 10 --binary -o best.wb --keep runs/first"
    reduced = run_command("reduce - {options}", input: wraps)
    expect reduced.exit_code == 3 and reduced.stdout == "" and reduced.stderr.contains("budget")
    expect scenarios.read_file_bytes("runs/first/6.wb") is some(bytes) and binary.is_binary(bytes)
    expect run_command("run runs/first/6.wb --pass peephole")
      == CommandResult { exit_code: 1, stdout: "peephole: wrong code: returns something else\n" }
  })
}

test "a folder that can't be made or written to is found before any test" with scenarios {
  with_tool(() => {
    write_file("notes", "a file, and not a folder\n")
    expect run_command("reduce - -p fold -v --keep notes/kept", input: has_spare)
      == refusal("\"notes/kept\": it isn't a folder")
    write_file("kept/other", "")
    main_host().edit_disk(disk => { disk.free_bytes = 0 })
    expect run_command("reduce - -p fold -v --keep kept", input: has_spare)
      == refusal("\"kept\": the disk is full")
  })
}

test "--keep leaves a folder named whittle-trial alone" with scenarios {
  with_tool(() => {
    write_file("zero.w", has_spare)
    write_file("kept/whittle-trial/notes", "my own notes\n")
    reduced = run_command("reduce zero.w --pass fold --keep kept")
    expect reduced.stderr.contains("minimal")
    expect reduced.exit_code == 0 and reduced.stdout == tiny_division
    expect files_in("kept") == ["kept/4.w", "kept/6.w", "kept/whittle-trial/notes"]
    expect read_file("kept/whittle-trial/notes") == "my own notes\n"
  })
}

test "a save that fails stops the search, and what was kept stays" with scenarios {
  with_tool(() => {
    write_file("kept/4.w/other", "")
    stopped = run_command("reduce - -p fold -v --keep kept", input: has_spare)
    expect stopped.exit_code == 2 and stopped.stdout == ""
    expect stopped.stderr.ends_with("leaves 4: accepted\nwhittle: \"kept/4.w\": it's a folder\n")
    expect files_in("kept") == ["kept/4.w/other", "kept/6.w"]
    expect read_file("kept/6.w") == without_spare
  })
}

test "a search can go on from a kept file, but never replaces it" with scenarios {
  with_tool(() => {
    write_file("kept/8.w", has_spare)
    expect run_command("reduce kept/8.w -p fold --keep kept").stdout == tiny_division
    write_file("kept/4.w", has_spare)
    write_file("kept/6.w", "left from another day\n")
    reduced = run_command("reduce kept/4.w -p fold --keep ./kept")
    expect reduced.exit_code == 0 and reduced.stdout == tiny_division
    expect reduced.stderr.count(skipped) == 1
    expect read_file("kept/4.w") == has_spare and read_file("kept/8.w") == has_spare
    expect read_file("kept/6.w") == without_spare
  })
}

const skipped = "whittle: skipped keeping 4.w, since that would overwrite the input\n"

test "skipped saves are reported once, and change nothing else" with scenarios {
  with_tool(() => {
    input = "func @main() -> int\n  %z: int = sub 5, 5\n  %q: int = div 9, %z\n  ret %q\n"
    write_file("kept/4.w", input)
    command = "reduce kept/4.w --pass fold -v{each("", " --budget 15")}"
    plain = run_command(command)
    reduced = run_command("{command} --keep kept")
    expect plain.stderr.count("leaves 4: accepted") > 1 and reduced.stderr.count(skipped) == 1
    expect CommandResult { ..reduced, stderr: reduced.stderr.replace(skipped, "") } == plain
    expect files_in("kept") == ["kept/4.w"] and read_file("kept/4.w") == input
  })
}

test "the candidates after a skipped one are kept" with scenarios {
  with_tool(() => {
    write_file("kept/6.w", has_spare)
    expect run_command("reduce kept/6.w -p fold --keep kept").stderr.contains("skipped keeping 6.w")
    expect read_file("kept/6.w") == has_spare and read_file("kept/4.w") == tiny_division
  })
}

test "the output may be in the new folder, but can't reach the input through it" with scenarios {
  with_tool(() => {
    write_file("zero.w", has_spare)
    expect run_command("reduce zero.w -p fold --keep kept -o kept/best").exit_code == 0
    expect read_file("kept/best") == tiny_division
    expect run_command("reduce zero.w -p fold --keep new -o new/../zero.w")
      == refusal("the output would overwrite the input")
    expect read_file("zero.w") == has_spare
  })
}

// The files that a run with -v has said it accepted.
fn accepted_in(report: Str, extension: Str) -> List<Text> {
  var paths = report.lines().filter_map(line => {
    count = try (try line.strip_suffix(": accepted")).words().last()
    "kept/{count}.{extension}"
  })

  paths.dedup()
  paths.sorted()
}

// Each file has the count in its name, and `run` gives this verdict on it. They're all read first,
// since a late power cut can take away one whose save failed.
fn check_kept(paths: [Text], pass: Pass, verdict: Str) {
  files = paths.map(path => (path, scenarios.read_file_bytes(path) else panic("{path} was listed")))
  for (path, input) in files {
    expect run_command("run - -p {pass.name} --steps 1000", input)
      == CommandResult { exit_code: 1, stdout: "{verdict}\n" }
    count = samples.program(run_command("convert -", input).stdout).code.size
    expect path.starts_with("kept/{count}.")
  }
}

test "--keep doesn't change a search, and each file fails as the input does" (
  pass: Pass,
  seed: u64,
  budget: u8,
  is_binary: Bool,
) with scenarios {
  set_time_limit(120s)
  with_tool(() => {
    input = if pass is :peephole {
      runnable.generate(seed, 8, 5)
    } else {
      generator.generate(seed, 8, 3)
    }

    write_file("input", binary.encode(input.program))
    (flag, extension) = if is_binary { ("--binary", "wb") } else { ("", "w") }
    command = "reduce input -p {pass.name} --budget {budget} --steps 1000 -v {flag}"
    plain = run_command("{command} -o plain")
    expect run_command("{command} -o best --keep kept") == plain
    expect scenarios.read_file_bytes("best") == scenarios.read_file_bytes("plain")
    expect files_in("kept") == accepted_in(plain.stderr, extension)
    check_kept(files_in("kept"), pass, plain.stderr.lines()[0])
  })
}

test "whatever fails, each kept file is whole, and was saved before the next test" with scenarios {
  set_time_limit(120s)
  with_tool(() => {
    reduced = simulate(() => run_command("reduce - -p fold -v --keep kept", input: has_spare))
    kept = files_in("kept").filter(path => not path.starts_with("kept/."))
    check_kept(kept, :fold, "fold: crash: division by zero")

    // Tests 7 and 9 are the first to be accepted.
    if reduced.stderr.contains("test 8:") { expect read_file("kept/6.w") == without_spare }
    if reduced.stderr.contains("test 10:") { expect kept == ["kept/4.w", "kept/6.w"] }
    if reduced.exit_code == 0 { expect read_file("kept/4.w") == tiny_division }
  })
}

test "two searches can keep their files in one folder at once" with scenarios {
  set_time_limit(120s)
  with_tool(() => {
    runs = simulate(only: [], () => {
      tasks.map_index(2, _ => run_command("reduce - -p fold --keep kept", input: has_spare))
    })

    expect runs.all(run => run.exit_code == 0 and run.stdout == tiny_division)
    expect files_in("kept") == ["kept/4.w", "kept/6.w"]
    expect read_file("kept/6.w") == without_spare and read_file("kept/4.w") == tiny_division
  })
}
