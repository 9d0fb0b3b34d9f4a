import tasks
import server/scenarios { CommandResult, main_host, read_file, run_command, write_file }
import ../binary
import ../generator
import ../main { refusal, with_tool }
import ../passes { Pass }
import ../runnable
import ../samples { folds_to_zero, tiny_division }

// The first candidate that's accepted for `folds_to_zero`.
const without_spare = """
  func @f0(%0: int) -> int
    print %0
    %1: int = sub 5, 5
    %2: int = div 9, %1
    ret %2

  """

fn files_in(folder: Str) -> List<Text> {
  paths = main_host().edit_disk(disk => disk.files.keys())
  paths.filter(path => path.starts_with("{folder}/")).sorted()
}

// The files that a run with -v has said it accepted.
fn accepted_in(report: Str, extension: Str) -> List<Text> {
  var paths = report.lines().filter_map(line => {
    count = try (try line.strip_suffix(": accepted")).words().last()
    "kept/{count}.{extension}"
  })

  paths.dedup()
  paths.sorted()
}

// Each file has the count in its name, and `run` gives this verdict on it. They're all read first,
// since a late power cut can take away one whose save failed.
fn check_kept(paths: [Text], pass: Pass, verdict: Str) {
  files = paths.map(path => (path, scenarios.read_file_bytes(path) else panic("{path} was listed")))
  for (path, input) in files {
    expect run_command("run - -p {pass.name} --steps 1000", input)
      == CommandResult { exit_code: 1, stdout: "{verdict}\n" }
    count = samples.program(run_command("convert -", input).stdout).code.size
    expect path.starts_with("kept/{count}.")
  }
}

// ## What's kept

test "--keep saves the last accepted candidate of each count, and nothing else" with scenarios {
  with_tool(() => {
    write_file("zero.w", folds_to_zero)
    write_file("kept/4.w", "left from another day\n")
    write_file("kept/9.w", "func @mine() -> int\n  ret 9\n")
    reduced = run_command("reduce zero.w --pass fold --keep kept")
    expect reduced.exit_code == 0 and reduced.stdout == tiny_division
    expect reduced.stderr.contains("33 tests")
    expect files_in("kept") == ["kept/4.w", "kept/6.w", "kept/9.w"]
    expect read_file("kept/6.w") == without_spare
    expect read_file("kept/4.w") == tiny_division
    expect run_command("exec kept/9.w") == CommandResult { stdout: "returns 9\n" }
  })
}

test "--keep makes its folders, and saves binary" with scenarios {
  with_tool(() => {
    input = """
      func @main() -> int
        %a: int = call @quiet(7)
        print %a
        {samples.overflow(4)}
        ret %d

      func @quiet(%x: int) -> int
        %y: int = add %x, 1
        ret %y
      """
    options = "--pass peephole --budget 10 --binary -o best.wb --keep runs/first"
    reduced = run_command("reduce - {options}", input)
    expect reduced.exit_code == 3 and reduced.stdout == "" and reduced.stderr.contains("budget")
    expect scenarios.read_file_bytes("runs/first/6.wb") is some(bytes) and binary.is_binary(bytes)
    expect run_command("run runs/first/6.wb --pass peephole")
      == CommandResult { exit_code: 1, stdout: "peephole: wrong code: returns something else\n" }
  })
}

test "--keep doesn't change a search, and each file fails as the input does" (
  pass: Pass,
  seed: u64,
  budget: u8,
  is_binary: Bool,
) with scenarios {
  set_time_limit(120s)
  with_tool(() => {
    input = if pass is :peephole {
      runnable.generate(seed, 8, 5)
    } else {
      generator.generate(seed, 8, 3)
    }

    write_file("input", binary.encode(input.program))
    (flag, extension) = if is_binary { ("--binary", "wb") } else { ("", "w") }
    command = "reduce input -p {pass.name} --budget {budget} --steps 1000 -v {flag}"
    plain = run_command("{command} -o plain")
    expect run_command("{command} -o best --keep kept") == plain
    expect scenarios.read_file_bytes("best") == scenarios.read_file_bytes("plain")
    expect files_in("kept") == accepted_in(plain.stderr, extension)
    check_kept(files_in("kept"), pass, plain.stderr.lines()[0])
  })
}

// ## The folder

test "a folder that can't be made or written to is found before any test" with scenarios {
  with_tool(() => {
    write_file("notes", "a file, and not a folder\n")
    expect run_command("reduce - -p fold -v --keep notes/kept", input: folds_to_zero)
      == refusal("\"notes/kept\": it isn't a folder")
    write_file("kept/other", "")
    main_host().edit_disk(disk => { disk.free_bytes = 0 })
    expect run_command("reduce - -p fold -v --keep kept", input: folds_to_zero)
      == refusal("\"kept\": the disk is full")
  })
}

test "a folder that climbs out of a missing one is refused" with scenarios {
  with_tool(() => {
    expect run_command("reduce - -p fold --keep new/../kept", input: folds_to_zero)
      == refusal("\"new/../kept\": a folder before \"..\" doesn't exist")
  })
}

test "--keep leaves a folder named whittle-trial alone" with scenarios {
  with_tool(() => {
    write_file("zero.w", folds_to_zero)
    write_file("kept/whittle-trial/notes", "my own notes\n")
    reduced = run_command("reduce zero.w --pass fold --keep kept")
    expect reduced.stderr.contains("minimal")
    expect reduced.exit_code == 0 and reduced.stdout == tiny_division
    expect files_in("kept") == ["kept/4.w", "kept/6.w", "kept/whittle-trial/notes"]
    expect read_file("kept/whittle-trial/notes") == "my own notes\n"
  })
}

test "two searches can keep their files in one folder at once" with scenarios {
  set_time_limit(120s)
  with_tool(() => {
    runs = simulate(only: [], () => {
      tasks.map_index(2, _ => run_command("reduce - -p fold --keep kept", input: folds_to_zero))
    })

    expect runs.all(run => run.exit_code == 0 and run.stdout == tiny_division)
    expect files_in("kept") == ["kept/4.w", "kept/6.w"]
    expect read_file("kept/6.w") == without_spare and read_file("kept/4.w") == tiny_division
  })
}

// ## Failures

test "a save that fails stops the search, and what was kept stays" with scenarios {
  with_tool(() => {
    write_file("kept/4.w/other", "")
    stopped = run_command("reduce - -p fold -v --keep kept", input: folds_to_zero)
    expect stopped.exit_code == 2 and stopped.stdout == ""
    expect stopped.stderr.ends_with("leaves 4: accepted\nwhittle: \"kept/4.w\": it's a folder\n")
    expect files_in("kept") == ["kept/4.w/other", "kept/6.w"]
    expect read_file("kept/6.w") == without_spare
  })
}

test "whatever fails, each kept file is whole, and was saved before the next test" with scenarios {
  set_time_limit(120s)
  with_tool(() => {
    reduced = simulate(() => run_command("reduce - -p fold -v --keep kept", input: folds_to_zero))
    kept = files_in("kept").filter(path => not path.starts_with("kept/."))
    check_kept(kept, :fold, "fold: crash: division by zero")

    // Tests 7 and 9 are the first to be accepted.
    if reduced.stderr.contains("test 8:") { expect read_file("kept/6.w") == without_spare }
    if reduced.stderr.contains("test 10:") { expect kept == ["kept/4.w", "kept/6.w"] }
    if reduced.exit_code == 0 { expect read_file("kept/4.w") == tiny_division }
  })
}

// ## The input is never replaced

const skipped = "whittle: skipped keeping 4.w, since that would overwrite the input\n"

test "a search can go on from a kept file, but never replaces it" with scenarios {
  with_tool(() => {
    write_file("kept/8.w", folds_to_zero)
    expect run_command("reduce kept/8.w -p fold --keep kept").stdout == tiny_division
    write_file("kept/4.w", folds_to_zero)
    write_file("kept/6.w", "left from another day\n")
    reduced = run_command("reduce kept/4.w -p fold --keep ./kept")
    expect reduced.exit_code == 0 and reduced.stdout == tiny_division
    expect reduced.stderr.count(skipped) == 1
    expect read_file("kept/4.w") == folds_to_zero and read_file("kept/8.w") == folds_to_zero
    expect read_file("kept/6.w") == without_spare
  })
}

test "skipped saves are reported once, and change nothing else" with scenarios {
  with_tool(() => {
    input = "func @main() -> int\n  %z: int = sub 5, 5\n  %q: int = div 9, %z\n  ret %q\n"
    write_file("kept/4.w", input)
    command = "reduce kept/4.w --pass fold -v{each("", " --budget 15")}"
    plain = run_command(command)
    reduced = run_command("{command} --keep kept")
    expect plain.stderr.count("leaves 4: accepted") > 1 and reduced.stderr.count(skipped) == 1
    expect CommandResult { ..reduced, stderr: reduced.stderr.replace(skipped, "") } == plain
    expect files_in("kept") == ["kept/4.w"] and read_file("kept/4.w") == input
  })
}

test "the candidates after a skipped one are kept" with scenarios {
  with_tool(() => {
    write_file("kept/6.w", folds_to_zero)
    expect run_command("reduce kept/6.w -p fold --keep kept").stderr.contains("skipped keeping 6.w")
    expect read_file("kept/6.w") == folds_to_zero and read_file("kept/4.w") == tiny_division
  })
}

test "the output may be in the new folder, but can't reach the input through it" with scenarios {
  with_tool(() => {
    write_file("zero.w", folds_to_zero)
    expect run_command("reduce zero.w -p fold --keep kept -o kept/best").exit_code == 0
    expect read_file("kept/best") == tiny_division
    expect run_command("reduce zero.w -p fold --keep new -o new/../zero.w")
      == refusal("the output would overwrite the input")
    expect read_file("zero.w") == folds_to_zero
  })
}
