import server/scenarios { CommandResult, check_all_or_nothing, read_file, run_command }
import ../call_chains { Fault, answering }
import ../main { refusal, with_tool }
import ../samples { folds_to_zero, swaps, tiny_division, waits }

fn check_reduces(input: Str, pass: Str, example: Str, tests: Int) {
  reduced = run_command("reduce - --pass {pass}", input)
  expect reduced.exit_code == 0 and reduced.stdout == example
  expect reduced.stderr.contains("in {tests} tests")
}

// ## The example

test "reduce writes a tiny example that fails in the same way" with scenarios {
  with_tool(() => {
    reduced = run_command("reduce - --pass fold", input: folds_to_zero)
    report = """
      fold: crash: division by zero
      8 -> 4 instructions in 33 tests, and 20 saved by remembering
      minimal: no single cut keeps the error

      """
    expect reduced == CommandResult { stdout: tiny_division, stderr: report }
    expect run_command("reduce - -p fold --binary -o tiny", input: folds_to_zero).stdout == ""
    expect run_command("convert tiny").stdout == tiny_division
    expect run_command("run tiny -p fold").stdout == "fold: crash: division by zero\n"
  })
}

test "reduce shrinks a value that cse reuses from another path" with scenarios {
  input = """
    func @main(%n: int) -> int
      %small: bool = lt %n, 10
      branch %small, ^low, ^high
    ^low:
      %a: int = mul %n, 3
      print %a
      ret %a
    ^high:
      %b: int = mul %n, 3
      ret %b
    """
  example = """
    func @f0() -> int
      branch false, ^b1, ^b2
    ^b1:
      %0: int = mul 0, 1
      ret 0
    ^b2:
      %1: int = mul 0, 1
      ret %1

    """
  with_tool(() => check_reduces(input, "cse", example, tests: 45))
}

test "reduce shrinks a parameter that the inliner doesn't rename" with scenarios {
  input = """
    func @main() -> int
      print 1
      %r: int = call @second(4, 5)
      ret %r

    func @second(%x: int, %y: int) -> int
      ret %y
    """
  example = """
    func @f0() -> int
      %0: int = call @f1(0)
      ret 0

    func @f1(%0: int) -> int
      ret %0

    """
  with_tool(() => check_reduces(input, "inliner", example, tests: 31))
}

test "a candidate with another error is reported, and isn't written" with scenarios {
  with_tool(() => {
    input = "func @same(%n: int) -> bool\n%a: bool = eq %n, %n\nret %a\n{folds_to_zero}"
    reduced = run_command("reduce - -p fold -v", input)
    expect reduced.exit_code == 0 and reduced.stdout == tiny_division
    other = "another error: bad output: 'ret' has an operand of the wrong type"
    expect reduced.stderr.lines()[7..9] == [
      "test 7: drop_function at 2 sites leaves 4: {other}",
      "test 8: drop_function at 1 site leaves 8: accepted",
    ]
  })
}

test "reduce writes nothing if the pass doesn't fail" with scenarios {
  with_tool(() => {
    message = "whittle: fold doesn't fail on this program\n"
    expect run_command("reduce - -p fold -o tiny", input: swaps)
      == CommandResult { exit_code: 1, stderr: message }
    expect run_command("reduce tour -p fold -o tiny --steps 1000")
      == CommandResult { exit_code: 1, stderr: "{message}not compared: runs out of steps\n" }
    expect read_file("tiny") is none
  })
}

test "reduce refuses a program that isn't well formed, and names the line" with scenarios {
  input = """
    func @main(%c: bool) -> int
      branch %c, ^set, ^done
    ^set:
      %x: int = add 1, 2
      jump ^done
    ^done:
      ret %x
    """
  with_tool(() => {
    expect run_command("reduce - --pass fold", input)
      == refusal("-: line 7: 'ret' uses a value that isn't defined on every path to it")
  })
}

// ## Wrong code

const has_junk = """
  func @main() -> bool
    print 5
    %a: int = call @seven
    print %a
    %less: bool = lt 0, 0
    %at_least: bool = not %less
    ret %at_least

  func @seven() -> int
    %s: int = add 3, 4
    ret %s
  """

test "reduce shrinks wrong code" with scenarios {
  with_tool(() => {
    reduced = run_command("reduce - --pass peephole", input: has_junk)
    expect reduced.exit_code == 0
    expect reduced.stdout
      == "func @f0() -> bool\n  %0: bool = lt 0, 0\n  %1: bool = not %0\n  ret %1\n"
    expect reduced.stderr.starts_with("peephole: wrong code: returns something else\n")
  })
}

test "reduce shrinks a chain of calls to the one that goes wrong" with scenarios {
  top = """
    func @main -> int / %r0: int = call @f0(9) / print %r0 / %r1: int = call @f0(7) / print %r1
    %r2: int = call @f0(8) / print %r2 / ret 0
    """
  chain = answering(top, 5, Fault.ties.code, index => if index == 0 { :int } else { :bool })
  example = """
    func @f0() -> int
      %0: int = call @f1
      print %0
      ret 0

    func @f1() -> int
      %0: bool = lt 1, 1
      %1: bool = not %0
      branch %1, ^b1, ^b2
    ^b1:
      ret 1
    ^b2:
      ret 0

    """
  with_tool(() => check_reduces(chain.replace(" / ", "\n"), "peephole", example, tests: 86))
}

// If any candidate that keeps this loop were run, the test wouldn't end.
test "no program is run to shrink a crash" with scenarios {
  with_tool(() => {
    input = "func @spin() -> int\n%a: int = add 1, 1\njump ^x\n^x:\njump ^x\n{folds_to_zero}"
    expect run_command("reduce - -p fold --steps 1000000000000000", input).stdout == tiny_division
  })
}

// Many of this program's candidates loop for ever, both before the pass and after it.
test "an example of wrong code returns within the same steps" with scenarios {
  with_tool(() => {
    expect run_command("reduce - -p peephole --steps 8 -o tiny", input: waits).exit_code == 0
    expect run_command("exec tiny --steps 8") == CommandResult { stdout: "returns 0\n" }
    expect run_command("run tiny -p peephole --steps 8").stdout
      == "peephole: wrong code: runs out of steps\n"
  })
}

// ## The budget

test "when the budget runs out, reduce writes the best so far" with scenarios {
  with_tool(() => {
    report = """
      fold: crash: division by zero
      test 1: drop_function at 2 sites leaves 0: no failure
      test 2: zero_result at 4 sites leaves 4: no failure
      8 -> 8 instructions in 2 tests, and 0 saved by remembering
      the budget ran out: to go on, reduce the output with --budget 4

      """
    expect run_command("reduce - -p fold --budget 2 -v -o part", input: folds_to_zero)
      == CommandResult { exit_code: 3, stderr: report }
    expect run_command("reduce part -p fold --budget 20 -o less").exit_code == 3
    expect run_command("convert less").stdout.size < run_command("convert part").stdout.size
    expect run_command("run less -p fold").stdout == "fold: crash: division by zero\n"
    expect run_command("reduce less -p fold").stdout == tiny_division
    expect run_command("reduce part -p fold --budget -1").exit_code == 2
  })
}

test "with no budget, reduce writes the input without its names and comments" with scenarios {
  input = """
    ; Names and comments aren't kept.
    func @choose(%flag: bool, %n: int) -> int
      branch %flag, ^done(0), ^done(%n)
    ^done(%answer: int):
      ret %answer
    """
  written = """
    func @f0(%0: bool, %1: int) -> int
      branch %0, ^b1(0), ^b1(%1)
    ^b1(%2: int):
      ret %2

    """
  with_tool(() => {
    reduced = run_command("reduce - --pass dce --budget 0", input)
    expect reduced.exit_code == 3 and reduced.stdout == written
    expect reduced.stderr.ends_with("--budget 1\n")
  })
}

test "reduce doesn't advise a run that would only repeat this one" with scenarios {
  with_tool(() => {
    first = run_command("reduce - -p fold --budget 2", input: folds_to_zero)
    expect run_command("reduce - -p fold --budget 2", input: first.stdout) == first
    expect first.stderr.lines().last()
      == "the budget ran out: to go on, reduce the output with --budget 4"
  })
}

test "following the advice ends in a minimal example" (first_budget: u8) with scenarios {
  set_time_limit(120s)
  with_tool(() => {
    var program = copy folds_to_zero, budget = Int(first_budget) % 40
    for _ in 0..10 {
      reduced = run_command("reduce - -p fold --budget {budget}", input: program)
      program = reduced.stdout
      if reduced.exit_code == 0 { return }
      expect reduced.exit_code == 3
      advised = reduced.stderr.cut_text("--budget ").1 else panic("the advice names a budget")
      budget = advised.trim().to_int() else panic("the advice ends with a number")
    }

    panic("ten runs weren't enough")
  })
}

// ## The output

test "reduce doesn't overwrite its input" with scenarios {
  with_tool(() => {
    expect run_command("reduce tour -p fold -o {each("tour", "./tour")}")
      == refusal("the output would overwrite the input")
  })
}

test "reduce finds a bad output before it searches" with scenarios {
  with_tool(() => {
    expect run_command("reduce - -p fold -o nowhere/tiny", input: folds_to_zero)
      == refusal("\"nowhere/tiny\": no such file or folder")
  })
}

test "whatever fails, the output is written whole or not at all" with scenarios {
  with_tool(() => check_all_or_nothing("reduce - -p fold -o tiny", input: folds_to_zero))
}
