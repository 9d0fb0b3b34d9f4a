import ./generator
import ./plain_machine
import ./runnable
import ./samples

fn watched(source: Verified, steps: Size) -> (List<Int>, Outcome) {
  var printed = List<Int>()
  outcome = run(source, steps, event => if event is :prints(number) { printed.push(number) })
  (printed, outcome)
}

fn ends(text: Str, steps: Size = 1000) -> Text {
  watched(samples.verified(text), steps).1.message()
}

test "a run agrees with a plain one, to the very step" (seed: u64) {
  set_time_limit(120s)
  for offset in 0..10 {
    source = if offset == 0 {
      runnable.generate(seed, 3, 5)
    } else {
      generator.generate(seed +% u64(offset), 3, 4)
    }

    plain = plain_machine.run(source.program, 300)
    expect watched(source, plain.steps) == (plain.printed, plain.outcome)
    expect watched(source, plain.steps - 1).1 == :runs_out_of_steps
  }
}

test "each way that a run can end" {
  expect ends("") == "has no function"
  expect ends("", steps: 0) == "has no function"
  expect ends("func @f -> int / ret -7") == "returns -7"
  expect ends("func @f(%a: bool) -> bool / %b: bool = not %a / ret %b") == "returns true"
  expect ends("func @f -> int / ret 0", steps: 0) == "runs out of steps"
  expect ends("func @f -> int / jump ^x / ^x: / jump ^x") == "runs out of steps"
  expect ends("func @f -> int / %a: int = call @f / ret %a") == "runs out of steps"
  expect ends("func @f -> int / %a: int = div 0, 0 / ret 1", steps: 2) == "divides by zero"
  expect ends("func @f -> int / %a: int = div 0, 0 / ret 1", steps: 1) == "runs out of steps"
  expect ends("func @f -> int / %a: int = div -2147483648, -1 / ret %a") == "returns -2147483648"
}

// The first function is the one that recurses, and each call uses values from before its own calls.
test "a call leaves its caller's values alone" {
  fibonacci = """
    func @f(%down: int) -> int / %n: int = sub 10, %down / %small: bool = lt %n, 2
    branch %small, ^base, ^more / ^base: / ret %n
    ^more: / %one: int = add %down, 1 / %a: int = call @f(%one) / %two: int = add %one, 1
    %b: int = call @f(%two) / %sum: int = add %a, %b / ret %sum
    """
  expect ends(fibonacci, steps: 10_000) == "returns 55"
}
