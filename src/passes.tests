import ./generator
import ./samples

test "without its faults, a pass never fails" (pass: Pass, seed: u64) {
  expect verifier.verify(pass.run(generator.generate(seed, 4, 5), is_faulty: false)) succeeds
}

fn optimizes(pass: Pass, before: Str, after: Str) -> Bool {
  pass.run(samples.verified(before), is_faulty: true) == samples.program(after)
}

fn complaint(pass: Pass, text: Str) -> Text {
  pass.error_on(samples.verified(text))?.message() else "none"
}

test "fold works out arithmetic and branches" {
  expect optimizes(
    :fold,
    """
      func @f(%n: int) -> int / %a: int = div -2147483648, -1 / %b: int = shl 3, 33
      %c: bool = lt %a, %b / branch %c, ^x, ^y / ^x: / print %a / %d: int = div %b, 0 / ret %d
      ^y: / ret %n
      """,
    """
      func @f(%n: int) -> int / jump ^x / ^x: / print -2147483648 / %d: int = div 6, 0 / ret %d
      """,
  )
}

test "fold's faults" {
  expect complaint(:fold, "func @f -> int / %a: int = sub 4, 4 / %b: int = div 1, %a / ret %b")
    == "crash: division by zero"
  expect complaint(:fold, "func @f(%n: int) -> bool / %a: bool = eq %n, %n / ret %a")
    == "bad output: 'ret' has an operand of the wrong type"
}
