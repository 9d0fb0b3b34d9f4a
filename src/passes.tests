import ./generator
import ./plain_machine
import ./runnable
import ./samples

// The output gets no more steps than the input takes.
test "without its faults, a pass never fails" (pass: Pass, seed: u64) {
  source = each(generator.generate(seed, 4, 5), runnable.generate(seed, 6, 5))
  output = verifier.verify(pass.run(source, is_faulty: false))
  expect wrong_code.find(source, output, plain_machine.run(source.program, 1000).steps) is none
}

fn optimizes(pass: Pass, before: Str, after: Str) -> Bool {
  pass.run(samples.verified(before), is_faulty: true) == samples.program(after)
}

fn complaint(pass: Pass, text: Str) -> Text {
  pass.error_on(samples.verified(text), steps: 100)?.message() else "none"
}

test "fold works out arithmetic and branches" {
  expect optimizes(
    :fold,
    """
      func @f(%n: int) -> int / %a: int = div -2147483648, -1 / %b: int = shl 3, 33
      %c: bool = lt %a, %b / branch %c, ^x, ^y / ^x: / print %a / %d: int = div %b, 0 / ret %d
      ^y: / ret %n
      """,
    """
      func @f(%n: int) -> int / jump ^x / ^x: / print -2147483648 / %d: int = div 6, 0 / ret %d
      """,
  )
}

test "fold's faults" {
  expect complaint(:fold, "func @f -> int / %a: int = sub 4, 4 / %b: int = div 1, %a / ret %b")
    == "crash: division by zero"
  expect complaint(:fold, "func @f(%n: int) -> bool / %a: bool = eq %n, %n / ret %a")
    == "bad output: 'ret' has an operand of the wrong type"
}

test "cse reuses values" {
  expect optimizes(
    :cse,
    """
      func @f(%n: int) -> int / %a: int = add %n, 1 / %b: int = add %n, 1 / %c: int = mul %a, 2
      %d: int = mul %b, 2 / ret %d
      """,
    "func @f(%n: int) -> int / %a: int = add %n, 1 / %c: int = mul %a, 2 / ret %c",
  )
}

test "cse's faults" {
  expect complaint(:cse, """
    func @f -> int / branch true, ^x, ^y / ^x: / %a: int = add 1, 2 / ret %a
    ^y: / %b: int = add 1, 2 / ret %b
    """)
    == "bad output: 'ret' uses a value that isn't defined on every path to it"
  expect complaint(:cse, "func @f -> int / %a: bool = copy true / %b: int = copy 1 / ret %b")
    == "bad output: 'ret' has an operand of the wrong type"
}

test "dce removes values and parameters" {
  expect optimizes(
    :dce,
    """
      func @f(%idle: int, %n: int) -> int / %a: int = add %idle, 1 / %b: int = add %n, 1
      %c: int = call @f(%idle, %b) / ret 0
      """,
    "func @f(%n: int) -> int / %b: int = add %n, 1 / %c: int = call @f(%b) / ret 0",
  )
}

test "dce's faults" {
  expect complaint(:dce, "func @f(%a: int, %b: int) -> int / %c: int = call @f(%b, 0) / ret %a")
    == "bad output: 'call' uses a value that doesn't exist"
  expect complaint(
    :dce,
    "func @f(%a: int) -> int / branch true, ^x(0), ^x(%a) / ^x(%b: int): / ret %b",
  ) == "bad output: 'branch' uses a value that doesn't exist"
}

const square = "func @square(%x: int) -> int / %y: int = mul %x, %x / ret %y"

test "the inliner copies a short function into its caller" {
  expect optimizes(
    :inliner,
    "func @f(%n: int) -> int / %a: int = call @square(%n) / ret %a / {square}",
    "func @f(%n: int) -> int / %y: int = mul %n, %n / %a: int = copy %y / ret %a / {square}",
  )
}

test "the inliner's faults" {
  caller = "func @f -> int / %a: int = call @g(1, 2, 3) / ret %a"
  callee = "func @g(%x: int, %y: int, %z: int) -> int / "
  expect complaint(:inliner, "{caller} / {callee}ret %y")
    == "bad output: 'copy' uses a value from another function"
  expect complaint(:inliner, "{caller} / {callee}{"print 0 / ".repeat(5)}ret 0") == "none"
  expect complaint(:inliner, "{caller} / {callee}{"print 0 / ".repeat(6)}ret 0")
    == "crash: the table of values overflowed"
}

const two_ints = "func @f(%x: int, %y: int) -> int /"

fn rewrites(before: Str, after: Str) -> Bool {
  optimizes(:peephole, "{two_ints} {before} / ret 0", "{two_ints} {after} / ret 0")
}

test "peephole's three rewrites" {
  expect rewrites("%a: int = mul %x, 2", "%a: int = add %x, %x")
  expect rewrites("%a: int = mul 2, 2", "%a: int = add 2, 2")
  expect rewrites(
    "%a: bool = lt %x, 7 / %b: bool = not %a",
    "%a: bool = lt %x, 7 / %b: bool = lt 7, %x",
  )
  expect rewrites(
    "%a: int = mul %x, -3 / %b: int = div %a, -3",
    "%a: int = mul %x, -3 / %b: int = copy %x",
  )
}

test "peephole matches its input as it's written" {
  expect rewrites(
    "%a: int = mul %x, 2 / %b: int = div %a, 2",
    "%a: int = add %x, %x / %b: int = copy %x",
  )
  expect rewrites(
    "%a: bool = lt %x, %y / %b: bool = not %a / %c: bool = not %b",
    "%a: bool = lt %x, %y / %b: bool = lt %y, %x / %c: bool = not %b",
  )
}

test "peephole leaves all else alone" {
  body = each(
    "%a: int = mul 2, %x",
    "%two: int = copy 2 / %a: int = mul %x, %two",
    "%a: bool = eq %x, %y / %b: bool = not %a",
    "%a: int = mul %x, 0 / %b: int = div %a, 0",
    "%a: int = mul %x, 3 / %b: int = div %a, 5",
    "%a: int = mul 3, %x / %b: int = div %a, 3",
    "%a: int = mul %x, %y / %b: int = div %a, %y",
    "%a: int = add %x, 3 / %b: int = div %a, 3",
  )
  expect rewrites(body, body)
}

test "peephole's faults, which can be turned off" {
  (body, symptom) = each(
    (
      "%a: bool = lt %x, %y / %b: bool = not %a / %c: int = select %b, 1, 0 / ret %c",
      "returns something else",
    ),
    (
      "%a: int = mul 65536, 65536 / %b: int = div %a, 65536 / print %b / ret 0",
      "prints something else",
    ),
    (
      "%a: bool = lt 3, 3 / %b: bool = not %a / %c: int = select %b, 1, 0 / %d: int = div 1, %c / ret 0",
      "divides by zero",
    ),
  )
  expect complaint(:peephole, "{two_ints} {body}") == "wrong code: {symptom}"
  source = samples.verified("{two_ints} {body}")
  expect Pass.peephole.run(source, is_faulty: false) == source.program
}

// The search compares errors, and a user compares their messages.
test "no two errors have the same message" {
  var errors = Crash.all.map(crash => Error.crashed(crash))
  for symptom in Symptom.all { errors.push(:wrong_code(symptom)) }
  for op in Op.all {
    for problem in Problem.all { errors.push(:bad_output(op, problem)) }
  }

  expect Set.of(errors.map(error => error.message())).size == errors.size
}
